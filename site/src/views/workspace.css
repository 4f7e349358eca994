.workspace {
  /* The question's lengths on a wide screen, which duel.css uses too. */
  --least-card-height: 14rem;
  --equal-size: 4.5rem;
  /* Equal is in the middle of the shortest cards, and stays there when they grow. */
  --equal-top: calc((var(--least-card-height) - var(--equal-size)) / 2);
  /* The toolbar, the heading and Later come to about 12rem. This has a little to spare. */
  --above-cards: 12.75rem;

  max-width: 78rem;
  margin: auto;
  padding: 0 clamp(0.75rem, 3vw, 2rem) 3rem;
}

/* Without room to scroll past Later and Equal, shorter titles could pull the page down under the pointer. */
.workspace:has(:global(.duel)) { min-height: calc(100dvh + var(--above-cards) + var(--equal-top) + var(--equal-size)) }

main {
  display: grid;
  grid-template: "stage board" auto "details board" 1fr / minmax(0, 1fr) minmax(22rem, 34%);
  gap: 1.25rem 2rem;
  align-items: start;
  padding-top: 1.5rem;
}
.stage { grid-area: stage }
.results { grid-area: board; display: grid; grid-template-columns: minmax(0, 1fr); gap: 1.25rem }
.details { grid-area: details }

@media (width < 58rem) {
  main { grid-template: "stage" "board" "details" / minmax(0, 1fr); padding-top: 1rem }
}
