.duel { position: relative; display: grid; gap: 1rem }
header { display: flex; justify-content: space-between; align-items: center; gap: 0.25rem 1rem; height: 3.25rem }
h2 { flex: none; font-size: 2.1rem }

.race { display: grid; gap: 0.3rem; justify-items: end; color: var(--muted-foreground); font-size: 0.85rem }
.race b { color: var(--right) }
/* The height is fixed, so that the cards stay under the pointer as the dots run out. */
.runners { display: flex; flex-wrap: wrap; justify-content: end; align-content: start; gap: 3px; max-width: 267px; height: 15px; overflow: hidden }
.runners i { width: 6px; height: 6px; border-radius: 50%; background: var(--right) }

.cards { position: relative; display: grid; grid-template-columns: repeat(2, minmax(0, 1fr)); gap: 1rem }
.pick {
  display: grid;
  /* A short title stays near the top, however tall the other one makes the cards. */
  grid-template: minmax(8.4rem, max-content) 1fr / minmax(0, 1fr);
  place-items: center;
  gap: 0.75rem;
  min-height: var(--least-card-height);
  padding: 2rem 3rem 1rem;
  border: 2px solid color-mix(in srgb, currentColor 30%, transparent);
  border-radius: 1.25rem;
  cursor: pointer;
  touch-action: manipulation;
  user-select: none;
  transition: translate 0.15s, scale 0.1s, border-color 0.15s, box-shadow 0.15s;
}
.left { color: var(--left); background: var(--left-wash) }
.right { color: var(--right); background: var(--right-wash) }
.pick :global(kbd kbd) { min-width: 1.9rem; height: 1.6rem; border-color: currentColor; background: none; color: inherit; font-size: 1rem }
.pick :global(.shortcut) { align-self: end; color: inherit; opacity: 0.75 }
.pick:active, .equal:active { scale: 0.98 }

.idea {
  font: 600 clamp(1.2rem, 2.3vw, 1.85rem) / 1.15 var(--font-heading);
  text-align: center;
  white-space: normal;
  text-wrap: balance;
  overflow-wrap: anywhere;
  animation: deal 0.22s ease-out;
}
/* Scrolling to this empty span shows the first lines of a title, and not just its edge. */
.first-line { scroll-margin: 5rem }
@keyframes deal { from { opacity: 0; translate: 0 0.75rem } }

.equal {
  position: absolute;
  z-index: 1;
  inset: var(--equal-top) 0 auto;
  display: grid;
  place-content: center;
  justify-items: center;
  gap: 0.15rem;
  width: var(--equal-size);
  height: var(--equal-size);
  margin: auto;
  border: 1px solid var(--rule);
  border-radius: 50%;
  background: var(--sheet);
  box-shadow: 0 0 0 0.4rem var(--paper);
  font-size: 0.85rem;
  font-weight: 600;
  cursor: pointer;
}

.later { justify-self: center; margin-block: -0.75rem 0; color: var(--muted-foreground); font-weight: 400; touch-action: manipulation }

/* It sits on the top edge of the cards' row, so that nothing moves when a pair comes back. */
.returned {
  position: absolute;
  grid-row: 3;
  top: 0;
  left: 50%;
  translate: -50% -50%;
  padding: 0.15rem 0.75rem;
  border: 1px solid var(--gold);
  border-radius: 1rem;
  background: var(--sheet);
  font-size: 0.85rem;
  white-space: nowrap;
  pointer-events: none;
}

.news { min-height: 1.5em; color: var(--muted-foreground); text-align: center; overflow-wrap: anywhere }

@media (hover: hover) {
  .pick:hover { border-color: currentColor; translate: 0 -3px; box-shadow: 0 1rem 1.5rem -1.1rem currentColor }
  .equal:hover { border-color: currentColor }
}

@media (width < 34rem) {
  /* Later and Equal are bars above the cards. The note about a pair that's come back has to clear Equal. */
  .duel { --bar-height: 2.75rem; --room-for-note: 2rem }
  header { flex-direction: column; height: auto }
  h2 { font-size: 1.8rem }
  .race { justify-items: center }
  .runners { justify-content: center }
  .cards { gap: 0.6rem }
  .cards :global(kbd), .later :global(.shortcut) { display: none }
  .pick { min-height: 11rem; padding: 1rem 0.75rem; gap: 0 }
  .equal { position: static; grid-area: 1 / 1 / 2 / 3; width: 100%; height: var(--bar-height); border-radius: 1rem; box-shadow: none }
  .later { width: 100%; height: var(--bar-height); margin-block: -0.4rem; border: 1px solid var(--rule); border-radius: 1rem }
  .returned { top: calc(var(--bar-height) + var(--room-for-note) / 2) }
  .news { min-height: 3em }
}
