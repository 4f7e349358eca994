.setup {
  display: grid;
  grid-template-columns: repeat(auto-fit, minmax(min(24rem, 100%), 1fr));
  gap: 2rem 4rem;
  align-items: center;
  align-content: center;
  max-width: 70rem;
  min-height: 100dvh;
  margin: auto;
  padding: 2rem clamp(1rem, 4vw, 2.5rem);
}

.pitch { display: grid; gap: 1.25rem }
h1 { font-size: clamp(2.4rem, 6vw, 4.5rem); line-height: 1 }
.pitch > p { font: 1.45rem/1.35 var(--font-heading); max-width: 19em; text-wrap: balance }
ul { display: grid; gap: 0.6rem; margin: 0; padding: 0; color: var(--muted-foreground) }
li { display: flex; gap: 0.7rem; margin: 0 }
li :global(svg) { flex: none; margin-top: 0.2rem; color: var(--right) }

.teaser { display: flex; margin-bottom: 0.5rem; font: 600 1.5rem var(--font-heading) }
.teaser span { padding: clamp(1rem, 3vw, 2rem) 1.9rem; border: 2px solid; border-radius: 1rem }
.teaser :first-child { color: var(--left); background: var(--left-wash); rotate: -6deg }
.teaser :last-child { color: var(--right); background: var(--right-wash); rotate: 5deg; translate: -0.4rem 0.5rem }

form { max-width: none; box-shadow: 0 1.5rem 3rem -2rem #0004 }
.top { display: flex; justify-content: space-between; align-items: center }
.top input { width: 5.5rem }
footer { justify-content: start }
