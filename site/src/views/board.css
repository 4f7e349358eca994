.board { display: grid; grid-template-columns: minmax(0, 1fr); gap: 0.9rem }
header { display: flex; align-items: center }
header p { margin-inline-start: auto; font-size: 0.85rem }
.hint { font-size: 0.8rem }
h2 { min-width: 5.25rem; font-size: 1.6rem }
h3 { color: var(--muted-foreground); font: 600 0.85rem var(--font-sans) }
progress { width: 100%; height: 0.35rem }

ol { display: grid; gap: 0.35rem; margin: 0; padding: 0 }
.place {
  display: flex;
  align-items: center;
  gap: 0.7rem;
  margin: 0;
  padding: 0.4rem 0.75rem 0.4rem 0.45rem;
  border: 1px dashed color-mix(in srgb, var(--muted-foreground) 45%, transparent);
  border-radius: 0.75rem;
  color: var(--muted-foreground);
}
.holders { display: grid; flex: 1; justify-items: start; gap: 0.2rem; min-width: 0 }
.holders .muted { font-size: 0.85rem; font-style: italic }
small { color: var(--muted-foreground); font-weight: 400; text-align: end; white-space: nowrap }

.medal {
  display: grid;
  flex: none;
  place-items: center;
  width: 1.9rem;
  height: 1.9rem;
  border-radius: 50%;
  font: 600 1rem var(--font-heading);
  font-variant-numeric: lining-nums;
}
.settled { border: 1px solid transparent; background: var(--paper); color: var(--foreground); font-weight: 600 }
.settled .medal { background: var(--foreground); color: var(--sheet); animation: stamp 0.4s ease-out }
.settled.first .medal { background: var(--gold); color: #2b2000 }
.lower .settled { background: none; font-weight: 400 }
.lower .settled .medal { background: var(--paper); color: inherit }
@keyframes stamp { from { scale: 1.8; opacity: 0 } }

dl { display: grid; grid-template-columns: 1fr 1fr; margin: 0; padding-top: 0.9rem; border-top: 1px solid var(--rule) }
dl div { display: block }
dt { color: var(--muted-foreground); font-size: 0.8rem; font-weight: 400 }
dd { margin: 0; font: 600 1.35rem var(--font-heading) }
