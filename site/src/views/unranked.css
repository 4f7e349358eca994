.running { --bar: var(--right) }
.out { --bar: var(--muted-foreground) }
.running + .out { margin-top: 0.5rem }

header { display: flex; justify-content: space-between; align-items: baseline; gap: 1rem }
h3 { font: 600 0.85rem var(--font-sans) }
header span, .range { color: var(--muted-foreground); font-size: 0.8rem; white-space: nowrap }

ul { margin: 0.5rem 0 0; padding: 0 }
li {
  display: grid;
  grid-template-columns: minmax(0, 1fr) minmax(3rem, 32%) 4.6rem;
  gap: 0.75rem;
  align-items: center;
  margin: 0;
  padding: 0.45rem 0;
  border-top: 1px solid var(--rule);
}
.range { text-align: end; font-variant-numeric: tabular-nums }

.track { position: relative; height: 0.4rem; border-radius: 1rem; background: var(--rule) }
.bar { position: absolute; inset-block: 0; min-width: 3px; border-radius: inherit; background: var(--bar); opacity: 0.7; transition: left 0.35s, width 0.35s }
.tick { position: absolute; inset-block: -0.2rem; width: 2px; margin-left: -1px; background: var(--foreground) }

@media (width < 34rem) {
  li { grid-template-columns: minmax(0, 1fr) 3.5rem 4.2rem }
}
