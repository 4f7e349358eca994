.finish {
  display: grid;
  justify-items: center;
  align-content: center;
  gap: 1rem;
  min-height: 20.6rem;
  padding: 1.75rem 1.25rem;
  border: 2px solid color-mix(in srgb, var(--gold) 60%, transparent);
  border-radius: 1.25rem;
  background: radial-gradient(at 50% 0, color-mix(in srgb, var(--gold) 30%, var(--sheet)), var(--sheet) 85%);
  text-align: center;
}

.cup {
  display: grid;
  place-items: center;
  width: 3.75rem;
  height: 3.75rem;
  border-radius: 50%;
  background: var(--gold);
  color: #2b2000;
  animation: lift 0.6s cubic-bezier(0.3, 1.7, 0.5, 1);
}
.cup :global(svg) { width: 1.9rem; height: 1.9rem }
@keyframes lift { from { scale: 0.2; rotate: -30deg } }

.lead { color: var(--muted-foreground) }
h2 { font-size: clamp(1.7rem, 4vw, 2.6rem); line-height: 1.15; overflow-wrap: anywhere }
.row { justify-content: center }
