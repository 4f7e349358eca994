.toolbar { display: flex; align-items: center; gap: 0.35rem; padding-block: 0.9rem; border-bottom: 1px solid var(--rule) }
h1 { display: flex; align-items: center; gap: 0.55rem; margin-inline-end: auto; font-size: 1.2rem }
img { width: 1.6rem; height: 1.6rem }

@media (width < 30rem) {
  h1 span { position: absolute; clip-path: inset(50%) }
}
