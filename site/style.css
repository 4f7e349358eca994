@import "stet/look";

@palette { color: #17766f; gray: warm; buttons: ink }

:root {
  --radius: 0.625rem;
  --font-size: 0.9375rem;
  --font-heading: "Iowan Old Style", Charter, "Palatino Linotype", Georgia, "Liberation Serif", serif;
  --paper: light-dark(#f7f2e9, #171513);
  --sheet: light-dark(#fffdf9, #22201d);
  --rule: light-dark(#e2d9c9, #3b3732);
  --left: light-dark(#b5411a, #ff9d78);
  --left-wash: light-dark(#fde4d6, #3c241a);
  --right: light-dark(#12665f, #6fd3c8);
  --right-wash: light-dark(#d6eeea, #16322f);
  --gold: #f2bd45;
}

body { min-height: 100dvh; background: var(--paper) }
dialog { background: var(--sheet) }
h1, h2, h3, p { margin: 0 }
h1, h2 { font-family: var(--font-heading); letter-spacing: -0.015em }
dialog h2 { font-size: 1.7rem; line-height: 1.15 }

.sheet {
  --background: var(--sheet);
  background: var(--sheet);
  border: 1px solid var(--rule);
  border-radius: 1.125rem;
  padding: clamp(1rem, 2.5vw, 1.5rem);
  min-width: 0;
}

@media (prefers-reduced-motion: reduce) {
  * { animation: none !important; transition: none !important }
}
