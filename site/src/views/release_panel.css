.release { display: grid; grid-template-columns: minmax(0, 1fr); gap: 0.9rem; padding-block: 1rem }
header { display: flex; flex-wrap: wrap; justify-content: space-between; align-items: baseline; gap: 0 1rem }
h2 { font-size: 1.6rem }
.total { font-weight: 600 }
progress { width: 100%; height: 0.35rem }

.tally { display: flex; flex-wrap: wrap; justify-content: space-between; gap: 0.25rem; margin: 0 }
.tally div { display: flex; flex-direction: column-reverse; align-items: center }
dd { margin: 0; font: 600 1.35rem var(--font-heading); font-variant-numeric: lining-nums }
