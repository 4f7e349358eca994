.idea-sheet { width: min(30rem, 100vw); max-width: none; overflow-wrap: anywhere }
.parts { display: grid; grid-template-columns: minmax(0, 1fr); gap: 1.75rem }
.parts > button, .why > button { justify-self: start }

header { display: flex; justify-content: space-between; align-items: start; gap: 1rem }
header button, li :global(button) { flex: none }
h3, label { font: 600 0.9rem var(--font-sans) }
input { font-weight: 400 }

.why, .own, ul { display: grid; gap: 0.5rem }
ul { gap: 0.3rem; margin: 0; padding: 0 }
li {
  display: flex;
  justify-content: space-between;
  align-items: center;
  gap: 0.75rem;
  margin: 0;
  padding: 0.5rem 0.75rem;
  border-radius: 0.75rem;
  background: var(--paper);
  font-size: 0.9rem;
}
.why li { background: var(--right-wash) }

form { display: grid; grid-template-columns: 1fr auto; align-items: end; gap: 0.5rem }
form button { align-self: end }
