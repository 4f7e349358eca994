.circle { width: min(54rem, 100vw - 1.5rem); max-width: none }
h2 { outline: none }

.choices {
  display: grid;
  grid-template-columns: repeat(auto-fit, minmax(min(19rem, 100%), 1fr));
  gap: 0 1.5rem;
  margin-top: 0.75rem;
  align-items: center;
}
ol { display: grid; gap: 0.4rem; margin: 0; padding: 0 }
li { display: flex; align-items: center; gap: 0.75rem; margin: 0; padding: 0.6rem 0.75rem; border-radius: 0.75rem; background: var(--paper) }
li button { flex: none }
.said { flex: 1; overflow-wrap: anywhere }
.count { color: var(--muted-foreground) }
.new { background: var(--left-wash) }
.new .count, small { display: block; color: var(--left) }
