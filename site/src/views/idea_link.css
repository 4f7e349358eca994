.title {
  flex: initial;
  justify-content: start;
  color: inherit;
  font: inherit;
  text-align: start;
  text-underline-offset: 0.2em;
  white-space: normal;
  overflow-wrap: anywhere;
  cursor: pointer;
}
.title:hover { text-decoration: underline }

.entry { display: flex; flex-wrap: wrap; align-items: baseline; gap: 0.1rem 0.5rem }
.size { color: var(--muted-foreground); font-size: 0.8rem; font-weight: 400; white-space: nowrap }
