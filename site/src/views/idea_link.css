.title {
  justify-content: start;
  color: inherit;
  font: inherit;
  text-align: start;
  text-underline-offset: 0.2em;
  white-space: normal;
  overflow-wrap: anywhere;
  cursor: pointer;
}
.title:hover { text-decoration: underline }
