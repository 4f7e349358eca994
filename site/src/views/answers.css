/* With these, the table's narrowest layout fits the narrowest column that it's put in. */
.answers :global(td.wrap) { min-width: 6.5rem; overflow-wrap: anywhere }
.answers :global(small) { white-space: normal }
