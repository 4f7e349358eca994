.mark {
  display: inline-block;
  padding: 0 0.45rem;
  border: 1px solid transparent;
  border-radius: 1rem;
  color: var(--muted-foreground);
  font: 600 0.72rem/1.6 var(--font-sans);
  white-space: nowrap;
}
.fits { background: var(--right); color: var(--sheet) }
.may_fit { border: 1px dashed; color: var(--right) }
.wont_fit { border-color: var(--rule) }
.too_big { background: var(--left-wash); color: var(--left) }
.no_size { border: 1px dotted; font-weight: 400 }
