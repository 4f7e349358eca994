.ring { position: relative; width: 100%; max-width: 23rem; margin-inline: auto; aspect-ratio: 1 }
svg { display: block; width: 100%; height: 100% }

.arc { color: var(--muted-foreground); transition: opacity 0.15s }
.arc.new { color: var(--left) }
.arc.cut { opacity: 0.35; stroke-dasharray: 0.5 2 }
path { fill: none; stroke: currentColor; stroke-width: 0.8; stroke-linecap: round; stroke-linejoin: round }
.arrow { fill: currentColor }
.arrow, .level { stroke-dasharray: none }
circle { fill: var(--sheet) }
text { fill: currentColor; font-size: 4px; font-weight: 700; text-anchor: middle; dominant-baseline: central }

.stop {
  position: absolute;
  translate: -50% -50%;
  width: max-content;
  max-width: 28%;
  padding: 0.3rem;
  border: 1.5px solid var(--foreground);
  border-radius: 0.6rem;
  background: var(--paper);
}
.stop span {
  display: -webkit-box;
  -webkit-box-orient: vertical;
  -webkit-line-clamp: 2;
  overflow: hidden;
  overflow-wrap: anywhere;
  padding-inline: 0.2rem;
  font: 600 0.88rem/1.2 var(--font-heading);
  text-align: center;
}

/* Where it's beside the list of links, it stays in view as that's scrolled. */
@media (width >= 48rem) {
  .ring { position: sticky; top: 0; align-self: start }
}
