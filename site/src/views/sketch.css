.tools { display: flex; gap: 0.25rem }

.tools button {
  flex: 1;
  flex-direction: column;
  gap: 0.1rem;
  min-width: 0;
  padding: 0.4rem 0.15rem 0.25rem;
  font-size: 0.8rem;
  color: var(--ink);
}

.tools button :global(svg) { width: 100%; height: 1.15rem }
.tools button[aria-pressed="true"] { background: var(--ink); color: white }

/* It shrinks to stay on one line, so that choosing a tool doesn't move the sheet. */
.instruction {
  margin: 0;
  color: var(--faded-ink);
  font: italic min(1rem, 4cqi) var(--font-heading);
  text-align: center;
}

section { container-type: inline-size }

.graph-paper {
  --current-color: #f08a12;
  position: relative;
  border-radius: 4px;
  outline: 1px solid var(--ruling);
  background:
    linear-gradient(#22335c12 1px, transparent 0) 0 0 / 16px 16px,
    linear-gradient(90deg, #22335c12 1px, transparent 0) 0 0 / 16px 16px,
    var(--sheet);
  color: var(--ink);
}

.graph-paper svg { display: block; width: 100%; pointer-events: none }
text { fill: currentColor; font-size: 17px; font-weight: bold }
.note { fill: var(--faded-ink); font: italic 18px var(--font-heading) }

.reach { fill: none; stroke: transparent; stroke-width: 22; pointer-events: stroke; cursor: pointer }

/* Several places meet at a joint, so a click there mustn't reach any of them. */
.ring, .tag { pointer-events: all }

/* Like a highlighter's, this goes over the ink and leaves it clear. */
.corrected { mix-blend-mode: multiply }
.corrected path { fill: none; stroke: var(--highlighter); stroke-width: 22; stroke-linejoin: round }
.corrected circle { fill: var(--highlighter) }

.vacancy { fill: none; stroke: #8f9ab5; stroke-width: 1.5 }
.guide { stroke-dasharray: 3 6 }

/* The halo is the sheet's own color, so it shows only where it hides another line. */
.halo { fill: none; stroke: var(--sheet); stroke-width: 13 }
.line { fill: none; stroke: currentColor; stroke-width: 3; stroke-linejoin: round }

.ring circle { fill: var(--sheet); stroke: currentColor; stroke-width: 3 }
.ring text { font: bold 21px var(--font-heading) }

.ring.red circle { fill: var(--red-clip) }
.ring.black circle { fill: var(--black) }
.ring:is(.red, .black) text { fill: white }

.spare { fill: none; stroke-width: 7; opacity: 0.55 }
.spare.yellow { stroke: var(--yellow) }
.spare.green { stroke: var(--green) }
.prediction { font-size: 0.85rem; text-align: center }

.seat {
  position: absolute;
  width: 11%;
  min-height: 0;
  aspect-ratio: 1;
  translate: -50% -50%;
  border-radius: 50%;
  background: none;
  touch-action: manipulation;
}

@media (hover: hover) {
  .seat:enabled:hover { background: #e0b04c38 }
}

.final :is(.vacancy, .reach) { display: none }
