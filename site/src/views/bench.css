.bench { position: relative; user-select: none }
svg { display: block; width: 100%; overflow: visible; pointer-events: none }

.handle {
  position: absolute;
  width: 12.5%;
  min-height: 0;
  aspect-ratio: 1;
  translate: -50% -50%;
  border-radius: 50%;
  background: none;
  cursor: grab;
  touch-action: none;
}

@media (hover: hover) {
  .handle:hover { box-shadow: 0 0 0 2px #ffffff70 }
}

.handle.target, .handle[aria-pressed="true"] { box-shadow: 0 0 0 3px white, 0 0 18px 6px #ffe9a8 }

/* Cables mustn't hide what's in an open tin. */
.open :global(.cable) { opacity: 0.55 }
