div { display: contents }

/* It's at least as wide as the buttons, so that no scrap of the line behind it shows. */
div :global(.hint-note) {
  box-sizing: border-box;
  min-width: var(--anchor-width);
  padding: 0.6rem 0.75rem;
  border: 0;
  border-radius: var(--radius);
  background: var(--highlighter);
  color: var(--ink);
  font-size: 0.95rem;
  font-weight: bold;
  text-align: center;
  pointer-events: none;
}
