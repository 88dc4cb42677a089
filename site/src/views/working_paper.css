.working { container-type: inline-size; padding-block: 0.4rem }
.working > header { margin: 0 }

.switch {
  display: flex;
  flex: 1;
  align-items: center;
  gap: 0.6rem;
  min-height: 2.75rem;
  font: bold 1.3rem var(--font-heading);
  cursor: pointer;
}

.switch input { margin: 0 }
.aside, .hooked { font-size: 0.85rem; color: var(--dark-pencil) }

.pieces, .sums { display: grid; grid-template-columns: minmax(0, 1fr); gap: 0.8rem 1.5rem }

/* When it's above the notebook, it's the notebook's buttons that the browser should hold still. */
.pieces { overflow-anchor: none }

.hooked, .sums { grid-column: 1 / -1 }
.sums { padding-bottom: 0.6rem }
h3 { font-size: 1.1rem }

@container (width >= 660px) {
  .pieces { grid-template-columns: minmax(0, 2fr) minmax(0, 3fr) }
  .sums { grid-template-columns: none; grid-auto-flow: column; grid-auto-columns: minmax(0, 1fr) }
}

.lines :global(table) { table-layout: fixed; width: 100% }
.lines :global(tr:has(.differs)) { --row-background: var(--marked-row) }
.lines :global(th:first-child) { width: 4.4rem }
.lines :global(:is(th, td)) { height: auto; padding: 0.3rem; border-color: var(--ruling); box-shadow: none; line-height: 1.3 }
.lines small { display: block; color: var(--pencil) }
.direction { display: inline-block }
.name { font-weight: bold }
.differs { margin-left: 0.3em; font-weight: bold; color: var(--red-ink) }
.lines :is(.of-tin, .of-drawing) { color: var(--ink) }
