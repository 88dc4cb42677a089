.page {
  max-width: 100rem;
  margin-inline: auto;
  padding: 0.75rem clamp(0.6rem, 2vw, 1.75rem) 2rem;
  background: none;
}

header {
  display: flex;
  flex-wrap: wrap;
  align-items: center;
  gap: 0.5rem;
  margin-bottom: 0.9rem;
}

h1 { margin-right: auto; font-size: clamp(1.3rem, 4vw, 1.7rem); color: var(--paper) }
h1 em { font-weight: normal; color: var(--brass) }
header :is(.to-help, .to-shelf) { border-color: var(--mat-edge); background: var(--mat-button) }
.total { color: var(--brass) }

main {
  display: grid;
  grid-template-columns: minmax(0, 11fr) minmax(0, 11fr) minmax(0, 9fr);
  grid-template-rows: auto 1fr;
  align-items: start;
  gap: 1.25rem;
}

.column { display: grid; grid-template-columns: minmax(0, 1fr); gap: 0.8rem }

/* The working goes below the bench and the sheet, however long the notebook beside them is. */
.lower { display: contents }
.workings { grid-column: span 2; align-content: start }
.notes { grid-area: 1 / 3 / span 2 }

/* With a window's height below the sheet, a working that shrinks can't make the page scroll back. */
.roomy .workings { min-height: 100lvh }

@media (width < 1180px) {
  main { grid-template: none / repeat(2, minmax(0, 1fr)) }
  .lower { display: grid; grid-column: 1 / -1; align-content: start; gap: inherit }
  .workings, .notes { grid-area: auto }
  .roomy .lower { min-height: 100lvh }
  .roomy .workings { min-height: 0 }
}

@media (width < 740px) {
  main { grid-template-columns: minmax(0, 1fr); gap: 0.8rem }
  h1 { width: 100% }

  /* The list of parts, or the verdict, goes above the tin. */
  .papers { display: contents }
  .papers > :global(:first-child) { order: -1 }
}
