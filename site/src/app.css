.page {
  max-width: 100rem;
  margin-inline: auto;
  padding: 0.75rem clamp(0.6rem, 2vw, 1.75rem) 2rem;
  background: none;
}

header {
  display: flex;
  flex-wrap: wrap;
  align-items: center;
  gap: 0.5rem;
  margin-bottom: 0.9rem;
}

h1 { margin-right: auto; font-size: clamp(1.3rem, 4vw, 1.7rem); color: var(--paper) }
h1 em { font-weight: normal; color: var(--brass) }
header button { border-color: #ffffff26; background: #ffffff0f }
.total { color: var(--brass) }

main {
  display: grid;
  grid-template-columns: minmax(0, 11fr) minmax(0, 11fr) minmax(0, 9fr);
  grid-template-rows: auto 1fr;
  align-items: start;
  gap: 1.25rem;
}

/* The working goes below the bench and the sheet, however long the notebook beside them is. */
.workings { grid-column: span 2 }
.notes { grid-area: 1 / 3 / span 2 }

.column { display: grid; grid-template-columns: minmax(0, 1fr); gap: 0.8rem }

@media (width < 1180px) {
  main { grid-template: none / repeat(2, minmax(0, 1fr)) }
  .workings, .notes { grid-area: auto / 1 / auto / -1 }
}

@media (width < 740px) {
  main { grid-template-columns: minmax(0, 1fr); gap: 0.8rem }
  h1 { width: 100% }

  /* The list of parts, or the verdict, goes above the tin. */
  .papers { display: contents }
  .papers > :global(:first-child) { order: -1 }
}
