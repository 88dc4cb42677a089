.bench-buttons { display: grid; grid-template-columns: minmax(0, 1fr); gap: inherit }
.clips, .choices, .actions { display: flex; align-items: center; gap: 0.25rem }
.clips .choices { flex: 1 }

.choices span { min-width: 2.9rem; font-size: 0.8rem; white-space: nowrap; color: #c3d4cd }

.choices button {
  flex: 1;
  min-width: 0;
  padding-inline: 0;
  border: 1px solid var(--mat-edge);
  background: var(--mat-button);
  color: var(--paper);
}

.choices button:hover { background: var(--mat-edge) }
.choices button[aria-pressed="true"] { border-color: #ffffffb0; font-weight: bold }
.choices .red[aria-pressed="true"] { background: var(--red-clip); color: white }
.choices .black[aria-pressed="true"] { background: var(--black); color: white }
.choices .yellow[aria-pressed="true"] { background: var(--yellow); color: black }
.choices .green[aria-pressed="true"] { background: var(--green); color: black }

.actions { flex-wrap: wrap; gap: 0.5rem }
.actions button { min-height: 2.75rem }
.actions button:not(.primary) { background: #ffffff1a }
.actions .primary { flex: 1; font-size: 1.05rem }

/* It keeps its width as its price changes, so that a second tap doesn't take a reading. */
.take-hint { min-width: 10rem }

.caption { min-height: 2lh; font-size: 0.9rem; text-align: center; color: #dbe7e1 }
.free { margin: 0.5rem 0 0; font: italic 1.05rem var(--font-heading); text-align: center; color: var(--brass) }
