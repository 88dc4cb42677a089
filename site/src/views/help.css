.help { width: min(40rem, 96vw); max-width: none; background: var(--paper); color: var(--print) }
.help > * { margin-block: 0 0.55rem }
header { display: flex; align-items: center; justify-content: space-between }
h2 { font-size: 1.5rem }
.help h3 { margin-top: 0.9rem; font-size: 1.15rem }
.legend { display: flex; align-items: center; gap: 0.75rem }
svg { flex: none; width: 3.2rem; color: var(--ink) }
.formula { font: italic 1.4rem var(--font-heading); text-align: center; color: var(--ink) }
