footer { display: flex; align-items: center; justify-content: space-between; gap: 0.5rem }
ul { margin: 0; padding: 0; list-style: none; font-size: 0.85rem; color: var(--pencil) }
li { margin: 0 }
li::before { content: "○"; display: inline-block; width: 1.2em }
.done { color: var(--green-ink) }
.done::before { content: "✓" }

button { flex: none; min-height: 2.75rem; border: 2px solid var(--alarm); background: none; color: var(--alarm); font-size: 1.05rem }
button:hover, button.ready { background: var(--alarm); color: white }
