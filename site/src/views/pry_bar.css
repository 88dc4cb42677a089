footer { display: flex; align-items: center; justify-content: space-between; gap: 0.5rem }
ul { margin: 0; padding: 0; list-style: none; font-size: 0.85rem; color: #6b6250 }
li { margin: 0 }
li::before { content: "○"; display: inline-block; width: 1.2em }
.done { color: #1b6a40 }
.done::before { content: "✓" }

button { flex: none; min-height: 2.75rem; border: 2px solid #a8322a; background: none; color: #a8322a; font-size: 1.05rem }
button:hover, button.ready { background: #a8322a; color: white }
