.slip { --slip: #ead7a8; background: var(--slip) }
header strong { color: #8a2a1c }

ul { display: flex; justify-content: center; gap: 0.6rem; margin: 0.2rem 0 0; padding: 0 }
li { display: grid; flex: 0 1 5rem; gap: 0.15rem; font-size: 0.85rem; font-weight: 600; text-align: center }
svg { width: 100% }
path { stroke: #70777a; stroke-width: 3 }
p { font-size: 0.9rem }
