.shelf { width: min(54rem, 96vw); max-width: none; background: #2a1c14 }
header { display: flex; align-items: center; justify-content: space-between }
h2 { font-size: 1.5rem }

ul {
  display: grid;
  grid-template-columns: repeat(auto-fill, minmax(min(11rem, 45%), 1fr));
  row-gap: 1.25rem;
  padding: 0;
  list-style: none;
}

li { margin: 0 }

.tin {
  --post: radial-gradient(circle, var(--brass) 5px, #0006 6px, transparent 7px);
  display: grid;
  place-items: center;
  width: 88%;
  margin-inline: auto;
  padding: 0;
  aspect-ratio: 3 / 2;
  border: 3px solid #c3cacc;
  border-radius: 14px;
  background-image: var(--post), var(--post), var(--post), var(--post);
  background-position: 8% 8%, 92% 8%, 8% 92%, 92% 92%;
  background-size: 16px 16px;
  background-repeat: no-repeat;
  box-shadow: inset 6px 8px 20px #ffffff30, inset -6px -8px 20px #00000050;
  transition: translate 0.15s;
}

.tin:hover { translate: 0 -4px }
.tin[aria-current="true"] { border-color: var(--brass) }

.tin span {
  min-width: 7rem;
  padding: 0.7em 0.6em;
  border: 2px solid var(--brass);
  border-radius: 50%;
  background: var(--paper);
  font: bold clamp(0.85rem, 2.4vw, 1.05rem) var(--font-heading);
  text-align: center;
  white-space: nowrap;
}

.edge {
  display: flex;
  align-items: center;
  justify-content: space-between;
  padding: 0.1rem 10%;
  background: linear-gradient(#7a5433, #553820);
  box-shadow: 0 6px 6px -2px #00000080;
  font-size: 0.8rem;
}

.best { font-size: 1.05rem; color: #ffd77a }
