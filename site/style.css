@import "stet/look";

@palette { color: #e0b04c; gray: warm }

:root {
  --font-heading: "Iowan Old Style", "Palatino Linotype", Palatino, Georgia, serif;
  --radius: 8px;
  --mat: #16302b;
  --paper: #f8f2e2;
  --ink: #22335c;
  --brass: #e8c268;
  --red: #e04a3a;
  --black: #17181a;
  --yellow: #f4c531;
  --green: #4cc38a;
  --highlighter: #b5e0ff;
}

/* A scrollbar that comes with the working mustn't shift the bench sideways. */
html { scrollbar-gutter: stable; background: var(--mat) }

body {
  min-height: 100dvh;
  background:
    radial-gradient(ellipse at 25% 25%, #ffffff12, #00000040 90%),
    linear-gradient(#ffffff0a 1px, transparent 0) 0 0 / 32px 32px,
    linear-gradient(90deg, #ffffff0a 1px, transparent 0) 0 0 / 32px 32px,
    var(--mat);
}

h1, h2, h3 { margin-block: 0; font-family: var(--font-heading); letter-spacing: 0 }
h2 { font-size: 1.3rem }
dialog.confirm h2 { margin-bottom: 1rem }

svg text {
  text-anchor: middle;
  dominant-baseline: central;
  user-select: none;
}

/* Automatic dark mode would darken the paper, and leave what's drawn on it as it is. */
.light { color-scheme: only light }

.paper {
  display: grid;
  grid-template-columns: minmax(0, 1fr);
  align-content: start;
  gap: 0.6rem;
  padding: 0.8rem 1rem 1rem;
  border-radius: 5px;
  background: var(--paper);
  color: #2d2921;
  box-shadow: 0 5px 14px #00000059;
}

.paper > header { display: flex; flex-wrap: wrap; align-items: center; gap: 0.15rem 0.4rem }
.paper > header h2 { margin-right: auto }
