@import "stet/look";

@palette { color: #e0b04c; gray: warm }

:root {
  --font-heading: "Iowan Old Style", "Palatino Linotype", Palatino, Georgia, serif;
  --radius: 8px;
  --mat: #16302b;
  --paper: #f8f2e2;
  --ink: #22335c;
  --brass: #e8c268;
  --red: #e04a3a;
  --black: #17181a;
  --yellow: #f4c531;
  --green: #4cc38a;
}

body {
  min-height: 100dvh;
  background:
    radial-gradient(ellipse at 25% 25%, #ffffff12, #00000040 90%),
    linear-gradient(#ffffff0a 1px, transparent 0) 0 0 / 32px 32px,
    linear-gradient(90deg, #ffffff0a 1px, transparent 0) 0 0 / 32px 32px,
    var(--mat);
}

h2 { font-size: 1.15rem }

svg text {
  text-anchor: middle;
  dominant-baseline: central;
  user-select: none;
}
