@import "stet/look";
@import "./forced_colors.css";

@palette { color: #e0b04c; gray: warm }

:root {
  --font-heading: "Iowan Old Style", "Palatino Linotype", Palatino, Georgia, serif;
  --radius: 8px;

  /* The bench, and the buttons that lie on it. */
  --mat: #16302b;
  --mat-button: #ffffff0f;
  --mat-edge: #ffffff26;
  --brass: #e8c268;
  --meter-case: #3a261c;
  --meter-scale: #33291f;

  /* The leads. A button, a ring or a label that stands for the red clip is a darker red than the
     bench's lead, since it has white letters on it. */
  --red-lead: #e04a3a;
  --red-clip: #c93a2b;
  --black: #17181a;
  --yellow: #f4c531;
  --green: #4cc38a;

  /* The papers. The sheet is the graph paper that's drawn on. */
  --paper: #f8f2e2;
  --sheet: #fffdf6;
  --ruling: #22335c26;
  --marked-row: #f0e2b8;
  --highlighter: #b5e0ff;

  /* What's written on them. Red ink is for what's amiss, and green for what's done. */
  --print: #2d2921;
  --pencil: #6b6250;
  --dark-pencil: #5c5444;
  --ink: #22335c;
  --faded-ink: #5b6684;
  --red-ink: #a82a1c;
  --green-ink: #1b6a40;

  /* The button that pries, and a wrong drawing's verdict. */
  --alarm: #a8322a;
}

/* A scrollbar that comes with the working mustn't shift the bench sideways. */
html { scrollbar-gutter: stable; background: var(--mat) }

body {
  min-height: 100dvh;
  background:
    radial-gradient(ellipse at 25% 25%, #ffffff12, #00000040 90%),
    linear-gradient(#ffffff0a 1px, transparent 0) 0 0 / 32px 32px,
    linear-gradient(90deg, #ffffff0a 1px, transparent 0) 0 0 / 32px 32px,
    var(--mat);
}

h1, h2, h3 { margin-block: 0; font-family: var(--font-heading); letter-spacing: 0 }
h2 { font-size: 1.3rem }
dialog.confirm h2 { margin-bottom: 1rem }

svg text {
  text-anchor: middle;
  dominant-baseline: central;
  user-select: none;
}

/* Automatic dark mode would darken the paper, and leave what's drawn on it as it is. This stops
   that only with a dark system theme. */
.light { color-scheme: only light }

.paper {
  display: grid;
  grid-template-columns: minmax(0, 1fr);
  align-content: start;
  gap: 0.6rem;
  padding: 0.8rem 1rem 1rem;
  border-radius: 5px;
  background: var(--paper);
  color: var(--print);
  box-shadow: 0 5px 14px #00000059;
}

.paper > header { display: flex; flex-wrap: wrap; align-items: center; gap: 0.15rem 0.4rem }
.paper > header h2 { margin-right: auto }

/* A data table that's written straight on a paper. */
.paper-table { border: none; background: none }
.paper-table tr { --row-background: var(--paper) }
.paper-table th { background: var(--paper) }
.paper-table :is(th, td) { white-space: normal }
