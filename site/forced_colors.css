/* All that the page does about high-contrast themes. Such a theme replaces the colors of words,
   backgrounds and borders, but not an SVG's fills and strokes. So the plan has two halves:

   1. A picture whose colors mean something keeps them all, along with what's behind it.
   2. Everything else takes the theme's colors, and gets a border wherever color alone set it apart.

   The views' own sheets come after this one, so a rule here needs a more specific selector than
   any of theirs that it overrides. test/forced_colors.py checks the result. */
@media (forced-colors: active) {
  /* 1. The bench, the sheet, the slip's parts, and the notebook's clips and leads. */
  .bench, .graph-paper, .slip svg, .recall span { forced-color-adjust: none }

  /* The theme takes the mat and the slip away, so these bring a piece of their own. */
  .bench { background: color-mix(in srgb, var(--mat), white 5%) }
  .slip svg { border-radius: 4px; background: var(--slip) }

  /* These would inherit the theme's color for words, which may be white. */
  .recall :is(.yellow, .green) { color: black }

  /* The buttons that lie over the pictures stay unseen. */
  .bench .handle, .graph-paper .seat { border: 0 }

  /* 2. The help's symbols go with its words. Borders show the chosen buttons and Hint's note. */
  .legend svg { color: CanvasText }
  .bench-buttons .choices button[aria-pressed="true"] { border-color: Highlight; box-shadow: inset 0 0 0 2px Highlight }
  .bench-buttons .hint-note { border: 2px dashed }
}
