# Reviews

## 2027-01-08, at f642ffd

**No bug found.** The built page was tried in Chromium only.

### What was tried

- Batches 1 to 12 of all twelve tins, played through the page and compared with a separate model
  that finds readings by least power. That covered readings, counts, "enough readings", warnings,
  verdicts, stars and repeats among ten batches.
- 1,579 hints for the drawing, from full, sparse and nearly right sheets, some undone and redone.
  Each changed one place, in order, towards a nearest answer, and Hint went grey just when the
  drawing was right.
- 1,728 workings, for their arithmetic, Kirchhoff's law, and using each busy resistor once.
- The largest input: all 62 hookups in Black Treacle's notebook, with ten diodes drawn.
- Double clicks and taps on the shelf, Pry, "Pry it off", "Another of these" and Next. Dragging,
  keys during the question before prying, and Hint's tip, note and mark, with the note on a phone.
- Two tabs at once, killing the browser just after a hint, and storage that's full or blocked, which
  the page reports. Batches 0 and 2^63 − 1 do as README.md's Limits say.

### For the owner to decide

1. **A hint can cost a star and change nothing.** On a fresh Bridge Mints, set +B −C, and press Hint
   before reading it. That's the hookup that it would choose, so only the button's price changes,
   and nothing says "read this one". The ticket keeps this kind of hint as it was.
2. **A save that's cut short loses every tin.** Solve Peppermints, take a reading on Fish Hooks, cut
   the last 20 characters off the saved text, and reload. The shelf has no stars, though
   Peppermints' part of the text is whole, and README.md says that "the others are kept". The page
   warns, and keeps a copy of the text. It took an edit by hand, and no crash did it.
3. **Hint's note can block the Bridge buttons.** At 390 × 664, with Hint at the window's bottom edge,
   the note lies over that row for its eight seconds, and a tap on Bridge B–C does nothing.
4. **Two tabs that save at the same instant can lose one change, and not say so.** Hint in one and a
   part drawn in the other left just the part, with the hint unpaid. With 3 ms or more between them
   both were kept, so one person is unlikely to do it.
