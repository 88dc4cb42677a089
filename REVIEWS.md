# Reviews

## 2027-01-08, at f642ffd

**No bug found.** The built page was tried in Chromium only.

### What was tried

- Batches 1 to 12 of all twelve tins, played through the page and compared with a separate model
  that finds readings by least power. That covered readings, counts, "enough readings", warnings,
  verdicts, stars and repeats among ten batches.
- 1,579 hints for the drawing, from full, sparse and nearly right sheets, some undone and redone.
  Each changed one place, in order, towards a nearest answer, and Hint went grey just when the
  drawing was right.
- 1,728 workings, for their arithmetic, Kirchhoff's law, and using each busy resistor once.
- The largest input: all 62 hookups in Black Treacle's notebook, with ten diodes drawn.
- Double clicks and taps on the shelf, Pry, "Pry it off", "Another of these" and Next. Dragging,
  keys during the question before prying, and Hint's tip, note and mark, with the note on a phone.
- Two tabs at once, killing the browser just after a hint, and storage that's full or blocked, which
  the page reports. Batches 0 and 2^63 − 1 do as README.md's Limits say.

### For the owner to decide

1. **A hint can cost a star and change nothing.** On a fresh Bridge Mints, set +B −C, and press Hint
   before reading it. That's the hookup that it would choose, so only the button's price changes,
   and nothing says "read this one". The ticket keeps this kind of hint as it was.
2. **A save that's cut short loses every tin.** Solve Peppermints, take a reading on Fish Hooks, cut
   the last 20 characters off the saved text, and reload. The shelf has no stars, though
   Peppermints' part of the text is whole, and README.md says that "the others are kept". The page
   warns, and keeps a copy of the text. It took an edit by hand, and no crash did it.
3. **Hint's note can block the Bridge buttons.** At 390 × 664, with Hint at the window's bottom edge,
   the note lies over that row for its eight seconds, and a tap on Bridge B–C does nothing.
4. **Two tabs that save at the same instant can lose one change, and not say so.** Hint in one and a
   part drawn in the other left just the part, with the hint unpaid. With 3 ms or more between them
   both were kept, so one person is unlikely to do it.

## 2027-01-08, again, at 2a80849

**One small bug, in how the sheet is shown.** No reading, working or verdict was wrong. The built
page was tried in Chromium only, with phones, themes and languages emulated.

### The bug

**When the browser forces dark colors, Hint's mark can't be seen, and the sheet is hard to read.**

- **Input.** Turn on a dark high-contrast theme. In Chromium's DevTools, under Rendering, that's
  `forced-colors: active` with `prefers-color-scheme: dark`. On a fresh Peppermints, read +A −D, draw
  1 kΩ at A–B and at B–C, and press Hint, which rubs out A–B.
- **The right answer.** A–B is marked, as README.md and the ticket say, and the terminals' letters
  and the drawn parts can be read.
- **What it did.** No mark shows. B and C, which have no clip, are white discs with no letter. With
  Chromium's automatic dark mode in place of that theme the letters show, but the mark barely does,
  and the resistor and its "1 kΩ" are navy on near black. Hint's note is right in both, and the sheet
  is fine in a light high-contrast theme.

### What was tried

- 3,600 workings, of generated tins and drawings with up to ten parts and both leads, read off the
  page and compared with a separate exact model. That covered every voltage and current, "floating",
  "shared", "off", the ≠ marks, and the dots' direction and speed. Each of 2,223 steps was really
  wired in series or in parallel, and none of 98 bridges could be done by steps.
- Saves made by real older pages, built from 6e4650d and bf76dbd. They opened with the same readings,
  drawings and batches, and hints finished each of them.
- The order of Tab, Enter held on Pry, R with Alt or Meta, keys while the shelf is open, and Undo
  after the button with the focus goes grey. Two fingers on the two clips.
- Going Back to a cached page, and waking a frozen tab, after another tab had changed the work.
- Large text, a phone on its side, and an Arabic locale at a width of 320.
- Gunpowder Tea and Black Treacle with the processor six times slower. The worst press took a second.
- `stet test --js` passes, though it leaves out 89 tests, such as those that open the page.

### For the owner to decide

These follow the four points above, which weren't tried again.

5. **Work in a tab that's still running a page from before 37ec25e is dropped, with no warning.**
   Leave such a tab open, and do anything that saves in today's page. Then take a reading on Mustard
   in the old tab, and reload it. The reading is gone. It matters only if such a page was published.
6. **After storage has been full, one of two tabs can stay unable to save.** Fill the site's storage,
   and draw a part in one tab. Make room, and take a reading on another tin in the second tab. The
   first no longer follows the second, and still saved nothing 40 seconds later, so three stars won
   there went when it was closed. It does say that the changes couldn't be saved. If the second tab
   is left alone, the first recovers.
7. **On a small phone, "Next" comes up just where "Pry it off" was.** At 375 × 667, pry Peppermints
   with a wrong drawing. A second tap within 250 ms is ignored, but one at 400 ms goes on to Fish
   Hooks before the verdict can be read. The shelf leads back to it.
