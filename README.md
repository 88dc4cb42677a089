# Four Terminals, One Sealed Tin

This is a puzzle for anyone who's learning circuits. It gives practice in working out what's in a
circuit from a few well-chosen measurements. Each of twelve tins has four brass terminals, hides
some resistors, diodes and wires, and comes with a list of what might be inside.

You clip a battery and a meter to two terminals, bridge others with spare leads if you like, and take
readings. Then you draw a circuit that explains them, and pry off the lid to see whether you were
right. "Show the working" gives the voltages, the currents and the sum behind a reading, and Hint
helps if you're stuck.

The page has no server. It's written in Stet, whose pages are experimental, and it has been tried
only in Chromium. It's [proved](#whats-proved) that a reading is the only one that the parts' laws
allow, and that a drawing is accepted just when it behaves like the tin. That the laws are written
down rightly, and all that the page shows and saves, are [only tested](#whats-only-tested).

## Running it

You need Stet, and Node 22.15 or later. Run this in the project's top folder:

    stet run --watch

Here's a first game, in a browser that has no saved work.

1. Open http://127.0.0.1:8080. The first tin is Peppermints, and its slip says that it holds exactly
   one of three resistors. The red clip is on A.
2. In the row of buttons marked "Black −", press **D**. Then press **Take a reading**. The page says
   "4 mA: from red to black, the tin acts like 2 kΩ." The notebook says "You have all the readings
   that you need."
3. Under "Your drawing", press **2 kΩ**, and then the **+** between A and D.
4. Press **Pry off the lid**. The verdict is "That's it, part for part!", with three stars: "Solved",
   "Within par" and "No hints". The Shelf button now shows "★ 3 of 36".

These commands check a change, and build the site. The tests also need Python 3 and Chromium.

    stet prove --thorough             # This proves the claims.
    stet test --thorough --scripts    # This runs all the tests.
    stet release                      # This writes the site to site/dist.

## The rules

### Circuits

- Parts are ideal. A wire has no resistance, a resistor has 1, 2, 3 or 6 kΩ, and a diode is a wire
  one way and a gap the other.
- A part joins two terminals, or in three of the tins a terminal and a hidden solder tag. No two
  parts join the same pair.
- The battery gives 12 V through 1 kΩ of its own. The meter is in series with it, and shows
  milliamps as an exact fraction.
- A hookup is the two clips on different terminals, and up to two spare leads.
- Two circuits behave alike if every hookup reads the same for both, however they're wired.

### Readings and the notebook

- While the lid is on, the whole page gives away nothing about the tin that its list of parts and
  the counted readings haven't.
- Repeats and shorts aren't counted. A repeat makes the same connections as an earlier reading. A
  short is a hookup whose spare leads, one or both, join the two clips. For a short the meter shows
  12 mA at once, and there's no reading to take. A hookup that reads 12 mA because of a wire or a
  diode in the tin is no short.
- The notebook shows all its lines in one list, oldest first, with no pages.
- A tin never holds a part that no hookup could detect, but the notebook's count of ways to wire the
  list includes circuits that do. So a student may be sure before there are "enough readings".

### Prying and stars

- A drawing is right if it behaves like the tin, even with parts that aren't on the list. A wrong
  one is shown a hookup that exposes it.
- Prying is final, whether the drawing is right or wrong. The page asks first, unless the readings
  and the list together show that the drawing is right.
- A right drawing earns a star, with another for keeping to par and a third for taking no hints. Par
  is two more than the readings that the hints need for the unluckiest circuit on the list.
- The shelf keeps the most stars from any one batch of each tin.

### Batches

- An opened tin can be swapped for its next batch. A batch is the same for everyone, and batches
  never run out.
- Among any ten batches in a row of one tin, batch 1 included, no two behave alike. A circuit may
  come back ten batches later, which is a long enough wait.

### Hints

- A hint takes one press. Until there are enough readings it sets up a telling hookup, and after
  that it puts one place in the drawing right. The button's tip says which comes next.
- Only the first on a batch costs a star, whichever kind it is, and nothing wins that back. The
  button reads "Hint (costs a star)" until then, and "Hint (free)" afterward.
- A hint for the drawing draws a missing part, rubs out one that doesn't belong, or swaps a wrong
  one, which includes turning a diode round. It takes the first place that needs a change, in the
  order A–B, A–C, A–D, B–C, B–D, C–D, and then the tag's from A to D. It takes no reading, leaves the
  clips, the leads and the tool alone, and is one step for Undo and Redo.
- It goes by the notebook, and never looks in the tin. If several circuits still fit, it leads to the
  one that's the fewest changes from the drawing, passing over any with a part that can't be detected.
- With enough readings, Hint is unavailable just when the drawing would be judged right, even if it
  has other parts than the tin, or one that does nothing. That takes ten presses at most.
- Every press brings up a note that says what was done. A hookup's note names it, even if it was on
  the bench already. A place that was put right is also marked on the sheet.
- A note stays for eight seconds at most. A note or a mark goes at a reload or a change of tin. A
  hookup's note also goes when the hookup is read or changed, and a drawing's note and mark go when
  the drawing changes.

### The working and the moving dots

- "Show the working" gives the drawing's working for the hookup on the bench, and the tin's beside
  it once the lid is off. It takes no reading and costs no star. Voltages and currents that differ
  between the two are marked ≠.
- Voltages are counted from the black clip. A point is "floating" if the laws allow it more than one.
- No current goes round a loop without passing through the battery. A wire, lead or diode is "shared"
  if the laws still allow it more than one current, as when they're side by side. A diode that can
  carry none is "off".
- The moving dots agree with every current that's given, and show one lawful way to split those
  that are shared. They run along the parts, and not the leads.
- The sum leaves out the resistors that carry no current. Wires, leads, and diodes that aren't off
  join their ends, even at 0 mA. Each step takes two values, in series or in parallel. If steps can't
  get down to one value there are none, and the resistance is the red clip's voltage over the
  battery's current.
- The same parts give the same working and the same dots, in the tin or in a drawing, in whatever
  order they were drawn.

### Saved work and tabs

- Work is saved in the browser as it's done, and outlasts a crash of the browser.
- If a tin's saved work can't be read, that tin starts again, the others are kept, and the page says
  so. So a save that's cut short keeps each tin whose part is whole, exactly as it was.
- A save is checked as it's read, for an impossible part, hookup or number of stars, and for two
  parts in one place. Any other edit by hand is trusted, such as to the stars or the contents, or a
  batch number that play can't reach.
- A saved tin keeps its contents, readings and drawing, even if an older page saved it. So that one
  tin may differ from everyone else's, or behave like a batch near it, and a short that was counted
  then keeps its line and still counts. The next batch is the one that everyone gets.
- All tabs show the same tin. A click on work that another tab has just changed does nothing, and
  says so.
- "Show the working" is off at first, and stays as it's set, for every tin and in every tab.

### Layout and taps

- A hint's note is below the bench's buttons, or above them all if the window ends there. It hides
  none of them, moves nothing, and lets a tap or a drag through to what's under it.
- The working is below the bench's buttons and the sheet, and never moves them. For that, once it
  has been shown, the page keeps a window's height of room below the sheet until it's reloaded.
- For a second after prying, "Next", "Another of these", "Shelf" and "How it works" ignore taps and
  clicks, so that a second tap can't take the verdict away. The keyboard isn't held up.

### Themes

- In a high-contrast theme the bench, the sheet and the pictures of parts keep their own colors, and
  the rest takes the theme's.
- With a dark system theme, the browser's automatic dark mode changes nothing.

## What's proved

The proofs are about site/src/rules, and hold for every circuit and every hookup. That the page
passes the rules the right tin and hookup, shows what they return, and saves it, is only tested.

A tin's *listing* is all the circuits that its list of parts allows. Making it is only tested, and
the rules marked † rely on its having a circuit that behaves like the tin.

**Readings**

- The solver always finds a reading, even for ten parts with both spare leads on. One of its guesses
  about the diodes is always right, and no number overflows.
- The laws of the parts, with Kirchhoff's, allow only one meter reading, and that's exactly the
  fraction that's computed. It's in its lowest terms, so two are equal just when their values are.
- A reading is always from 0 to 12 mA. A short reads 12 mA, whatever is in the tin.
- Two hookups count as alike just when they make the same connections, and then they read alike.
  One counts as a short just when the spare leads join its clips.
- While the lid is on, only shorts and repeats are free. A repeat is a hookup like one that has been
  counted, and shows what that one did. Any other hookup shows nothing until it's read and counted.
  No work on a tin adds a short to its readings.
- If two sealed tins have the same notebook, the meter does the same for both on every hookup.
- A circuit reads the same in whatever order its parts were drawn.

**The working**

- Every voltage and current that's given is the only one that the laws allow, with no current going
  round a loop. Wherever it says "floating" or "shared", they allow at least two.
- Every node has a voltage or floats, and every part and spare lead has a current or is shared. A
  resistor is never shared, and no diode's current runs backward.
- Each step of a sum takes resistors of the circuit, at their own values, or the results of earlier
  steps. Two in series carry the same current, and come to a + b. Two in parallel have the same
  voltage across them, and come to (a × b) ÷ (a + b). That they're really wired in series or in
  parallel is only tested.
- The last line is true, and ends at exactly the circuit's reading. There's "no path" just at 0 mA,
  and "no resistor in the way" just at 12 mA. A bridge's division is true too.

**The notebook and the verdict**

- The notebook has the tin's own reading for each hookup that was counted, in order.
- The count after each reading is of just the circuits in the listing that explain every reading so
  far.
- There are enough readings, and no more hookups to hint at, just when the circuits that fit all
  behave alike. Any circuit in the listing that explains the readings is then accepted.†
- Prying needs no warning just when something is drawn, it explains every reading, and it behaves
  like all the circuits that still fit, of which there's at least one. Such a drawing is accepted,
  whatever its parts.†
- A drawing is accepted just when every hookup gives the same reading for it as for the tin, and
  the hookup that's chosen for a wrong one gives two different readings.
- There's a verdict, and a list of what's inside, just when the tin is open, and the list is just
  what it holds. That the page shows neither any sooner is only tested.
- No circuit has two parts between the same pair.

**Hints for the drawing**

- There are none until there are enough readings. After that there's one just when the drawing would
  be judged wrong, and ten at most make any drawing right.†
- Each leads to a circuit that still fits, and changes exactly one place: the first where the
  drawing differs from that circuit.
- Every part of that circuit can be detected, unless that's true of none that fit.

**Stars and the shelf**

- There are no stars unless the lid is off and the drawing is right. Then there are three, less one
  for going over par and one for taking a hint. That pressing Hint counts as one is only tested.
- A tin's best never falls, even when it's swapped for the next batch, and rises only to the stars
  that have been earned. The total is the sum of the bests. A saved best is taken on trust, and is
  lost if that tin's saved work can't be read.
- Measuring, drawing, taking a hint and prying never change what's in the tin, its batch, or the
  work on any other tin. They never take back a reading or a hint, and once the lid is off they
  change nothing. That the shelf does record each of them on a sealed tin is only tested.
- Swapping an opened tin gives the next batch, which depends only on the tin and the batch's number.
  It never replaces a sealed tin, or touches the work on another.

**Batches**

These leave out a saved tin that an older page filled. That there's always a next batch is only
tested.

- A drawing of what any of the nine batches before held is judged wrong.
- After batch 1, a tin holds a circuit from its listing, and taking out any one part changes some
  reading.

Reading a circuit, judging a drawing and choosing the place to put right are proved never to panic.
The other proofs are about calls that return.

## What's only tested

These are checked by tests, and aren't proved.

- The laws are written down rightly, with each place's two ends and each diode's direction. Readings
  are compared with some worked out by hand, and with a separate floating-point simulation of nearly
  ideal parts.
- A tin's listing has each circuit that its list of parts allows, once, and no others. All twelve are
  compared with a plain listing.
- Batch 1 of each tin is in its listing and has no part that can't be detected, and batches never run
  out.
- A sum follows the wiring, uses each resistor that carries current just once, joins the ends of just
  the wires, leads and diodes that it should, and says "bridge" only if no order of steps would do.
  Generated circuits are checked against a model that tries every order. Their voltages and currents
  are compared with two more models, which use other methods.
- The same parts give the same working in any order, and the moving dots agree with it.
- The rest of the page, and the working in particular, keeps a sealed tin's secret as the meter does.
  Two sealed tins with the same notebook are compared on screen.
- Par and the choice of hookups to hint at are tested by playing out every circuit that each tin's
  list allows. Such a hint always rules something out, which is also tested on generated circuits.
- Hints for the drawing lead to the nearest circuit, and take the places in the order given above.
  Pressing Hint records its price, and leaves the bench and the tool alone. Two tins that behave
  alike are seen to get the same hints.
- Recording and saving work are compared with a plain model of two tins. Damaged saves are read,
  including one that's cut short at any byte. That work outlasts a crash was only tried by hand.
- Page tests cover what the page shows and does. That includes the drawing tools, Undo, the questions
  before prying, Hint's price, tip, note and mark, every line of the notebook, the moving dots,
  dragging, touch, the keys, two tabs and a phone's width. They also cover the working's words and
  its switch, and see that it fits and moves nothing at widths of 390, 1024 and 1366.
- Hint's note is in sight and out of the way in six sizes of window, and a second tap leaves the
  verdict on screen in five.
- The page can be seen in forced colors. test/forced_colors.py compares ordinary screenshots with
  those in both high-contrast themes, and in automatic dark mode with a dark system theme. The themes
  are emulated.

## Limits

- A batch that was edited by hand to 0 or less opens, and at 2^63 − 1 "Another of these" fails with
  an error.
- The answer is in the browser's storage, so the lid only stops those who want it to.
- Two tabs that save at almost the same instant can lose one change.
- After storage has been full, one of two tabs may stay unable to save, and says so.
- Work done in a tab that's still running a much older page may be dropped.
- A window too short for the bench's buttons and a note on either side, such as 320 × 256, can have
  the note lie over some of them. Taps still reach them.
- With Chromium's Auto Dark Mode flag on and a light system theme, the sheet's parts are navy on near
  black.

## The code

The program is in site/src.

- **rules/** has the rules, with no state or views. Start with circuit, hookup, solver and judge.
  physics has the laws as mathematics, and the proof that they allow one reading. family sorts
  circuits into ten families by their readings, and shelf takes batches from each in turn. working
  puts together what voltages, sharing and sum work out from one of the solver's flows. deduction
  has the hints for hookups, and correction those for the drawing. progress has the stars and the
  work on each tin, and save_text reads them from a save.
- **rules/proofs/** has the longer proofs, and none of it runs. alike shows that alike hookups read
  alike, and order that the order of drawing doesn't matter. floating is about the working's
  voltages, loops, balancing and settling about its currents, and steps about its sum. The rest show
  that the solver returns: matrix, elimination, stage and building that the equations are solved
  exactly, groups and currents that each guess is worked out rightly, and guesses that one of them
  is right. They rely on five nodes and at most twelve branches.
- **session.stet** has the tin in hand, and **session/** has the rest of the page's state and the
  changes to it. saving keeps the work in the browser, measuring has the hookup, sketching has the
  tools and Undo, hints has Hint, and tins chooses, pries and swaps a tin.
- **views/** draws the page, and each view's style sheet is beside it. A button that would replace or
  cover the verdict has to be verdict_guard's GuardedButton. The colors that must match are named in
  site/style.css, and site/forced_colors.css has all the rules for high-contrast themes.

A module's tests are beside it, so Hint's are in session/hints.tests. games.tests plays whole games,
and tabs.tests has two tabs share their work. The page tests take their steps from student.tests,
and from spots.tests when they go by a spot in the window. The folder test, at the project's top, has
a script that drives Chromium itself, since a page test can't force colors.

The page uses Stet's look, icons, dialogs, toasts, tooltips, shortcuts, floating panel, data table
and undo. The shelf is a dialog in place of widgets/tabs or widgets/menus, since it's a grid of twelve
pictures and they move along a single row or list. A hint's note is a floating panel in place of a
toast, since on a phone toasts pile up over the button that's being pressed.
