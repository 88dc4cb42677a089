// Hint, from the button to the stars: first its price, then what it does, and then its note.
import test_tabs { BrowserTab, css, open_tab, wait }
import ../rules/circuit { Place }
import ../spots { click_at, scroll_to }
import ../views/layout { route }
import ../student {
  click_each, clip, draw, hint, hookup_shown, open_tin, parts_drawn, pry, pry_anyway,
  read_hints_until_enough, save_key, save_of, take_down, take_reading,
}

with test_tabs

const note = css(".hint-note")

fn marked(tab: BrowserTab, has_tag: Bool = false) -> Place? {
  if tab.count(css(".corrected")) == 0 { return none }
  path = tab.attribute(css(".corrected path"), "d")
  Place.all.first_where(place => route(place, has_tag).path() == path) else panic("no such place")
}

fn stars_on_prying(tab: BrowserTab) -> Int {
  pry(tab)
  tab.count(css(".earned"))
}

test "Hint shows its price until one has been taken on the batch in hand" {
  tab = open_tab("/")
  tab.resize(390, 800)
  tab.click("Hint (costs a star)")
  expect hookup_shown(tab) == "+A −C, bridging A–B and C–D"
  expect tab.texts(hint) == ["Hint (free)"]
  expect tab.attribute(hint, "data-tip") == "Sets up a telling hookup"
  tab.reload()
  expect tab.texts(hint) == ["Hint (free)"]
  take_down(tab, "Fish Hooks")
  expect tab.texts(hint) == ["Hint (costs a star)"]
  take_down(tab, "Peppermints")
  expect tab.texts(hint) == ["Hint (free)"]

  // A second hint, if there is one, really is free.
  if each(false, true) { tab.click(hint) }
  draw(tab, "2 kΩ", ["A and D"])
  pry_anyway(tab)
  expect tab.texts(css(".total")) == ["★ 2 of 36"]
  tab.click("Another of these")
  expect tab.texts(hint) == ["Hint (costs a star)"]
}

// The bench's column is at its narrowest on a small phone, and at 740 and 1180.
test "both buttons fit at any width, and stay where they are when the price changes" {
  tab = open_tab("/")
  tab.resize(each(320, 390, 740, 1024, 1180, 1366), 1000)
  boxes = tab.bounding_boxes(css(".actions button"))
  expect boxes.size == 2 and not boxes[0].overlaps(boxes[1])
  for target in [css("html"), css(".actions"), "Take a reading", "Hint (costs a star)"] {
    expect not tab.overflows_horizontally(target)
  }

  tab.click("Hint (costs a star)")
  expect tab.bounding_boxes(css(".actions button")) == boxes
}

test "hints lead to the answer, and then run out" {
  tab = open_tab("/")
  for _ in 0..3 {
    if tab.is_visible(css(".enough")) { break }
    tab.click(hint)
    tab.click("Take a reading")
  }

  expect tab.texts(css(".suspects strong")) == ["1"]
  tab.click(hint)
  expect tab.is_visible("2 kΩ between A and D") and tab.is_disabled(hint)
}

test "five hints draw Bridge Mints, for one star and no readings" {
  set_time_limit(2m)
  tab = open_tin("Bridge Mints")
  take_reading(tab, "A", "B")
  expect tab.attribute(hint, "data-tip") == "Sets up a telling hookup"
  take_reading(tab, "A", "C")
  expect tab.texts(hint) == ["Hint (costs a star)"]
  parts: List<Text> = [
    "1 kΩ between A and B",
    "3 kΩ between A and D",
    "2 kΩ between B and C",
    "3 kΩ between B and D",
    "6 kΩ between C and D",
  ]

  for index in 0..parts.size {
    expect tab.attribute(hint, "data-tip") == "Puts one place in your drawing right"
    tab.click(hint)
    expect parts_drawn(tab) == parts[..=index] and tab.texts(hint) == ["Hint (free)"]
    expect tab.texts(note) == ["Drew {parts[index]}"]
  }

  expect tab.is_disabled(hint)
  expect tab.attribute(hint, "data-tip") == "There's nothing left to put right"
  expect hookup_shown(tab) == "+A −C"
  expect tab.texts(css(".tally")) == ["2 readings · par 5"]
  expect stars_on_prying(tab) == 2
}

test "hints rub out and swap, and leave the tool and the leads alone" {
  set_time_limit(2m)
  tab = open_tin("Peppermints")
  take_reading(tab, "A", "D")
  tab.click("Bridge B–C")
  draw(tab, "6 kΩ", ["A and B"])
  draw(tab, "3 kΩ", ["A and D"])
  draw(tab, "wire", ["C and D"])
  tab.click(hint)
  expect parts_drawn(tab) == ["3 kΩ between A and D", "wire between C and D"] and marked(tab) == :ab
  expect tab.texts(note) == ["Rubbed out the 6 kΩ between A and B"]
  tab.click(hint)
  expect parts_drawn(tab) == ["2 kΩ between A and D", "wire between C and D"] and marked(tab) == :ad
  expect tab.texts(note) == ["Swapped the 3 kΩ for 2 kΩ between A and D"]
  tab.click(hint)
  expect parts_drawn(tab) == ["2 kΩ between A and D"] and tab.is_disabled(hint)
  expect tab.texts(css(".tools [aria-pressed=true]")) == ["wire"]
  expect hookup_shown(tab) == "+A −D, bridging B–C"
  tab.click("Clear")
  expect tab.is_enabled("Hint (free)")
}

test "Undo takes back a hint in one step, but not its price" {
  set_time_limit(2m)
  tab = open_tin("Fish Hooks")
  take_reading(tab, "C", "B")
  take_reading(tab, "B", "A")
  draw(tab, "2 kΩ", ["A and B"])
  draw(tab, "diode", ["B and C"])
  tab.click(hint)
  expect parts_drawn(tab) == ["2 kΩ between A and B", "diode from C to B"] and tab.is_disabled(hint)
  expect marked(tab) == :bc and tab.texts(note) == ["Turned the diode round, to point from C to B"]
  tab.click("Undo")
  expect parts_drawn(tab) == ["2 kΩ between A and B", "diode from B to C"] and marked(tab) is none
  expect tab.is_enabled("Hint (free)") and tab.count(note) == 0
  tab.click(each("diode from B to C", "Redo"))
  expect parts_drawn(tab) == ["2 kΩ between A and B", "diode from C to B"] and tab.is_disabled(hint)
  expect marked(tab) is none and stars_on_prying(tab) == 2
}

test "hints take the tag's places last, and go on after a reload" {
  set_time_limit(5m)
  tab = open_tin("Black Treacle")
  take_reading(tab, "B", "C", bridging: ["B–D"])
  take_reading(tab, "B", "A", bridging: ["B–C", "B–D"])
  take_reading(tab, "C", "D", bridging: ["A–B"])
  expect tab.texts(css(".meter, .suspects strong")) == ["1", "2 mA", "3 mA", "2 mA"]
  draw(tab, "3 kΩ", ["A and D"])
  draw(tab, "1 kΩ", ["D and the tag"])
  right: List<Text> = [
    "3 kΩ between A and D",
    "diode from A to the tag",
    "diode from the tag to B",
    "2 kΩ between C and the tag",
  ]

  wrong: List<Text> = ["1 kΩ between D and the tag"]
  tab.click(hint)
  expect parts_drawn(tab) == right[..2] + wrong and marked(tab, has_tag: true) == :a_tag
  tab.click(hint)
  tab.reload()
  expect parts_drawn(tab) == right[..3] + wrong
  tab.click("Hint (free)")
  expect parts_drawn(tab) == right + wrong
  tab.click(hint)
  expect parts_drawn(tab) == right and tab.is_disabled(hint)
}

test "a drawing that's right already gets no hint, and keeps its star" {
  set_time_limit(2m)
  tab = open_tin("Peppermints")
  draw(tab, "2 kΩ", ["A and D"])
  expect tab.is_enabled(hint)
  take_reading(tab, "A", "D")
  expect tab.is_disabled(hint) and stars_on_prying(tab) == 3
}

test "both kinds of hint cost one star between them, and the next batch starts afresh" {
  set_time_limit(2m)
  tab = open_tin("Pear Drops")
  draw(tab, "6 kΩ", ["B and C"])
  first_hookup = hookup_shown(tab)
  tab.click(hint)
  expect hookup_shown(tab) != first_hookup and parts_drawn(tab) == ["6 kΩ between B and C"]
  for span in tab.texts(css("[aria-label='Spare leads'] [aria-pressed=true]")) {
    tab.click("Bridge {span}")
  }

  take_reading(tab, "A", "D")
  take_reading(tab, "A", "D", bridging: ["A–B"])
  tab.click("Hint (free)")
  expect parts_drawn(tab) == ["1 kΩ between A and D", "6 kΩ between B and C"]
  tab.click(hint)
  expect parts_drawn(tab) == ["1 kΩ between A and D"]
  tab.click(hint)
  expect parts_drawn(tab) == ["1 kΩ between A and D", "3 kΩ between B and D"]
  expect stars_on_prying(tab) == 2
  tab.click("Another of these")
  tab.click("Hint (costs a star)")
  expect hookup_shown(tab) != first_hookup and parts_drawn(tab).is_empty()
}

// Star Anise holds a star, and the other tab's holds the triangle that behaves like it.
test "hints don't give away which of two alike circuits is in the tin" {
  set_time_limit(2m)
  (star, triangle) = (open_tin("Star Anise"), open_tab("/", browser: "other"))
  read_hints_until_enough(star)
  var save = save_of(star)
  for (arm, side) in [("a_tag", "ac"), ("c_tag", "ad"), ("d_tag", "cd")] {
    save = save.replace(arm + `","part":{"resistor":2}`, side + `","part":{"resistor":6}`)
  }

  expect not save.contains("_tag")
  triangle.store(:unsent, save_key, save)
  for _ in 0..3 {
    for tab in [star, triangle] { tab.click(hint) }
    expect parts_drawn(star) == parts_drawn(triangle)
  }

  for tab in [star, triangle] { expect stars_on_prying(tab) == 2 }
}

test "two tabs take turns at the hints, and neither can undo the other's" {
  set_time_limit(2m)
  (first, second) = (open_tin("Fish Hooks"), open_tab("/"))
  take_reading(first, "C", "B")
  take_reading(second, "B", "A")
  first.click("Hint (costs a star)")
  second.click("Hint (free)")
  expect parts_drawn(first) == ["2 kΩ between A and B", "diode from C to B"]
  expect first.is_disabled(hint) and first.is_disabled("Undo") and second.is_enabled("Undo")
}

test "a hint for a drawing that another tab has just changed does nothing, and costs nothing" {
  set_time_limit(2m)
  (tab, other) = (open_tab("/"), open_tab("/", browser: "other"))
  for student in [tab, other] { take_reading(student, "A", "D") }
  draw(other, "3 kΩ", ["B and C"])
  unseen = save_of(other)
  tab.store(:unsent, save_key, unseen, is_heard: false)
  tab.click(hint)
  expect save_of(tab) == unseen and tab.count(note) == 0
  expect tab.is_visible("Another tab has changed your work, so nothing was done.")
  expect tab.is_enabled("Hint (costs a star)") and tab.is_disabled("Undo")
  expect marked(tab) is none
}

// The hint leaves the sheet empty, like that of any other tin or batch.
test "the mark lasts until the drawing changes, in any tab, and stays on its own sheet" {
  set_time_limit(2m)
  (tab, other) = (open_tab("/"), open_tab("/"))
  take_reading(tab, "A", "D")
  tab.click("Draw between A and B")
  tab.click(hint)
  tab.click("wire")
  take_reading(tab, "B", "C")
  take_reading(other, "C", "D")
  wait(1m)
  expect marked(tab) == :ab and parts_drawn(tab).is_empty()
  if each(none, "Another of these", "Next: Fish Hooks") is some(way_on) {
    pry_anyway(other)
    other.click(way_on)
  } else {
    click_each(other, ["Draw between C and D", "1 kΩ between C and D"])
  }

  expect marked(tab) is none and parts_drawn(tab).is_empty()
}

// Peppermints, with enough readings and three places to put right.
fn open_to_correct() -> BrowserTab {
  tab = open_tab("/")
  take_reading(tab, "A", "D")
  draw(tab, "1 kΩ", ["A and B", "A and D", "C and D"])
  tab
}

test "each hint's note replaces the last, and stays for eight seconds" {
  set_time_limit(2m)
  tab = open_to_correct()
  tab.click(hint)
  wait(7s)
  tab.click(hint)
  wait(7s)
  expect tab.texts(css("[role=status] .hint-note")) == ["Swapped the 1 kΩ for 2 kΩ between A and D"]
  wait(2s)
  expect tab.count(note) == 0
}

// The bench is in one, two or three columns, and the window may be short.
const windows = [(320, 568), (390, 664), (568, 320), (844, 390), (1024, 700), (1366, 600)]

// Presses Hint with its top at this height in the window.
fn expect_note_out_of_the_way(tab: BrowserTab, width: Int, height: Int, top: F64) {
  scroll_to(tab, hint, top)
  held = css(".bench, .clips button, .choices button, .actions button, .graph-paper")
  (button, boxes) = (tab.bounding_box(hint), tab.bounding_boxes(held))
  click_at(tab, button.x + 80.0, button.y + 10.0)
  wait(1s)
  box = tab.bounding_box(note)
  expect 0.0 <= box.x and box.x + box.width <= F64(width)
  expect 0.0 <= box.y and box.y + box.height <= F64(height)
  expect not tab.overflows_horizontally(note) and tab.bounding_boxes(held) == boxes
  expect not tab.bounding_boxes(css("button:not(.handle), label")).any(it => it.overlaps(box))

  // Pointing at what's under the note fails if the note would take the press.
  under = css(if box.y < button.y { ".bench" } else { ".caption" })
  corner = tab.bounding_box(under)
  tab.point_at(under, box.x + 20.0 - corner.x, box.y + 20.0 - corner.y)
}

test "wherever Hint is in the window, a hookup's note is in sight and out of the way" {
  set_time_limit(5m)
  (tab, (width, height)) = (open_tab("/"), each(windows))
  tab.resize(width, height)
  for above_edge in [20, 46, 90, 120, height / 2, height - 2] {
    expect_note_out_of_the_way(tab, width, height, F64(height - above_edge))
  }
}

test "wherever Hint is in the window, a drawing's note is in sight and out of the way" {
  set_time_limit(5m)
  (tab, (width, height)) = (open_to_correct(), each(windows))
  tab.resize(width, height)
  for top in [F64(height) - 46.0, F64(height) / 2.0, 2.0] {
    expect_note_out_of_the_way(tab, width, height, top)
  }

  // The last press has left the focus on a button that's unavailable.
  expect tab.is_disabled(hint)
  tab.press("ctrl+z")
  expect tab.is_enabled(hint)
}

test "a hint for the hookup that's already on the bench says to read it" {
  set_time_limit(2m)
  tab = open_tin("Bridge Mints")
  clip(tab, "B", "C")
  tab.click(hint)
  expect hookup_shown(tab) == "+B −C" and tab.texts(hint) == ["Hint (free)"]
  expect tab.count(css(".meter")) == 0
  expect tab.texts(note) == ["+B −C is a telling hookup. Take a reading."]
  wait(9s)
  expect tab.count(note) == 0
  tab.click(hint)
  expect tab.texts(note) == ["+B −C is a telling hookup. Take a reading."]
  tab.click("Take a reading")
  expect tab.texts(css(".readout")) == ["51/11 mA"] and tab.count(note) == 0
}

test "a hookup's note names its leads, and goes for good when one comes off" {
  set_time_limit(2m)
  tab = open_tin("Mustard")
  tab.click(hint)
  expect tab.texts(note) == ["+A −D, bridging B–C is a telling hookup. Take a reading."]
  for left in ["+A −D", "+A −D, bridging B–C"] {
    tab.click("Bridge B–C")
    expect hookup_shown(tab) == left and tab.count(note) == 0
  }
}

test "a hookup's note is in just its own tab, and goes when any tab reads that hookup" {
  set_time_limit(2m)
  (first, second) = (open_tin("Shortbread"), open_tab("/"))
  said: List<Text> = ["+D −A is a telling hookup. Take a reading."]
  first.click(hint)
  expect first.texts(note) == said and second.count(note) == 0
  expect hookup_shown(second) == "+A −B" and second.texts(hint) == ["Hint (free)"]
  second.click("Take a reading")
  expect second.texts(css(".readout")) == ["12/7 mA"] and first.texts(note) == said
  take_reading(second, "D", "A")
  expect first.count(note) == 0 and first.texts(css(".readout")) == ["12 mA"]
}

type Step = hint | read | swap | same_clip | draw | undo | linger | other_tin | next_batch

fn Step.take(self, tab: BrowserTab) {
  match self {
    :hint => tab.click(hint)
    :read => tab.press("r")
    :swap => tab.press("s")
    :same_clip => tab.click(css("button.red[aria-pressed=true]"))
    :draw => tab.click(css(".seat:nth-of-type(2)"))
    :undo => tab.press("ctrl+z")
    :linger => wait(5s)
    :other_tin => {
      is_first = tab.texts(css(".lid .title")) == ["Peppermints"]
      take_down(tab, if is_first { "Fish Hooks" } else { "Peppermints" })
    }
    :next_batch => {
      if tab.is_visible(css(".ready")) { pry(tab) } else { pry_anyway(tab) }
      tab.click("Another of these")
    }
  }
}

// What a note is about, as the page shows it.
fn subject(tab: BrowserTab, is_drawing: Bool) -> List<Text> {
  tin = tab.texts(css(".lid text"))
  if not is_drawing {
    return tin + [hookup_shown(tab)] + tab.texts(css(".readout"))
  }

  tin + parts_drawn(tab)
}

data Said { words: List<Text>, is_drawing: Bool, about: List<Text>, seconds: Int = 0 }

// Each step is taken twice, since the second may put back what the first changed.
test "every press of Hint says what it did, for as long as that's fresh and true" {
  set_time_limit(5m)
  (tab, chosen) =
    (if each(false, true) { open_to_correct() } else { open_tab("/") }, each(Step.all))
  var said: Said? = none
  for step in [
    Step.hint,
    :linger,
    :hint,
    chosen,
    chosen,
    :linger,
    :hint,
    :linger,
    chosen,
    :linger,
  ] {
    if step == :hint and tab.is_disabled(hint) { continue }
    is_drawing = tab.is_visible(css(".enough"))
    step.take(tab)
    words = tab.texts(note)
    if step == :hint {
      for_hookup = "{hookup_shown(tab)} is a telling hookup. Take a reading."
      expect words.size == 1 and (words[0] == for_hookup) != is_drawing
      said = Said { words, is_drawing, about: subject(tab, is_drawing) }
    } else if said is some(last) {
      seconds = last.seconds + (if step == :linger { 5 } else { 0 })
      is_true = subject(tab, last.is_drawing) == last.about
      said = if seconds < 8 and is_true { Said { ..last, seconds } } else { none }
    }

    expect tab.texts(note) == (said?.words else [])
  }
}

test "with Hint at the window's bottom edge, its note leaves the Bridge buttons free" {
  set_time_limit(2m)
  (tab, (width, height)) = (open_tab("/"), each((390, 664), (1024, 700)))
  tab.resize(width, height)
  take_reading(tab, "A", "D")
  scroll_to(tab, hint, F64(height) - tab.bounding_box(hint).height)
  buttons = css(".clips button, .choices button, .actions button")
  boxes = tab.bounding_boxes(buttons)
  tab.tap(hint)
  expect tab.texts(note) == ["Drew 2 kΩ between A and D"]
  box = tab.bounding_box(note)
  expect 0.0 <= box.y and box.y + box.height <= F64(height)
  expect tab.bounding_boxes(buttons) == boxes and not boxes.any(button => button.overlaps(box))
  tab.tap("Bridge B–C")
  expect hookup_shown(tab) == "+A −D, bridging B–C"
}

test "a lead can be dragged from a terminal that's under the note" {
  set_time_limit(2m)
  tab = open_tab("/")
  tab.resize(390, 664)
  scroll_to(tab, hint, 618.0)
  tab.tap(hint)
  expect tab.bounding_box(note).overlaps(tab.bounding_box("Terminal D"))
  tab.finger_down("Terminal D", 23, 42)
  tab.finger_move("Terminal C", 23, 42)
  tab.finger_up()
  expect hookup_shown(tab) == "+A −C, bridging A–B"
}
