import test_tabs { BrowserTab, css, open_tab, wait }
import ../rules/wiring { diode, resistor, reversed_diode, wire }
import ./spots { click_at, scroll_to }

const hint = css(".take-hint")
const note = css(".hint-note")

expect report(:draw(reversed_diode(:b_tag))) == "Drew a diode from the tag to B"
expect report(:rub_out(wire(:cd))) == "Rubbed out the wire between C and D"
expect report(:swap(diode(:bc), wire(:bc))) == "Swapped the diode for a wire between B and C"
expect report(:swap(resistor(:ab, 6), diode(:ab))) == "Swapped the 6 kΩ for a diode from A to B"

// Peppermints, with enough readings and three places to put right.
fn open_to_correct() -> BrowserTab {
  tab = open_tab("/")
  for target in ["Put the black clip on D", "Take a reading"] { tab.click(target) }
  for place in ["A and B", "A and D", "C and D"] { tab.click("Draw between {place}") }
  tab
}

test "each hint's note replaces the last, and stays for eight seconds" with test_tabs {
  set_time_limit(2m)
  tab = open_to_correct()
  tab.click(hint)
  wait(7s)
  tab.click(hint)
  wait(7s)
  expect tab.texts(css("[role=status] .hint-note")) == ["Swapped the 1 kΩ for 2 kΩ between A and D"]
  wait(2s)
  expect tab.count(note) == 0
}

// The bench is in one, two or three columns, and the window may be short.
const windows = [(320, 568), (390, 664), (568, 320), (844, 390), (1024, 700), (1366, 600)]

// Presses Hint with its top at this height in the window.
fn expect_note_out_of_the_way(tab: BrowserTab, width: Int, height: Int, top: F64) {
  scroll_to(tab, hint, top)
  held = css(".bench, .clips button, .choices button, .actions button, .graph-paper")
  (button, boxes) = (tab.bounding_box(hint), tab.bounding_boxes(held))
  click_at(tab, button.x + 80.0, button.y + 10.0)
  wait(1s)
  box = tab.bounding_box(note)
  expect 0.0 <= box.x and box.x + box.width <= F64(width)
  expect 0.0 <= box.y and box.y + box.height <= F64(height)
  expect not tab.overflows_horizontally(note) and tab.bounding_boxes(held) == boxes
  expect not tab.bounding_boxes(css("button:not(.handle), label")).any(it => it.overlaps(box))

  // Pointing at what's under the note fails if the note would take the press.
  under = css(if box.y < button.y { ".bench" } else { ".caption" })
  corner = tab.bounding_box(under)
  tab.point_at(under, box.x + 20.0 - corner.x, box.y + 20.0 - corner.y)
}

test "wherever Hint is in the window, a hookup's note is in sight and out of the way"
    with test_tabs {
  set_time_limit(5m)
  (tab, (width, height)) = (open_tab("/"), each(windows))
  tab.resize(width, height)
  for above_edge in [20, 46, 90, 120, height / 2, height - 2] {
    expect_note_out_of_the_way(tab, width, height, F64(height - above_edge))
  }
}

test "wherever Hint is in the window, a drawing's note is in sight and out of the way"
    with test_tabs {
  set_time_limit(5m)
  (tab, (width, height)) = (open_to_correct(), each(windows))
  tab.resize(width, height)
  for top in [F64(height) - 46.0, F64(height) / 2.0, 2.0] {
    expect_note_out_of_the_way(tab, width, height, top)
  }

  // The last press has left the focus on a button that's unavailable.
  expect tab.is_disabled(hint)
  tab.press("ctrl+z")
  expect tab.is_enabled(hint)
}

fn take_down(tab: BrowserTab, tin: Str) {
  tab.click(css(".to-shelf"))
  tab.click(tin)
}

fn hookup(tab: BrowserTab) -> Text {
  label = tab.attribute(css(".bench svg"), "aria-label") else panic("the bench has no label")
  label.replace("The tin, hooked up ", "")
}

test "a hint for the hookup that's already on the bench says to read it" with test_tabs {
  set_time_limit(2m)
  tab = open_tab("/")
  take_down(tab, "Bridge Mints")
  for target in ["Put the black clip on C", "Put the red clip on B", hint] { tab.click(target) }
  expect hookup(tab) == "+B −C" and tab.texts(hint) == ["Hint (free)"]
  expect tab.count(css(".meter")) == 0
  expect tab.texts(note) == ["+B −C is a telling hookup. Take a reading."]
  wait(9s)
  expect tab.count(note) == 0
  tab.click(hint)
  expect tab.texts(note) == ["+B −C is a telling hookup. Take a reading."]
  tab.click("Take a reading")
  expect tab.texts(css(".readout")) == ["51/11 mA"] and tab.count(note) == 0
}

test "a hookup's note names its leads, and goes for good when one comes off" with test_tabs {
  set_time_limit(2m)
  tab = open_tab("/")
  take_down(tab, "Mustard")
  tab.click(hint)
  expect tab.texts(note) == ["+A −D, bridging B–C is a telling hookup. Take a reading."]
  for left in ["+A −D", "+A −D, bridging B–C"] {
    tab.click("Bridge B–C")
    expect hookup(tab) == left and tab.count(note) == 0
  }
}

type Step = hint | read | swap | same_clip | draw | undo | linger | other_tin | next_batch

fn Step.take(self, tab: BrowserTab) {
  match self {
    :hint => tab.click(hint)
    :read => tab.press("r")
    :swap => tab.press("s")
    :same_clip => tab.click(css("button.red[aria-pressed=true]"))
    :draw => tab.click(css(".seat:nth-of-type(2)"))
    :undo => tab.press("ctrl+z")
    :linger => wait(5s)
    :other_tin => {
      is_first = tab.texts(css(".lid .title")) == ["Peppermints"]
      take_down(tab, if is_first { "Fish Hooks" } else { "Peppermints" })
    }
    :next_batch => {
      tab.click("Pry off the lid")
      if tab.count(css("dialog")) > 0 { tab.click("Pry it off") }
      wait(2s)
      tab.click("Another of these")
    }
  }
}

// What a note is about, as the page shows it.
fn subject(tab: BrowserTab, is_drawing: Bool) -> List<Text> {
  tin = tab.texts(css(".lid text"))
  if not is_drawing { return tin + [hookup(tab)] + tab.texts(css(".readout")) }
  tin + List.filled_by(6, seat => tab.name_of(css(".seat:nth-of-type({seat + 1})")))
}

data Said { words: List<Text>, is_drawing: Bool, about: List<Text>, seconds: Int = 0 }

// Each step is taken twice, since the second may put back what the first changed.
test "every press of Hint says what it did, for as long as that's fresh and true" with test_tabs {
  set_time_limit(5m)
  (tab, chosen) =
    (if each(false, true) { open_to_correct() } else { open_tab("/") }, each(Step.all))
  var said: Said? = none
  for step in [
    Step.hint,
    :linger,
    :hint,
    chosen,
    chosen,
    :linger,
    :hint,
    :linger,
    chosen,
    :linger,
  ] {
    if step == :hint and tab.is_disabled(hint) { continue }
    is_drawing = tab.is_visible(css(".enough"))
    step.take(tab)
    words = tab.texts(note)
    if step == :hint {
      for_hookup = "{hookup(tab)} is a telling hookup. Take a reading."
      expect words.size == 1 and (words[0] == for_hookup) != is_drawing
      said = Said { words, is_drawing, about: subject(tab, is_drawing) }
    } else if said is some(last) {
      seconds = last.seconds + (if step == :linger { 5 } else { 0 })
      is_true = subject(tab, last.is_drawing) == last.about
      said = if seconds < 8 and is_true { Said { ..last, seconds } } else { none }
    }

    expect tab.texts(note) == (said?.words else [])
  }
}

test "with Hint at the window's bottom edge, its note leaves the Bridge buttons free"
    with test_tabs {
  set_time_limit(2m)
  (tab, (width, height)) = (open_tab("/"), each((390, 664), (1024, 700)))
  tab.resize(width, height)
  for target in ["Put the black clip on D", "Take a reading"] { tab.click(target) }
  scroll_to(tab, hint, F64(height) - tab.bounding_box(hint).height)
  buttons = css(".clips button, .choices button, .actions button")
  boxes = tab.bounding_boxes(buttons)
  tab.tap(hint)
  expect tab.texts(note) == ["Drew 2 kΩ between A and D"]
  box = tab.bounding_box(note)
  expect 0.0 <= box.y and box.y + box.height <= F64(height)
  expect tab.bounding_boxes(buttons) == boxes and not boxes.any(button => button.overlaps(box))
  tab.tap("Bridge B–C")
  expect hookup(tab) == "+A −D, bridging B–C"
}

test "a lead can be dragged from a terminal that's under the note" with test_tabs {
  set_time_limit(2m)
  tab = open_tab("/")
  tab.resize(390, 664)
  scroll_to(tab, hint, 618.0)
  tab.tap(hint)
  expect tab.bounding_box(note).overlaps(tab.bounding_box("Terminal D"))
  tab.finger_down("Terminal D", 23, 42)
  tab.finger_move("Terminal C", 23, 42)
  tab.finger_up()
  expect hookup(tab) == "+A −C, bridging A–B"
}
