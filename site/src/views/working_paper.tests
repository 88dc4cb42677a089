import test_tabs { BrowserTab, css, open_tab, wait }
import ../student {
  click_each, clip, draw, open_tin, pry, pry_anyway, save_key, save_of, take_down,
  work_out_peppermints,
}

with test_tabs

const no_path = "There's no path from red to black, so it reads 0 mA."

fn open_working(tin: Str) -> BrowserTab {
  tab = open_tin(tin)
  tab.click("Show the working")
  tab
}

// `whose` is "tin" or "drawing".
fn volts(tab: BrowserTab, whose: Str) -> Text {
  tab.texts(css(".voltages .of-{whose} .value")).join(", ")
}

fn currents(tab: BrowserTab, whose: Str) -> List<Text> {
  tab.texts(css(".currents .of-{whose} .value"))
}

fn sum(tab: BrowserTab, whose: Str) -> List<Text> { tab.texts(css(".sums .of-{whose} p")) }

test "the drawing's working follows the bench, and takes no reading" {
  tab = open_tab("/")
  draw(tab, "2 kΩ", ["A and B"])
  draw(tab, "3 kΩ", ["B and C"])
  draw(tab, "6 kΩ", ["A and D"])
  clip(tab, "A", "C")
  expect not tab.is_checked("Show the working") and tab.count(css(".pieces")) == 0
  tab.click("Show the working")
  expect tab.texts(css(".voltages .name")) == ["A", "B", "C", "D"]
  expect volts(tab, "drawing") == "10 V, 6 V, 0 V, 10 V"
  expect currents(tab, "drawing") == ["2 mA from A to B", "0 mA", "2 mA from B to C"]
  in_series: List<Text> = ["2 kΩ (A–B) and 3 kΩ (B–C) in series", "2 + 3 = 5 kΩ"]
  expect sum(tab, "drawing") == in_series + ["12 ÷ (1 + 5) = 2 mA"]
  tab.click("Bridge C–D")
  expect volts(tab, "drawing") == "360/41 V, 216/41 V, 0 V, 0 V"
  expect tab.texts(css(".currents .name")) == ["A–B", "A–D", "B–C", "C–D"]
  expect tab.texts(css(".currents small")) == ["2 kΩ", "6 kΩ", "3 kΩ", "spare lead"]
  expect currents(tab, "drawing") == [
    "72/41 mA from A to B",
    "60/41 mA from A to D",
    "72/41 mA from B to C",
    "60/41 mA from D to C",
  ]

  expect sum(tab, "drawing")
    == in_series + [
      "5 kΩ (step 1) and 6 kΩ (A–D) in parallel",
      "(5 × 6) ÷ (5 + 6) = 30/11 kΩ",
      "12 ÷ (1 + 30/11) = 132/41 mA",
    ]

  expect tab.count(css(".of-tin, .differs")) == 0
  expect tab.texts(css(".readout, .tally")) == ["not read yet", "0 readings · par 5"]
  tab.reload()
  expect tab.is_checked("Show the working") and tab.count(css(".pieces")) == 1
  take_down(tab, "Fish Hooks")
  expect tab.is_checked("Show the working") and tab.count(css(".pieces")) == 1
  tab.click("Show the working")
  tab.reload()
  expect not tab.is_checked("Show the working") and tab.count(css(".pieces")) == 0
}

test "an opened tin's working is beside the drawing's, with the differences marked" {
  tab = open_working("Bridge Mints")
  draw(tab, "2 kΩ", ["A and B"])
  pry_anyway(tab)
  clip(tab, "A", "B")
  expect tab.texts(css(".voltages th")) == ["Point", "The tin", "Your drawing"]
  expect volts(tab, "drawing") == "8 V, 0 V, floating, floating"
  expect volts(tab, "tin") == "684/125 V, 0 V, 72/125 V, 288/125 V"
  expect tab.texts(css(".voltages tr:has(.differs) .name")) == ["A", "C", "D"]
  expect currents(tab, "drawing")
    == ["4 mA from A to B", "no part", "no part", "no part", "no part"]
  expect currents(tab, "tin") == [
    "684/125 mA from A to B",
    "132/125 mA from A to D",
    "36/125 mA from C to B",
    "96/125 mA from D to B",
    "36/125 mA from D to C",
  ]

  expect sum(tab, "drawing")
    == ["The 2 kΩ (A–B) is the only resistor in the way.", "12 ÷ (1 + 2) = 4 mA"]
  expect sum(tab, "tin") == [
    "6 kΩ (C–D) and 2 kΩ (B–C) in series",
    "6 + 2 = 8 kΩ",
    "3 kΩ (B–D) and 8 kΩ (step 1) in parallel",
    "(3 × 8) ÷ (3 + 8) = 24/11 kΩ",
    "3 kΩ (A–D) and 24/11 kΩ (step 2) in series",
    "3 + 24/11 = 57/11 kΩ",
    "1 kΩ (A–B) and 57/11 kΩ (step 3) in parallel",
    "(1 × 57/11) ÷ (1 + 57/11) = 57/68 kΩ",
    "12 ÷ (1 + 57/68) = 816/125 mA",
  ]

  clip(tab, "A", "C")
  expect volts(tab, "tin") == "108/13 V, 72/13 V, 0 V, 72/13 V"
  expect currents(tab, "tin")[3] == "0 mA"
  expect sum(tab, "tin") == [
    "1 kΩ (A–B) and 2 kΩ (B–C) in series",
    "1 + 2 = 3 kΩ",
    "3 kΩ (A–D) and 6 kΩ (C–D) in series",
    "3 + 6 = 9 kΩ",
    "3 kΩ (step 1) and 9 kΩ (step 2) in parallel",
    "(3 × 9) ÷ (3 + 9) = 9/4 kΩ",
    "12 ÷ (1 + 9/4) = 48/13 mA",
  ]
}

test "a line is marked if its parts differ, even though its currents don't" {
  tab = open_tab("/")
  draw(tab, "3 kΩ", ["A and D"])
  pry_anyway(tab)
  tab.click("Show the working")
  clip(tab, "A", "B")
  for whose in ["tin", "drawing"] {
    expect volts(tab, whose) == "12 V, 0 V, floating, 12 V" and currents(tab, whose) == ["0 mA"]
  }

  expect tab.count(css(".voltages .differs")) == 0
  expect tab.texts(css(".currents tr:has(.differs) :is(.name, small)")) == ["A–D", "2 kΩ", "3 kΩ"]
}

test "a bridge has no steps, and gets its resistance from the red clip" {
  tab = open_working("Mustard")
  clip(tab, "A", "C")
  draw(tab, "1 kΩ", ["A and B", "B and D", "C and D"])
  draw(tab, "2 kΩ", ["A and D", "B and C"])
  expect volts(tab, "drawing") == "7 V, 4 V, 0 V, 3 V"
  expect currents(tab, "drawing") == [
    "3 mA from A to B",
    "2 mA from A to D",
    "2 mA from B to C",
    "1 mA from B to D",
    "3 mA from D to C",
  ]

  expect sum(tab, "drawing") == [
    "The resistors form a bridge, so divide the red clip's voltage by the battery's current.",
    "7 V ÷ 5 mA = 7/5 kΩ",
    "12 ÷ (1 + 7/5) = 5 mA",
  ]
}

// Fish Hooks has 2 kΩ between A and B, and a diode from C to B.
test "a diode conducts, shares with a lead, or is off" {
  tab = open_working("Fish Hooks")
  pry_anyway(tab)
  clip(tab, "C", "A")
  expect tab.texts(css(".currents .of-tin small")) == ["2 kΩ", "diode from C to B"]
  expect volts(tab, "tin") == "0 V, 8 V, 8 V, floating"
  expect currents(tab, "tin") == ["4 mA from B to A", "4 mA from C to B"]
  tab.click("Bridge B–C")
  expect volts(tab, "tin") == "0 V, 8 V, 8 V, floating"
  expect currents(tab, "tin") == ["4 mA from B to A", "shared", "shared"]
  tab.click("Swap the clips")
  expect volts(tab, "tin") == "8 V, 0 V, 0 V, floating"
  expect currents(tab, "tin") == ["4 mA from A to B", "off", "4 mA from B to C"]
  tab.click("Bridge B–C")
  expect volts(tab, "tin") == "12 V, 12 V, 0 V, floating" and sum(tab, "tin") == [no_path]
  clip(tab, "A", "B")
  expect volts(tab, "tin") == "8 V, 0 V, floating, floating"
  expect currents(tab, "tin") == ["4 mA from A to B", "off"]
}

// Fuse Wire has 3 kΩ between A and B, 6 kΩ between A and C, and a wire between B and C.
test "a wire shares with a lead, but only while there's a current to share" {
  tab = open_working("Fuse Wire")
  pry_anyway(tab)
  clip(tab, "A", "B")
  expect currents(tab, "tin") == ["8/3 mA from A to B", "4/3 mA from A to C", "4/3 mA from C to B"]
  in_parallel: List<Text> = [
    "3 kΩ (A–B) and 6 kΩ (A–C) in parallel",
    "(3 × 6) ÷ (3 + 6) = 2 kΩ",
    "12 ÷ (1 + 2) = 4 mA",
  ]

  expect sum(tab, "tin") == in_parallel
  tab.click("Bridge B–C")
  expect currents(tab, "tin") == ["8/3 mA from A to B", "4/3 mA from A to C", "shared", "shared"]
  expect sum(tab, "tin") == in_parallel
  clip(tab, "A", "D")
  expect volts(tab, "tin") == "12 V, 12 V, 12 V, 0 V"
  expect currents(tab, "tin") == ["0 mA", "0 mA", "0 mA", "0 mA"]
  tab.click("Bridge B–C")
  clip(tab, "B", "C")
  expect volts(tab, "tin") == "0 V, 0 V, 0 V, floating"
  expect currents(tab, "tin") == ["0 mA", "0 mA", "12 mA from B to C"]
  expect sum(tab, "tin") == ["No resistor is in the way.", "12 ÷ (1 + 0) = 12 mA"]
}

// Black Treacle has 3 kΩ between A and D, 2 kΩ between C and the tag, and diodes from A to the tag
// and from the tag to B.
test "the tag has a voltage too, or floats" {
  set_time_limit(2m)
  tab = open_working("Black Treacle")
  pry_anyway(tab)
  clip(tab, "D", "C")
  expect tab.texts(css(".voltages .name")) == ["A", "B", "C", "D", "Tag"]
  expect volts(tab, "tin") == "4 V, floating, 0 V, 10 V, 4 V"
  expect tab.texts(css(".currents .name")) == ["A–D", "A–tag", "B–tag", "C–tag"]
  expect currents(tab, "tin")
    == ["2 mA from D to A", "2 mA from A to the tag", "off", "2 mA from the tag to C"]
  expect sum(tab, "tin")
    == ["3 kΩ (A–D) and 2 kΩ (C–tag) in series", "3 + 2 = 5 kΩ", "12 ÷ (1 + 5) = 2 mA"]
  clip(tab, "B", "A")
  expect volts(tab, "tin") == "0 V, 12 V, floating, 0 V, floating"
  expect currents(tab, "tin") == ["0 mA", "off", "off", "0 mA"] and sum(tab, "tin") == [no_path]
}

test "diodes that are off can settle a voltage, and the working follows Undo and Clear" {
  tab = open_working("Peppermints")
  draw(tab, "2 kΩ", ["A and B"])
  draw(tab, "3 kΩ", ["A and D"])
  draw(tab, "diode", ["A and C", "C and D"])
  expect volts(tab, "drawing") == "8 V, 0 V, 8 V, 8 V"
  expect currents(tab, "drawing") == ["4 mA from A to B", "off", "0 mA", "off"]
  click_each(tab, ["erase", "3 kΩ between A and D"])
  expect volts(tab, "drawing") == "8 V, 0 V, floating, floating"
  tab.click("Undo")
  expect volts(tab, "drawing") == "8 V, 0 V, 8 V, 8 V"
  tab.click("Clear")
  expect volts(tab, "drawing") == "12 V, 0 V, floating, floating"
  expect tab.is_visible("Nothing is drawn.") and sum(tab, "drawing") == [no_path]
}

test "the working costs no star, and the tin's goes when the next lid is on" {
  tab = open_working("Peppermints")
  work_out_peppermints(tab)
  pry(tab)
  expect tab.texts(css(".total, .tally")) == ["★ 3 of 36", "1 reading · par 5"]
  expect volts(tab, "tin") == "8 V, floating, floating, 0 V" and tab.count(css(".differs")) == 0
  expect tab.texts(css("td .of-tin")) == tab.texts(css("td .of-drawing"))
  expect sum(tab, "tin") == sum(tab, "drawing") and sum(tab, "tin").has("12 ÷ (1 + 2) = 4 mA")
  tab.click("Another of these")
  expect tab.count(css(".of-tin")) == 0 and tab.is_checked("Show the working")
}

test "the switch is the same in every tab, and leaves the work, Undo and the keys alone" {
  (first, second) = (open_tab("/"), open_tab("/"))
  draw(first, "2 kΩ", ["A and B"])
  save = save_of(first)
  second.click("Show the working")
  expect first.is_checked("Show the working") and first.is_enabled("Undo")
  expect save_of(first) == save
  second.press("s")
  expect currents(second, "drawing") == ["4 mA from B to A"]
}

test "two sealed tins with the same notebook make the same page, whatever is hooked up" {
  (one, other) = (open_working("Peppermints"), open_tab("/", browser: "other"))
  one.click("Take a reading")
  save = save_of(one)
  moved = save.replace(`"ad","part":{"resistor":2}`, `"cd","part":{"resistor":1}`)
  expect moved != save
  other.store(:unsent, save_key, moved)
  other.click("Show the working")
  for tab in [one, other] { draw(tab, "3 kΩ", ["A and D"]) }
  for target in ["Put the black clip on D", "Bridge A–C", "Swap the clips", "Bridge C–D"] {
    for tab in [one, other] { tab.click(target) }
    expect one.screen() == other.screen()
  }
}

// Of many drawings that were tried, this has the longest fractions, on +C −B.
fn open_crowded(width: Int) -> BrowserTab {
  tab = open_working("Star Anise")
  tab.resize(width, 800)
  draw(tab, "1 kΩ", ["A and B", "A and D", "B and the tag", "C and the tag"])
  draw(tab, "2 kΩ", ["C and D", "D and the tag"])
  draw(tab, "3 kΩ", ["B and C", "A and the tag"])
  draw(tab, "6 kΩ", ["A and C", "B and D"])
  clip(tab, "C", "B")
  tab
}

fn expect_it_fits(tab: BrowserTab) {
  for box in ["html", ".working", ".voltages .lines", ".currents .lines", ".sums"] {
    expect not tab.overflows_horizontally(css(box))
  }

  paper = tab.bounding_box(css(".working"))
  boxes = tab.bounding_boxes(css(".working :is(h3, th, .name, .differs, .value, td small, p)"))
    + tab.bounding_boxes(css("main section:not(.working)"))
  for index, box in boxes { expect not boxes[..index].any(other => other.overlaps(box)) }
  for box in tab.bounding_boxes(css(".working :is(span, small, strong)")) {
    expect paper.x <= box.x and box.x + box.width <= paper.x + paper.width
    expect box.y + box.height <= paper.y + paper.height
  }
}

test "ten parts and both leads fit, with the lid on or off" {
  set_time_limit(5m)
  tab = open_crowded(each(390, 1024, 1366))
  expect sum(tab, "drawing").last() == "12 ÷ (1 + 14664/17905) = 214860/32569 mA"
  expect_it_fits(tab)
  pry_anyway(tab)
  clip(tab, "C", "B")
  expect_it_fits(tab)
  click_each(tab, ["Bridge A–B", "Bridge C–D"])
  expect currents(tab, "drawing").size == 12 and tab.count(css(".of-drawing li")) == 7
  expect_it_fits(tab)
}

// A browser scrolls back if the page ends above the bottom of its window.
test "the buttons and the sheet stay put as the working grows and shrinks, however it's scrolled" {
  set_time_limit(5m)
  tab = open_crowded(each(390, 1024, 1366))
  held = css(".choices button, .actions button, .graph-paper")
  click_each(tab, ["Clear", "Undo"])
  for target in [css(".clips"), css(".graph-paper"), css(".prediction")] {
    tab.scroll_by(css("html"), 0.0, tab.bounding_box(target).y - 40.0)
    wait(1s)
    boxes = tab.bounding_boxes(held)
    for key in ["ctrl+shift+z", "ctrl+z"] {
      height = tab.bounding_box(css(".working")).height
      tab.press(key)
      expect tab.bounding_box(css(".working")).height != height
      expect tab.bounding_boxes(held) == boxes
    }
  }

  boxes = tab.bounding_boxes(held)
  for is_on in [false, true] {
    tab.click("Show the working")
    expect tab.is_checked("Show the working") == is_on and tab.bounding_boxes(held) == boxes
  }
}
