// Hints for the drawing, from the button to the stars.
import test_tabs { BrowserTab, css, open_tab, wait }
import ../rules/circuit { Place }
import ./layout { route }

with test_tabs

const hint = css(".take-hint")
const note = css(".hint-note")

fn open_tin(title: Str) -> BrowserTab {
  tab = open_tab("/")
  tab.click(css(".to-shelf"))
  tab.click(title)
  tab
}

fn read(tab: BrowserTab, red: Str, black: Str, bridging: [Str] = []) {
  tab.click("Put the red clip on {red}")
  tab.click("Put the black clip on {black}")
  for span in bridging { tab.click("Bridge {span}") }
  tab.click("Take a reading")
  for span in bridging { tab.click("Bridge {span}") }
}

fn draw(tab: BrowserTab, part: Str, place: Str) {
  tab.click(css(".tools button", text: part))
  tab.click("Draw between {place}")
}

// The parts on the sheet, in the order of their places.
fn drawn(tab: BrowserTab) -> List<Text> {
  var labels = List<Text>()
  for seat in 1..=tab.count(css(".seat")) {
    label = tab.name_of(css(".seat:nth-of-type({seat})"))
    if not label.starts_with("Draw between") { labels.push(label) }
  }

  labels
}

fn marked(tab: BrowserTab, has_tag: Bool = false) -> Place? {
  if tab.count(css(".corrected")) == 0 { return none }
  path = tab.attribute(css(".corrected path"), "d")
  Place.all.first_where(place => route(place, has_tag).path() == path) else panic("no such place")
}

fn hookup(tab: BrowserTab) -> Text? { tab.attribute(css(".bench svg"), "aria-label") }

// A warning would keep the lid on.
fn stars_on_prying(tab: BrowserTab) -> Int {
  tab.click("Pry off the lid")
  tab.count(css(".earned"))
}

test "five hints draw Bridge Mints, for one star and no readings" {
  set_time_limit(2m)
  tab = open_tin("Bridge Mints")
  read(tab, "A", "B")
  expect tab.attribute(hint, "data-tip") == "Sets up a telling hookup"
  read(tab, "A", "C")
  expect tab.texts(hint) == ["Hint (costs a star)"]
  parts: List<Text> = [
    "1 kΩ between A and B",
    "3 kΩ between A and D",
    "2 kΩ between B and C",
    "3 kΩ between B and D",
    "6 kΩ between C and D",
  ]

  for index in 0..parts.size {
    expect tab.attribute(hint, "data-tip") == "Puts one place in your drawing right"
    tab.click(hint)
    expect drawn(tab) == parts[..=index] and tab.texts(hint) == ["Hint (free)"]
    expect tab.texts(note) == ["Drew {parts[index]}"]
  }

  expect tab.is_disabled(hint)
  expect tab.attribute(hint, "data-tip") == "There's nothing left to put right"
  expect hookup(tab) == "The tin, hooked up +A −C"
  expect tab.texts(css(".tally")) == ["2 readings · par 5"]
  expect stars_on_prying(tab) == 2
}

test "hints rub out and swap, and leave the tool and the leads alone" {
  set_time_limit(2m)
  tab = open_tin("Peppermints")
  read(tab, "A", "D")
  tab.click("Bridge B–C")
  draw(tab, "6 kΩ", "A and B")
  draw(tab, "3 kΩ", "A and D")
  draw(tab, "wire", "C and D")
  tab.click(hint)
  expect drawn(tab) == ["3 kΩ between A and D", "wire between C and D"] and marked(tab) == :ab
  expect tab.texts(note) == ["Rubbed out the 6 kΩ between A and B"]
  tab.click(hint)
  expect drawn(tab) == ["2 kΩ between A and D", "wire between C and D"] and marked(tab) == :ad
  expect tab.texts(note) == ["Swapped the 3 kΩ for 2 kΩ between A and D"]
  tab.click(hint)
  expect drawn(tab) == ["2 kΩ between A and D"] and tab.is_disabled(hint)
  expect tab.texts(css(".tools [aria-pressed=true]")) == ["wire"]
  expect hookup(tab) == "The tin, hooked up +A −D, bridging B–C"
  tab.click("Clear")
  expect tab.is_enabled("Hint (free)")
}

test "Undo takes back a hint in one step, but not its price" {
  set_time_limit(2m)
  tab = open_tin("Fish Hooks")
  read(tab, "C", "B")
  read(tab, "B", "A")
  draw(tab, "2 kΩ", "A and B")
  draw(tab, "diode", "B and C")
  tab.click(hint)
  expect drawn(tab) == ["2 kΩ between A and B", "diode from C to B"] and tab.is_disabled(hint)
  expect marked(tab) == :bc and tab.texts(note) == ["Turned the diode round, to point from C to B"]
  tab.click("Undo")
  expect drawn(tab) == ["2 kΩ between A and B", "diode from B to C"] and marked(tab) is none
  expect tab.is_enabled("Hint (free)") and tab.count(note) == 0
  tab.click(each("diode from B to C", "Redo"))
  expect drawn(tab) == ["2 kΩ between A and B", "diode from C to B"] and tab.is_disabled(hint)
  expect marked(tab) is none and stars_on_prying(tab) == 2
}

test "hints take the tag's places last, and go on after a reload" {
  set_time_limit(5m)
  tab = open_tin("Black Treacle")
  read(tab, "B", "C", bridging: ["B–D"])
  read(tab, "B", "A", bridging: ["B–C", "B–D"])
  read(tab, "C", "D", bridging: ["A–B"])
  expect tab.texts(css(".meter, .suspects strong")) == ["1", "2 mA", "3 mA", "2 mA"]
  draw(tab, "3 kΩ", "A and D")
  draw(tab, "1 kΩ", "D and the tag")
  right: List<Text> = [
    "3 kΩ between A and D",
    "diode from A to the tag",
    "diode from the tag to B",
    "2 kΩ between C and the tag",
  ]

  wrong: List<Text> = ["1 kΩ between D and the tag"]
  tab.click(hint)
  expect drawn(tab) == right[..2] + wrong and marked(tab, has_tag: true) == :a_tag
  tab.click(hint)
  tab.reload()
  expect drawn(tab) == right[..3] + wrong
  tab.click("Hint (free)")
  expect drawn(tab) == right + wrong
  tab.click(hint)
  expect drawn(tab) == right and tab.is_disabled(hint)
}

test "a drawing that's right already gets no hint, and keeps its star" {
  set_time_limit(2m)
  tab = open_tin("Peppermints")
  draw(tab, "2 kΩ", "A and D")
  expect tab.is_enabled(hint)
  read(tab, "A", "D")
  expect tab.is_disabled(hint) and stars_on_prying(tab) == 3
}

test "both kinds of hint cost one star between them, and the next batch starts afresh" {
  set_time_limit(2m)
  tab = open_tin("Pear Drops")
  draw(tab, "6 kΩ", "B and C")
  first_hookup = hookup(tab)
  tab.click(hint)
  expect hookup(tab) != first_hookup and drawn(tab) == ["6 kΩ between B and C"]
  for span in tab.texts(css("[aria-label='Spare leads'] [aria-pressed=true]")) {
    tab.click("Bridge {span}")
  }

  read(tab, "A", "D")
  read(tab, "A", "D", bridging: ["A–B"])
  tab.click("Hint (free)")
  expect drawn(tab) == ["1 kΩ between A and D", "6 kΩ between B and C"]
  tab.click(hint)
  expect drawn(tab) == ["1 kΩ between A and D"]
  tab.click(hint)
  expect drawn(tab) == ["1 kΩ between A and D", "3 kΩ between B and D"]
  expect stars_on_prying(tab) == 2
  wait(1s)
  tab.click("Another of these")
  tab.click("Hint (costs a star)")
  expect hookup(tab) != first_hookup and drawn(tab).is_empty()
}

// Star Anise holds a star, and the other tab's holds the triangle that behaves like it.
test "hints don't give away which of two alike circuits is in the tin" {
  set_time_limit(2m)
  (star, triangle) = (open_tin("Star Anise"), open_tab("/", browser: "other"))
  while not star.is_visible(css(".enough")) {
    for target in [hint, "Take a reading"] { star.click(target) }
  }

  var save = star.stored(:unsent, "sealed-tin") else ""
  for (arm, side) in [("a_tag", "ac"), ("c_tag", "ad"), ("d_tag", "cd")] {
    save = save.replace(arm + `","part":{"resistor":2}`, side + `","part":{"resistor":6}`)
  }

  expect not save.contains("_tag")
  triangle.store(:unsent, "sealed-tin", save)
  for _ in 0..3 {
    for tab in [star, triangle] { tab.click(hint) }
    expect drawn(star) == drawn(triangle)
  }

  for tab in [star, triangle] { expect stars_on_prying(tab) == 2 }
}

test "two tabs take turns at the hints, and neither can undo the other's" {
  set_time_limit(2m)
  (first, second) = (open_tin("Fish Hooks"), open_tab("/"))
  read(first, "C", "B")
  read(second, "B", "A")
  first.click("Hint (costs a star)")
  second.click("Hint (free)")
  expect drawn(first) == ["2 kΩ between A and B", "diode from C to B"]
  expect first.is_disabled(hint) and first.is_disabled("Undo") and second.is_enabled("Undo")
}

test "a hint for a drawing that another tab has just changed does nothing, and costs nothing" {
  set_time_limit(2m)
  (tab, other) = (open_tab("/"), open_tab("/", browser: "other"))
  for student in [tab, other] { read(student, "A", "D") }
  draw(other, "3 kΩ", "B and C")
  unseen = other.stored(:unsent, "sealed-tin")
  tab.store(:unsent, "sealed-tin", unseen, is_heard: false)
  tab.click(hint)
  expect tab.stored(:unsent, "sealed-tin") == unseen and tab.count(note) == 0
  expect tab.is_visible("Another tab has changed your work, so nothing was done.")
  expect tab.is_enabled("Hint (costs a star)") and tab.is_disabled("Undo")
  expect marked(tab) is none
}

// The hint leaves the sheet empty, like that of any other tin or batch.
test "the mark lasts until the drawing changes, in any tab, and stays on its own sheet" {
  set_time_limit(2m)
  (tab, other) = (open_tab("/"), open_tab("/"))
  read(tab, "A", "D")
  tab.click("Draw between A and B")
  tab.click(hint)
  tab.click("wire")
  read(tab, "B", "C")
  read(other, "C", "D")
  wait(1m)
  expect marked(tab) == :ab and drawn(tab).is_empty()
  for target in each(
    "Draw between C and D;1 kΩ between C and D",
    "Pry off the lid;Pry it off;Another of these",
    "Pry off the lid;Pry it off;Next: Fish Hooks",
  ).split(';') {
    other.click(target)
    wait(1s)
  }

  expect marked(tab) is none and drawn(tab).is_empty()
}
