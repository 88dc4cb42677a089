import test_tabs { BrowserTab, css, open_tab }
import ../rules/circuit { Node }
import ../student { click_each, draw, open_tin, parts_drawn, pry_anyway, take_down }

with test_tabs

test "a resistor is drawn between the terminals that were picked" {
  tab = open_tab("/")
  draw(tab, "3 kΩ", ["A and D"])
  expect tab.texts(css(".inked text")) == ["3 kΩ"]
  expect tab.attribute(css(".inked .line"), "d") == "M145 80L145 152M145 208L145 280"
}

test "a second click turns a diode round" {
  tab = open_tab("/")
  draw(tab, "diode", ["B and C"])
  expect tab.attribute(css(".inked .part"), "transform") == "translate(415 180) rotate(90.0)"
  tab.click("diode from B to C")
  expect tab.attribute(css(".inked .part"), "transform") == "translate(415 180) rotate(270.0)"
  expect tab.is_visible("diode from C to B")
}

test "a click on a line draws there, but one on a terminal or the tag changes nothing" {
  tab = open_tin("Star Anise")
  click_sheet(tab, 145.0, 120.0)
  expect tab.count(css(".inked")) == 1 and tab.is_visible("1 kΩ between A and D")
  for node in Node.all {
    click_sheet(tab, position(node).x, position(node).y)
    expect tab.count(css(".inked")) == 1 and tab.is_visible("1 kΩ between A and D")
  }
}

fn click_sheet(tab: BrowserTab, x: F64, y: F64) {
  scale = tab.bounding_box(css(".graph-paper")).width / plan_width
  tab.point_at(css(".graph-paper"), x * scale, y * scale)
  tab.pointer_down()
  tab.pointer_up()
}

test "clearing can be undone, and the drawing outlasts a reload" {
  tab = open_tab("/")
  click_each(tab, ["Draw between A and B", "Draw between C and D", "Clear"])
  expect tab.count(css(".inked")) == 0
  click_each(tab, ["Undo", "Undo", "Undo", "Redo"])
  tab.reload()
  expect tab.count(css(".inked")) == 1 and tab.is_visible("1 kΩ between A and B")
}

test "drawing after an Undo leaves nothing to redo" {
  tab = open_tab("/")
  draw(tab, "1 kΩ", ["A and B", "C and D"])
  tab.click("Undo")
  expect tab.is_enabled("Redo")
  tab.click("Draw between B and C")
  expect tab.is_disabled("Redo")
  tab.click("Undo")
  expect parts_drawn(tab) == ["1 kΩ between A and B"]
}

test "Undo never carries one tin's drawing to another" {
  tab = open_tab("/")
  draw(tab, "2 kΩ", ["A and B"])
  draw(tab, "3 kΩ", ["C and D"])
  take_down(tab, "Sardines")
  tab.press("ctrl+z")
  expect tab.count(css(".inked")) == 0 and tab.is_disabled("Undo")
}

test "Undo never carries a drawing to the next batch" {
  tab = open_tab("/")
  draw(tab, "2 kΩ", ["A and B"])
  draw(tab, "3 kΩ", ["C and D"])
  pry_anyway(tab)
  tab.press("ctrl+z")
  expect tab.texts(css(".inked text")) == ["2 kΩ", "3 kΩ"]
  tab.click("Another of these")
  expect tab.count(css(".inked")) == 0 and tab.is_disabled("Undo")
}

test "current runs through the drawing from red to black" {
  tab = open_tab("/")
  draw(tab, "1 kΩ", ["A and C", "B and C", "C and D"])
  expect tab.texts(css(".prediction strong")) == ["4 mA"] and tab.count(css(".current")) == 2

  // The route from B to C is the one that's traveled backward, even as a reversed diode.
  b_to_c = "M415 80L415 152M415 208L415 280"
  expect tab.attribute(css(".current.backward"), "d") == b_to_c
  tab.click("diode")
  tab.click("1 kΩ between B and C")
  expect tab.texts(css(".prediction strong")) == ["0 mA"] and tab.count(css(".current")) == 0
  tab.click("diode from B to C")
  expect tab.texts(css(".prediction strong")) == ["6 mA"]
  expect tab.attribute(css(".current.backward"), "d") == b_to_c
}

test "a spare lead on A–B is clear of the instruction" {
  tab = open_tab("/")
  tab.click("Bridge A–B")
  expect tab.texts(css(".instruction")) == ["Pick a place for a 1 kΩ resistor."]
  expect not tab.bounding_box(css(".instruction")).overlaps(tab.bounding_box(css(".spare")))
}

test "every tool's whole instruction is clear of every lead, and doesn't move the sheet" {
  set_time_limit(5m)
  tab = open_tab("/")
  tab.resize(each(390, 1024, 1366), 800)
  sheet_top = depth_of_sheet(tab)
  for (tool, instruction) in [
    ("1 kΩ", "Pick a place for a 1 kΩ resistor."),
    ("2 kΩ", "Pick a place for a 2 kΩ resistor."),
    ("3 kΩ", "Pick a place for a 3 kΩ resistor."),
    ("6 kΩ", "Pick a place for a 6 kΩ resistor."),
    ("diode", "Pick a place for a diode, and again to turn it round."),
    ("wire", "Pick a place for a wire."),
    ("erase", "Pick a part to rub it out."),
  ] {
    tab.click(css(".tools button", text: tool))
    expect tab.texts(css(".instruction")) == [instruction]
    expect not tab.overflows_horizontally(css(".instruction")) and depth_of_sheet(tab) == sheet_top
    for span in ["A–B", "A–C", "A–D", "B–C", "B–D", "C–D"] {
      tab.click("Bridge {span}")
      expect not tab.bounding_box(css(".instruction")).overlaps(tab.bounding_box(css(".spare")))
      tab.click("Bridge {span}")
    }
  }
}

// This is measured from the tools, since a click may scroll the page.
fn depth_of_sheet(tab: BrowserTab) -> F64 {
  (tab.bounding_box(css(".graph-paper")).y - tab.bounding_box(css(".tools")).y).round()
}
