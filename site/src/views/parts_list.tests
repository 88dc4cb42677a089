import test_tabs { css, open_tab }
import ../student { open_tin }

with test_tabs

test "the slip lists what might be inside" {
  tab = open_tab("/")
  expect tab.texts(css(".slip li")) == ["1 kΩ", "2 kΩ", "3 kΩ"]
  expect tab.is_visible("Exactly 1 of these")

  // The first bands are brown, red and orange.
  for index, color in ["#6e3f1c", "#d12b1f", "#f27c0d"] {
    expect tab.attribute(css(".slip li:nth-child({index + 1}) rect:first-of-type"), "fill") == color
  }
}

test "the slip says how many of its parts are inside, and whether there may be a tag" {
  (tin, how_many, has_tag) = each(
    ("Fish Hooks", "Both of these", false),
    ("Bridge Mints", "All 5 of these", false),
    ("Star Anise", "Exactly 3 of these", true),
  )
  tab = open_tin(tin)
  expect tab.texts(css(".slip header strong")) == [how_many]
  expect tab.has_text(css(".slip"), "Parts may meet at a hidden solder tag.") == has_tag
}
