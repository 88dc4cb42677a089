import test_tabs { css, open_tab }
import ../student { clip, draw, hookup_shown, open_tin, parts_drawn, pry_anyway, take_down }

with test_tabs

test "each tin keeps its own work" {
  tab = open_tab("/")
  tab.click("Take a reading")
  take_down(tab, "Fuse Wire")
  expect tab.texts(css(".slip li")) == ["2 kΩ", "3 kΩ", "6 kΩ", "wire"]
  expect tab.texts(css(".tally")) == ["0 readings · par 6"]

  // The wire puts 3 kΩ beside 6 kΩ, which makes 2.
  tab.click("Take a reading")
  expect tab.texts(css(".meter")) == ["4 mA"]
  take_down(tab, "Peppermints")
  expect tab.texts(css(".meter")) == ["0 mA"]
}

test "only a change of tin resets the hookup and Undo, and it keeps the drawing and the tool" {
  tab = open_tab("/")
  clip(tab, "A", "D")
  tab.click("Bridge B–C")
  draw(tab, "6 kΩ", ["A and B"])
  take_down(tab, "Peppermints")
  expect hookup_shown(tab) == "+A −D, bridging B–C" and tab.is_enabled("Undo")
  for tin in ["Mustard", "Peppermints"] { take_down(tab, tin) }
  expect hookup_shown(tab) == "+A −B" and tab.is_disabled("Undo")
  expect parts_drawn(tab) == ["6 kΩ between A and B"]
  expect tab.texts(css(".tools [aria-pressed=true]")) == ["6 kΩ"]
}

test "a triangle is accepted for a star, and its stars show on the shelf" {
  tab = open_tin("Star Anise")
  draw(tab, "6 kΩ", ["A and C", "A and D", "C and D"])
  pry_anyway(tab)
  expect tab.is_visible("Different inside, and just as right!")
  expect tab.texts(css(".total")) == ["★ 3 of 36"]
  tab.click(css(".to-shelf"))
  expect tab.texts(css(".best"))[6..9] == ["☆☆☆", "★★★", "☆☆☆"]
}
