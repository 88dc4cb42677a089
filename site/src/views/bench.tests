import test_tabs { css, open_blank_tab, open_tab }
import ../student { click_each, hookup_shown }

with test_tabs

test "clips and spare leads are dragged to their terminals, and drawn there" {
  tab = open_tab("/")
  tab.drag("The red clip", "Terminal C")
  tab.drag("Terminal D", "Terminal A")
  expect hookup_shown(tab) == "+C −B, bridging A–D"
  expect tab.attribute(css(".red .clip"), "transform") == "translate(415 495) rotate(-28)"
  expect tab.attribute(css(".black .clip"), "transform") == "translate(415 295) rotate(-50)"
  expect tab.attribute(css(".yellow .sleeve"), "d") == "M145 80Q215 180 145 280"
  tab.drag("Terminal A", "Terminal D")
  expect hookup_shown(tab) == "+C −B"
}

test "two taps do what a drag does, and Escape puts down what was picked up" {
  tab = open_tab("/")
  click_each(tab, ["The black clip", "Terminal D", "Terminal B", "Terminal C"])
  expect hookup_shown(tab) == "+A −D, bridging B–C"
  tab.click("The red clip")
  tab.press("escape")
  tab.click("Terminal B")
  tab.click("Terminal B")
  expect hookup_shown(tab) == "+A −D, bridging B–C"
}

test "a clip goes back if it's dropped on nothing, or if Escape is pressed" {
  tab = open_tab("/")
  tab.drag("The red clip", css("h1"))
  expect hookup_shown(tab) == "+A −B"
  tab.point_at("The red clip", 20, 20)
  tab.pointer_down()
  tab.point_at("Terminal C", 20, 20)
  expect tab.count(css(".handle.target")) == 1
  tab.press("escape")
  tab.pointer_up()
  expect hookup_shown(tab) == "+A −B"
  expect tab.count(css(".handle[aria-pressed=true]")) == 0
}

test "a finger can drag a clip" {
  tab = open_blank_tab()
  tab.add_touch_screen()
  tab.visit("/")
  tab.finger_down("The black clip", 30, 20)
  tab.finger_move("Terminal D", 20, 20)
  tab.finger_up()
  expect hookup_shown(tab) == "+A −D"
}
