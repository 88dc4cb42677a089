import test_tabs { css, open_tab }

with test_tabs

// The tin has 2 kΩ between A and D. Its list allows three resistors in six places.
test "the notebook lists each reading, and checks the drawing against it" {
  tab = open_tab("/")
  expect tab.texts(css(".suspects p")) == ["18 of 18 ways to wire the list still fit."]
  for target in ["Take a reading", "Bridge B–D", "Take a reading", "Draw between A and D"] {
    tab.click(target)
  }

  expect tab.texts(css(".recall span")) == ["+A", "−B", "+A", "−B", "B–D"]
  expect tab.texts(css(".meter")) == ["0 mA", "4 mA"]
  expect tab.texts(css(".likeness")) == ["no path", "like 2 kΩ"]
  expect tab.texts(css(".drawn")) == ["✓ 0 mA", "✗ 6 mA"]
  expect tab.texts(css(".left")) == ["15", "1"]
  expect tab.texts(css(".tally")) == ["2 readings · par 5"]
  expect tab.is_visible("You have all the readings that you need.")
}

test "a hookup can be recalled, and isn't counted twice" {
  tab = open_tab("/")
  for target in ["Take a reading", "Swap the clips", "Hook up +A −B again"] { tab.click(target) }
  expect tab.texts(css(".readout")) == ["0 mA"] and tab.is_disabled("Take a reading")
  expect tab.texts(css(".tally")) == ["1 reading · par 5"]
  expect tab.count(css(".enough")) == 0
}

test "hints lead to the answer, and then run out" {
  tab = open_tab("/")
  for _ in 0..3 {
    if tab.is_disabled("Hint") { break }
    tab.click("Hint")
    tab.click("Take a reading")
  }

  expect tab.texts(css(".suspects strong")) == ["1"] and tab.is_disabled("Hint")
}

test "the bar shrinks with the logarithm of the circuits that fit" {
  tab = open_tab("/")
  tab.click("Take a reading")

  // ln 15 ÷ ln 18 is 0.937.
  expect tab.attribute(css(".bar div"), "style")?.contains("94%") == true
}
