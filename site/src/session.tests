import test_tabs { css, open_tab }

with test_tabs

test "agreeing to pry one tin never opens another" {
  (first, second) = (open_tab("/"), open_tab("/"))
  first.click("Pry off the lid")
  second.click(css(".to-shelf"))
  second.click("Sardines")
  first.click("Pry it off")
  expect second.texts(css(".lid .title")) == ["Sardines"] and second.count(css(".lid.off")) == 0
}

test "readings from two tabs go in one notebook" {
  (first, second) = (open_tab("/"), open_tab("/"))
  second.click("Put the black clip on D")
  first.click("Take a reading")
  second.click("Take a reading")
  expect first.texts(css(".meter")) == ["0 mA", "4 mA"]
}

test "a damaged save starts the shelf again" {
  tab = open_tab("/")
  tab.store(:local, "sealed-tin", `{"tin": "soup"}`)
  tab.reload()
  expect tab.texts(css(".lid .title")) == ["Peppermints"]
}

test "the largest tin can be played to its end" {
  set_time_limit(2m)
  tab = open_tab("/")
  tab.click(css(".to-shelf"))
  tab.click("Black Treacle")

  // Four of ten places, twelve orders of the parts, and four ways to turn the diodes.
  expect tab.texts(css(".suspects strong")) == [(210 * 12 * 4).with_commas()]
  while not tab.is_disabled("Hint") {
    tab.click("Hint")
    tab.click("Take a reading")
  }

  for (part, place) in [
    ("3 kΩ", "A and D"), ("2 kΩ", "C and the tag"), ("diode", "A and the tag"),
    ("diode", "B and the tag"),
  ] {
    tab.click(css(".tools button", text: part))
    tab.click("Draw between {place}")
  }

  tab.click("diode from B to the tag")
  tab.click("Pry off the lid")
  expect tab.texts(css(".earned")) == ["Solved", "Within par"]
  tab.click("Another of these")
  expect tab.texts(css(".tally")) == ["0 readings · par 10"]
}

test "no run of clicks makes the page panic" {
  set_time_limit(2m)
  open_tab("/").run_random_steps(200)
}
