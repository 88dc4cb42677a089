// Whole games, from the shelf to the stars and on to the next batch.
import test_tabs { BrowserTab, css, open_tab }
import ./student {
  click_each, draw, open_tin, pry, pry_and_replace, pry_anyway, read_hints_until_enough, take_down,
}

with test_tabs

test "README.md's example wins three stars on Peppermints" {
  tab = open_tab("/")
  expect tab.is_visible("Exactly 1 of these")
  click_each(tab, ["Put the black clip on D", "Take a reading"])
  expect tab.is_visible("4 mA: from red to black, the tin acts like 2 kΩ.")
  expect tab.is_visible("You have all the readings that you need.")
  draw(tab, "2 kΩ", ["A and D"])
  pry(tab)
  expect tab.is_visible("That's it, part for part!")
  expect tab.texts(css(".earned")) == ["Solved", "Within par", "No hints"]
  expect tab.texts(css(".total")) == ["★ 3 of 36"]
}

fn draw_first_treacle(tab: BrowserTab) {
  draw(tab, "3 kΩ", ["A and D"])
  draw(tab, "2 kΩ", ["C and the tag"])
  draw(tab, "diode", ["A and the tag", "B and the tag"])
  tab.click("diode from B to the tag")
}

test "right drawings and wrong ones lead to the same batch" {
  set_time_limit(2m)
  (right, wrong) = (open_tab("/"), open_tab("/", browser: "other"))
  for tab in [right, wrong] { take_down(tab, "Black Treacle") }
  draw_first_treacle(right)
  pry_and_replace(right, stars: 3)
  draw(right, "2 kΩ", ["A and D"])
  draw(right, "3 kΩ", ["D and the tag"])
  draw(right, "diode", ["B and C", "C and the tag"])
  pry_and_replace(right, stars: 3)
  for _ in 0..2 { pry_and_replace(wrong, stars: 0) }

  for tab in [right, wrong] {
    expect tab.is_visible("BATCH 3")
    pry_anyway(tab)
    expect tab.texts(css(".inventory span")) == [
      "2 kΩ between A and C",
      "3 kΩ between B and D",
      "diode from the tag to A",
      "diode from D to the tag",
    ]
  }
}

test "the largest tin can be played to its end" {
  set_time_limit(2m)
  tab = open_tin("Black Treacle")

  // Four of ten places, twelve orders of the parts, and four ways to turn the diodes.
  expect tab.texts(css(".suspects strong")) == [(210 * 12 * 4).with_commas()]
  read_hints_until_enough(tab)
  draw_first_treacle(tab)
  pry(tab)
  expect tab.texts(css(".earned")) == ["Solved", "Within par"]
  tab.click("Another of these")
  expect tab.texts(css(".tally")) == ["0 readings · par 10"]
}

test "no run of clicks makes the page panic" {
  set_time_limit(8m)
  open_tab("/").run_random_steps(200)
}
