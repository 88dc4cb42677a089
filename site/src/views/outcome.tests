import test_tabs { css, open_tab }
import ../student {
  click_each, draw, hint, open_tin, pry, pry_anyway, read_hints_until_enough, take_reading,
  work_out_peppermints,
}

with test_tabs

test "a right drawing earns its stars, and the tin shows what was inside" {
  tab = open_tab("/")
  expect tab.count(css(".insides")) == 0
  work_out_peppermints(tab)
  pry(tab)
  expect tab.is_visible("That's it, part for part!")
  expect tab.texts(css(".earned")) == ["Solved", "Within par", "No hints"]
  expect tab.texts(css(".insides text")) == ["2 kΩ"]
  expect tab.attribute(css(".insides .copper"), "d") == "M145 80L145 280"
  expect tab.texts(css(".inventory")) == ["Inside: 2 kΩ between A and D."]
  tab.click("Next: Fish Hooks")
  expect tab.texts(css(".lid .title")) == ["Fish Hooks"] and tab.count(css(".inked, .insides")) == 0
  expect tab.is_disabled("Undo")
}

test "a wrong drawing is shown a hookup that exposes it, and can't be mended" {
  tab = open_tab("/")
  draw(tab, "6 kΩ", ["A and D"])
  expect tab.is_visible("Doesn't match the list of parts") and tab.count(css("li.done")) == 0
  pry_anyway(tab)
  expect tab.is_visible("Hook up +A −D")
  expect tab.texts(css(".outcome dd")) == ["4 mA", "12/7 mA"]
  expect tab.texts(css(".readout")) == ["4 mA"]
  expect tab.count(css(".bench .current")) == 1
  tab.reload()
  expect tab.is_disabled("6 kΩ between A and D")
  expect tab.texts(css(".readout")) == ["0 mA"]
  expect tab.texts(css(".outcome dd")) == ["4 mA", "12/7 mA"]
  tab.click("Hook up +A −D")
  expect tab.texts(css(".readout")) == ["4 mA"]
  tab.click("Another of these")
  expect tab.has_text(css(".lid"), "BATCH 2") and tab.texts(css(".readout")) == ["not read yet"]
}

// Shortbread has 6 kΩ between A and B, 2 kΩ between C and D, and diodes from D to A and B to C.
test "an opened tin shows its own parts and currents, and not the drawing's" {
  tab = open_tin("Shortbread")
  draw(tab, "1 kΩ", ["A and C"])
  pry_anyway(tab)
  expect tab.texts(css(".insides text")) == ["6 kΩ", "diode", "diode", "2 kΩ"]
  for placing in [
    "translate(280 80) rotate(0.0)",
    "translate(145 180) rotate(270.0)",
    "translate(415 180) rotate(90.0)",
    "translate(280 280) rotate(180.0)",
  ] {
    expect tab.count(css(".insides .part[transform='{placing}']")) == 1
  }

  // From A to D, the current has to go round by B and C.
  tab.click("Put the black clip on D")
  expect tab.texts(css(".readout")) == ["4/3 mA"] and tab.count(css(".bench .current")) == 3
}

// In Gunpowder Tea, diodes lead from D to B both by way of A and by way of C.
test "a drawing that's the tin part for part shows the current taking the same way" {
  tab = open_tin("Gunpowder Tea")
  draw(tab, "3 kΩ", ["B and D"])
  draw(tab, "diode", ["C and D", "B and C", "A and D", "A and B"])
  click_each(tab, ["diode from C to D", "diode from B to C", "diode from A to D"])
  pry_anyway(tab)
  tab.click("Put the red clip on D")
  expect tab.is_visible("That's it, part for part!")
  for picture in [".bench", ".graph-paper"] {
    expect tab.count(css("{picture} .current")) == 2
    for path in ["M145 80L252 80M308 80L415 80", "M145 80L145 152M145 208L145 280"] {
      expect tab.count(css("{picture} .current[d='{path}']")) == 1
    }
  }
}

test "the last tin's verdict has no Next, and an opened tin has no reading or hint to take" {
  set_time_limit(2m)
  tab = open_tin("Black Treacle")
  expect tab.is_visible("Take a reading") and tab.is_visible(hint)
  pry_anyway(tab)
  expect tab.texts(css(".outcome .row button")) == ["Another of these"]
  expect not tab.is_visible("Take a reading") and not tab.is_visible(hint)
  expect tab.is_visible("With the lid off, readings are free. Watch where the current goes.")
}

test "the page asks before an empty drawing is judged, even with enough readings" {
  tab = open_tab("/")
  take_reading(tab, "A", "D")
  tab.click("Pry off the lid")
  expect tab.has_text(css("dialog"), "You haven't drawn anything.")
}

test "the page asks before a guess is judged, though it explains every reading" {
  tab = open_tab("/")
  take_reading(tab, "A", "B")
  draw(tab, "2 kΩ", ["A and D"])
  tab.click("Pry off the lid")
  expect tab.has_text(css("dialog"), "Circuits that behave differently still fit your readings.")
}

// Two of 1 kΩ in a row read like the tin's 2 kΩ, but the list allows only one resistor.
test "the page asks before judging a drawing that explains every reading, but can't be right" {
  tab = open_tab("/")
  take_reading(tab, "A", "D")
  draw(tab, "1 kΩ", ["A and B", "B and D"])
  expect tab.is_visible("Explains 1 of 1 reading") and tab.is_visible(css(".enough"))
  expect tab.count(css(".ready")) == 0
  tab.click("Pry off the lid")
  expect tab.has_text(css("dialog"), "Nothing that the list allows behaves like your drawing.")
}

// Fuse Wire's wire puts its 3 kΩ beside its 6 kΩ, which makes 2.
test "the page doesn't ask about a drawing that's off the list, but sure to be right" {
  tab = open_tin("Fuse Wire")
  read_hints_until_enough(tab)
  draw(tab, "2 kΩ", ["A and B"])
  draw(tab, "wire", ["B and C"])
  expect tab.is_visible("Doesn't match the list of parts") and tab.count(css(".ready")) == 1
  pry(tab)
  expect tab.is_visible("Different inside, and just as right!")
}

test "the lid stays on for someone who thinks better of it" {
  tab = open_tab("/")
  click_each(tab, ["Take a reading", "Draw between A and B"])
  expect tab.is_visible("Explains 0 of 1 reading")
  tab.click("Pry off the lid")
  expect tab.has_text(css("dialog"), "Your drawing disagrees with 1 reading.")
  tab.click("Keep working")
  expect tab.count(css(".insides")) == 0
}

test "a hint and too many readings each cost a star" {
  tab = open_tab("/")
  tab.click("Hint (costs a star)")
  tab.reload()
  for span in ["A–C", "A–D", "B–C", "B–D", "C–D"] { take_reading(tab, "A", "B", bridging: [span]) }

  work_out_peppermints(tab)
  pry(tab)
  expect tab.texts(css(".stars li")) == ["Solved", "Over par", "Took a hint"]
  expect tab.texts(css(".earned")) == ["Solved"]
}

test "par itself earns the star, and one more reading doesn't" {
  (tab, count) = (open_tab("/"), each(5, 6))
  for span in ["A–C", "A–D", "B–C", "B–D", "C–D"][..count - 1] {
    take_reading(tab, "A", "B", bridging: [span])
  }

  work_out_peppermints(tab)
  pry(tab)
  expect tab.texts(css(".tally")) == ["{count} readings · par 5"]
  expect tab.is_visible(css(".tally.over")) == (count == 6)
  expect tab.texts(css(".stars li"))[1] == (if count == 5 { "Within par" } else { "Over par" })
  expect tab.texts(css(".total")) == [if count == 5 { "★ 3 of 36" } else { "★ 2 of 36" }]
}

test "a short on the way to par doesn't cost a star" {
  tab = open_tab("/")
  tab.click("Bridge A–B")
  tab.press("r")
  tab.click("Bridge A–B")
  for (red, black) in [("A", "B"), ("A", "C"), ("B", "C"), ("B", "D"), ("A", "D")] {
    take_reading(tab, red, black)
  }

  draw(tab, "2 kΩ", ["A and D"])
  pry(tab)
  expect tab.texts(css(".earned")) == ["Solved", "Within par", "No hints"]
  expect tab.texts(css(".total, .tally")) == ["★ 3 of 36", "5 readings · par 5"]
  expect tab.texts(css(".meter")) == ["0 mA", "0 mA", "0 mA", "0 mA", "4 mA"]
  expect tab.texts(css(".left")) == ["15", "12", "9", "6", "1"]
}

test "the answer that was just shown earns nothing on the next batch" {
  tab = open_tab("/")
  pry_anyway(tab)
  expect tab.texts(css(".inventory")) == ["Inside: 2 kΩ between A and D."]
  tab.click("Another of these")
  draw(tab, "2 kΩ", ["A and D"])
  pry_anyway(tab)
  expect tab.texts(css(".outcome h2")) == ["Not quite. One hookup gives it away."]
  expect tab.is_visible(css(".exposing")) and tab.texts(css(".total")) == ["★ 0 of 36"]
}
