import test_tabs { css, open_tab }
import ./student { clip, open_tin, take_down, take_reading }

with test_tabs

// The first tin has 2 kΩ between A and D.
test "the meter shows a reading only once it's taken" {
  tab = open_tab("/")
  tab.click("Put the black clip on D")
  expect tab.texts(css(".readout")) == ["not read yet"]
  tab.click("Take a reading")
  expect tab.texts(css(".readout")) == ["4 mA"]
  expect tab.is_visible("4 mA: from red to black, the tin acts like 2 kΩ.")
  expect tab.attribute(css(".mark", text: "4"), "transform") == "rotate(-16)"
  expect tab.attribute(css(".needle"), "style")?.contains("-16deg") == true
  tab.click("Put the red clip on B")
  expect tab.texts(css(".readout")) == ["not read yet"]
}

// Fish Hooks has a diode from C to B.
test "the line below the buttons and the notebook both say what a reading is like" {
  (tab, caption) = (open_tin("Fish Hooks"), css(".caption"))
  take_reading(tab, "C", "B")
  expect tab.texts(caption) == ["12 mA: from red to black, the tin acts like a plain wire."]
  tab.click("Swap the clips")
  expect tab.texts(caption) == ["Drag a clip to move it, or drag between terminals to bridge them."]
  tab.click("Take a reading")
  expect tab.texts(caption) == ["0 mA: there's no way from red to black."]
  expect tab.texts(css(".likeness")) == ["like a wire", "no path"]
}

test "a short is harmless, and a third spare lead is refused" {
  tab = open_tab("/")
  for span in ["A–C", "B–C", "C–D"] { tab.click("Bridge {span}") }
  expect tab.is_visible("Both spare leads are in use. Take one off first.")
  expect tab.texts(css(".readout")) == ["12 mA"]
}

test "a short shows at once, and can't be counted, whether it takes one lead or both" {
  (tab, bridged) = (open_tab("/"), each("A–B", "A–C B–C").words().list())
  for span in bridged { tab.click("Bridge {span}") }
  expect tab.texts(css(".readout")) == ["12 mA"] and tab.is_disabled("Take a reading")
  expect tab.is_visible(
    "The spare leads short the battery. That's harmless, but tells you nothing."
  )
  tab.press("r")
  expect tab.count(css(".meter")) == 0
  expect tab.texts(css(".tally, .suspects p"))
    == ["0 readings · par 5", "18 of 18 ways to wire the list still fit."]
  tab.click("Bridge {bridged[bridged.size - 1]}")
  expect tab.texts(css(".readout")) == ["not read yet"] and tab.is_enabled("Take a reading")
}

// Fuse Wire has a wire between B and C.
test "a wire in the tin is no short, so it has to be read, and counts" {
  tab = open_tin("Fuse Wire")
  clip(tab, "B", "C")
  expect tab.texts(css(".readout")) == ["not read yet"]
  tab.click("Take a reading")
  expect tab.texts(css(".readout, .meter, .likeness")) == ["12 mA", "12 mA", "like a wire"]
  expect tab.texts(css(".tally, .suspects p"))
    == ["1 reading · par 6", "60 of 480 ways to wire the list still fit."]
}

test "the help says that shorts are free" {
  tab = open_tab("/")
  tab.click("How it works")
  expect tab.has_text(css("dialog"), "Shorts are free")
}

test "the help explains the working, and that every part can be detected" {
  tab = open_tab("/")
  tab.click("How it works")
  for words in [
    "“Show the working”",
    "In series, one resistor follows another",
    "In parallel, they join the same two points",
    "Floating means",
    "Shared means",
    "A tin never holds a part that no hookup could detect.",
  ] {
    expect tab.has_text(css("dialog"), words)
  }
}

test "the help explains both kinds of hint, and their price" {
  tab = open_tab("/")
  tab.click("How it works")
  for words in [
    "Until you have enough readings, Hint sets up a telling hookup",
    "After that, each press puts one place in your drawing right",
    "The first hint on a batch costs a star, whichever kind it is",
  ] {
    expect tab.has_text(css("dialog"), words)
  }
}

test "the keys do what the help says, but not while it's open" {
  tab = open_tab("/")
  tab.click("How it works")
  expect tab.has_text(css("dialog"), "12 ÷ (1 + R) mA")
  for key in ["r", "escape", "s", "r", "r"] { tab.press(key) }
  expect tab.texts(css(".recall span")) == ["+B", "−A"]
  tab.click("Draw between A and B")
  tab.press("ctrl+z")
  expect tab.count(css(".inked")) == 0
  tab.press("ctrl+shift+z")
  expect tab.count(css(".inked")) == 1
}

test "the page fits a phone, even with long fractions in the notebook" {
  tab = open_tab("/")
  tab.resize(360, 740)
  take_down(tab, "Bridge Mints")
  take_reading(tab, "A", "C")
  expect not tab.overflows_horizontally(css("html"))
  expect not tab.overflows_horizontally(css(".readings"))
}
