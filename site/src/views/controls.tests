import test_tabs { BrowserTab, css, open_tab, wait }

with test_tabs

fn go_to(tab: BrowserTab, tin: Str) {
  tab.click(css(".to-shelf"))
  tab.click(tin)
}

test "Hint shows its price until one has been taken on the batch in hand" {
  (tab, hint) = (open_tab("/"), css(".take-hint"))
  tab.resize(390, 800)
  tab.click("Hint (costs a star)")
  expect tab.attribute(css(".bench svg"), "aria-label")
    == "The tin, hooked up +A −C, bridging A–B and C–D"
  expect tab.texts(hint) == ["Hint (free)"]
  expect tab.attribute(hint, "data-tip") == "Sets up a telling hookup"
  tab.reload()
  expect tab.texts(hint) == ["Hint (free)"]
  go_to(tab, "Fish Hooks")
  expect tab.texts(hint) == ["Hint (costs a star)"]
  go_to(tab, "Peppermints")
  expect tab.texts(hint) == ["Hint (free)"]

  // A second hint, if there is one, really is free.
  if each(false, true) { tab.click(hint) }
  for target in ["2 kΩ", "Draw between A and D", "Pry off the lid", "Pry it off"] {
    tab.click(target)
  }

  expect tab.texts(css(".total")) == ["★ 2 of 36"]
  wait(1s)
  tab.click("Another of these")
  expect tab.texts(hint) == ["Hint (costs a star)"]
}

// The bench's column is at its narrowest on a small phone, and at 740 and 1180.
test "both buttons fit at any width, and stay where they are when the price changes" {
  tab = open_tab("/")
  tab.resize(each(320, 390, 740, 1024, 1180, 1366), 1000)
  boxes = tab.bounding_boxes(css(".actions button"))
  expect boxes.size == 2 and not boxes[0].overlaps(boxes[1])
  for target in [css("html"), css(".actions"), "Take a reading", "Hint (costs a star)"] {
    expect not tab.overflows_horizontally(target)
  }

  tab.click("Hint (costs a star)")
  expect tab.bounding_boxes(css(".actions button")) == boxes
}
