import json
import test_tabs { css, open_tab }
import ../rules/hookup { Hookup, every_hookup, useful_hookups }
import ../rules/shelf { Tin }
import ../rules/solver { reading }
import ../student { click_each, hint, open_tin, save_key, take_reading }

with test_tabs

// The tin has 2 kΩ between A and D. Its list allows three resistors in six places.
test "the notebook lists each reading, and checks the drawing against it" {
  tab = open_tab("/")
  expect tab.texts(css(".suspects p")) == ["18 of 18 ways to wire the list still fit."]
  click_each(tab, ["Take a reading", "Bridge B–D", "Take a reading", "Draw between A and D"])

  expect tab.texts(css(".recall span")) == ["+A", "−B", "+A", "−B", "B–D"]
  expect tab.texts(css(".meter")) == ["0 mA", "4 mA"]
  expect tab.texts(css(".likeness")) == ["no path", "like 2 kΩ"]
  expect tab.texts(css(".drawn")) == ["✓ 0 mA", "✗ 6 mA"]
  expect tab.texts(css(".left")) == ["15", "1"]
  expect tab.texts(css(".tally")) == ["2 readings · par 5"]
  expect tab.is_visible("You have all the readings that you need.")
}

test "a hookup can be recalled, and isn't counted twice" {
  tab = open_tab("/")
  click_each(tab, ["Take a reading", "Swap the clips", "Hook up +A −B again"])
  expect tab.texts(css(".readout")) == ["0 mA"] and tab.is_disabled("Take a reading")
  expect tab.texts(css(".tally")) == ["1 reading · par 5"]
  expect tab.count(css(".enough")) == 0
}

// The wire joins B and C, so the two resistors from A can change places.
test "there are enough readings once the circuits that fit all behave alike" {
  tab = open_tin("Fuse Wire")
  for _ in 0..4 {
    if tab.is_visible(css(".enough")) { break }
    tab.click(hint)
    tab.click("Take a reading")
  }

  expect tab.texts(css(".suspects strong")) == ["2"]
  expect tab.attribute(hint, "data-tip") == "Puts one place in your drawing right"
  expect tab.texts(css(".enough"))
    == ["They all behave alike. You have all the readings that you need."]
}

test "a long notebook shows every reading beside its hookup, in one list" {
  set_time_limit(2m)
  tab = open_tin("Shortbread")
  var labels = List<Text>(), meters = List<Text>()
  for index, hookup in useful_hookups[..30] {
    bridged = hookup.leads().map(lead => lead.place.label())
    take_reading(tab, hookup.red.label, hookup.black.label, bridging: bridged.map(it => it[..]))
    labels += ["+{hookup.red.label}", "−{hookup.black.label}"] + bridged
    meters.push("{reading(Tin.shortbread.contents(1), hookup).text()} mA")

    // That's the twelve with no leads, six bridging A–B, six bridging A–C and two bridging A–D.
    if index + 1 == 26 {
      expect meters[24..] == ["12/7 mA", "24/5 mA"] and tab.texts(css(".meter")) == meters
      tab.reload()
      expect tab.texts(css(".tally")) == ["26 readings · par 8"]
      expect tab.texts(css(".meter")) == meters
    }
  }

  expect tab.texts(css(".recall span")) == labels and tab.texts(css(".meter")) == meters
  expect tab.count(css(".notes :is(button, select):not(.recall)")) == 0
}

// That's the 62 useful hookups, and the 16 different shorts that an older page would count.
test "the longest notebook has every line on the paper, with nothing to scroll inside it" {
  set_time_limit(2m)
  var tried = List<Hookup>()
  for hookup in every_hookup() {
    if not tried.any(it => it.is_like(hookup)) { tried.push(hookup) }
  }

  attempt = `{"contents":`
    + json.encode(Tin.shortbread.contents(1))
    + `,"tried":`
    + json.encode(tried)
    + "}"
  tab = open_tab("/")
  tab.resize(each(390, 1366), 800)
  tab.store(
    :unsent,
    save_key,
    `{"tin":"shortbread","entries":[["shortbread",{"attempt":` + attempt + "}]]}",
  )

  tab.reload()
  (paper, lines) = (tab.bounding_box(css(".notes")), tab.bounding_boxes(css(".drawn")))
  expect lines.size == 78 and lines.all(line => line.overlaps(paper))
  expect not tab.overflows_horizontally(css(".readings"))
}

test "the bar shrinks with the logarithm of the circuits that fit" {
  tab = open_tab("/")
  tab.click("Take a reading")

  // ln 15 ÷ ln 18 is 0.937.
  expect tab.attribute(css(".bar div"), "style")?.contains("94%") == true
}
