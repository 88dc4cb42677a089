// Two tabs on the same saved work.
import test_tabs { css, open_tab }
import ./student { draw, pry_and_replace, pry_anyway, save_key, save_of, take_down }

with test_tabs

test "agreeing to pry one tin never opens another" {
  (first, second) = (open_tab("/"), open_tab("/"))
  first.click("Pry off the lid")
  take_down(second, "Sardines")
  first.click("Pry it off")
  expect second.texts(css(".lid .title")) == ["Sardines"] and second.count(css(".lid.off")) == 0
}

test "agreeing to pry one batch never opens the next" {
  (first, second) = (open_tab("/"), open_tab("/"))
  first.click("Pry off the lid")
  pry_and_replace(second, stars: 0)
  first.click("Pry it off")
  expect second.is_visible("BATCH 2") and second.count(css(".lid.off")) == 0
}

test "agreeing to pry on one drawing never has another one judged" {
  (first, second) = (open_tab("/"), open_tab("/"))
  draw(first, "2 kΩ", ["A and D"])
  first.click("Pry off the lid")
  second.click("Clear")
  first.click("Pry it off")
  expect first.count(css(".lid.off")) == 0
  expect first.is_visible("Another tab has changed your work, so nothing was done.")
}

// A tab hears of another's save a little late, or not at all while it's frozen.
test "no click changes work that its tab hasn't yet shown" {
  control = each(
    "Take a reading",
    "Hint (costs a star)",
    "Draw between A and B",
    "Clear",
    "Undo",
    "Redo",
    "Pry it off",
    "Another of these",
  )
  (tab, other) = (open_tab("/"), open_tab("/", browser: "other"))
  draw(tab, "2 kΩ", ["A and D", "B and C"])
  tab.click("Undo")
  if control == "Pry it off" { tab.click("Pry off the lid") }

  // The other tab has either drawn something else, or gone on to the next batch and drawn the same.
  is_next_batch = each(false, true)
  if is_next_batch { pry_and_replace(other, stars: 0) }
  draw(other, if is_next_batch { "2 kΩ" } else { "3 kΩ" }, ["A and D"])
  if control == "Another of these" {
    for opener in [tab, other] { pry_anyway(opener) }
  }

  unseen = save_of(other)
  tab.store(:unsent, save_key, unseen, is_heard: false)
  tab.click(control)
  expect save_of(tab) == unseen
  expect tab.is_visible("Another tab has changed your work, so nothing was done.")
  expect tab.texts(css(".small-print, .inked text"))
    == other.texts(css(".small-print, .inked text"))
  expect tab.count(css("[aria-label=Undo]:enabled, [aria-label=Redo]:enabled")) == 0
}

test "readings from two tabs go in one notebook" {
  (first, second) = (open_tab("/"), open_tab("/"))
  second.click("Put the black clip on D")
  first.click("Take a reading")
  second.click("Take a reading")
  expect first.texts(css(".meter")) == ["0 mA", "4 mA"]
}

test "Undo can't erase what another tab drew" {
  (first, second) = (open_tab("/"), open_tab("/"))
  first.click("Draw between A and B")
  second.click("Draw between C and D")
  expect first.count(css(".inked")) == 2 and first.is_disabled("Undo")
}
