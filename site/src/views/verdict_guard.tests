// These pry by clicks of their own, since the shared steps wait until the guard is down.
import test_tabs { BrowserTab, css, open_blank_tab, open_tab, wait }
import ../spots { click_at, scroll_to, tap_at }
import ../student { click_each, take_down, work_out_peppermints }

with test_tabs

fn open_on_phone(width: Int, height: Int) -> BrowserTab {
  tab = open_blank_tab()
  tab.add_touch_screen()
  tab.resize(width, height)
  tab.visit("/")
  tab
}

// The spot is this far below the button's top, and halfway across it.
fn tap_twice(tab: BrowserTab, target: Str, depth: F64) {
  box = tab.bounding_box(target)
  tab.finger_down(target, box.width / 2.0, depth)
  tab.finger_up()
  wait(700ms)
  tap_at(tab, box.x + box.width / 2.0, box.y + depth)
}

test "a second tap on “Pry it off” doesn't skip the verdict" {
  set_time_limit(2m)
  tab = open_on_phone(375, 667)
  for target in ["Draw between A and B", "Pry off the lid"] { tab.tap(target) }
  wait(1s)  // The question has to come to rest before its button is measured.
  tap_twice(tab, "Pry it off", 6.0)
  expect tab.texts(css(".lid .title")) == ["Peppermints"]
  expect tab.texts(css(".outcome h2")) == ["Not quite. One hookup gives it away."]
  wait(1300ms)
  tab.tap("Next: Fish Hooks")
  expect tab.texts(css(".lid .title")) == ["Fish Hooks"]
}

test "a second tap on “Pry off the lid” doesn't skip the verdict" {
  set_time_limit(2m)
  tab = open_on_phone(375, 667)
  work_out_peppermints(tab)
  scroll_to(tab, "Pry off the lid", (667.0 - 44.0) / 2.0)
  tap_twice(tab, "Pry off the lid", 22.0)
  expect tab.texts(css(".outcome h2")) == ["That's it, part for part!"]
  expect tab.count(css(".earned")) == 3
}

// The page scrolls as the lid comes off, so any control at all may come up under the finger.
test "within a second of prying, no tap or click in the window takes the verdict away" {
  set_time_limit(5m)
  (width, height) = each((320, 568), (375, 667), (844, 390), (1024, 700), (1366, 1000))
  (tab, is_right) = (open_on_phone(width, height), each(false, true))
  if is_right { work_out_peppermints(tab) }
  tab.click("Pry off the lid")
  if not is_right { tab.click("Pry it off") }
  wait(900ms)
  verdict = tab.bounding_box(css(".outcome"))
  expect 0.0 <= verdict.y and verdict.y + verdict.height <= F64(height)
  for box in tab.bounding_boxes(css("button, label")) {
    (x, y) = (box.x + box.width / 2.0, box.y + box.height / 2.0)
    if not (0.0 < y < F64(height)) { continue }
    if width < 1000 { tap_at(tab, x, y) } else { click_at(tab, x, y) }
    expect tab.count(css("dialog")) == 0 and tab.is_visible(css(".outcome"))
    expect tab.bounding_box(css(".outcome")) == verdict
  }

  // None of that has made the second any longer.
  wait(100ms)
  tab.tap("Another of these")
  expect tab.is_visible("BATCH 2")
}

test "a slow tap that begins within that second leaves the verdict too" {
  set_time_limit(2m)
  tab = open_on_phone(375, 667)
  work_out_peppermints(tab)
  tab.click("Pry off the lid")
  wait(900ms)
  tab.finger_down("Next: Fish Hooks", 20, 20)
  wait(200ms)
  tab.finger_up()
  expect tab.is_visible(css(".outcome"))
}

test "that second doesn't hold up the keys or the bench, or come back with the verdict" {
  set_time_limit(2m)
  tab = open_tab("/")
  work_out_peppermints(tab)
  tab.click("Pry off the lid")
  click_each(tab, ["Put the black clip on C", css(".to-shelf")])
  expect tab.texts(css(".readout")) == ["0 mA"] and tab.count(css("dialog")) == 0
  tab.press_in("Next: Fish Hooks", "enter")
  expect tab.texts(css(".lid .title")) == ["Fish Hooks"]
  wait(1s)  // The shelf is guarded until the second is up.
  take_down(tab, "Peppermints")
  tab.click("Another of these")
  expect tab.is_visible("BATCH 2")
}
