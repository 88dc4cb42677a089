import test_tabs { BrowserTab, css, open_tab, wait }

with test_tabs

test "agreeing to pry one tin never opens another" {
  (first, second) = (open_tab("/"), open_tab("/"))
  first.click("Pry off the lid")
  second.click(css(".to-shelf"))
  second.click("Sardines")
  first.click("Pry it off")
  expect second.texts(css(".lid .title")) == ["Sardines"] and second.count(css(".lid.off")) == 0
}

test "agreeing to pry one batch never opens the next" {
  (first, second) = (open_tab("/"), open_tab("/"))
  first.click("Pry off the lid")
  pry_and_replace(second, stars: 0)
  first.click("Pry it off")
  expect second.is_visible("BATCH 2") and second.count(css(".lid.off")) == 0
}

test "agreeing to pry on one drawing never has another one judged" {
  (first, second) = (open_tab("/"), open_tab("/"))
  draw_parts(first, [("2 kΩ", "A and D")])
  first.click("Pry off the lid")
  second.click("Clear")
  first.click("Pry it off")
  expect first.count(css(".lid.off")) == 0
  expect first.is_visible("Another tab has changed your work, so nothing was done.")
}

// A tab hears of another's save a little late, or not at all while it's frozen.
test "no click changes work that its tab hasn't yet shown" {
  control = each(
    "Take a reading",
    "Hint (costs a star)",
    "Draw between A and B",
    "Clear",
    "Undo",
    "Redo",
    "Pry it off",
    "Another of these",
  )
  (tab, other) = (open_tab("/"), open_tab("/", browser: "other"))
  draw_parts(tab, [("2 kΩ", "A and D"), ("2 kΩ", "B and C")])
  tab.click("Undo")
  if control == "Pry it off" { tab.click("Pry off the lid") }

  // The other tab has either drawn something else, or gone on to the next batch and drawn the same.
  is_next_batch = each(false, true)
  if is_next_batch { pry_and_replace(other, stars: 0) }
  draw_parts(other, [(if is_next_batch { "2 kΩ" } else { "3 kΩ" }, "A and D")])
  if control == "Another of these" {
    for opener in [tab, other] { pry_anyway(opener) }
  }

  unseen = other.stored(:unsent, "sealed-tin")
  tab.store(:unsent, "sealed-tin", unseen, is_heard: false)
  tab.click(control)
  expect tab.stored(:unsent, "sealed-tin") == unseen
  expect tab.is_visible("Another tab has changed your work, so nothing was done.")
  expect tab.texts(css(".small-print, .inked text"))
    == other.texts(css(".small-print, .inked text"))
  expect tab.count(css("[aria-label=Undo]:enabled, [aria-label=Redo]:enabled")) == 0
}

test "Undo never carries one tin's drawing to another" {
  tab = open_tab("/")
  draw_parts(tab, [("2 kΩ", "A and B"), ("3 kΩ", "C and D")])
  tab.click(css(".to-shelf"))
  tab.click("Sardines")
  tab.press("ctrl+z")
  expect tab.count(css(".inked")) == 0 and tab.is_disabled("Undo")
}

test "Undo never carries a drawing to the next batch" {
  tab = open_tab("/")
  draw_parts(tab, [("2 kΩ", "A and B"), ("3 kΩ", "C and D")])
  pry_anyway(tab)
  tab.press("ctrl+z")
  expect tab.texts(css(".inked text")) == ["2 kΩ", "3 kΩ"]
  tab.click("Another of these")
  expect tab.count(css(".inked")) == 0 and tab.is_disabled("Undo")
}

test "readings from two tabs go in one notebook" {
  (first, second) = (open_tab("/"), open_tab("/"))
  second.click("Put the black clip on D")
  first.click("Take a reading")
  second.click("Take a reading")
  expect first.texts(css(".meter")) == ["0 mA", "4 mA"]
}

// A test can't kill its browser. Of the areas, only :unsent is written to the disk at once.
test "stars that were just won are kept where a crash of the browser can't take them" {
  tab = open_tab("/")
  draw_parts(tab, [("2 kΩ", "A and D")])
  pry_anyway(tab)
  expect tab.stored(:unsent, "sealed-tin")?.contains(`"best":3`) == true
}

test "a save with nothing that can be read starts the shelf again, and says so" {
  tab = open_tab("/")
  tab.store(:local, "sealed-tin", `{"tin": "soup"}`)
  tab.reload()
  expect tab.texts(css(".lid .title")) == ["Peppermints"]
  expect tab.is_visible("Some of your saved work couldn't be read.")
}

test "one tin that can't be read doesn't cost the stars on the others" {
  tab = open_tab("/")
  draw_parts(tab, [("2 kΩ", "A and D")])
  pry_anyway(tab)
  tab.click("Next: Fish Hooks")
  tab.click("Take a reading")
  tab.reload()
  expect not tab.is_visible("Some of your saved work couldn't be read.")
  damaged = (tab.stored(:unsent, "sealed-tin") else "").replace("diode", "transistor")
  tab.store(:unsent, "sealed-tin", damaged)
  tab.reload()
  expect tab.texts(css(".total, .tally")) == ["★ 3 of 36", "0 readings · par 7"]
  expect tab.is_visible("Some of your saved work couldn't be read.")

  // The next save leaves a copy, from which the rest could be recovered by hand.
  tab.click("Take a reading")
  expect tab.stored_keys(:unsent).any(key => tab.stored(:unsent, key) == damaged)
}

const warning = "Some of your saved work couldn't be read."

// Solves Peppermints, takes a reading on Fish Hooks, and returns what's saved.
fn work_on_two_tins(tab: BrowserTab) -> Text {
  for target in ["Put the black clip on D", "Take a reading"] { tab.click(target) }
  draw_parts(tab, [("2 kΩ", "A and D")])
  tab.click("Pry off the lid")
  wait(1s)
  for target in ["Next: Fish Hooks", "Take a reading"] { tab.click(target) }
  expect tab.texts(css(".total, .meter")) == ["★ 3 of 36", "4 mA"]
  tab.stored(:unsent, "sealed-tin") else panic("nothing was saved")
}

fn take_down(tab: BrowserTab, tin: Str) {
  tab.click(css(".to-shelf"))
  tab.click(css(".tin", text: tin))
}

test "a save that's cut short in its second tin keeps the first" {
  tab = open_tab("/")
  save = work_on_two_tins(tab)
  cut = save.first_bytes(save.size - 20)
  tab.store(:unsent, "sealed-tin", cut)
  tab.reload()
  expect tab.is_visible(warning)
  expect tab.texts(css(".total, .lid .title, .meter")) == ["★ 3 of 36", "Fish Hooks"]
  take_down(tab, "Peppermints")
  expect tab.count(css(".lid.off")) == 1
    and tab.texts(css(".inked text, .meter")) == ["2 kΩ", "4 mA"]
  take_down(tab, "Fish Hooks")
  tab.click("Take a reading")
  tab.reload()
  expect tab.texts(css(".total, .meter")) == ["★ 3 of 36", "4 mA"] and not tab.is_visible(warning)
  expect tab.stored_keys(:unsent).any(key => tab.stored(:unsent, key) == cut)
}

test "a save that's cut short in its first tin starts both again" {
  tab = open_tab("/")
  tab.store(:unsent, "sealed-tin", work_on_two_tins(tab).first_bytes(60))
  tab.reload()
  expect tab.is_visible(warning) and tab.texts(css(".total")) == ["★ 0 of 36"]
  for tin in ["Peppermints", "Fish Hooks"] {
    take_down(tab, tin)
    expect tab.texts(css(".lid .title")) == [tin] and tab.count(css(".lid.off, .meter")) == 0
  }
}

// For a second, the verdict's buttons ignore clicks.
fn pry_anyway(tab: BrowserTab) {
  tab.click("Pry off the lid")
  tab.click("Pry it off")
  wait(1s)
}

fn pry_and_replace(tab: BrowserTab, stars: Int) {
  pry_anyway(tab)
  expect tab.count(css(".earned")) == stars
  tab.click("Another of these")
}

fn draw_parts(tab: BrowserTab, parts: [(Str, Str)]) {
  for (part, place) in parts {
    tab.click(css(".tools button", text: part))
    tab.click("Draw between {place}")
  }
}

fn draw_first_treacle(tab: BrowserTab) {
  draw_parts(tab, [("3 kΩ", "A and D"), ("2 kΩ", "C and the tag")])
  draw_parts(tab, [("diode", "A and the tag"), ("diode", "B and the tag")])
  tab.click("diode from B to the tag")
}

// An older page wrote this, when batch 2 of Peppermints held 2 kΩ between A and D.
const older_save = `{"tin":"peppermints","entries":[["peppermints",{"batch":2,"attempt":{`
  + `"contents":{"branches":[{"place":"ad","part":{"resistor":2},"is_reversed":false}]},`
  + `"tried":[{"red":"a","black":"d"}],"drawing":{"branches":[]},"took_hint":false,`
  + `"is_open":false},"best":0}]]}`

fn open_saved(text: Str) -> BrowserTab {
  tab = open_tab("/")
  tab.store(:local, "sealed-tin", text)
  tab.reload()
  tab
}

test "a saved tin keeps what an older page put in it, and the next batch is everyone's" {
  tab = open_saved(older_save)
  expect tab.is_visible("BATCH 2") and tab.texts(css(".recall span")) == ["+A", "−D"]
  expect tab.texts(css(".meter")) == ["4 mA"]
  draw_parts(tab, [("2 kΩ", "A and D")])
  tab.click("Pry off the lid")
  expect tab.is_visible("That's it, part for part!")
  wait(1s)

  newcomer = open_tab("/", browser: "newcomer")
  pry_anyway(newcomer)
  for student in [newcomer, newcomer, tab] {
    student.click("Another of these")
    pry_anyway(student)
  }

  for student in [newcomer, tab] {
    expect student.texts(css(".inventory")) == ["Inside: 3 kΩ between A and D."]
  }
}

test "all of an older page's work is carried over, and doesn't come back over newer work" {
  tab = open_saved(older_save.replace(`"best":0`, `"best":2`))
  tab.click(css(".to-shelf"))
  tab.click("Sardines")
  tab.click("Take a reading")
  tab.reload()
  expect tab.texts(css(".lid .title")) == ["Sardines"] and tab.texts(css(".meter")) == ["12 mA"]
  tab.click(css(".to-shelf"))
  tab.click("Peppermints")
  expect tab.is_visible("BATCH 2") and tab.texts(css(".meter")) == ["4 mA"]
  expect tab.texts(css(".total")) == ["★ 2 of 36"]
}

test "an older page's work doesn't come back in place of a save that's cut short" {
  tab = open_saved(older_save.replace(`"best":0`, `"best":2`))
  tab.click("Take a reading")
  save = tab.stored(:unsent, "sealed-tin") else panic("nothing was saved")
  tab.store(:unsent, "sealed-tin", save.first_bytes(each(0, 1, 60)))
  tab.reload()
  expect tab.is_visible(warning) and tab.is_visible("BATCH 1")
  expect tab.texts(css(".total, .meter")) == ["★ 0 of 36"]
}

// A page that counted shorts wrote this, after +A −B bridging A–B, and then +A −D.
const save_with_a_short = `{"tin":"peppermints","entries":[["peppermints",{"batch":1,"attempt":{`
  + `"contents":{"branches":[{"place":"ad","part":{"resistor":2},"is_reversed":false}]},`
  + `"tried":[{"red":"a","black":"b","yellow":"ab"},{"red":"a","black":"d"}],`
  + `"drawing":{"branches":[]},"took_hint":false,"is_open":false},"best":0}]]}`

test "a saved short keeps its line and still counts, but a new one doesn't" {
  tab = open_tab("/")
  tab.store(:unsent, "sealed-tin", save_with_a_short)
  tab.reload()
  notebook: List<Text> = ["2 readings · par 5", "12 mA", "18", "4 mA", "1"]
  expect tab.texts(css(".tally, .meter, .left")) == notebook
  for target in ["Put the red clip on C", "Put the black clip on D", "Bridge C–D"] {
    tab.click(target)
  }

  tab.press("r")
  expect tab.texts(css(".tally, .meter, .left")) == notebook
  expect tab.stored(:unsent, "sealed-tin") == save_with_a_short
}

test "a saved short still counts against par" {
  tab = open_saved(save_with_a_short)
  for span in ["A–C", "B–C", "B–D", "C–D"] {
    for target in ["Bridge {span}", "Take a reading", "Bridge {span}"] { tab.click(target) }
  }

  draw_parts(tab, [("2 kΩ", "A and D")])
  tab.click("Pry off the lid")
  tab.reload()
  expect tab.texts(css(".stars li")) == ["Solved", "Over par", "No hints"]
  expect tab.texts(css(".total, .tally")) == ["★ 2 of 36", "6 readings · par 5"]
}

test "work goes on while the storage is full, and is saved once there's room" {
  tab = open_saved(older_save)
  tab.set_storage_full(true)
  tab.click("Take a reading")
  draw_parts(tab, [("2 kΩ", "A and D")])
  tab.set_storage_full(false)
  draw_parts(tab, [("3 kΩ", "B and C")])
  tab.reload()
  expect tab.texts(css(".meter")) == ["4 mA", "0 mA"]
  expect tab.texts(css(".inked text")) == ["2 kΩ", "3 kΩ"]
}

test "right drawings and wrong ones lead to the same batch" {
  set_time_limit(2m)
  (right, wrong) = (open_tab("/"), open_tab("/", browser: "other"))
  for tab in [right, wrong] {
    tab.click(css(".to-shelf"))
    tab.click("Black Treacle")
  }

  draw_first_treacle(right)
  pry_and_replace(right, stars: 3)
  draw_parts(right, [("2 kΩ", "A and D"), ("3 kΩ", "D and the tag")])
  draw_parts(right, [("diode", "B and C"), ("diode", "C and the tag")])
  pry_and_replace(right, stars: 3)
  for _ in 0..2 { pry_and_replace(wrong, stars: 0) }

  for tab in [right, wrong] {
    expect tab.is_visible("BATCH 3")
    pry_anyway(tab)
    expect tab.texts(css(".inventory span")) == [
      "2 kΩ between A and C",
      "3 kΩ between B and D",
      "diode from the tag to A",
      "diode from D to the tag",
    ]
  }
}

test "the largest tin's millionth batch is followed by another" {
  set_time_limit(2m)
  tab = open_saved(
    older_save.replace("peppermints", "black_treacle").replace(`"batch":2`, `"batch":1000000`)
  )
  pry_and_replace(tab, stars: 0)
  expect tab.is_visible("BATCH 1000001")
}

test "the largest tin can be played to its end" {
  set_time_limit(2m)
  tab = open_tab("/")
  tab.click(css(".to-shelf"))
  tab.click("Black Treacle")

  // Four of ten places, twelve orders of the parts, and four ways to turn the diodes.
  expect tab.texts(css(".suspects strong")) == [(210 * 12 * 4).with_commas()]
  while not tab.is_visible(css(".enough")) {
    tab.click(css(".take-hint"))
    tab.click("Take a reading")
  }

  draw_first_treacle(tab)
  tab.click("Pry off the lid")
  expect tab.texts(css(".earned")) == ["Solved", "Within par"]
  wait(1s)
  tab.click("Another of these")
  expect tab.texts(css(".tally")) == ["0 readings · par 10"]
}

test "no run of clicks makes the page panic" {
  set_time_limit(8m)
  open_tab("/").run_random_steps(200)
}
