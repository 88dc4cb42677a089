// Work that outlasts the page: a crash, a damaged save, full storage, and what older pages wrote.
import test_tabs { BrowserTab, css, open_tab }
import ../student {
  click_each, clip, draw, pry, pry_and_replace, pry_anyway, save_key, save_of, take_down,
  take_reading, work_out_peppermints,
}

with test_tabs

const warning = "Some of your saved work couldn't be read."

// A test can't kill its browser. Of the areas, only :unsent is written to the disk at once.
test "stars that were just won are kept where a crash of the browser can't take them" {
  tab = open_tab("/")
  draw(tab, "2 kΩ", ["A and D"])
  pry_anyway(tab)
  expect save_of(tab).contains(`"best":3`)
}

test "a save with nothing that can be read starts the shelf again, and says so" {
  tab = open_tab("/")
  tab.store(:local, save_key, `{"tin": "soup"}`)
  tab.reload()
  expect tab.texts(css(".lid .title")) == ["Peppermints"]
  expect tab.is_visible(warning)
}

test "one tin that can't be read doesn't cost the stars on the others" {
  tab = open_tab("/")
  draw(tab, "2 kΩ", ["A and D"])
  pry_anyway(tab)
  tab.click("Next: Fish Hooks")
  tab.click("Take a reading")
  tab.reload()
  expect not tab.is_visible(warning)
  damaged = save_of(tab).replace("diode", "transistor")
  tab.store(:unsent, save_key, damaged)
  tab.reload()
  expect tab.texts(css(".total, .tally")) == ["★ 3 of 36", "0 readings · par 7"]
  expect tab.is_visible(warning)

  // The next save leaves a copy, from which the rest could be recovered by hand.
  tab.click("Take a reading")
  expect tab.stored_keys(:unsent).any(key => tab.stored(:unsent, key) == damaged)
}

// Solves Peppermints, takes a reading on Fish Hooks, and returns what's saved.
fn work_on_two_tins(tab: BrowserTab) -> Text {
  work_out_peppermints(tab)
  pry(tab)
  click_each(tab, ["Next: Fish Hooks", "Take a reading"])
  expect tab.texts(css(".total, .meter")) == ["★ 3 of 36", "4 mA"]
  save_of(tab)
}

test "a save that's cut short in its second tin keeps the first" {
  tab = open_tab("/")
  save = work_on_two_tins(tab)
  cut = save.first_bytes(save.size - 20)
  tab.store(:unsent, save_key, cut)
  tab.reload()
  expect tab.is_visible(warning)
  expect tab.texts(css(".total, .lid .title, .meter")) == ["★ 3 of 36", "Fish Hooks"]
  take_down(tab, "Peppermints")
  expect tab.count(css(".lid.off")) == 1
    and tab.texts(css(".inked text, .meter")) == ["2 kΩ", "4 mA"]
  take_down(tab, "Fish Hooks")
  tab.click("Take a reading")
  tab.reload()
  expect tab.texts(css(".total, .meter")) == ["★ 3 of 36", "4 mA"] and not tab.is_visible(warning)
  expect tab.stored_keys(:unsent).any(key => tab.stored(:unsent, key) == cut)
}

test "a save that's cut short in its first tin starts both again" {
  tab = open_tab("/")
  tab.store(:unsent, save_key, work_on_two_tins(tab).first_bytes(60))
  tab.reload()
  expect tab.is_visible(warning) and tab.texts(css(".total")) == ["★ 0 of 36"]
  for tin in ["Peppermints", "Fish Hooks"] {
    take_down(tab, tin)
    expect tab.texts(css(".lid .title")) == [tin] and tab.count(css(".lid.off, .meter")) == 0
  }
}

// An older page wrote this, when batch 2 of Peppermints held 2 kΩ between A and D.
const older_save = `{"tin":"peppermints","entries":[["peppermints",{"batch":2,"attempt":{`
  + `"contents":{"branches":[{"place":"ad","part":{"resistor":2},"is_reversed":false}]},`
  + `"tried":[{"red":"a","black":"d"}],"drawing":{"branches":[]},"took_hint":false,`
  + `"is_open":false},"best":0}]]}`

fn open_saved(text: Str) -> BrowserTab {
  tab = open_tab("/")
  tab.store(:local, save_key, text)
  tab.reload()
  tab
}

test "a saved tin keeps what an older page put in it, and the next batch is everyone's" {
  tab = open_saved(older_save)
  expect tab.is_visible("BATCH 2") and tab.texts(css(".recall span")) == ["+A", "−D"]
  expect tab.texts(css(".meter")) == ["4 mA"]
  draw(tab, "2 kΩ", ["A and D"])
  pry(tab)
  expect tab.is_visible("That's it, part for part!")

  newcomer = open_tab("/", browser: "newcomer")
  pry_anyway(newcomer)
  for student in [newcomer, newcomer, tab] {
    student.click("Another of these")
    pry_anyway(student)
  }

  for student in [newcomer, tab] {
    expect student.texts(css(".inventory")) == ["Inside: 3 kΩ between A and D."]
  }
}

test "all of an older page's work is carried over, and doesn't come back over newer work" {
  tab = open_saved(older_save.replace(`"best":0`, `"best":2`))
  take_down(tab, "Sardines")
  tab.click("Take a reading")
  tab.reload()
  expect tab.texts(css(".lid .title")) == ["Sardines"] and tab.texts(css(".meter")) == ["12 mA"]
  take_down(tab, "Peppermints")
  expect tab.is_visible("BATCH 2") and tab.texts(css(".meter")) == ["4 mA"]
  expect tab.texts(css(".total")) == ["★ 2 of 36"]
}

test "an older page's work doesn't come back in place of a save that's cut short" {
  tab = open_saved(older_save.replace(`"best":0`, `"best":2`))
  tab.click("Take a reading")
  save = save_of(tab)
  tab.store(:unsent, save_key, save.first_bytes(each(0, 1, 60)))
  tab.reload()
  expect tab.is_visible(warning) and tab.is_visible("BATCH 1")
  expect tab.texts(css(".total, .meter")) == ["★ 0 of 36"]
}

// A page that counted shorts wrote this, after +A −B bridging A–B, and then +A −D.
const save_with_a_short = `{"tin":"peppermints","entries":[["peppermints",{"batch":1,"attempt":{`
  + `"contents":{"branches":[{"place":"ad","part":{"resistor":2},"is_reversed":false}]},`
  + `"tried":[{"red":"a","black":"b","yellow":"ab"},{"red":"a","black":"d"}],`
  + `"drawing":{"branches":[]},"took_hint":false,"is_open":false},"best":0}]]}`

test "a saved short keeps its line and still counts, but a new one doesn't" {
  tab = open_tab("/")
  tab.store(:unsent, save_key, save_with_a_short)
  tab.reload()
  notebook: List<Text> = ["2 readings · par 5", "12 mA", "18", "4 mA", "1"]
  expect tab.texts(css(".tally, .meter, .left")) == notebook
  clip(tab, "C", "D")
  tab.click("Bridge C–D")
  tab.press("r")
  expect tab.texts(css(".tally, .meter, .left")) == notebook
  expect save_of(tab) == save_with_a_short
}

test "a saved short still counts against par" {
  tab = open_saved(save_with_a_short)
  for span in ["A–C", "B–C", "B–D", "C–D"] { take_reading(tab, "A", "B", bridging: [span]) }

  draw(tab, "2 kΩ", ["A and D"])
  pry(tab)
  tab.reload()
  expect tab.texts(css(".stars li")) == ["Solved", "Over par", "No hints"]
  expect tab.texts(css(".total, .tally")) == ["★ 2 of 36", "6 readings · par 5"]
}

test "work goes on while the storage is full, and is saved once there's room" {
  tab = open_saved(older_save)
  tab.set_storage_full(true)
  tab.click("Take a reading")
  draw(tab, "2 kΩ", ["A and D"])
  tab.set_storage_full(false)
  draw(tab, "3 kΩ", ["B and C"])
  tab.reload()
  expect tab.texts(css(".meter")) == ["4 mA", "0 mA"]
  expect tab.texts(css(".inked text")) == ["2 kΩ", "3 kΩ"]
}

test "the largest tin's millionth batch is followed by another" {
  set_time_limit(2m)
  tab = open_saved(
    older_save.replace("peppermints", "black_treacle").replace(`"batch":2`, `"batch":1000000`)
  )
  pry_and_replace(tab, stars: 0)
  expect tab.is_visible("BATCH 1000001")
}
