// What a student does and sees on the page. Every file of page tests takes its steps from here.
import test_tabs { BrowserTab, css, open_tab, wait }

pub fn click_each(tab: BrowserTab, targets: [Str]) {
  for target in targets { tab.click(target) }
}

pub fn take_down(tab: BrowserTab, tin: Str) { click_each(tab, [css(".to-shelf"), tin]) }

pub fn open_tin(tin: Str) -> BrowserTab {
  tab = open_tab("/")
  take_down(tab, tin)
  tab
}

pub fn clip(tab: BrowserTab, red: Str, black: Str) {
  click_each(tab, ["Put the red clip on {red}", "Put the black clip on {black}"])
}

// The spare leads go on for the reading, and come off again.
pub fn take_reading(tab: BrowserTab, red: Str, black: Str, bridging: [Str] = []) {
  clip(tab, red, black)
  for span in bridging { tab.click("Bridge {span}") }
  tab.click("Take a reading")
  for span in bridging { tab.click("Bridge {span}") }
}

pub const hint = css(".take-hint")

// Takes the readings that Hint sets up.
pub fn read_hints_until_enough(tab: BrowserTab) {
  while not tab.is_visible(css(".enough")) { click_each(tab, [hint, "Take a reading"]) }
}

// As in "+A −D, bridging B–C".
pub fn hookup_shown(tab: BrowserTab) -> Text {
  label = tab.attribute(css(".bench svg"), "aria-label") else panic("the bench has no label")
  label.strip_prefix("The tin, hooked up ") else panic("the bench's label names no hookup")
}

// Each place is named as in "A and D", and has to be empty.
pub fn draw(tab: BrowserTab, part: Str, places: [Str]) {
  tab.click(css(".tools button", text: part))
  for place in places { tab.click("Draw between {place}") }
}

// The parts on the sheet, in the order of their places.
pub fn parts_drawn(tab: BrowserTab) -> List<Text> {
  List
    .filled_by(tab.count(css(".seat")), seat => tab.name_of(css(".seat:nth-of-type({seat + 1})")))
    .filter(label => not label.starts_with("Draw between"))
}

// For a second after prying, the buttons that would take the verdict away ignore clicks. Both ways
// to pry end with this wait, so that the next step can be any at all.
fn wait_out_the_guard() { wait(1s) }

// This is for a drawing that's sure to be right, so it fails if the page asks first.
pub fn pry(tab: BrowserTab) {
  tab.click("Pry off the lid")
  expect tab.count(css(".lid.off")) == 1
  wait_out_the_guard()
}

// This fails unless the page asks first.
pub fn pry_anyway(tab: BrowserTab) {
  click_each(tab, ["Pry off the lid", "Pry it off"])
  wait_out_the_guard()
}

// Pries anyway, sees that many stars, and goes on to the next batch.
pub fn pry_and_replace(tab: BrowserTab, stars: Int) {
  pry_anyway(tab)
  expect tab.count(css(".earned")) == stars
  tab.click("Another of these")
}

// Batch 1 of Peppermints has 2 kΩ between A and D, and one reading settles that.
pub fn work_out_peppermints(tab: BrowserTab) {
  take_reading(tab, "A", "D")
  draw(tab, "2 kΩ", ["A and D"])
  expect tab.texts(css("li.done")).size == 2
}

// This is spelled out apart from the page's own, so that a change to that key fails the tests.
pub const save_key = "sealed-tin"

pub fn save_of(tab: BrowserTab) -> Text {
  tab.stored(:unsent, save_key) else panic("nothing was saved")
}
