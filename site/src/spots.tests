// Steps that go by a spot in the window, as a hand does. A tab's own would scroll to their target.
import test_tabs { BrowserTab, css, wait }

const page = css("html")

// Scrolls until the target's top is at this height in the window, or as near as the page allows.
pub fn scroll_to(tab: BrowserTab, target: Str, top: F64) {
  tab.scroll_by(page, 0.0, tab.bounding_box(target).y - top)
  wait(1s)
}

pub fn click_at(tab: BrowserTab, x: F64, y: F64) {
  tab.point_at(page, x, y - tab.bounding_box(page).y)
  tab.pointer_down()
  tab.pointer_up()
}

pub fn tap_at(tab: BrowserTab, x: F64, y: F64) {
  tab.finger_down(page, x, y - tab.bounding_box(page).y)
  tab.finger_up()
}
