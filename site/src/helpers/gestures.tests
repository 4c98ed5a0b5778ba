// Ways to open a page, and steps to take on it.
import test_tabs { BrowserTab, css, open_blank_tab, open_tab }

// The first lab on a touch screen, which has to be there before the page loads.
pub fn open_with_touch(is_phone: Bool = true) -> BrowserTab {
  tab = open_blank_tab()
  tab.add_touch_screen()
  if is_phone { tab.resize(390, 800) }
  tab.visit("/")
  tab
}

// Moves the pointer to a place from 0 to 1 along a setting's axis.
pub fn point_along(tab: BrowserTab, axis: Str, place: F64) {
  track = css(".axis.{axis} .track")
  tab.point_at(track, tab.bounding_box(track).width * place, 12.0)
}

pub fn drag_along(tab: BrowserTab, axis: Str, from: F64, to: F64) {
  point_along(tab, axis, from)
  tab.pointer_down()
  point_along(tab, axis, to)
  tab.pointer_up()
}

pub fn open_log(tab: BrowserTab, name: Str, text: Str) {
  tab.add_file(name, "text/csv", text.bytes)
  tab.type(css(".top-bar input[type=file]"), name)
}

pub fn showing(file: Str) -> BrowserTab {
  tab = open_tab("/")
  open_log(tab, "sweep.csv", file)
  tab
}
