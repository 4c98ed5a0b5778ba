// Steps that several files of page tests take.
import test_tabs { BrowserTab, css, open_tab }

// Moves the pointer to a place from 0 to 1 along a setting's axis.
pub fn point_along(tab: BrowserTab, axis: Str, place: F64) {
  track = css(".axis.{axis} .track")
  tab.point_at(track, tab.bounding_box(track).width * place, 12.0)
}

pub fn drag_along(tab: BrowserTab, axis: Str, from: F64, to: F64) {
  point_along(tab, axis, from)
  tab.pointer_down()
  point_along(tab, axis, to)
  tab.pointer_up()
}

// The text of each axis's brush, from the top down.
pub fn brushes(tab: BrowserTab) -> List<Text> { tab.texts(css(".axis .range")) }

pub fn open_log(tab: BrowserTab, name: Str, text: Str) {
  tab.add_file(name, "text/csv", text.bytes)
  tab.type(css(".top-bar input[type=file]"), name)
}

pub fn showing(file: Str) -> BrowserTab {
  tab = open_tab("/")
  open_log(tab, "sweep.csv", file)
  tab
}

// The table's columns are counted from 1, and its first setting is the seventh.
pub fn column(tab: BrowserTab, number: Int) -> List<Text> {
  tab.texts(css(".ledger tbody td:nth-of-type({number})"))
}
