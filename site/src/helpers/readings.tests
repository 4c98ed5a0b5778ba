// Reads back what a page has drawn.
import test_tabs { BoundingBox, BrowserTab, css }
import ./by_hand { numbers_in }

// The scores at the two ends of the curves' axis, in percent.
pub data ScoreAxis { bottom: F64, top: F64 }

pub fn score_axis(tab: BrowserTab) -> ScoreAxis {
  ticks = numbers_in(tab.texts(css(".race .y-ticks span")).join(" "))
  ScoreAxis { bottom: ticks[0], top: ticks[ticks.size - 1] }
}

// `y` is a path's, in percent from the top.
pub fn ScoreAxis.score_at(self, y: F64) -> F64 { @top - y / 100.0 * (@top - @bottom) }

// Checks that no two of the labels that show overlap, and returns their boxes. If they're in one
// row, each has to be to the right of the last.
pub fn labels_apart(tab: BrowserTab, selector: Str, in_one_row: Bool = false) -> List<BoundingBox> {
  boxes = tab.bounding_boxes(css(selector))
  for i, box in boxes {
    for earlier in boxes[..i] {
      expect not earlier.overlaps(box)
      if in_one_row { expect earlier.x + earlier.width <= box.x }
    }
  }

  boxes
}

// The text of each axis's brush, from the top down.
pub fn brushes(tab: BrowserTab) -> List<Text> { tab.texts(css(".axis .range")) }

// The table's columns are counted from 1, and its first setting is the seventh.
pub fn column(tab: BrowserTab, number: Int) -> List<Text> {
  tab.texts(css(".ledger tbody td:nth-of-type({number})"))
}

// Whether a text such as "7 tries", "0.25 s", "9.5 min" or "1.2 h" is an amount from `least` to
// `most`, once it's rounded.
pub fn is_between(text: Str, least: Int, most: Int) -> Bool {
  [shown] = numbers_in(text) else return false
  last_place = if text[..text.size - 1].contains(".") { 0.1 } else { 1.0 }
  (unit, step) = if text.contains(" tr") {
    (1.0, 1.0)
  } else if text.contains(" min") {
    (60_000.0, last_place)
  } else if text.contains(" h") {
    (3_600_000.0, last_place)
  } else {
    (1000.0, if least < 1000 { 0.001 } else if least < 10_000 { 0.01 } else { 0.1 })
  }

  F64(least) / unit - 0.51 * step <= shown <= F64(most) / unit + 0.51 * step
}

pub fn is_about(text: Str, amount: Int) -> Bool { is_between(text, amount, amount) }
