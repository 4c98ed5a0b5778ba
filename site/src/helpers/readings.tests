// Reads back what a page has drawn.
import test_tabs { BoundingBox, BrowserTab, css }
import ./by_hand { numbers_in }

// The scores at the two ends of the curves' axis, in percent.
pub data ScoreAxis { bottom: F64, top: F64 }

pub fn score_axis(tab: BrowserTab) -> ScoreAxis {
  ticks = numbers_in(tab.texts(css(".race .y-ticks span")).join(" "))
  ScoreAxis { bottom: ticks[0], top: ticks[ticks.size - 1] }
}

// `y` is a path's, in percent from the top.
pub fn ScoreAxis.score_at(self, y: F64) -> F64 { @top - y / 100.0 * (@top - @bottom) }

// Checks that no two of the labels that show overlap, and returns their boxes. If they're in one
// row, each has to be to the right of the last.
pub fn labels_apart(tab: BrowserTab, selector: Str, in_one_row: Bool = false) -> List<BoundingBox> {
  boxes = tab.bounding_boxes(css(selector))
  for i, box in boxes {
    for earlier in boxes[..i] {
      expect not earlier.overlaps(box)
      if in_one_row { expect earlier.x + earlier.width <= box.x }
    }
  }

  boxes
}

// The text of each axis's brush, from the top down.
pub fn brushes(tab: BrowserTab) -> List<Text> { tab.texts(css(".axis .range")) }

// The table's columns are counted from 1, and its first setting is the seventh.
pub fn column(tab: BrowserTab, number: Int) -> List<Text> {
  tab.texts(css(".ledger tbody td:nth-of-type({number})"))
}
