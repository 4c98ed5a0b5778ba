// What a finger may and may not change, on each part of the page that follows one.
import test_tabs { BrowserTab, css }
import ../helpers/gestures { open_with_touch }
import ../helpers/readings { brushes }

with test_tabs

const surfaces: List<Text> = [".budget", ".axis.dropout .track", ".dots"]

// The question shows only while the cursor still follows the equal budget.
fn choices(tab: BrowserTab) -> List<Text> {
  brushes(tab) + tab.texts(css(".cursor, .inspector b, .question"))
}

test "a touch that turns into a scroll, or is called off, changes nothing" {
  set_time_limit(3m)
  (tab, surface) = (open_with_touch(), css(each(surfaces)))
  if each(false, true) {
    tab.press_in("Budget", "left")
    tab.type("Lowest dropout", "1")
  }

  before = choices(tab)
  tab.finger_down(surface, 60.0, 12.0)
  tab.finger_move(surface, 62.0, -80.0)
  tab.finger_up()
  expect choices(tab) == before

  tab.finger_down(surface, 160.0, 12.0)
  tab.finger_move(surface, 60.0, 12.0)
  tab.cancel_touch()
  expect choices(tab) == before
}

fn after_drag(surface: Str, with_second_finger: Bool) -> List<Text> {
  tab = open_with_touch()
  tab.finger_down(surface, 40.0, 12.0)
  tab.finger_move(surface, 100.0, 12.0)
  if with_second_finger {
    tab.finger_down(surface, 280.0, 12.0, finger: 2)
    tab.finger_up(finger: 2)
  }

  tab.finger_move(surface, 150.0, 12.0)
  tab.finger_up()
  choices(tab)
}

test "a second finger doesn't take over a drag" {
  set_time_limit(3m)
  surface = css(each(surfaces))
  expect after_drag(surface, true) == after_drag(surface, false)
}
