import test_tabs { BrowserTab, css, open_tab }
import ../helpers/by_hand { best_of, expected, mean, numbers_in, of, shows, tries_in }
import ../helpers/files { mine }
import ../helpers/gestures { drag_along, open_log, open_with_touch, point_along }
import ../helpers/readings { brushes }
import ../labs/cast { InventedSetting }
import ../rules/brush { Span }
import ./values { span_text }

with test_tabs

test "brushing two axes reshapes the cards, the threads and the curves" {
  tab = open_tab("/")
  drag_along(tab, "learning_rate", 0.98, 0.26)
  drag_along(tab, "width", 0.27, 0.98)
  expect brushes(tab) == ["1e-4 to 6.8e-2", "48 to 768"]

  kept = tries_in(:birdsong).filter(it => it.level(:learning_rate) >= 6 and it.level(:width) >= 3)
  (nimbus, heron) = (of(:nimbus, kept), of(:heron, kept))
  expect tab.texts(css(".kept")) == ["{kept.size} of 390 tries."]
  expect tab.count(css(".thread.outside")) == 390 - kept.size
  faded = tab.attribute(css(".method.heron .tally .outside"), "d") else ""
  expect faded.bytes.count(it => it == 'M') == 30 - heron.size
  expect tab.texts(css(".method.heron .spent b")) == ["{heron.size} tries"]
  expect shows(tab.texts(css(".nimbus .best"))[0], [
    best_of(nimbus).score(),
    mean(best_of(nimbus).tests),
  ])
  expect shows(tab.texts(css(".readout strong"))[0], [expected(nimbus, heron.size)])
  expect numbers_in(tab.attribute(css(".curve.nimbus"), "d") else "").size == nimbus.size * 2

  tab.click("Clear Hidden units")
  expect brushes(tab) == ["1e-4 to 6.8e-2"]
  tab.click("Clear brushes")
  expect tab.texts(css(".kept")) == ["390 of 390 tries."] and tab.is_disabled("Clear brushes")
}

test "a thread crosses each axis within its own level" {
  (tab, tries) = (open_tab("/"), tries_in(:birdsong))
  for number in [1, 310, 390] {
    drawn = numbers_in(tab.attribute(css(".thread:nth-of-type({number})"), "d") else "")
    for i, setting in InventedSetting.all {
      level = tries[number - 1].level(setting)
      expect (drawn[i * 6] / 100.0 * F64(setting.levels)).floor() == F64(level)
    }
  }
}

test "a brush slides, its thumbs follow, and a click beside it clears it" {
  tab = open_tab("/")
  drag_along(tab, "batch", 0.2, 0.3)
  drag_along(tab, "batch", 0.2, 0.7)
  expect brushes(tab) == ["256 to 512"]
  expect (tab.value("Lowest batch size"), tab.value("Highest batch size")) == ("5", "7")
  drag_along(tab, "batch", 0.1, 0.1)
  expect brushes(tab).is_empty()
}

test "Escape calls off a drag, and the rest of it does nothing" {
  tab = open_tab("/")
  drag_along(tab, "batch", 0.2, 0.3)
  point_along(tab, "batch", 0.6)
  tab.pointer_down()
  point_along(tab, "batch", 0.9)
  expect brushes(tab) == ["128 to 1024"]
  tab.press("escape")
  point_along(tab, "batch", 0.8)
  tab.pointer_up()
  expect brushes(tab) == ["16 to 32"]
}

test "a second finger is ignored, and a touch that's canceled leaves no brush" {
  tab = open_with_touch(is_phone: false)
  track = css(".axis.dropout .track")
  width = tab.bounding_box(track).width
  tab.finger_down(track, width * 0.3, 12.0)
  tab.finger_move(track, width * 0.55, 12.0)
  tab.finger_down(css(".axis.width .track"), width * 0.5, 12.0, finger: 2)
  expect brushes(tab) == ["15% to 30%"]
  tab.cancel_touch()
  expect brushes(tab).is_empty()
}

test "the thumbs move a brush by keyboard, and always leave a level between them" {
  tab = open_tab("/")
  tab.press_in("Highest batch size", "left")
  expect brushes(tab) == ["8 to 512"]
  for _ in 0..9 { tab.press_in("Lowest batch size", "right") }
  expect brushes(tab) == ["512"] and tab.value("Lowest batch size") == "6"
}

test "an axis marks where a method was barely tried, and a brush there leaves it no curve" {
  tab = open_tab("/")
  expect tab.texts(css(".learning_rate .blind-spot")) == ["Heron: 0 tries from 1e-5 to 6.8e-5"]
  tab.type("Highest learning rate", "6")
  expect tab.count(css(".curve.heron")) == 0 and tab.count(css(".curve")) == 2
  expect tab.texts(css(".heron .best")) == ["– not tried here"]
}

fn label_place(tab: BrowserTab, label: Str) -> F64 {
  numbers_in(tab.attribute(css(".score-line span", text: label), "style") else "")[0]
}

test "a thread ends at its score, or at the mark for failures" {
  (tab, tries) = (open_tab("/"), tries_in(:birdsong))
  (at_80, at_88) = (label_place(tab, "80%"), label_place(tab, "88%"))
  for i in 0..390 by 7 {
    drawn = numbers_in(tab.attribute(css(".thread:nth-of-type({i + 1})"), "d") else "")
    scored = at_80 + (at_88 - at_80) * (tries[i].score() - 80.0) / 8.0
    end = if tries[i].validations.is_empty() { label_place(tab, "failed") } else { scored }
    expect drawn[drawn.size - 2].is_near(end, 0.05)
  }
}

test "dragging a thumb moves that end of the brush" {
  tab = open_tab("/")
  width = tab.bounding_box(css(".axis.batch .track")).width
  thumbs = css(".axis.batch .thumbs")
  tab.point_at(thumbs, 6.0, 12.0)
  tab.pointer_down()
  tab.point_at(thumbs, 6.0 + width / 4.0, 12.0)
  tab.pointer_up()
  expect brushes(tab) == ["32 to 1024"]
}

test "a drag across one batch size keeps just that size" {
  tab = open_tab("/?brush=batch.0.3")
  drag_along(tab, "batch", 0.51, 0.62)
  expect brushes(tab) == ["128"]
}

test "on any axis, a drag keeps the levels that it covers, and a click that wobbles is a click" {
  set_time_limit(3m)
  (tab, setting) = (open_tab("/"), each(InventedSetting.all))
  (axis, level) = (setting.name, 1.0 / F64(setting.levels))
  pixel = 1.0 / tab.bounding_box(css(".axis.{axis} .track")).width
  for (from, to) in [(3.1, 3.9), (5.9, 5.1), (3.5, 4.5), (5.5, 2.5)] {
    drag_along(tab, axis, from * level, to * level)
    covered = Span.between(from.floor().to_int_clamped(0, 7), to.floor().to_int_clamped(0, 7))
    expect brushes(tab) == [span_text(setting.setting(), covered)]

    // This click beside the brush crosses from one level to the next.
    drag_along(tab, axis, 1.0 - level - pixel, 1.0 - level + pixel)
    expect brushes(tab).is_empty()
  }
}

test "a thumb that's flung to the other end keeps the last level" {
  tab = open_tab("/")
  thumbs = css(".axis.batch .thumbs")
  tab.point_at(thumbs, 6.0, 12.0)
  tab.pointer_down()
  tab.point_at(thumbs, tab.bounding_box(thumbs).width, 12.0)
  tab.pointer_up()
  expect brushes(tab) == ["1024"]
}

test "a thumb goes as near as it can to wherever it's sent, and the other stays" {
  set_time_limit(120s)
  (tab, is_low) = (open_tab("/?brush=batch.2.6"), each(true, false))
  target = if is_low { each(0..=6) } else { each(2..=8) }
  tab.type(if is_low { "Lowest batch size" } else { "Highest batch size" }, "{target}")
  span = if is_low { Span.between(min(target, 5), 5) } else { Span.between(2, max(target - 1, 2)) }
  expect brushes(tab) == [span_text(InventedSetting.batch.setting(), span)]
  expect tab.value("Lowest batch size") == "{span.from}"
  expect tab.value("Highest batch size") == "{span.to}"
}

test "Back to a log with other axes drops a drag, and the next one works" {
  tab = open_tab("/")
  open_log(tab, "mine.csv", mine)
  tab.click("Pulsars")
  point_along(tab, "batch", 0.6)
  tab.pointer_down()
  point_along(tab, "batch", 0.9)
  tab.back()
  tab.pointer_up()
  drag_along(tab, "s2", 0.3, 0.7)
  expect brushes(tab) == ["0.001 to 0.1"]
}
