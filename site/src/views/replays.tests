import test_tabs { css, open_tab }
import ../helpers/by_hand { best_of, numbers_in, of, tries_in }
import ../helpers/readings { score_axis }
import ../labs/cast { InventedMethod }

with test_tabs

test "a replay's steps stop where its curve does, and its scores are those of real tries" {
  (tab, tries) = (open_tab("/"), tries_in(:birdsong))
  tab.click("Replay")
  for method in InventedMethod.all {
    steps = numbers_in(tab.attribute(css(".replay.{method.name}"), "d") else "")
    curve = numbers_in(tab.attribute(css(".curve.{method.name}"), "d") else "")
    expect steps.last_items(2) == curve.last_items(2)
  }

  said = tab.texts(css(".replay-bar p"))[0]
  expect said.starts_with("This replay, at 30 tries:")
  expect said.contains("Heron {best_of(of(:heron, tries)).score().to_fixed(2)}%")
  for score in numbers_in(said)[1..] { expect tries.any(it => it.worth().is_near(score, 0.0051)) }
}

test "each replay is another, and hiding it leaves the curves" {
  tab = open_tab("/")
  tab.click("Replay")
  first = tab.attribute(css(".replay.nimbus"), "d")
  tab.click("Replay")
  expect tab.attribute(css(".replay.nimbus"), "d") != first
  tab.click("Hide the replay")
  expect tab.count(css(".replay")) == 0 and tab.count(css(".curve")) == 3
}

// The height of a line of steps at a place across it.
fn height_at(steps: [F64], place: F64) -> F64? {
  steps.chunks(2).list().last_where(corner => corner[0] <= place).map(corner => corner[1])
}

test "in GPU time too, a replay is drawn through the scores that it's said to have" {
  set_time_limit(120s)
  tab = open_tab("/?lab=welds&draw=4&by=time")
  axis = score_axis(tab)
  cursor = numbers_in(tab.attribute(css(".cursor"), "style") else "")[0]
  for _ in 0..20 {
    tab.click("Replay")
    for method in InventedMethod.all {
      said = numbers_in(tab.texts(css(".replay-bar p"))[0].cut_text(method.label).1 else "")[0]
      steps = numbers_in(tab.attribute(css(".replay.{method.name}"), "d") else "")
      curve = numbers_in(tab.attribute(css(".curve.{method.name}"), "d") else "")
      expect steps[0] == curve[0] and steps.last_items(2) == curve.last_items(2)
      drawn = axis.score_at(height_at(steps, cursor) else 0.0)
      expect drawn.is_near(max(said, axis.bottom), 0.01)
    }
  }
}

// Heron's one try took 13 minutes, and one of Nimbus's takes an hour.
const curves_apart = "/?lab=welds&by=time&brush=learning_rate.12.18-width.9.12-without.baseline"

test "between one curve's end and the next one's start, a replay says why it has no score" {
  tab = open_tab(curves_apart)
  tab.click("Replay")
  tab.press_in("Budget", "pageup")
  expect tab.texts(css(".replay-bar p")) == ["This replay, at 16 min: no curve is at this budget"]
}

test "wherever the cursor is, a replay has a score for just the methods that the curves do" {
  set_time_limit(120s)
  tab = open_tab(each("/", curves_apart))
  tab.click("Replay")
  tab.press_in("Budget", "home")
  for _ in 0..20 {
    said = tab.texts(css(".replay-bar p"))[0]
    for method in InventedMethod.all {
      has_score = tab.texts(css(".readout .{method.name} strong")).any(it => it.contains("%"))
      expect said.contains(method.label) == has_score
    }

    expect said.ends_with("%") or said.ends_with("no curve is at this budget")
    tab.press_in("Budget", "pageup")
  }
}
