import test_tabs { css, open_tab }
import ../by_hand { best_of, numbers_in, of, tries_in }
import ../rules/runs { Method }

with test_tabs

test "a replay's steps stop where its curve does, and its scores are those of real tries" {
  (tab, tries) = (open_tab("/"), tries_in(:birdsong))
  tab.click("Replay")
  for method in Method.all {
    steps = numbers_in(tab.attribute(css(".replay.{method.name}"), "d") else "")
    curve = numbers_in(tab.attribute(css(".curve.{method.name}"), "d") else "")
    expect steps.last_items(2) == curve.last_items(2)
  }

  said = tab.texts(css(".replay-bar p"))[0]
  expect said.starts_with("This replay, at 30 tries:")
  expect said.contains("Heron {best_of(of(:heron, tries)).score().to_fixed(2)}%")
  for score in numbers_in(said)[1..] { expect tries.any(it => it.score().is_near(score, 0.0051)) }
}

test "each replay is another, and hiding it leaves the curves" {
  tab = open_tab("/")
  tab.click("Replay")
  first = tab.attribute(css(".replay.nimbus"), "d")
  tab.click("Replay")
  expect tab.attribute(css(".replay.nimbus"), "d") != first
  tab.click("Hide the replay")
  expect tab.count(css(".replay")) == 0 and tab.count(css(".curve")) == 3
}
