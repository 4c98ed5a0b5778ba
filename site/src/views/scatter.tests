import test_tabs { BrowserTab, css, open_tab }
import ../helpers/by_hand { best_of, numbers_in, of, shows, tries_in }

with test_tabs

// Where a try's dot is, in percent from the left and from the top.
fn dot(tab: BrowserTab, number: Int) -> (F64, F64) {
  target = css(".dot:nth-of-type({number})")
  found = numbers_in("{tab.attribute(target, "cx") else ""} {tab.attribute(target, "cy") else ""}")
  (found[0], found[1])
}

fn tick_place(tab: BrowserTab, label: Str) -> F64 {
  numbers_in(tab.attribute(css(".scatter .plot span", text: label), "style") else "")[0]
}

fn point_at_dot(tab: BrowserTab, number: Int) {
  (area, (x, y)) = (tab.bounding_box(css(".dots")), dot(tab, number))
  tab.point_at(css(".dots"), area.width * x / 100.0, area.height * y / 100.0)
}

test "each dot is where the axes put its cost and its score, and failures have their own row" {
  (tab, tries) = (open_tab("/"), tries_in(:birdsong))
  (at_1_min, at_10_min) = (tick_place(tab, "1 min"), tick_place(tab, "10 min"))
  (at_80, at_90) = (tick_place(tab, "80%"), tick_place(tab, "90%"))
  for i in 0..390 by 7 {
    (x, y) = dot(tab, i + 1)
    expect x.is_near(at_1_min + (at_10_min - at_1_min) * (tries[i].seconds() / 60.0).log10(), 0.05)
    scored = at_80 + (at_90 - at_80) * (tries[i].score() - 80.0) / 10.0
    expect y.is_near(
      if tries[i].validations.is_empty() { tick_place(tab, "failed") } else { scored },
      0.05,
    )
  }

  expect tab.count(css(".dot")) == 390
  expect tab.count(css(".dot.failed")) == tries.count(it => it.validations.is_empty())
}

test "a brush fades the dots outside it, and the steps end at the best that's left" {
  (tab, tries) = (open_tab("/"), tries_in(:birdsong))
  tab.type("Highest hidden units", "4")
  kept = tries.filter(it => it.level(:width) < 4)
  expect tab.count(css(".dot.outside")) == 390 - kept.size

  best = tries.find(best_of(of(:heron, kept))) else panic("it's one of the tries")
  corners = numbers_in(tab.attribute(css(".frontier.heron"), "d") else "")
  expect (corners[corners.size - 2], corners[corners.size - 1]) == dot(tab, best + 1)
}

test "the winner is shown at first, with each of its seeds" {
  (tab, tries) = (open_tab("/"), tries_in(:birdsong))
  best = best_of(tries)
  number = (tries.find(best) else 0) + 1
  expect tab.texts(css(".inspector b")) == ["Nimbus #{number}"]
  expect tab.count(css(".inspector li")) == best.runs
  expect shows(tab.texts(css(".inspector strong"))[0], [best.score()])
  expect shows(tab.texts(css(".inspector span"))[0], [best.seconds() / 60.0], places: 0)
  expect shows(tab.texts(css(".inspector li"))[0], [1.0, best.validations[0]])
  expect tab.attribute(css(".inspected"), "d")
    == tab.attribute(css(".thread:nth-of-type({number})"), "d")
}

test "a dot is shown while it's pointed at, and a click pins it until its method is left out" {
  (tab, tries) = (open_tab("/"), tries_in(:birdsong))
  winner = tab.texts(css(".inspector b"))
  number = (tries.find(best_of(of(:heron, tries))) else 0) + 1
  point_at_dot(tab, number)
  expect tab.texts(css(".inspector b")) == ["Heron #{number}"]
  tab.hover(css("h1"))
  expect tab.texts(css(".inspector b")) == winner

  point_at_dot(tab, number)
  tab.pointer_down()
  tab.pointer_up()
  tab.hover(css("h1"))
  expect tab.texts(css(".inspector b")) == ["Heron #{number}"]
  tab.click("Heron")
  expect tab.texts(css(".inspector b")) == winner
}

test "the arrow keys go to the next try by cost, and back" {
  (tab, tries) = (open_tab("/"), tries_in(:birdsong))
  winner = tab.texts(css(".inspector b"))
  dearer = tries.filter(it => it.milliseconds > best_of(tries).milliseconds)
  next = dearer.min_by(it => it.milliseconds) else panic("the winner isn't the dearest")
  tab.press_in(css(".dots"), "right")
  expect tab.texts(css(".inspector b"))[0].ends_with(" #{(tries.find(next) else 0) + 1}")
  tab.press_in(css(".dots"), "left")
  expect tab.texts(css(".inspector b")) == winner
}
