// Tests the panel together with its chart, which is in budget_chart, curve_paths and curve_marks.
import test_tabs { BrowserTab, css, open_tab }
import ../helpers/by_hand { expected, numbers_in, of, shows, tries_in }
import ../helpers/gestures { open_with_touch }
import ../helpers/readings { score_axis }
import ../labs/cast { InventedMethod }

with test_tabs

fn budget(tab: BrowserTab) -> Text { tab.attribute("Budget", "aria-valuetext") else "" }

test "each curve has a point for each try and no more, at the height that its axis says" {
  (tab, tries) = (open_tab("/"), tries_in(:birdsong))
  axis = score_axis(tab)
  for method in InventedMethod.all {
    own = of(method, tries)
    drawn = numbers_in(tab.attribute(css(".curve.{method.name}"), "d") else "")
    expect drawn.size == own.size * 2
    for n in [1, 2, 17, own.size] {
      expect drawn[n * 2 - 2].is_near(100.0 * F64(n).ln() / 300.0.ln(), 0.01)
      expect axis.score_at(drawn[n * 2 - 1]).is_near(expected(own, n), 0.005)
    }
  }
}

test "the lead changes hands where the expected scores cross" {
  (tab, tries) = (open_tab("/"), tries_in(:blight))
  tab.click("Leaf blight")
  tab.click("Baseline")
  var crossing = 1
  while expected(of(:nimbus, tries), crossing) < expected(of(:heron, tries), crossing) {
    crossing += 1
  }

  expect tab.texts(css(".lead-story")) == [
    "Heron leads at first. Nimbus takes over at {crossing} tries. The fair match ends at 30 tries.",
  ]
  expect tab.texts(css(".lead-strip li")) == ["Heron", "Nimbus", "No fair match"]
  expect tab.count(css(".handover.nimbus")) == 1 and tab.count(css(".handover")) == 1
  ring = numbers_in(tab.attribute(css(".handover"), "style") else "")
  curve = numbers_in(tab.attribute(css(".curve.nimbus"), "d") else "")
  expect ring == curve[crossing * 2 - 2..crossing * 2]
}

test "the cursor starts at the equal budget, and one more try leaves Heron without a score" {
  (tab, tries) = (open_tab("/"), tries_in(:birdsong))
  expect budget(tab) == "30 tries"
  for i, method in InventedMethod.all {
    expect shows(tab.texts(css(".readout strong"))[i], [expected(of(method, tries), 30)])
  }

  tab.press_in("Budget", "right")
  expect tab.texts(css(".readout small"))
    == ["no fair match", "stopped at 30 tries", "no fair match"]
  tab.press_in("Budget", "end")
  tab.press_in("Budget", "right")
  expect budget(tab) == "300 tries"
}

test "with one try each, a method wins as often as its tries beat the other's" {
  (tab, tries) = (open_tab("/"), tries_in(:birdsong))
  tab.click("Baseline")
  tab.press_in("Budget", "home")
  (nimbus, heron) = (of(:nimbus, tries), of(:heron, tries))
  wins = nimbus.sum(ours => heron.count(theirs => theirs.worth() < ours.worth()))
  expect shows(tab.texts(css(".readout .nimbus small"))[0], [F64(wins) / 90.0], places: 0)
  losses = nimbus.sum(ours => heron.count(theirs => theirs.worth() > ours.worth()))
  expect shows(tab.texts(css(".readout .heron small"))[0], [F64(losses) / 90.0], places: 0)
}

test "the cursor follows a drag, and not a pointer that's only passing" {
  tab = open_tab("/")
  width = tab.bounding_box("Budget").width
  tab.point_at("Budget", 2.0, 50.0)
  expect budget(tab) == "30 tries"
  tab.pointer_down()
  tab.point_at("Budget", width / 2.0, 50.0)
  tab.pointer_up()
  tab.point_at("Budget", width - 2.0, 50.0)
  expect budget(tab) == "17 tries"
}

test "counting GPU time overturns the welds lab's table, at the least time that any method had" {
  (tab, tries) = (open_tab("/"), tries_in(:welds))
  tab.click("Cracked welds")
  tab.press_in("Budget", "home")
  tab.click("GPU time")
  expect tab.texts(css(".verdict h2"))
    == ["Nimbus tops the table, but Heron beats it at equal GPU time."]
  least =
    InventedMethod.all.map(method => of(method, tries).sum(it => it.milliseconds)).min() else 0
  expect tab.attribute("Budget", "aria-valuenow") == "{least / 1000}"

  nimbus = of(:nimbus, tries)
  bought = F64(least) * 300.0 / F64(nimbus.sum(it => it.milliseconds))
  whole = bought.to_int_clamped(1, 299)
  (low, high) = (expected(nimbus, whole), expected(nimbus, whole + 1))
  expect shows(tab.texts(css(".readout strong"))[0], [low + (high - low) * (bought - F64(whole))])
}

test "the strip's lead ends where Heron's curve does" {
  tab = open_tab("/")
  drawn = numbers_in(tab.attribute(css(".lead-strip li:last-child"), "style") else "")
  expect drawn[0].is_near(100.0 * 30.0.ln() / 300.0.ln(), 0.01)
  expect (drawn[0] + drawn[1]).is_near(100.0, 0.01)
}

test "at one try, Heron's band runs from the 8th of its 30 scores to the 23rd" {
  tab = open_tab("/")
  scores = of(:heron, tries_in(:birdsong)).map(it => it.worth()).sorted_by(it => it.ordered_bits())
  axis = score_axis(tab)
  outline = numbers_in(tab.attribute(css(".band.heron"), "d") else "")
  expect axis.score_at(outline[1]).is_near(scores[22], 0.005)
  expect axis.score_at(outline[outline.size - 1]).is_near(scores[7], 0.005)
}

test "a lead that lasts four seconds of GPU time is told, and has its rings" {
  tab = open_tab("/?lab=birdsong&draw=10&by=time&brush=learning_rate.2.16")
  story = tab.texts(css(".lead-story"))[0]
  expect story.starts_with("Heron leads at first. Baseline takes over at 7.5 min. Heron takes over")
  expect tab.count(css(".handover.baseline")) == 1 and tab.count(css(".handover.heron")) == 1
}

test "scrolling past the curves with a finger leaves the cursor at the equal budget" {
  tab = open_with_touch()
  tab.finger_down("Budget", 40.0, 200.0)
  tab.finger_move("Budget", 42.0, 20.0)
  tab.finger_up()
  expect budget(tab) == "30 tries"
}

test "a time axis from 648 to 1,296 seconds has a labeled tick" {
  tab = open_tab("/?lab=welds&by=time&brush=learning_rate.21.22-weight_decay.2.6")
  expect tab.attribute("Budget", "aria-valuemin") == "648"
  expect tab.attribute("Budget", "aria-valuemax") == "1296"
  expect tab.texts(css(".race .x-ticks span")) == ["15 min"]
  drawn = numbers_in(tab.attribute(css(".race .x-ticks span"), "style") else "")
  expect drawn[0].is_near(100.0 * (900.0 / 648.0).ln() / 2.0.ln(), 0.01)
}

test "the strip names a leader where it's too close to call, and says that that's no verdict" {
  tab = open_tab("/?lab=pulsars&by=time")
  expect tab.has_text(css(".verdict h2"), "too close to call") and tab.count(css(".tag.fair")) == 0
  expect tab.texts(css(".lead-strip .ahead")).last() == "Nimbus"
  expect tab.texts(css(".race .plot + .caption"))
    == ["The strip names whoever is ahead, by however little. Only the verdict names a winner."]
}

test "with one try, each method can expect the plain mean of its tries" {
  tab = open_tab("/")
  tab.press_in("Budget", "home")
  expect tab.texts(css(".readout strong")) == ["77.91%", "82.56%", "86.59%"]
}
