import test_tabs { css, open_tab }
import ../helpers/by_hand { best_of, expected, mean, of, shows, tries_in }
import ../labs/cast { InventedMethod }

with test_tabs

test "each card has its method's tries, failures, cost and winner" {
  (tab, tries) = (open_tab("/"), tries_in(:birdsong))
  for i, method in InventedMethod.all {
    own = of(method, tries)
    best = best_of(own)
    failed = own.count(it => it.validations.is_empty())
    hours = own.sum(it => it.seconds()) / 3600.0
    expect shows(tab.texts(css(".method .best"))[i], [best.score(), mean(best.tests)])
    expect shows(
      tab.texts(css(".method .spent"))[i],
      [F64(own.size), F64(failed), hours],
      places: 1,
    )
    squares = tab.attribute(css(".method.{method.name} path.failed"), "d") else ""
    expect squares.bytes.count(it => it == 'M') == failed
  }

  expect tab.texts(css(".nimbus .tag")) == ["Top score"]
  expect tab.texts(css(".heron .tag")) == ["Fair winner"]
}

test "the verdict gives both methods' scores at Heron's thirty tries" {
  (tab, tries) = (open_tab("/"), tries_in(:birdsong))
  (nimbus, heron) = (of(:nimbus, tries), of(:heron, tries))
  var needed = 1
  while expected(nimbus, needed) < best_of(heron).score() { needed += 1 }
  figures = [300.0, 30.0, 30.0, expected(nimbus, 30), best_of(heron).score(), F64(needed)]
  expect shows(tab.texts(css(".explanation"))[0], figures)
}

test "leaving methods out changes the equal budget, until there's nothing to compare" {
  tab = open_tab("/")
  tab.click("Heron")
  expect tab.has_text(css(".explanation"), "Baseline had 60 tries. Give each 60 tries,")
  expect tab.texts(css(".method.heron .best")) == ["– left out"]
  tab.click("Nimbus")
  expect tab.texts(css(".verdict h2")) == ["Baseline has no rival here."]
  tab.click("Baseline")
  expect tab.texts(css(".verdict h2")) == ["Nothing was tried here."]
  expect tab.count(css(".tag")) == 0
}

test "a method that ties for the top score isn't passed over" {
  tab = open_tab("/?lab=birdsong&draw=3")
  expect tab.texts(css(".method .best strong")) == ["91.56%", "91.56%", "89.95%"]
  expect tab.texts(css(".heron .tag")) == ["Top score", "Fair winner"]
  expect tab.texts(css(".verdict h2"))
    == ["Nimbus ties for the top score, but Heron beats it at equal tries."]
}

test "a leader doesn't win on a budget that one of its own tries exceeds" {
  tab = open_tab("/?lab=blight&by=time&brush=learning_rate.6.12")
  expect tab.texts(css(".nimbus .tag")) == ["Top score"] and tab.count(css(".tag")) == 1
  expect tab.texts(css(".verdict h2"))
    == ["Nimbus tops the table, but the budget is too small to judge."]
  said = tab.texts(css(".explanation"))[0]
  expect said.contains("Give each 23 min, and expect 92.28% from Nimbus and 91.62% from")
  expect said.contains("Nimbus's try #193 alone took 30 min (1,812 s against a budget of 1,408 s).")
}

test "nor does its rival, and nobody wins in its place" {
  tab = open_tab("/?lab=birdsong&by=time&brush=dropout.3.5")
  expect tab.count(css(".tag.fair")) == 0
  expect tab.texts(css(".verdict h2"))
    == ["Nimbus tops the table, but the budget is too small to judge."]
  said = tab.texts(css(".explanation"))[0]
  expect said.contains("Baseline's try #341 alone took 16 min (950 s against a budget of 649 s).")
}

test "figures that show 0.20 apart aren't said to be under that, except before rounding" {
  tab = open_tab("/?lab=birdsong&brush=weight_decay.1.8")
  expect tab.texts(css(".verdict h2"))[0].ends_with("it's too close to call.")
  said = tab.texts(css(".explanation"))[0]
  expect said.contains("89.56%") and said.contains("89.36%")
  expect said.ends_with(
    "The gap is just under 0.20 points before rounding, so another seed could close it."
  )
}

test "a loser's dear try withholds nothing, and the explanation says what the budget buys" {
  tab = open_tab("/?lab=welds&by=time")
  (dear, budget) = (tries_in(:welds)[85], of(:heron, tries_in(:welds)).sum(it => it.milliseconds))
  expect dear.recipe.method.label == "Nimbus" and dear.milliseconds > budget
  expect tab.texts(css(".verdict h2"))
    == ["Nimbus tops the table, but Heron beats it at equal GPU time."]
  expect tab.texts(css(".heron .tag")) == ["Fair winner"]
  expect tab.has_text(css(".explanation"), "Give each 1.8 h,")
  expect tab.has_text(css(".explanation"), "The equal budget buys Nimbus 3.9 tries and Heron 30.")
}

test "a winner on the mean keeps the tag, and a rival that wins more replays is named" {
  tab = open_tab("/?lab=welds&brush=batch.0.4")
  expect tab.texts(css(".heron .tag")) == ["Fair winner"]
  expect tab.has_text(css(".explanation"), "expect 86.74% from Nimbus and 87.14% from Heron.")
  expect tab.has_text(css(".explanation"), "Nimbus wins 53% of replays")
  expect tab.texts(css(".readout .nimbus small")) == ["wins 53% of replays"]
}

test "a method with no brushed try is said not to have been tried, unless it's unticked" {
  tab = open_tab("/?lab=birdsong&brush=learning_rate.0.4")
  expect tab.texts(css(".baseline .tag")).has("Fair winner")
  expect tab.has_text(css(".explanation"), "Heron wasn't tried here, so it drops out.")
  tab.click(css(".method.heron input"))
  expect tab.texts(css(".baseline .tag")).has("Fair winner")
  expect not tab.has_text(css(".explanation"), "Heron")
}

test "where the leader is beaten and nobody has the tag, the explanation says who's too close" {
  tab = open_tab("/?lab=birdsong&draw=2&brush=learning_rate.10.14")
  expect tab.texts(css(".verdict h2"))
    == ["Nimbus tops the table, but Heron beats it at equal tries."]
  expect tab.count(css(".tag.fair")) == 0
  expect tab.has_text(css(".explanation"), "expect 89.21% from Nimbus and 89.81% from Heron.")
  expect tab.has_text(css(".explanation"), "Baseline, at 89.69%, is too close to Heron to call.")
}
