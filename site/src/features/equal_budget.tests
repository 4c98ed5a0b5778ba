// What the explanation says when some other method sets the budget at which two are compared.
import test_tabs { BrowserTab, css }
import ../helpers/files { with_tries }
import ../helpers/gestures { showing }

with test_tabs

fn alike(method: Text, count: Int, score: Int) -> List<(Text, Text, Int)> {
  List.filled(count, (method, Text("60"), score))
}

// With 50 tries each, A wins.
fn with_others(others: List<(Text, Text, Int)>) -> BrowserTab {
  showing(with_tries(alike("A", 5, 95) + alike("A", 45, 80) + alike("B", 50, 90) + others))
}

fn said(tab: BrowserTab) -> Text { tab.texts(css(".explanation"))[0] }

test "a hopeless third method that reverses the verdict is named, with the figures without it" {
  tab = with_others(alike("C", 5, 60))
  expect tab.texts(css(".verdict h2")) == ["A tops the table, but B beats it at equal tries."]
  expect tab.texts(css(".m2 .tag")) == ["Fair winner"]
  expect said(tab).contains("Give each 5 tries, and expect 86.35% from A and 90.00% from B.")
  expect said(tab).ends_with(
    ". C set the budget of 5 tries. At 50 tries, the most that both A and B had, expect 95.00% "
      + "from A and 90.00% from B."
  )

  tab.click("GPU time")
  expect tab.texts(css(".m2 .tag")) == ["Fair winner"]
  expect said(tab).ends_with(
    ". C set the budget of 5.0 min. At 50 min, the most that both A and B had, expect 95.00% "
      + "from A and 90.00% from B."
  )
}

test "just the methods that had the equal budget are named, and none once they're left out" {
  (tries, named) = each((5, "C and D"), (6, "C"))
  tab = with_others(alike("C", 5, 60) + alike("D", tries, 61))
  expect said(tab).contains(". {named} set the budget of 5 tries.")
  tab.click(css(".method.m3 input"))
  tab.click(css(".method.m4 input"))
  expect tab.texts(css(".m1 .tag")) == ["Top score", "Fair winner"]
  expect not said(tab).contains("set the budget")
}
