import test_tabs { css, open_tab }

with test_tabs

test "each lab's table is judged on its own runs" {
  tab = open_tab("/")
  expect tab.texts(css(".verdict h2"))
    == ["Nimbus tops the table, but Heron beats it at equal tries."]
  tab.click("Leaf blight")
  expect tab.texts(css(".verdict h2")) == ["Nimbus tops the table, and still wins at equal tries."]
}

test "new runs tell the same story with other figures" {
  tab = open_tab("/")
  before = tab.texts(css(".explanation"))
  tab.click("Invent new runs")
  expect tab.texts(css(".explanation")) != before
  expect tab.texts(css(".verdict h2"))
    == ["Nimbus tops the table, but Heron beats it at equal tries."]
}

test "the page fits a phone, a tablet and a laptop" {
  tab = open_tab("/?lab=welds&by=time&brush=width.0.9")
  for width in [340, 390, 800, 1000, 1280] {
    tab.resize(width, 800)
    expect not tab.overflows_horizontally(css("html"))
  }
}

test "random use never breaks the page" {
  set_time_limit(120s)
  open_tab("/").run_random_steps(80)
}
