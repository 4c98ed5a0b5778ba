import test_tabs { css, open_tab }

with test_tabs

test "each lab's table is judged on its own runs" {
  tab = open_tab("/")
  expect tab.texts(css(".verdict h2"))
    == ["Nimbus tops the table, but Heron beats it at equal tries."]
  tab.click("Leaf blight")
  expect tab.texts(css(".verdict h2")) == ["Nimbus tops the table, and still wins at equal tries."]
}

test "new runs tell the same story with other figures" {
  tab = open_tab("/")
  before = tab.texts(css(".explanation"))
  tab.click("Invent new runs")
  expect tab.texts(css(".explanation")) != before
  expect tab.texts(css(".verdict h2"))
    == ["Nimbus tops the table, but Heron beats it at equal tries."]
}
