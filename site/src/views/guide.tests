import test_tabs { css, open_tab }
import ../helpers/readings { brushes }

with test_tabs

test "each lab's question shows its answer, and then goes" {
  tab = open_tab("/")
  tab.click(question(:birdsong))
  expect tab.attribute("Budget", "aria-valuetext") == "3 tries" and tab.count(css(".question")) == 0

  tab.click("Leaf blight")
  tab.click(question(:blight))
  expect tab.texts(css(".verdict h2"))
    == ["Nimbus tops the table, and still wins at equal GPU time."]

  tab.click("Cracked welds")
  tab.click(question(:welds))
  expect tab.texts(css(".verdict h2"))
    == ["Nimbus tops the table, but Heron beats it at equal GPU time."]

  tab.click("Pulsars")
  expect tab.has_text(css(".method.nimbus"), "Fair winner")
  tab.click(question(:pulsars))
  expect brushes(tab) == ["16 to 96"] and tab.has_text(css(".method.heron"), "Fair winner")
}
