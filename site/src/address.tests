import test_tabs { css, open_tab, wait }
import ./gestures { brushes }

with test_tabs

test "a reload shows the same lab, runs, measure and brushes" {
  tab = open_tab("/")
  tab.click("Cracked welds")
  tab.click("Invent new runs")
  tab.click("GPU time")
  tab.click(css(".method.baseline input"))
  tab.type("Highest dropout", "9")
  before = tab.texts(css(".verdict"))
  wait(1s)
  tab.reload()
  expect tab.texts(css(".verdict")) == before and brushes(tab) == ["0% to 40%"]
  expect not tab.is_checked(css(".method.baseline input"))
}

test "a link that's copied at once has the latest brush" {
  tab = open_tab("/")
  tab.type("Highest dropout", "9")
  tab.click("Copy link")
  link = tab.copied() else ""
  expect link.starts_with("http")
    and link.ends_with("/?lab=birdsong&draw=1&by=tries&brush=dropout.0.9")
}

test "an address that makes no sense opens the first lab" {
  tab = open_tab("/?lab=moon&draw=-4&by=luck&brush=batch.7.99")
  expect tab.texts(css(".verdict")) == open_tab("/").texts(css(".verdict"))
}

test "Back returns to the lab that was left, with a brush that was only just drawn" {
  tab = open_tab("/?lab=welds&draw=3&by=time&brush=width.0.6-without.baseline")
  tab.type("Highest batch size", "5")
  left = tab.texts(css(".summary"))
  tab.click("Pulsars")
  clean = open_tab("/?lab=pulsars&draw=1&by=tries").texts(css(".summary"))
  expect tab.texts(css(".summary")) == clean and brushes(tab).is_empty()

  tab.back()
  expect tab.address() == "/?lab=welds&draw=3&by=time&brush=width.0.6-batch.0.5-without.baseline"
  expect tab.texts(css(".summary")) == left and brushes(tab).size == 2
  expect tab.attribute("GPU time", "aria-pressed") == "true"
  expect not tab.is_checked(css(".method.baseline input"))

  tab.forward()
  expect tab.texts(css(".summary")) == clean and brushes(tab).is_empty()
}
