import test_tabs { BrowserTab, css, open_tab }
import ../helpers/files { mine }
import ../helpers/gestures { open_log }

with test_tabs

fn at_one_try() -> BrowserTab {
  tab = open_tab("/")
  open_log(tab, "mine.csv", mine)
  tab.press_in("Budget", "home")
  tab
}

fn readout(tab: BrowserTab) -> List<Text> { tab.texts(css(".readout strong")) }

fn remark(tab: BrowserTab) -> Text { tab.texts(css(".verdict .under-guess")).join("") }

test "the score by guessing is what a failure is worth, and the least that any try is" {
  tab = at_one_try()
  expect tab.value("Score by guessing") == "50" and readout(tab) == ["71.75%", "87.80%"]
  expect remark(tab) == "1 try finished under the score by guessing, and counts as 50%."
  tab.type("Score by guessing", "10")
  expect readout(tab) == ["60.50%", "87.80%"] and remark(tab) == ""
  expect tab.has_text(css(".notes"), "worth the score by guessing, 10%,")

  tab.click("Birdsong")
  tab.press_in("Budget", "home")
  expect readout(tab) == ["77.91%", "82.56%", "86.59%"] and tab.count(css(".guessing")) == 0
}

test "an address can't change what a failure is worth in an invented lab" {
  tab = open_tab("/?lab=birdsong&guess=10")
  tab.press_in("Budget", "home")
  expect readout(tab) == ["77.91%", "82.56%", "86.59%"]
}

test "the remark counts only the brushed tries" {
  tab = at_one_try()
  tab.type("Score by guessing", "85.5%")
  expect remark(tab) == "5 tries finished under the score by guessing, and count as 85.5%."
  tab.type("Highest rate", "4")
  expect remark(tab).starts_with("3 tries finished")
}

test "the score by guessing can be 0% or 100%" {
  tab = at_one_try()
  tab.type("Score by guessing", "0")
  expect readout(tab) == ["58.00%", "87.80%"]
  tab.type("Score by guessing", "100")
  expect readout(tab) == ["100.00%", "100.00%"] and tab.count(css(".tag.fair")) == 0
}

test "text that's no score leaves it as it was before the typing began" {
  tab = at_one_try()
  tab.type("Score by guessing", "10")
  tab.press("enter")
  tab.type("Score by guessing", "15")
  tab.type("Score by guessing", each("150", "-1", "", "half"))
  expect readout(tab) == ["60.50%", "87.80%"] and tab.has_text(css(".guessing"), "It's still 10%.")
  tab.reload()
  expect tab.value("Score by guessing") == "10"
}
