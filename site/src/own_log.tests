import test_tabs { BrowserTab, css, open_tab, wait }
import ./helpers/files { mine }
import ./helpers/gestures { open_log }
import ./helpers/readings { brushes }

with test_tabs

fn shown(tab: BrowserTab) -> List<Text> {
  tab.texts(css(".segmented [aria-pressed=true], .summary, .axis .range, .notes"))
}

fn labs(tab: BrowserTab) -> List<Text> { tab.texts(css(".top-bar .segmented button")) }

fn asks_for(tab: BrowserTab, name: Str) -> Bool {
  tab.texts(css("main h2")) == ["This address needs {name}."] and tab.count(css(".verdict")) == 0
}

fn with_choices_made() -> BrowserTab {
  tab = open_tab("/?lab=pulsars")
  open_log(tab, "mine.csv", mine)
  tab.click(css(".method.m2 input"))
  tab.type("Highest rate", "3")
  tab.type("Score by guessing", "10")
  tab.click("GPU time")
  tab
}

fn without_last_row() -> Text { mine.lines()[..15].join("\n") }

test "a reload, Back and Forward keep an opened log and all that was chosen in it" {
  tab = with_choices_made()
  before = shown(tab)
  tab.reload()
  expect shown(tab) == before and brushes(tab) == ["0.001 to 0.01"]
  expect not tab.is_checked(css(".method.m2 input")) and tab.value("Score by guessing") == "10"
  tab.back()
  expect shown(tab) == shown(open_tab("/?lab=pulsars"))
  tab.forward()
  expect shown(tab) == before

  // Pressing the lab that's shown does nothing, and coming back to it from another starts clean.
  tab.click("mine.csv")
  expect shown(tab) == before
  tab.click("Birdsong")
  tab.click("mine.csv")
  expect brushes(tab).is_empty() and tab.is_checked(css(".method.m2 input"))
  expect tab.value("Score by guessing") == "50"
}

test "a link asks for its file while any other log is kept, and then shows what was copied" {
  tab = with_choices_made()
  (link, before) = (tab.address(), shown(tab))
  tab.click("Copy link")
  expect (tab.copied() else "").ends_with(link)
  expect link.ends_with("&name=mine.csv&guess=10&by=time&brush=s2.0.3-without.m2")
    and link.size < 90

  open_log(tab, "mine.csv", without_last_row())
  expect tab.texts(css(".eyebrow, .kept")) == ["14 runs from mine.csv", "12 of 12 tries."]
  expect tab.value("Score by guessing") == "50"
  tab.back()
  expect asks_for(tab, "mine.csv")
  tab.visit(link)
  expect asks_for(tab, "mine.csv")
  tab.click("Forget this log")
  tab.reload()
  expect asks_for(tab, "mine.csv") and tab.address() == link

  tab.add_file("mine.csv", "text/csv", mine.bytes)
  tab.type(css(".missing input[type=file]"), "mine.csv")
  expect shown(tab) == before and tab.address() == link and tab.value("Score by guessing") == "10"
}

test "an address that waits for its file outlasts a refusal, and says so if it's given another" {
  link = with_choices_made().address()
  tab = open_tab(link, browser: "another")
  open_log(tab, "mine.csv", "method")
  expect asks_for(tab, "mine.csv") and tab.address() == link
  open_log(tab, "mine.csv", without_last_row())
  expect tab.has_text(css(".toast"), "isn't the file") and brushes(tab).is_empty()
  tab.back()
  open_log(tab, "a & b #2.csv", mine)
  tab.reload()
  expect labs(tab).last() == "a & b #2.csv" and brushes(tab) == ["0.001 to 0.01"]
}

test "a log that's forgotten is gone from the page and from the browser" {
  tab = with_choices_made()
  expect labs(tab).size == 5 and tab.stored(:local, storage_key) is not none
  tab.click("Forget this log")
  expect asks_for(tab, "mine.csv") and labs(tab).size == 4
  expect tab.stored(:local, storage_key) is none and not tab.is_visible("Forget this log")
}

test "a log that can't be kept is shown all the same, and the page says so" {
  tab = open_tab("/")
  open_log(tab, "earlier.csv", without_last_row())
  expect tab.count(css(".unsaved")) == 0
  tab.set_storage_full(true)
  open_log(tab, "mine.csv", mine)
  expect tab.has_text(css(".unsaved"), "couldn't keep mine.csv")
  tab.click("Pulsars")
  tab.back()
  expect tab.texts(css(".eyebrow")) == ["15 runs from mine.csv"]
  tab.reload()
  expect asks_for(tab, "mine.csv") and labs(tab).size == 4
}

test "every tab follows the kept log, and one on an invented lab isn't disturbed" {
  (first, second, third) = (with_choices_made(), open_tab("/"), open_tab("/"))
  before = shown(first)
  third.press_in("Budget", "home")
  open_log(second, "other.csv", without_last_row())
  wait(1s)
  expect asks_for(first, "mine.csv") and labs(third).last() == "other.csv"
  open_log(second, "mine.csv", mine)
  wait(1s)
  expect shown(first) == before
  third.click("Forget this log")
  wait(1s)
  expect asks_for(first, "mine.csv") and asks_for(second, "mine.csv")
  expect third.attribute("Budget", "aria-valuenow") == "1"
}

test "saved text that's been spoiled counts as no log" {
  tab = with_choices_made()
  tab.store(:local, storage_key, each("\{", `{"name":"mine.csv","text":"method"}`))
  tab.reload()
  expect asks_for(tab, "mine.csv")
}
