import test_tabs { BrowserTab, css, open_tab }
import ../helpers/by_hand { numbers_in }
import ../helpers/files { edited, many_and_few, mine, wide_file }
import ../helpers/gestures { open_log }
import ../helpers/readings { brushes }

with test_tabs

fn with_mine() -> BrowserTab {
  tab = open_tab("/")
  open_log(tab, "mine.csv", mine)
  tab
}

fn figures(tab: BrowserTab) -> List<Text> {
  var found = tab.texts(css(".verdict h2, .explanation, .method, .readout, .region, .ledger td"))
  for place in 0..tab.count(css(".curve")) {
    found.push(tab.attribute(css(".band ~ .curve:nth-last-of-type({place + 1})"), "d") else "")
  }

  found
}

test "an invented lab's download opens to the same cards, curves and regions" {
  tab = open_tab("/")
  invented = figures(tab)
  expect tab.has_text(css("main"), "invented") and tab.is_visible("Invent new runs")
  tab.click("Download all runs")
  open_log(tab, "birdsong-1.csv", tab.downloads()[0].text())
  expect tab.texts(css(".top-bar [aria-pressed=true]")) == ["birdsong-1.csv"]
  expect tab.texts(css(".eyebrow, .kept")) == ["789 runs from birdsong-1.csv", "390 of 390 tries."]
  expect figures(tab) == invented
  expect tab.has_text(
    css(".explanation"),
    "30 tries, and expect 89.01% from Nimbus and 90.68% from Heron.",
  )
  tab.click("GPU time")
  expect tab.texts(css(".verdict h2"))
    == ["Nimbus tops the table, but Heron beats it at equal GPU time."]
  expect tab.has_text(css(".explanation"), "expect 88.19% from Nimbus and 90.68% from Heron.")
  expect not tab.screen().lower_ascii().contains("invent") and tab.count(css(".question")) == 0
  tab.click("Birdsong")
  expect tab.is_visible("Invent new runs") and tab.is_visible("birdsong-1.csv")
}

test "mine.csv is judged by the same rules, and so is its download" {
  tab = with_mine()
  expect tab.texts(css(".eyebrow, .kept")) == ["15 runs from mine.csv", "13 of 13 tries."]
  expect tab.texts(css(".method .spent"))
    == ["8 tries · 2 failed · 14 min of GPU time", "5 tries · 0 failed · 5.0 min of GPU time"]
  expect tab.texts(css(".method .best")) == ["91.00% best validation", "90.00% best validation"]
  expect tab.texts(css(".m1 .tag")) == ["Top score"]
    and tab.texts(css(".m2 .tag")) == ["Fair winner"]
  expect tab.texts(css(".ledger tbody td"))[..8]
    == ["#1", "Wide net", "91.00%", "–", "2", "3.3 min", "adam", "0.001"]
  expect tab.has_text(
    css(".explanation"),
    "5 tries, and expect 88.89% from Wide net and 90.00% from Forest.",
  )
  tab.click("Download all runs")
  by_tries = figures(tab)
  tab.click("GPU time")
  expect tab.has_text(
    css(".explanation"),
    "5.0 min, and expect 85.78% from Wide net and 90.00% from Forest.",
  )
  expect tab.texts(css(".m2 .tag")) == ["Fair winner"]

  open_log(tab, tab.downloads()[0].name, tab.downloads()[0].text())
  expect tab.texts(css(".eyebrow")) == ["15 runs from mine-runs.csv"] and figures(tab) == by_tries
}

test "a failure is shown by its word, and a repeated seed as one more run" {
  tab = with_mine()
  tab.click(css(".ledger th button", text: "Try"))
  (number, said) = each(
    (4, "Wide net #4 failed in 1.7 min|Seed 1: no score"),
    (6, "Wide net #6 failed in 0.001 s|Seed 1: crashed"),
    (7, "Wide net #7 83.00% in 2.2 min|Seed 1: killed|Seed 1: 83.00%"),
  )
  tab.click("Pick out try {number}")
  expect tab.texts(css(".inspector p, .inspector li")).join("|") == said
}

test "the axes, maps and brushes of mine.csv have the values that it does" {
  tab = with_mine()
  expect (tab.value("Across"), tab.value("Up")) == ("optimizer", "rate")
  expect tab.texts(css(".map.m1 .region b")).join("") == "001" + "011" + "011" + "021"
  expect tab.texts(css(".map.m1 .across span")) == ["not set", "adam", "sgd"]
  expect tab.texts(css(".map.m1 .up span")) == ["0.5", "0.1", "0.01", "0.001+"]
  expect tab.count(css(".map.m2 .region")) == 12
  expect tab.texts(css(".s1 .axis-ticks span")) == ["not set", "adam", "sgd"]
  expect tab.texts(css(".s2 .axis-ticks span")) == ["0.001", "0.001", "0.01", "0.1", "0.5"]
  tab.type("Lowest optimizer", "2")
  expect brushes(tab) == ["sgd"] and tab.texts(css(".m1 .spent b")) == ["4 tries"]
  expect tab.texts(css(".verdict h2")) == ["Wide net has no rival here."]
}

test "a log with one setting has maps of one row, whose regions brush it" {
  tab = open_tab("/")
  tab.click(css(".ledger th button", text: "Batch size"))
  open_log(tab, "one.csv", wide_file(2, 1))
  expect tab.count(css(".map.m1 .region")) == 4 and tab.count(css(".coverage select")) == 0
  tab.click(css(".map.m1 .region:nth-of-type(3)"))
  expect brushes(tab) == ["v3 to v4"] and tab.count(css(".region[aria-pressed=true]")) == 2
  tab.click("Pulsars")
  expect tab.count(css(".map.heron .region")) == 16 and tab.value("Highest learning rate") == "24"
}

test "a file that's refused leaves the log and the brush as they were" {
  tab = with_mine()
  tab.type("Lowest rate", "1")
  (before, link) = (figures(tab), tab.address())
  for (text, named) in [
    (edited(mine, 3, "92%", "92"), "Line 3, column validation:"),
    (edited(mine, 12, ",60,", ",-5,"), "Line 12, column seconds:"),
    (edited(mine, 5, ",100", ""), "Line 5:"),
    (edited(mine, 1, "seed,", ""), "no seed column"),
    (Text(mine.lines()[0]), "no runs"),
    (edited(mine, 1, "rate", "optimizer"), "has that name too"),
    (wide_file(7, 1), "at most 6 methods"),
    (wide_file(1, 9), "at most 8 settings"),
  ] {
    open_log(tab, "copy.csv", text)
    expect tab.has_text(css(".refusal"), "copy.csv wasn't opened.")
      and tab.has_text(css(".refusal"), named)
    expect figures(tab) == before and tab.address() == link and brushes(tab) == ["0.001 to 0.5"]
  }

  tab.add_file("latin.csv", "text/csv", [0xe9, ',', 'a'])
  tab.type(css(".top-bar input[type=file]"), "latin.csv")
  expect tab.has_text(css(".refusal"), "can't be read as UTF-8 text")
  open_log(tab, "mine.csv", mine)
  expect tab.count(css(".refusal")) == 0 and figures(tab) == before
}

test "a log of 5,000 runs opens, with a square for each try and a brush that can end at any" {
  set_time_limit(3m)
  tab = open_tab("/")
  open_log(tab, "large.csv", many_and_few(5000))
  expect tab.texts(css(".verdict h2")) == ["Many tops the table, and still wins at equal tries."]
  expect tab.has_text(
    css(".explanation"),
    "500 tries, and expect 86.95% from Many and 86.50% from Few.",
  )
  box = numbers_in(tab.attribute(css(".m1 .tally"), "viewBox") else "")
  squares = numbers_in(tab.attribute(css(".m1 .tally .finished"), "d") else "").chunks(5).list()
  expect squares.size == 4500 and squares.all(it => it[0] + 6.0 <= box[2] and it[1] + 6.0 <= box[3])
  tab.type("Lowest rate", "4497")
  tab.press_in("Highest rate", "left")
  tab.reload()
  expect brushes(tab) == ["4498 to 4999"] and tab.texts(css(".spent b")) == ["3 tries", "499 tries"]
}
