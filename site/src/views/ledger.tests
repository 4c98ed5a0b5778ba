import test_tabs { BrowserTab, css, open_tab }
import ../helpers/by_hand { best_of, mean, of, shows, tries_in }
import ../helpers/files { mine, with_tries }
import ../helpers/gestures { open_log, showing }
import ../helpers/readings
import ../helpers/samples
import ../labs/cast { InventedSetting }
import ../opened/limits { most_settings }
import ../rules/settings { Settings }

with test_tabs

fn first_row(tab: BrowserTab) -> List<Text> { tab.texts(css(".ledger tbody td"))[..11].list() }

test "the table begins with the winner by validation, and has its settings" {
  (tab, tries) = (open_tab("/"), tries_in(:birdsong))
  (best, row) = (best_of(tries), first_row(tab))
  expect row[..2] == ["#{(tries.find(best) else 0) + 1}", "Nimbus"]
  expect shows(row[2..5].join(" "), [best.score(), mean(best.tests), F64(best.runs)])
  expect shows(row[5], [best.seconds() / 60.0], places: 0)
  expect row[6..] == InventedSetting.all.map(it => it.value_text(best.level(it)))
}

test "the table can be sorted by cost, but not by test score" {
  (tab, tries) = (open_tab("/"), tries_in(:birdsong))
  tab.click(css(".ledger th button", text: "Cost"))
  expect shows(first_row(tab)[5], [F64(tries.map(it => it.milliseconds).min() else 0) / 1000.0])
  expect tab.count(css(".ledger th", text: "Test")) == 1
  expect tab.count(css(".ledger th button", text: "Test")) == 0
}

test "sorting by method goes by the log's order" {
  tab = open_tab("/")
  tab.click(css(".ledger th button", text: "Method"))
  expect first_row(tab)[1] == "Nimbus"
  tab.click(css(".ledger th button", text: "Method"))
  expect first_row(tab)[1] == "Baseline"
}

test "sorting by a setting goes by its values" {
  tab = open_tab("/")
  tab.click(css(".ledger th button", text: "Batch size"))
  expect first_row(tab)[10] == "8"
  tab.click(css(".ledger th button", text: "Batch size"))
  expect first_row(tab)[10] == "1024"
}

test "the table follows the brush, and its rows pick out a try" {
  (tab, tries) = (open_tab("/"), tries_in(:birdsong))
  tab.click(css(".method.nimbus input"))
  expect shows(first_row(tab)[2], [best_of(of(:heron, tries)).score()])
  number = tab.texts(css(".ledger .link"))[3]
  tab.click("Pick out try {number[1..]}")
  expect tab.texts(css(".inspector b"))[0].ends_with(number)
  tab.click(css(".method.heron input"))
  tab.click(css(".method.baseline input"))
  expect tab.is_visible("There are no tries here.")
}

test "the download has every run, whatever is brushed" {
  tab = open_tab("/")
  tab.type("Highest dropout", "2")
  tab.click("Download all runs")
  expect tab.downloads().map(file => file.name) == ["birdsong-1.csv"]
  expect tab.downloads()[0].text().lines().size == 1 + tries_in(:birdsong).sum(it => it.runs)
}

test "tries that failed are listed, with their seeds" {
  // The widest networks always run out of memory on the largest batches.
  tab = open_tab("/?brush=width.10.12-batch.7.8")
  row = first_row(tab)
  number = row[0][1..].to_int() else panic("a row begins with its number")
  runs = tries_in(:birdsong)[number - 1].runs
  expect row[2..5] == ["failed", "–", "{runs} ({runs} failed)"]
  expect tab.texts(css(".verdict h2")) == ["Every try here failed."]
}

test "another lab's table begins with its best try" {
  tab = open_tab("/")
  tab.click("Next page")
  tab.click("Pulsars")
  expect first_row(tab)[0] == "#3" and first_row(tab)[2] == "94.34%"
}

type Departure = other_lab | new_runs | back | forward

test "however other runs are reached, the table starts on page 1 with its sorting kept" {
  set_time_limit(120s)
  tab = open_tab("/")
  tab.click("Leaf blight")
  tab.click("Cracked welds")
  tab.back()
  tab.click(css(".ledger th button", text: "Cost"))
  tab.click(each("Page 2", "Page 39"))
  tries = match each(Departure.all) {
    :other_lab => {
      tab.click("Pulsars")
      tries_in(:pulsars)
    }
    :new_runs => {
      tab.click("Invent new runs")
      tries_in(:blight, draw: 2)
    }
    :back => {
      tab.back()
      tries_in(:birdsong)
    }
    :forward => {
      tab.forward()
      tries_in(:welds)
    }
  }

  cheapest =
    tries.sorted_by(it => it.milliseconds)[..10].map(it => "#{(tries.find(it) else -1) + 1}")
  expect tab.texts(css(".ledger .link")) == cheapest
}

test "an opened log's table keeps the sorting, unless it lacks the column" {
  tab = open_tab("/")
  tab.click(css(".ledger th button", text: "Batch size"))
  open_log(tab, "mine.csv", mine)
  expect tab.texts(css(".ledger .link"))[..3] == ["#1", "#11", "#12"]
  tab.click(css(".ledger th button", text: "Cost"))
  tab.click("Page 2")
  tab.click("Forget this log")
  open_log(tab, "mine.csv", mine)
  expect tab.texts(css(".ledger .link"))[..3] == ["#6", "#9", "#10"]
}

test "a cost goes to the next unit, or loses its tenths, as it rounds up to that" {
  times: List<Text> = ["59.949", "59.95", "60", "596.999", "597", "3569.999", "3570"]
  tab = showing(with_tries(times.map(it => (Text("Oak"), it, 90))))
  expect readings.column(tab, 6)
    == ["59.9 s", "60 s", "1.0 min", "9.9 min", "10 min", "59 min", "1.0 h"]
}

test "a row has a field for each setting that a log can have, with that setting's level" {
  var config = copy samples.tries(samples.heron, [90])[0]
  config.recipe.settings = Settings { levels: List.filled_by(most_settings, place => 10 + place) }
  sorted_by = List.filled_by(most_settings, place => {
    (field_of(Setting { ..samples.batch, place }), "{10 + place}")
  })

  found = fields.values(row_of(config)).filter(it => fields.is_within(it.name, "levels"))
  expect found.map(it => (it.name, it.text)) == sorted_by
  expect fields.blank<Levels>.count(it => it.name.starts_with("at_")) == most_settings
}
