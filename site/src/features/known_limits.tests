// What the page says of the logs that README.md warns could mislead.
import test_tabs { BrowserTab, css }
import ../helpers/files { FileRow, csv_of, with_rates, with_tries }
import ../helpers/gestures { showing }
import ../helpers/readings { column }

with test_tabs

// Some tries of a method, each of which has a seed for each score. "diverged" is a failure.
fn seeded(method: Str, tries: Int, scores: [Text]) -> List<FileRow> {
  List.filled_by(tries * scores.size, i => {
    (rate, seed) = (i / scores.size, i % scores.size)
    row = FileRow { method, settings: ["{rate}"], seed: "{seed}", validation: scores[seed] }
    if row.validation == "diverged" {
      FileRow { ..row, outcome: "diverged", validation: "" }
    } else {
      row
    }
  })
}

fn bests(tab: BrowserTab) -> List<Text> { tab.texts(css(".method .best strong")) }

fn spent(tab: BrowserTab) -> List<Text> { tab.texts(css(".method .spent")) }

fn fair_winners(tab: BrowserTab) -> List<Text> { tab.texts(css(".method:has(.tag.fair) label")) }

test "a card counts only the tries in which every run failed" {
  a = seeded("A", 5, ["diverged", "diverged", "diverged", "diverged", "91%"])
  tab = showing(csv_of(["rate"], a + seeded("B", 5, ["90%", "90%", "90%", "90%", "90%"])))
  expect fair_winners(tab) == ["A"]
  expect spent(tab) == List.filled(2, Text("5 tries · 0 failed · 25 min of GPU time"))
  expect column(tab, 5)[..5] == List.filled(5, Text("5 (4 failed)"))
}

test "a run that was stopped early loses its score" {
  var a = seeded("A", 6, ["85%"])
  for i in 0..2 {
    a[i] = FileRow { ..a[i], outcome: "early_stopped", validation: "95%" }
  }

  tab = showing(csv_of(["rate"], a + seeded("B", 6, ["90%"])))
  expect tab.texts(css(".verdict h2")) == ["B tops the table, and still wins at equal tries."]
  expect fair_winners(tab) == ["B"] and bests(tab) == ["85.00%", "90.00%"]
  expect spent(tab)[0].starts_with("6 tries · 2 failed")
}

test "a column that differs by seed makes each seed a try" {
  rows = seeded("A", 5, ["80%", "85%", "93%"]) + seeded("B", 5, ["90%", "90%", "90%"])
  tab = showing(csv_of(["rate"], rows))
  expect fair_winners(tab) == ["B"]
  expect tab.has_text(css(".explanation"), "expect 90.00% from B and 86.00% from A.")

  with_epochs = rows.map(row => FileRow { ..row, settings: row.settings + [row.seed] })
  split = showing(csv_of(["rate", "best_epoch"], with_epochs))
  expect split.texts(css(".spent b")) == ["15 tries", "15 tries"] and fair_winners(split) == ["A"]
  expect split.has_text(css(".explanation"), "expect 93.00% from A and 90.00% from B.")
}

test "rows that are pasted twice are charged twice" {
  a = List.filled_by(6, i => FileRow {
    method: "A",
    settings: ["{i}"],
    validation: "{80 + 2 * i}%",
  })

  tab = showing(csv_of(["rate"], a + a + a.map(row => FileRow { ..row, method: "B" })))
  expect spent(tab)
    == ["6 tries · 0 failed · 12 min of GPU time", "6 tries · 0 failed · 6.0 min of GPU time"]
  expect tab.has_text(css(".verdict h2"), "too close to call")
  tab.click("GPU time")
  expect tab.has_text(css(".verdict h2"), "A ties for the top score, but B beats it")
  expect tab.has_text(css(".explanation"), "expect 88.50% from A and 90.00% from B.")
}

// At real costs, 100 s buys A a good try only if that comes first, so it could expect 63%.
test "the mean cost flatters a method whose good tries are dear" {
  a = List.filled(10, (Text("A"), Text("100"), 90)) + List.filled(90, (Text("A"), Text("1"), 60))
  tab = showing(with_tries(a + List.filled(5, (Text("B"), Text("20"), 75))))
  tab.click("GPU time")
  expect fair_winners(tab) == ["A"]
  expect tab.has_text(css(".explanation"), "expect 79.08% from A and 75.00% from B.")
}

test "a range that nobody tried isn't hatched" {
  tab = showing(with_rates(List.filled_by(19, i => "0.00{100 + i}") + ["100"]))
  expect tab.texts(css(".region b")) == ["5", "5", "5", "5"]
  expect tab.texts(css(".map figcaption")) == ["Oak barely explored 0 of 4"]
  expect tab.count(css(".blind-spot")) == 0
}

// A's seeds get 140, 140 and 143 of 150 right, and B's get 141 each.
test "keeping millionths can split a true tie" {
  a = seeded("A", 1, ["0.9333333333", "0.9333333333", "0.9533333333"])
  tab = showing(csv_of(["rate"], a + seeded("B", 1, ["0.94", "0.94", "0.94"])))
  expect bests(tab) == ["94.00%", "94.00%"] and tab.has_text(css(".verdict h2"), "B tops the table")
}
