// Logs whose runs take fractions of a second.
import test_tabs { css }
import ../helpers/files { with_tries }
import ../helpers/gestures { open_log, showing }
import ../helpers/readings { column, labels_apart }

with test_tabs

test "a method whose runs take a third of the time gets three times the tries" {
  slow = List.filled_by(20, i => (Text("Slow"), Text("0.9"), 61 + i))
  fast = List.filled_by(20, i => (Text("Fast"), Text("0.3"), 60 + i))
  tab = showing(with_tries(slow + fast))
  expect tab.texts(css(".verdict h2")) == ["Slow tops the table, and still wins at equal tries."]
  tab.click("GPU time")
  expect tab.texts(css(".verdict h2"))
    == ["Slow tops the table, but Fast beats it at equal GPU time."]
  expect tab.texts(css(".method .spent"))
    == ["20 tries · 0 failed · 18 s of GPU time", "20 tries · 0 failed · 6 s of GPU time"]
  expect tab.texts(css(".m2 .tag")) == ["Fair winner"]
  said = tab.texts(css(".explanation"))[0]
  expect said.contains("Give each 6 s, and expect 78.25% from Slow and 79.00% from Fast.")
  expect said.contains("The equal budget buys Slow 6.7 tries and Fast 20.")
}

test "a run's time is kept to a thousandth of a second, and shown to three digits" {
  times: List<Text> = ["0", "0.0004", "0.0015", "12.3456", "99.2"]
  tab = showing(with_tries(times.map(it => (Text("Oak"), it, 90))))
  costs = column(tab, 6)
  expect costs == ["0.001 s", "0.001 s", "0.002 s", "12.3 s", "1.7 min"]
  tab.click("Download all runs")
  file = tab.downloads()[0].text()
  expect file.lines()[1..].map(row => Text(row.split(',').list()[3]))
    == ["0.001", "0.001", "0.002", "12.346", "99.2"]

  open_log(tab, "again.csv", file)
  tab.click("Download all runs")
  expect column(tab, 6) == costs and tab.downloads()[1].text() == file
}

test "a try that's a millisecond over the budget is told apart from it" {
  dear = ["0.5", "0.5", "0.5", "0.5", "12.346"].map(it => (Text("Dear"), Text(it), 90))
  tab = showing(with_tries(dear + List.filled(5, (Text("Even"), Text("2.469"), 80))))
  tab.click("GPU time")
  expect tab.has_text(css(".explanation"), "took 12.3 s (12.346 s against a budget of 12.345 s).")
}

test "the charts' times are apart on a phone, however widely the runs' times are spread" {
  set_time_limit(2m)
  longest = each("0.09", "10", "60", "3600", "360000", "10000000")
  tab = showing(with_tries([("Oak", "0", 80), ("Ash", longest, 90)]))
  tab.click("GPU time")
  tab.resize(320, 800)
  for chart in [".race", ".scatter"] {
    expect labels_apart(tab, "{chart} .x-ticks span", in_one_row: true).size >= 2
  }

  expect not tab.overflows_horizontally(css("html"))
}
