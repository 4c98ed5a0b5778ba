// Reads back each place where the page names a value of a file's setting.
import test_tabs { BrowserTab, css, open_tab }
import ./gestures { brushes, open_log }
import ./opened/files { sweep, with_rates }

with test_tabs

fn showing(file: Str) -> BrowserTab {
  tab = open_tab("/")
  open_log(tab, "sweep.csv", file)
  tab
}

// The table's columns are counted from 1, and its first setting is the seventh.
fn column(tab: BrowserTab, number: Int) -> List<Text> {
  tab.texts(css(".ledger tbody td:nth-of-type({number})"))
}

test "the table has short numbers, and fits a laptop" {
  tab = showing(sweep)
  tab.click(css(".ledger th button", text: "Try"))
  expect column(tab, 7) == ["0.00121", "0.3", "0.001", "1.01", "-0.124"]
  expect column(tab, 8) == ["9.63e-5", "1.56e-4", "1e-3", "not set", "0.10"]
  expect column(tab, 9) == ["1024", "1235", "1000", "1.23e7", "0"]
  tab.resize(1280, 800)
  (table, panel) = (tab.bounding_box(css(".ledger table")), tab.bounding_box(css(".ledger header")))
  expect table.width <= panel.width + 0.5 and not tab.overflows_horizontally(css("html"))
}

test "an axis, its brush and its hatching have short numbers" {
  tab = showing(sweep)
  expect tab.texts(css(".s1 .axis-ticks span")) == ["-0.124", "0.001", "0.00121", "0.3", "1.01"]
  expect tab.texts(css(".s1 .m1 .blind-spot")) == ["Oak: 3 tries from -0.124 to 1.01"]
  tab.type("Lowest rate", "1")
  tab.type("Highest rate", "3")
  expect brushes(tab) == ["0.001 to 0.00121"] and column(tab, 1) == ["#1", "#3"]
  expect tab.name_of(css(".s1 .thumbs")) == "rate, 0.001 to 0.00121"
}

test "a map has short numbers, and a screen reader hears the same" {
  tab = showing(sweep)
  expect (tab.value("Across"), tab.value("Up")) == ("rate", "decay")
  expect tab.texts(css(".map.m1 .across span")) == ["-0.124+", "0.00121", "0.3", "1.01"]
  expect tab.texts(css(".map.m1 .up span")).reversed() == ["not set+", "1.56e-4", "1e-3", "0.10"]
  expect tab.name_of(css(".map.m1 .region:nth-of-type(13)"))
    == "Oak, rate -0.124 to 0.001, decay not set to 9.63e-5: 0 tries"
  expect tab.name_of(css(".map.m1 .region:nth-of-type(11)"))
    == "Oak, rate 0.3, decay 1.56e-4: 1 try, best 88.00%"
}

test "a percentage stays one, among other numbers" {
  tab = showing(with_rates(["999999.7", "12.3456%", "1.000000000000000000e+00", "5%"]))
  expect tab.texts(css(".s1 .axis-ticks span")) == ["5%", "12.3%", "1", "1e6"]
}

test "names and seeds aren't rounded" {
  tab = showing(with_rates(["auto", "0.123456789"], seed: "123456789"))
  expect column(tab, 7) == ["auto", "0.123456789"]
  expect tab.texts(css(".inspector li")) == ["Seed 123456789: 90.00%"]
}

test "values that round alike are still different tries, and download in full" {
  rates: List<Text> = ["0.12341", "0.123449999999999999", "0.12339", "0.5"]
  tab = showing(with_rates(rates))
  expect column(tab, 7) == ["0.123", "0.123", "0.123", "0.5"]
  tab.type("Highest rate", "2")
  expect brushes(tab) == ["0.123"] and column(tab, 1) == ["#1", "#3"]
  tab.click("Download all runs")
  rows = tab.downloads()[0].text().lines()
  expect rows[1..].map(row => Text(row.split(',').list()[1])) == rates
}
