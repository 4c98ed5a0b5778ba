// Settings that have both numbers and names.
import test_tabs { css }
import ../helpers/files { FileRow, csv_of, with_rates }
import ../helpers/gestures { showing }
import ../helpers/readings { brushes, column }

with test_tabs

test "numbers among names go by size, and can be brushed as a range" {
  tab = showing(with_rates(["16", "None", "2", "100", "", "auto", "4", "0.123456789"]))
  in_order: List<Text> = ["not set", "0.123", "2", "4", "16", "100", "auto", "None"]
  tab.click(css(".ledger th button", text: "rate"))
  expect column(tab, 7) == in_order
  expect tab.texts(css(".s1 .axis-ticks span")) == ["not set", "2", "16", "auto", "None"]
  expect tab.texts(css(".map .across span")) == ["not set+", "2+", "16+", "auto+"]
  for level in reverse 1..8 {
    tab.type("Highest rate", "{level}")
    expect brushes(tab)[0].ends_with(in_order[level - 1])
  }

  tab.type("Highest rate", "5")
  tab.type("Lowest rate", "2")
  expect brushes(tab) == ["2 to 16"] and tab.texts(css(".kept")) == ["3 of 8 tries."]
  tab.click("Download all runs")
  expect tab.downloads()[0].text().lines()[8].starts_with("Oak,0.123456789,")
}

test "equal numbers beside a name are one try, and are shown short" {
  tab = showing(with_rates(["0.001", "NA", "1e-3", "12.3456789%"]))
  expect tab.texts(css(".kept")) == ["3 of 3 tries."] and column(tab, 5) == ["2", "1", "1"]
  expect tab.texts(css(".s1 .axis-ticks span")) == ["0.001", "12.3%", "NA"]
  expect tab.texts(css(".map .across span")) == ["0.001", "12.3%", "NA"]
}

test "the last of eight settings sorts the table and labels the maps of six methods" {
  cells: List<Text> = ["10", "None", "2", "", "0.5", "auto"]
  rows = List.filled_by(6, i => {
    FileRow { method: "M{i + 1}", settings: List.filled(7, Text("1")) + [cells[i]] }
  })

  tab = showing(csv_of(List.filled_by(8, i => "setting_{i + 1}"), rows))
  tab.click(css(".ledger th button", text: "setting_8"))
  expect column(tab, 2) == ["M4", "M5", "M3", "M1", "M6", "M2"]
  tab.type("Up", "setting_8")
  expect tab.texts(css(".map.m1 .up span")) == ["None", "10+", "2", "not set+"]
  expect tab.texts(css(".curve-end.named-under")) == ["M3"]
}
