// Reads back each place where the page names a value of a file's setting.
import test_tabs { BrowserTab, css, open_tab }
import ../helpers/files { FileRow, csv_of, random_search, sweep, with_rates }
import ../helpers/gestures { showing }
import ../helpers/readings { brushes, column, labels_apart }

with test_tabs

test "the table has short numbers, and fits a laptop" {
  tab = showing(sweep)
  tab.click(css(".ledger th button", text: "Try"))
  expect column(tab, 7) == ["0.00121", "0.3", "0.001", "1.01", "-0.124"]
  expect column(tab, 8) == ["9.63e-5", "1.56e-4", "1e-3", "not set", "0.10"]
  expect column(tab, 9) == ["1024", "1235", "1000", "1.23e7", "0"]
  tab.resize(1280, 800)
  (table, panel) = (tab.bounding_box(css(".ledger table")), tab.bounding_box(css(".ledger header")))
  expect table.width <= panel.width + 0.5 and not tab.overflows_horizontally(css("html"))
}

test "an axis, its brush and its hatching have short numbers" {
  tab = showing(sweep)
  expect tab.texts(css(".s1 .axis-ticks span")) == ["-0.124", "0.001", "0.00121", "0.3", "1.01"]
  expect tab.texts(css(".s1 .m1 .blind-spot")) == ["Oak: 3 tries from -0.124 to 1.01"]
  tab.type("Lowest rate", "1")
  tab.type("Highest rate", "3")
  expect brushes(tab) == ["0.001 to 0.00121"] and column(tab, 1) == ["#1", "#3"]
  expect tab.name_of(css(".s1 .thumbs")) == "rate, 0.001 to 0.00121"
}

test "a map has short numbers, and a screen reader hears the same" {
  tab = showing(sweep)
  expect (tab.value("Across"), tab.value("Up")) == ("rate", "decay")
  expect tab.texts(css(".map.m1 .across span")) == ["-0.124+", "0.00121", "0.3", "1.01"]
  expect tab.texts(css(".map.m1 .up span")).reversed() == ["not set+", "1.56e-4", "1e-3", "0.10"]
  expect tab.name_of(css(".map.m1 .region:nth-of-type(13)"))
    == "Oak, rate -0.124 to 0.001, decay not set to 9.63e-5: 0 tries"
  expect tab.name_of(css(".map.m1 .region:nth-of-type(11)"))
    == "Oak, rate 0.3, decay 1.56e-4: 1 try, best 88.00%"
}

test "a percentage stays one, among other numbers" {
  tab = showing(with_rates(["999999.7", "12.3456%", "1.000000000000000000e+00", "5%"]))
  expect tab.texts(css(".s1 .axis-ticks span")) == ["5%", "12.3%", "1", "1e6"]
}

test "values just under 1 can be told from 1, and from each other" {
  rates: List<Text> = ["0.9", "0.99", "0.999", "0.9995", "0.9999", "0.99999"]
  tab = showing(with_rates(rates))
  tab.resize(1280, 800)
  expect column(tab, 7) == rates and tab.texts(css(".s1 .axis-ticks span")) == rates
  expect tab.texts(css(".map .across span")) == ["0.9+", "0.999", "0.9995+", "0.99999"]
  tab.type("Lowest rate", "3")
  expect brushes(tab) == ["0.9995 to 0.99999"]
}

test "names and seeds aren't rounded" {
  tab = showing(with_rates(["auto", "v0.123456789"], seed: "123456789"))
  expect column(tab, 7) == ["auto", "v0.123456789"]
  expect tab.texts(css(".inspector li")) == ["Seed 123456789: 90.00%"]
}

test "values that round alike are still different tries, and download in full" {
  rates: List<Text> = ["0.12341", "0.123449999999999999", "0.12339", "0.5"]
  tab = showing(with_rates(rates))
  expect column(tab, 7) == ["0.123", "0.123", "0.123", "0.5"]
  tab.type("Highest rate", "2")
  expect brushes(tab) == ["0.123"] and column(tab, 1) == ["#1", "#3"]
  tab.click("Download all runs")
  rows = tab.downloads()[0].text().lines()
  expect rows[1..].map(row => Text(row.split(',').list()[1])) == rates
}

test "an invented lab keeps all its labels on the narrowest phone" {
  tab = open_tab("/")
  tab.resize(320, 800)
  expect tab.texts(css(".axis-ticks span")).chunks(5).list().map(it => it.join(" ")) == [
    "1e-5 1e-4 1e-3 1e-2 6.8e-2",
    "1e-6 1e-5 1e-4 1e-3 6.8e-3",
    "0% 15% 30% 45% 55%",
    "16 48 128 384 768",
    "8 32 128 512 1024",
  ]
}

// Checks that the labels that show are whole, apart and inside their panel, and returns them.
fn whole_labels(tab: BrowserTab, panel: Str, row: Str) -> List<Text> {
  (texts, bounds) = (tab.texts(css("{row} span")), tab.bounding_box(css(panel)))
  boxes = labels_apart(tab, "{row} span")
  expect boxes.size == texts.size and not texts.any(it => it.contains("…"))
  for i, box in boxes {
    expect bounds.x <= box.x and box.x + box.width <= bounds.x + bounds.width
    expect not tab.overflows_horizontally(css("{row} span", text: texts[i]))
  }

  texts
}

test "a random search's labels are all there, and whole, on a laptop and a phone" {
  tab = showing(random_search())
  tab.click(css(".ledger th button", text: "Try"))
  tab.click(css(".ledger th button", text: "Try"))
  expect (column(tab, 1)[0], column(tab, 7)[0]) == ("#200", "0.118")
  for width in [1280, 390] {
    tab.resize(width, 800)
    expect whole_labels(tab, ".parallel", ".s1 .axis-ticks")
      == ["1.23e-5", "1.23e-4", "0.00123", "0.0123", "0.118"]
    expect whole_labels(tab, ".coverage", ".map .across")
      == ["1.23e-5+", "1.23e-4+", "0.00123+", "0.0123+"]
  }
}

const screen_widths: List<Int> = [320, 390, 560, 720, 800, 1000, 1140, 1280, 1800]

// Six numbers or nine, since the labels of those axes are closest together.
fn long_numbers(count: Int, ending: Str) -> List<Text> {
  List.filled_by(count, i => "-{9 - i}.8765{ending}")
}

test "an axis that has no room for its numbers has fewer, and a brush's stay whole" {
  set_time_limit(3m)
  (count, ending) = (each(6, 9), each("e-5", "e-100%", "e-9999999999999"))
  tab = showing(with_rates(long_numbers(count, ending)))
  tab.type("Lowest rate", "1")
  for width in screen_widths {
    tab.resize(width, 800)
    labels = whole_labels(tab, ".parallel", ".s1 .axis-ticks")
    expect labels.first() == "-9.88{ending}"

    // Two of the longest don't fit a narrow axis.
    expect labels.last() == "-{10 - count}.88{ending}" or (ending.size > 10 and labels.size == 1)
    if width == 320 { expect labels.size < 5 }
    if width == 800 and ending == "e-5" {
      expect labels.size == if count == 6 { 6 } else { 5 }
    }

    expect not tab.overflows_horizontally(css(".range span"))
  }
}

// Three methods, whose maps have the same numbers on both sides.
fn with_two_settings(values: [Text]) -> Text {
  csv_of(["rate", "decay"], List.filled_by(values.size, i => {
    FileRow { method: "M{i % 3}", settings: [values[i], values[i]] }
  }))
}

test "a map that has no room for its numbers has fewer" {
  set_time_limit(3m)
  ending = each("e-5", "e-100%", "e-9999999999999")
  tab = showing(with_two_settings(long_numbers(8, ending)))
  all = [9, 7, 5, 3].map(it => "-{it}.88{ending}+")
  for width in screen_widths {
    tab.resize(width, 800)
    expect not tab.overflows_horizontally(css("html"))
    for map in [".map.m1", ".map.m3"] {
      columns = whole_labels(tab, ".coverage", "{map} .across")
      expect columns.first() == all[0] and columns.all(it => all.has(it))

      // Three maps only just fit side by side at 720 pixels, and at 560 each has the whole width.
      if width == 720 { expect columns.size < 4 }
      if width == 560 and ending.size < 10 { expect columns == all }
      rows = whole_labels(tab, ".coverage", "{map} .up").reversed()
      expect rows == if ending.size < 10 { all } else { ["", "", "", ""] }
    }

    // Nor do two maps' labels meet.
    _ = whole_labels(tab, ".coverage", ".map .across")
  }
}

test "numbers beside names are whole and apart too, and only the names are cut short" {
  set_time_limit(3m)
  (count, name) = each((1, "NA"), (3, "None"), (5, "W".repeat(40)), (40, "W".repeat(40)))
  numbers = List.filled_by(count, i => "-0.9999{99 - i}1234")
  tab = showing(with_two_settings(numbers + ["{name}", "{name}!"]))
  tab.type("Highest rate", "{count + 1}")
  for width in screen_widths {
    tab.resize(width, 800)
    expect not tab.overflows_horizontally(css("html"))
    expect brushes(tab) == ["-0.99999912 to {name}"]
    expect tab.bounding_box(css(".range")).height < 20.0
    for row in [".s1 .axis-ticks", ".map.m1 .across", ".map.m1 .up"] {
      (texts, boxes) = (tab.texts(css("{row} span")), labels_apart(tab, "{row} span"))
      for i in 0..boxes.size {
        if texts[i].starts_with(name) { continue }
        expect not tab.overflows_horizontally(css("{row} span", text: texts[i]))
      }

      // A name is never left out, and there's room for a number where the maps are widest.
      if count <= 5 { expect texts.any(it => it.starts_with(name)) }
      if width == 560 { expect texts.any(it => it.starts_with("-0.99999")) }
    }
  }
}
