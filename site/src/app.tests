import test_tabs { css, open_tab }
import ./helpers/files { mine, wide_file }
import ./helpers/gestures { open_log }
import ./helpers/readings { labels_apart }

with test_tabs

test "each lab's table is judged on its own runs" {
  tab = open_tab("/")
  expect tab.texts(css(".verdict h2"))
    == ["Nimbus tops the table, but Heron beats it at equal tries."]
  tab.click("Leaf blight")
  expect tab.texts(css(".verdict h2")) == ["Nimbus tops the table, and still wins at equal tries."]
}

test "new runs tell the same story with other figures" {
  tab = open_tab("/")
  before = tab.texts(css(".explanation"))
  tab.click("Invent new runs")
  expect tab.texts(css(".explanation")) != before
  expect tab.texts(css(".verdict h2"))
    == ["Nimbus tops the table, but Heron beats it at equal tries."]
}

test "the page fits a phone, a tablet and a laptop" {
  tab = open_tab("/?lab=welds&by=time&brush=width.0.9")
  for width in [340, 390, 800, 1000, 1280] {
    tab.resize(width, 800)
    expect not tab.overflows_horizontally(css("html"))
  }
}

test "a log with six methods and eight settings, all with long names, fits them too" {
  set_time_limit(120s)
  (tab, tail) = (open_tab("/"), "_with_a_name_that_never_breaks".repeat(3))
  open_log(tab, "log{tail}.csv", wide_file(6, 8, tail: tail))
  tab.type(css(".s8 .thumbs input:first-of-type"), "1")
  tab.click("Replay")
  open_log(tab, "refused{tail}.csv", wide_file(7, 8, tail: tail))
  for width in [340, 390, 800, 1000, 1280] {
    tab.resize(width, 800)
    expect not tab.overflows_horizontally(css("html"))
    for axis in [".s1", ".s8"] {
      _ = labels_apart(tab, "{axis} .axis-ticks span", in_one_row: true)
    }
  }

  // The threads take the axes to be evenly spaced, however much hatching each has.
  heights = List.filled_by(8, i => tab.bounding_box(css(".axis.s{i + 1}")).height)
  expect heights.all(height => height.is_near(heights[0], 0.1))
}

test "random use of an opened log never breaks the page" {
  set_time_limit(120s)
  tab = open_tab("/")
  open_log(tab, "mine.csv", mine)
  tab.run_random_steps(60)
}

test "random use never breaks the page" {
  set_time_limit(120s)
  open_tab("/").run_random_steps(80)
}
