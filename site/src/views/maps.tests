import test_tabs { css, open_tab }
import ../helpers/by_hand { best_of, of, region_of, shows, tries_in }
import ../helpers/readings { brushes }
import ../labs/cast { InventedMethod }

with test_tabs

test "each region has its method's tries and best score, and is hatched below three" {
  (tab, tries) = (open_tab("/"), tries_in(:birdsong))
  for method in InventedMethod.all {
    regions = List.filled_by(16, i => of(method, tries).filter(it => region_of(it) == i))
    expect tab.texts(css(".map.{method.name} .region b")) == regions.map(it => "{it.size}")
    bests = regions
      .filter(inside => inside.any(it => not it.validations.is_empty()))
      .map(it => best_of(it).score())
    expect shows(tab.texts(css(".map.{method.name} small:not(.all-failed)")).join(" "), bests)
    barely = regions.count(it => it.size < 3)
    expect tab.count(css(".map.{method.name} .barely")) == barely
    expect tab.texts(css(".map.{method.name} figcaption"))
      == ["{method.label} barely explored {barely} of 16"]
  }
}

test "the star is on the best try's region, with each method's tries there" {
  (tab, tries) = (open_tab("/"), tries_in(:birdsong))
  region = region_of(best_of(tries))
  near =
    InventedMethod.all.map(method => F64(of(method, tries).count(it => region_of(it) == region)))
  expect shows(tab.texts(css(".starred"))[0].cut_text("where").1 else "", near)
  expect tab.count(css(".region:nth-of-type({region + 1}) svg")) == 3
    and tab.count(css(".region svg")) == 3
}

test "pressing a region brushes it and keeps the counts, and pressing it again lets go" {
  tab = open_tab("/")
  counts = tab.texts(css(".region b"))
  tab.click(css(".map.nimbus .region:nth-of-type(2)"))
  expect brushes(tab) == ["1e-4 to 6.8e-4", "384 to 768"]
  expect tab.texts(css(".method.nimbus .spent b")) == ["{counts[1]} tries"]
  expect tab.texts(css(".region b")) == counts and tab.count(css(".region.outside")) == 45
  tab.click(css(".map.heron .region:nth-of-type(2)"))
  expect brushes(tab).is_empty()
}

test "choosing one setting for both sides swaps them" {
  tab = open_tab("/")
  tab.type("Across", "Hidden units")
  expect tab.value("Up") == "learning_rate"
  expect tab.texts(css(".map.heron .region b"))[12..] == ["0", "0", "0", "0"]
}

test "a map's edges are labeled in the order of its regions" {
  tab = open_tab("/")
  expect tab.texts(css(".map.heron .up span")) == ["384+", "128+", "48+", "16+"]
  expect tab.texts(css(".map.heron .across span")) == ["1e-5+", "1e-4+", "1e-3+", "1e-2+"]
}

test "a screen reader is told a region's best score" {
  expect open_tab("/").name_of(css(".map.heron .region:nth-of-type(7)"))
    == "Heron, Learning rate 1e-3 to 6.8e-3, Hidden units 128 to 256: 2 tries, best 90.68%"
}

test "each region's label says all that it shows" {
  set_time_limit(120s)
  (tab, method) = (open_tab("/"), each(InventedMethod.all))
  for i in 1..=16 {
    region = ".map.{method.name} .region:nth-of-type({i})"
    said = tab.name_of(css(region)).cut_text(": ").1 else ""
    for shown in tab.texts(css("{region} > :is(b, small)")) { expect said.contains(shown) }
  }
}
