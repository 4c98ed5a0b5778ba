// Opens the page on any lab, draw, measure and brush, and compares what it says with answers that
// are worked out by hand from the raw log.
import test_tabs { BrowserTab, css, open_tab }
import ./by_hand { Try, best_of, expected, mean, numbers_in, of, region_of, shows, tries_in }
import ./labs/cast { InventedMethod, InventedSetting }
import ./labs/invent { Draw }
import ./labs/labs { Lab }
import ./rules/curves { Measure }

with test_tabs

// What a reader has chosen. A range is a setting, its first level, and the level after its last.
data Scene {
  lab: Lab,
  draw: Draw,
  measure: Measure,
  ranges: List<(InventedSetting, Int, Int)> = [],
  left_out: InventedMethod? = none,
}

fn Scene.address(self) -> Text {
  var parts = @ranges.map(((setting, from, to)) => "{setting.name}.{from}.{to}")
  if @left_out is some(method) { parts.push("without.{method.name}") }
  "/?lab={@lab.name}&draw={@draw}&by={@measure.name}&brush={parts.join("-")}"
}

fn Scene.keeps(self, one: Try) -> Bool {
  one.recipe.method != @left_out.map(it => it.method())
    and @ranges.all(((setting, from, to)) => from <= one.level(setting) < to)
}

// `bests` has the score to expect from 1 try, from 2, and so on.
// `least_to_win` is the least budget that pays for whichever of its tries comes first.
data Search { method: InventedMethod, given: Int, least_to_win: Int, bests: List<F64> }

fn searches_of(kept: [Try], measure: Measure) -> List<Search> {
  InventedMethod.all.filter(method => of(method, kept).size > 0).map(method => {
    own = of(method, kept)
    given = if measure == :tries { own.size } else { own.sum(it => it.seconds) }
    least_to_win = if measure == :tries { 1 } else { own.sorted_by(it => -it.seconds)[0].seconds }
    bests = List.filled_by(own.size, i => expected(own, i + 1))
    Search { method, given, least_to_win, bests }
  })
}

fn Search.can_buy_a_try(self, budget: Int) -> Bool { budget * @bests.size >= @given }

fn Search.bought(self, budget: Int) -> F64 { F64(budget * @bests.size) / F64(@given) }

fn Search.score(self, budget: Int) -> F64 {
  bought = @bought(budget)
  whole = bought.to_int_clamped(1, @bests.size)
  (low, high) = (@bests[whole - 1], @bests[min(whole, @bests.size - 1)])
  low + (high - low) * (bought - F64(whole))
}

fn best_first(searches: [Search], budget: Int) -> List<Search> {
  searches.sorted_by(it => (-it.score(budget)).round_to(7).ordered_bits())
}

fn is_clear(gap: F64) -> Bool { gap >= 0.2 - 1e-9 }

// Whether a text such as "7 tries", "45 s", "9.5 min" or "1.2 h" is this amount, once it's rounded.
fn is_about(text: Str, amount: Int) -> Bool {
  unit = if text.contains(" min") { 60.0 } else if text.contains(" h") { 3600.0 } else { 1.0 }
  places = if text[..text.size - 1].contains(".") { 1 } else { 0 }
  shows(text, [F64(amount) / unit], places: places)
}

fn tagged(tab: BrowserTab, tag: Str) -> List<InventedMethod> {
  InventedMethod.all.filter(method => tab.texts(css(".method.{method.name} .tag")).has(tag))
}

fn check_cards(tab: BrowserTab, kept: [Try]) {
  for i, method in InventedMethod.all {
    own = of(method, kept)
    failed = own.count(it => it.validations.is_empty())
    spent = tab.texts(css(".method .spent"))[i].split_text(" · ").list()
    expect shows("{spent[0]} {spent[1]}", [F64(own.size), F64(failed)])
    expect is_about(spent[2], own.sum(it => it.seconds))
    scores: List<F64> = if failed == own.size {
      []
    } else {
      [best_of(own).score(), mean(best_of(own).tests)]
    }

    expect shows(tab.texts(css(".method .best"))[i], scores)
  }
}

// The methods that take the lead in turn, at every try or second up to the equal budget.
fn leaders(searches: [Search], equal: Int) -> List<Text> {
  var found = List<Text>()
  for budget in 1..=equal {
    if not searches.all(it => it.can_buy_a_try(budget)) { continue }
    scores = searches.map(it => it.score(budget))
    for i, search in searches {
      is_ahead = scores.count(other => other > scores[i] - 1e-7) == 1
      if is_ahead and found.last() != search.method.label { found.push(search.method.label) }
    }
  }

  found
}

fn check_race(tab: BrowserTab, searches: [Search], equal: Int) {
  expect tab.attribute("Budget", "aria-valuenow") == "{equal}"
  expect shows(tab.texts(css(".readout strong")).join(" "), searches.map(it => it.score(equal)))
  var drawn = tab.texts(css(".lead-strip .ahead"))
  drawn.dedup()
  expect drawn == leaders(searches, equal)
  expect tab.count(css(".handover")) == max(0, drawn.size - 1)
}

// In percent, with "under 1%" and "over 99%" each halfway between its neighbors.
fn share_in(readout: Str) -> F64 {
  if readout.contains("under") { return 0.5 }
  if readout.contains("over") { 99.5 } else { numbers_in(readout)[0] }
}

// The explanation names just the methods to which the readout gives more replays than the winner.
fn check_upsets(tab: BrowserTab, searches: [Search], winner: InventedMethod) {
  said = tab.texts(css(".explanation"))[0]
  own = share_in(tab.texts(css(".readout .{winner.name} small"))[0])
  for i, readout in tab.texts(css(".readout small")) {
    (name, is_larger) = (searches[i].method.label, share_in(readout) > own)
    expect said.contains("{name} wins") == is_larger
    expect said.contains("{name} {readout.replace(" of replays", "")}") == is_larger
  }
}

// Returns the headline that the page should have, having checked the figures under it and the tags.
fn check_comparison(
  tab: BrowserTab,
  scene: Scene,
  searches: [Search],
  top: InventedMethod,
  equal: Int,
) -> Text {
  ranked = best_first(searches, equal)
  (leader, rival) =
    (ranked.filter(it => it.method == top)[0], ranked.filter(it => it.method != top)[0])
  said = tab.texts(css(".explanation"))[0].split_text(". ").list()
  (budget, scores) = said[1].cut_text(", and expect")
  expect is_about(budget, equal)
  expect shows(scores else "", [leader.score(equal), rival.score(equal)])
  bought = [leader, rival].filter(_ => scene.measure == :time).map(it => it.bought(equal))
  expect shows(said.filter(it => it.contains("budget buys")).join(" "), bought, places: 1)
  for method in InventedMethod.all {
    is_untried = method != scene.left_out and searches.all(it => it.method != method)
    expect said.any(it => it.starts_with("{method.label} wasn't tried here")) == is_untried
  }

  has_enough = searches.all(it => it.bests.size >= 5)
  is_paid_for = ranked[0].least_to_win <= equal
  has_winner =
    has_enough and is_paid_for and is_clear(ranked[0].score(equal) - ranked[1].score(equal))
  expect tagged(tab, "Fair winner")
    == ranked.first_items(if has_winner { 1 } else { 0 }).map(it => it.method)

  gap = leader.score(equal) - rival.score(equal)
  what = if scene.measure == :tries { "equal tries" } else { "equal GPU time" }
  if not has_enough { return "but there are too few tries to judge" }
  if not is_clear(gap.abs()) { return "but at {what} it's too close to call" }
  if not is_paid_for {
    seconds = said[2].cut('(').1 else ""
    expect said[2].starts_with("But {ranked[0].method.label}'s try")
    expect shows(seconds.replace(",", ""), [F64(ranked[0].least_to_win), F64(equal)])
    return "but the budget is too small to judge"
  }

  var needed = 1
  while not leader.can_buy_a_try(needed) or leader.score(needed) < rival.score(equal) - 1e-7 {
    needed += 1
  }

  expect is_about(said[2], needed)
  check_upsets(tab, searches, ranked[0].method)
  for other in ranked[1..] {
    is_near = not is_clear(ranked[0].score(equal) - other.score(equal))
    expect said.any(it => it.contains("{other.method.label}, at ")) == is_near
  }

  if gap > 0.0 { "and still wins at {what}" } else { "but {rival.method.label} beats it at {what}" }
}

// Every try that no other beats.
fn unbeaten(kept: [Try]) -> List<Try> {
  kept.filter(it => it.score() > best_of(kept).score() - 1e-9)
}

fn check_verdict(tab: BrowserTab, scene: Scene, kept: [Try], searches: [Search]) -> Text {
  if kept.all(it => it.validations.is_empty()) {
    expect tab.count(css(".tag")) == 0
    return if kept.is_empty() { "Nothing was tried here." } else { "Every try here failed." }
  }

  top = InventedMethod.all[best_of(kept).recipe.method.place]
  on_top = InventedMethod.all.filter(method => of(method, unbeaten(kept)).size > 0)
  expect tagged(tab, "Top score") == on_top
  opening =
    "{top.label} {if on_top.size > 1 { "ties for the top score" } else { "tops the table" }}"
  equal = searches.map(it => it.given).min() else panic("something was tried")
  if searches.size > 1 and searches.all(it => it.can_buy_a_try(equal)) {
    check_race(tab, searches, equal)
    return "{opening}, {check_comparison(tab, scene, searches, top, equal)}."
  }

  expect tagged(tab, "Fair winner").is_empty() and tab.count(css(".lead-strip .ahead")) == 0
  if searches.size == 1 { return "{top.label} has no rival here." }
  "{opening}, but no budget was given to all."
}

// Each curve runs from what one try costs to all that its method was given, and ends at its best.
fn check_curves(tab: BrowserTab, searches: [Search]) {
  expect tab.count(css(".curve")) == searches.size
  starts = searches.map(it => it.given.ceil_div(it.bests.size))
  (left, right) = (starts.min() else 0, searches.map(it => it.given).max() else 0)
  ticks = numbers_in(tab.texts(css(".race .y-ticks span")).join(" "))
  for i, search in searches {
    drawn = numbers_in(tab.attribute(css(".curve.{search.method.name}"), "d") else "")
    end = drawn.last_items(2)
    expect drawn[0].is_near(place_between(starts[i], left, right), 0.01)
    expect end[0].is_near(place_between(search.given, left, right), 0.01)
    (bottom, top) = (ticks[0], ticks[ticks.size - 1])
    expect (top - end[1] / 100.0 * (top - bottom)).is_near(search.score(search.given), 0.005)
  }
}

// In percent, on a logarithmic axis.
fn place_between(budget: Int, left: Int, right: Int) -> F64 {
  if left == right { return 50.0 }
  100.0 * (F64(budget) / F64(left)).ln() / (F64(right) / F64(left)).ln()
}

// The plot, the axes and the table follow the brush, and the maps don't.
fn check_tries(tab: BrowserTab, scene: Scene, all: [Try], kept: [Try]) {
  expect tab.texts(css(".kept")) == ["{kept.size} of {all.size} tries."]
  expect tab.count(css(".dot:not(.outside)")) == kept.size
  expect tab.count(css(".thread:not(.outside)")) == kept.size
  if kept.any(it => not it.validations.is_empty()) {
    best = best_of(kept)
    expect tab.texts(css(".inspector b"))
      == ["{best.recipe.method.label} #{(all.find(best) else -1) + 1}"]
    expect shows(tab.texts(css(".ledger tbody td"))[2], [best.score()])
    is_alone = unbeaten(kept).size == 1
    expect tab.texts(css(".inspector p"))[0].ends_with(", the best here") == is_alone
    expect tab.texts(css(".starred"))[0].starts_with("The best try,") == is_alone
  }

  for method in InventedMethod.all {
    if method == scene.left_out { continue }
    counts = List.filled_by(16, i => of(method, all).count(it => region_of(it) == i))
    expect tab.texts(css(".map.{method.name} .region b")) == counts.map(it => "{it}")
  }
}

// Checks the whole page, and returns its headline.
fn checked(scene: Scene) -> Text {
  (tab, all) = (open_tab(scene.address()), tries_in(scene.lab, draw: scene.draw))
  kept = all.filter(it => scene.keeps(it))
  searches = searches_of(kept, scene.measure)
  check_cards(tab, kept)
  check_tries(tab, scene, all, kept)
  check_curves(tab, searches)
  headline = check_verdict(tab, scene, kept, searches)
  expect tab.texts(css(".verdict h2")) == [headline]
  headline
}

test "later draws of each lab agree with the raw log, by tries and by time" {
  set_time_limit(120s)
  _ = checked(Scene { lab: each(Lab.all), draw: each(2, 9999), measure: each(Measure.all) })
}

fn with_rates(lab: Lab, draw: Draw, measure: Measure, from: Int, to: Int) -> Text {
  checked(Scene { lab, draw, measure, ranges: [(:learning_rate, from, to)] })
}

test "a table that another method tops agrees with the raw log" {
  set_time_limit(120s)
  expect with_rates(:birdsong, 2, :tries, 0, 4)
    == "Baseline tops the table, and still wins at equal tries."
  expect with_rates(:birdsong, 2, :time, 12, 16)
    == "Heron tops the table, but Baseline beats it at equal GPU time."
}

test "each reason to name no winner agrees with the raw log" {
  set_time_limit(120s)
  expect with_rates(:birdsong, 2, :tries, 9, 14).ends_with("it's too close to call.")
  expect with_rates(:birdsong, 2, :tries, 0, 8).ends_with("there are too few tries to judge.")
  expect with_rates(:birdsong, 2, :time, 6, 9).ends_with("no budget was given to all.")
  expect with_rates(:blight, 1, :time, 6, 12).ends_with("the budget is too small to judge.")
  expect with_rates(:birdsong, 2, :tries, 1, 2) == "Nimbus has no rival here."
  expect with_rates(:welds, 3, :tries, 22, 23) == "Every try here failed."

  // Baseline is too close to Heron for either to get the tag.
  expect with_rates(:birdsong, 2, :tries, 10, 14).ends_with("Heron beats it at equal tries.")
}

test "a tie for the top score agrees with the raw log" {
  set_time_limit(120s)
  _ = checked(Scene { lab: :birdsong, draw: 3, measure: each(Measure.all) })
}

test "leads that last a few seconds agree with the raw log" {
  set_time_limit(120s)
  _ = with_rates(:blight, 1, :time, 6, 22)
  _ = with_rates(:blight, 2, :time, 4, 16)
}

// The levels to leave out at each end of an axis, in eighths of it.
type Eighths = Int where 0 <= it <= 3

test "any draw under any brush agrees with the raw log" (
  lab: Lab,
  draw: Draw,
  measure: Measure,
  trims: Map<InventedSetting, (Eighths, Eighths)>,
  left_out: InventedMethod?,
) {
  set_time_limit(5m)
  ranges = trims.map(
    (setting, (low, high)) => (
      setting,
      Int(low) * setting.levels / 8,
      setting.levels - Int(high) * setting.levels / 8,
    )
  )
  _ = checked(Scene { lab, draw, measure, ranges, left_out })
}
