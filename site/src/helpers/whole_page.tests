// Compares all that a page says with answers that are worked out by hand from its tries.
import test_tabs { BrowserTab, css }
import ../rules/curves { Measure }
import ../rules/runs { Method }
import ./by_hand { Try, best_of, expected, mean, numbers_in, shows }
import ./readings { score_axis }

// A log's tries, and what the reader has chosen.
pub data Case {
  methods: List<Method>,
  measure: Measure,
  left_out: Method?,
  all: List<Try>,
  kept: List<Try>,
  // The place of each try's region in the maps, in reading order.
  regions: List<Int>,
  region_count: Int,
}

fn tries_of(method: Method, tries: [Try]) -> List<Try> {
  tries.filter(it => it.recipe.method == method)
}

// Budgets are in tries or in milliseconds. `bests` has the score to expect from 1 try, from 2, and
// so on. `least_to_win` is the least budget that pays for whichever of its tries comes first.
data Search { method: Method, given: Int, least_to_win: Int, bests: List<F64> }

fn searches_of(case: Case) -> List<Search> {
  case.methods.filter(method => tries_of(method, case.kept).size > 0).map(method => {
    own = tries_of(method, case.kept)
    given = if case.measure == :tries { own.size } else { own.sum(it => it.milliseconds) }
    least_to_win = if case.measure == :tries {
      1
    } else {
      own.sorted_by(it => -it.milliseconds)[0].milliseconds
    }

    bests = List.filled_by(own.size, i => expected(own, i + 1))
    Search { method, given, least_to_win, bests }
  })
}

fn Search.can_buy_a_try(self, budget: Int) -> Bool { budget * @bests.size >= @given }

fn Search.bought(self, budget: Int) -> F64 { F64(budget * @bests.size) / F64(@given) }

fn Search.score(self, budget: Int) -> F64 {
  bought = @bought(budget)
  whole = bought.to_int_clamped(1, @bests.size)
  (low, high) = (@bests[whole - 1], @bests[min(whole, @bests.size - 1)])
  low + (high - low) * (bought - F64(whole))
}

fn best_first(searches: [Search], budget: Int) -> List<Search> {
  searches.sorted_by(it => (-it.score(budget)).round_to(7).ordered_bits())
}

fn is_clear(gap: F64) -> Bool { gap >= 0.2 - 1e-9 }

// Whether a text such as "7 tries", "0.25 s", "9.5 min" or "1.2 h" is an amount from `least` to
// `most`, once it's rounded.
fn is_between(text: Str, least: Int, most: Int) -> Bool {
  [shown] = numbers_in(text) else return false
  last_place = if text[..text.size - 1].contains(".") { 0.1 } else { 1.0 }
  (unit, step) = if text.contains(" tr") {
    (1.0, 1.0)
  } else if text.contains(" min") {
    (60_000.0, last_place)
  } else if text.contains(" h") {
    (3_600_000.0, last_place)
  } else {
    (1000.0, if least < 1000 { 0.001 } else if least < 10_000 { 0.01 } else { 0.1 })
  }

  F64(least) / unit - 0.51 * step <= shown <= F64(most) / unit + 0.51 * step
}

fn is_about(text: Str, amount: Int) -> Bool { is_between(text, amount, amount) }

fn tagged(tab: BrowserTab, case: Case, tag: Str) -> List<Method> {
  case.methods.filter(method => tab.texts(css(".method.{method.name} .tag")).has(tag))
}

fn check_cards(tab: BrowserTab, case: Case) {
  for i, method in case.methods {
    own = tries_of(method, case.kept)
    failed = own.count(it => it.validations.is_empty())
    spent = tab.texts(css(".method .spent"))[i].split_text(" · ").list()
    expect shows("{spent[0]} {spent[1]}", [F64(own.size), F64(failed)])
    expect is_about(spent[2], own.sum(it => it.milliseconds))
    scores: List<F64> = if failed == own.size {
      []
    } else if best_of(own).tests.size < best_of(own).validations.size {
      [best_of(own).score()]
    } else {
      [best_of(own).score(), mean(best_of(own).tests)]
    }

    expect shows(tab.texts(css(".method .best"))[i], scores)
  }
}

// The first budget from `low` to `high` that passes a test which every later one passes too, or
// else `high`.
fn first_budget_where(low: Int, high: Int, passes: fn(Int) -> Bool) -> Int {
  if low == high { return high }
  middle = (low + high) / 2
  if passes(middle) {
    first_budget_where(low, middle, passes)
  } else {
    first_budget_where(middle + 1, high, passes)
  }
}

fn Search.first_budget(self) -> Int { @given.ceil_div(@bests.size) }

fn Search.budget_for(self, score: F64) -> Int {
  wanted = min(score, @score(@given)) - 1e-7
  first_budget_where(@first_budget(), @given, budget => @score(budget) >= wanted)
}

fn on_top(searches: [Search], budget: Int) -> List<Text> {
  top = best_first(searches, budget)[0].score(budget)
  searches.filter(it => it.score(budget) > top - 1e-7).map(it => it.method.label)
}

// The methods that take the lead in turn, at every try or millisecond up to the equal budget.
fn leaders(searches: [Search], equal: Int) -> List<Text> {
  var found = List<Text>(), budget = searches.map(it => it.first_budget()).max() else 0
  while budget <= equal {
    top = on_top(searches, budget)
    if top.size == 1 and found.last() != top[0] { found.push(top[0]) }

    // Every curve is straight until some method has paid for its next try, so until then nobody
    // who loses the top can get it back.
    bends = searches.map(it => (budget * it.bests.size / it.given + 1) * it.given / it.bests.size)
    end = max(budget + 1, bends.min() else 0)
    budget = first_budget_where(budget + 1, end, later => on_top(searches, later) != top)
  }

  found
}

fn check_race(tab: BrowserTab, case: Case, searches: [Search], equal: Int) {
  expect tab.attribute("Budget", "aria-valuenow")?.to_float()
    == F64(equal) / if case.measure == :time { 1000.0 } else { 1.0 }
  expect shows(tab.texts(css(".readout strong")).join(" "), searches.map(it => it.score(equal)))
  var drawn = tab.texts(css(".lead-strip .ahead"))
  drawn.dedup()
  expect drawn == leaders(searches, equal)
  expect tab.count(css(".handover")) == max(0, drawn.size - 1)
}

// In percent, with "under 1%" and "over 99%" each halfway between its neighbors.
fn share_in(readout: Str) -> F64 {
  if readout.contains("under") { return 0.5 }
  if readout.contains("over") { 99.5 } else { numbers_in(readout)[0] }
}

// The explanation names just the methods to which the readout gives more replays than the winner.
fn check_upsets(tab: BrowserTab, searches: [Search], winner: Method) {
  said = tab.texts(css(".explanation"))[0]
  own = share_in(tab.texts(css(".readout .{winner.name} small"))[0])
  for i, readout in tab.texts(css(".readout small")) {
    (name, is_larger) = (searches[i].method.label, share_in(readout) > own)
    expect said.contains("{name} wins") == is_larger
    expect said.contains("{name} {readout.replace(" of replays", "")}") == is_larger
  }
}

// A budget that's less than either of the two had is never left unexplained.
fn check_limits(said: [Str], searches: [Search], leader: Search, rival: Search, equal: Int) {
  both_had = min(leader.given, rival.given)
  at = said.find_where(it => it.contains(" set the budget of "))
  expect (at is not none) == (both_had > equal)
  sentences = said[(at else return)..]
  (names, budget) = sentences[0].cut_text(" set the budget of ")
  expect names.replace(" and ", ", ")
    == searches.filter(it => it.given == equal).map(it => it.method.label).join(", ")
  expect is_about(budget else "", equal)

  (larger, scores) = sentences[1].cut_text(", the most that both")
  expect is_about(larger, both_had)
  expect shows(scores else "", [leader.score(both_had), rival.score(both_had)])
  expect sentences[1].contains("% from {leader.method.label} and ")
    and sentences[1].contains("% from {rival.method.label}")
}

// Returns the headline that the page should have, having checked the figures under it and the tags.
fn check_comparison(
  tab: BrowserTab,
  case: Case,
  searches: [Search],
  top: Method,
  equal: Int,
) -> Text {
  ranked = best_first(searches, equal)
  (leader, rival) =
    (ranked.filter(it => it.method == top)[0], ranked.filter(it => it.method != top)[0])
  said = tab.texts(css(".explanation"))[0].split_text(". ").list()
  (budget, scores) = said[1].cut_text(", and expect")
  expect is_about(budget, equal)
  expect shows(scores else "", [leader.score(equal), rival.score(equal)])
  check_limits(said, searches, leader, rival, equal)
  bought = [leader, rival].filter(_ => case.measure == :time).map(it => it.bought(equal))
  expect shows(said.filter(it => it.contains("budget buys")).join(" "), bought, places: 1)
  for method in case.methods {
    is_untried = method != case.left_out and searches.all(it => it.method != method)
    expect said.any(it => it.starts_with("{method.label} wasn't tried here")) == is_untried
  }

  has_enough = searches.all(it => it.bests.size >= 5)
  is_paid_for = ranked[0].least_to_win <= equal
  has_winner =
    has_enough and is_paid_for and is_clear(ranked[0].score(equal) - ranked[1].score(equal))
  expect tagged(tab, case, "Fair winner")
    == ranked.first_items(if has_winner { 1 } else { 0 }).map(it => it.method)

  gap = leader.score(equal) - rival.score(equal)
  what = if case.measure == :tries { "equal tries" } else { "equal GPU time" }
  if not has_enough { return "but there are too few tries to judge" }
  if not is_clear(gap.abs()) { return "but at {what} it's too close to call" }
  if not is_paid_for {
    seconds = said[2].cut('(').1 else ""
    expect said[2].starts_with("But {ranked[0].method.label}'s try")
    expect numbers_in(seconds.replace(",", ""))
      == [ranked[0].least_to_win, equal].map(it => F64(it) / 1000.0)
    return "but the budget is too small to judge"
  }

  // The page keeps a curve to a millionth, and in time it can take some milliseconds to rise by
  // that.
  slack = if case.measure == :time { 0.0002 } else { 0.0 }
  target = rival.score(equal)
  expect is_between(said[2], leader.budget_for(target - slack), leader.budget_for(target + slack))
  check_upsets(tab, searches, ranked[0].method)
  for other in ranked[1..] {
    is_near = not is_clear(ranked[0].score(equal) - other.score(equal))
    expect said.any(it => it.contains("{other.method.label}, at ")) == is_near
  }

  if gap > 0.0 { "and still wins at {what}" } else { "but {rival.method.label} beats it at {what}" }
}

// Every try that no other beats.
fn unbeaten(kept: [Try]) -> List<Try> {
  kept.filter(it => it.score() > best_of(kept).score() - 1e-9)
}

fn check_verdict(tab: BrowserTab, case: Case, searches: [Search]) -> Text {
  kept = case.kept
  if kept.all(it => it.validations.is_empty()) {
    expect tab.count(css(".tag")) == 0
    return if kept.is_empty() { "Nothing was tried here." } else { "Every try here failed." }
  }

  top = best_of(kept).recipe.method
  with_top_score = case.methods.filter(method => tries_of(method, unbeaten(kept)).size > 0)
  expect tagged(tab, case, "Top score") == with_top_score
  opening = "{top.label} {if with_top_score.size > 1 { "ties for the top score" } else { "tops the table" }}"
  equal = searches.map(it => it.given).min() else panic("something was tried")
  if searches.size > 1 and searches.all(it => it.can_buy_a_try(equal)) {
    check_race(tab, case, searches, equal)
    return "{opening}, {check_comparison(tab, case, searches, top, equal)}."
  }

  expect tagged(tab, case, "Fair winner").is_empty() and tab.count(css(".lead-strip .ahead")) == 0
  if searches.size == 1 { return "{top.label} has no rival here." }
  "{opening}, but no budget was given to all."
}

// Each curve runs from what one try costs to all that its method was given, and ends at its best.
fn check_curves(tab: BrowserTab, searches: [Search]) {
  expect tab.count(css(".curve")) == searches.size
  starts = searches.map(it => it.first_budget())
  (left, right) = (starts.min() else 0, searches.map(it => it.given).max() else 0)
  axis = score_axis(tab)
  for i, search in searches {
    drawn = numbers_in(tab.attribute(css(".curve.{search.method.name}"), "d") else "")
    end = drawn.last_items(2)
    expect drawn[0].is_near(place_between(starts[i], left, right), 0.01)
    expect end[0].is_near(place_between(search.given, left, right), 0.01)
    expect axis.score_at(end[1]).is_near(search.score(search.given), 0.005)
  }
}

// In percent, on a logarithmic axis.
fn place_between(budget: Int, left: Int, right: Int) -> F64 {
  if left == right { return 50.0 }
  100.0 * (F64(budget) / F64(left)).ln() / (F64(right) / F64(left)).ln()
}

// The plot, the axes and the table follow the brush, and the maps don't.
fn check_tries(tab: BrowserTab, case: Case) {
  (all, kept) = (case.all, case.kept)
  expect tab.texts(css(".kept")) == ["{kept.size} of {all.size} tries."]
  expect tab.count(css(".dot:not(.outside)")) == kept.size
  expect tab.count(css(".thread:not(.outside)")) == kept.size
  if kept.any(it => not it.validations.is_empty()) {
    best = best_of(kept)
    expect tab.texts(css(".inspector b"))
      == ["{best.recipe.method.label} #{(all.find(best) else -1) + 1}"]
    expect shows(tab.texts(css(".ledger tbody td"))[2], [best.score()])
    is_alone = unbeaten(kept).size == 1
    expect tab.texts(css(".inspector p"))[0].ends_with(", the best here") == is_alone
    expect tab.texts(css(".starred"))[0].starts_with("The best try,") == is_alone
  }

  for method in case.methods {
    if method == case.left_out { continue }
    var counts = List.filled(case.region_count, 0)
    for at, one in all {
      if one.recipe.method == method { counts[case.regions[at]] += 1 }
    }

    expect tab.texts(css(".map.{method.name} .region b")) == counts.map(it => "{it}")
  }
}

// Checks the whole page, and returns its headline.
pub fn check_page(tab: BrowserTab, case: Case) -> Text {
  searches = searches_of(case)
  check_cards(tab, case)
  check_tries(tab, case)
  check_curves(tab, searches)
  headline = check_verdict(tab, case, searches)
  expect tab.texts(css(".verdict h2")) == [headline]
  headline
}
