// Compares all that a page says with answers that are worked out by hand from its tries.
import test_tabs { BrowserTab, css }
import ../rules/runs { Method }
import ./by_hand { Try, best_of, mean, numbers_in, shows }
import ./explanation { check_explanation }
import ./readings { is_about, score_axis }
import ./searches { Case, Duel, Search, duel_of, leaders, searches_of, tries_of }

fn tagged(tab: BrowserTab, case: Case, tag: Str) -> List<Method> {
  case.methods.filter(method => tab.texts(css(".method.{method.name} .tag")).has(tag))
}

fn check_cards(tab: BrowserTab, case: Case) {
  for i, method in case.methods {
    own = tries_of(method, case.kept)
    failed = own.count(it => it.validations.is_empty())
    spent = tab.texts(css(".method .spent"))[i].split_text(" · ").list()
    expect shows("{spent[0]} {spent[1]}", [F64(own.size), F64(failed)])
    expect is_about(spent[2], own.sum(it => it.milliseconds))
    scores: List<F64> = if failed == own.size {
      []
    } else if best_of(own).tests.size < best_of(own).validations.size {
      [best_of(own).score()]
    } else {
      [best_of(own).score(), mean(best_of(own).tests)]
    }

    expect shows(tab.texts(css(".method .best"))[i], scores)
  }
}

fn check_race(tab: BrowserTab, case: Case, searches: [Search], equal: Int) {
  expect tab.attribute("Budget", "aria-valuenow")?.to_float()
    == F64(equal) / if case.measure == :time { 1000.0 } else { 1.0 }
  expect shows(tab.texts(css(".readout strong")).join(" "), searches.map(it => it.score(equal)))
  var drawn = tab.texts(css(".lead-strip .ahead"))
  drawn.dedup()
  expect drawn == leaders(searches, equal)
  expect tab.count(css(".handover")) == max(0, drawn.size - 1)
}

// Every try that no other beats.
fn unbeaten(kept: [Try]) -> List<Try> {
  kept.filter(it => it.score() > best_of(kept).score() - 1e-9)
}

fn with_top_score(case: Case) -> List<Method> {
  best = unbeaten(case.kept).filter(it => not it.validations.is_empty())
  case.methods.filter(method => tries_of(method, best).size > 0)
}

// This is none unless some try finished, and two methods or more have a budget in common.
fn duel_in(case: Case, searches: [Search]) -> Duel? {
  if searches.size < 2 or with_top_score(case).is_empty() { return none }
  equal = try searches.map(it => it.given).min()
  if not searches.all(it => it.can_buy_a_try(equal)) { return none }
  duel_of(searches, best_of(case.kept).recipe.method, equal)
}

fn headline_of(case: Case, searches: [Search], duel: Duel?) -> Text {
  if case.kept.is_empty() { return "Nothing was tried here." }
  if with_top_score(case).is_empty() { return "Every try here failed." }
  top = best_of(case.kept).recipe.method.label
  if searches.size == 1 { return "{top} has no rival here." }
  opening = if with_top_score(case).size > 1 { "ties for the top score" } else { "tops the table" }
  "{top} {opening}, {duel.map(it => ending_of(it, case)) else "but no budget was given to all"}."
}

fn ending_of(duel: Duel, case: Case) -> Text {
  what = if case.measure == :tries { "equal tries" } else { "equal GPU time" }
  match duel.ending() {
    :too_few => "but there are too few tries to judge"
    :too_close => "but at {what} it's too close to call"
    :too_dear => "but the budget is too small to judge"
    :leader_wins => "and still wins at {what}"
    :rival_wins => "but {duel.rival.method.label} beats it at {what}"
  }
}

fn check_tags(tab: BrowserTab, case: Case, duel: Duel?) {
  (top, fair) = (with_top_score(case), case.methods.filter(it => duel?.fair_winner() == it))
  expect tagged(tab, case, "Top score") == top and tagged(tab, case, "Fair winner") == fair
  expect tab.count(css(".tag")) == top.size + fair.size
}

// Each curve runs from what one try costs to all that its method was given, and ends at its best.
fn check_curves(tab: BrowserTab, searches: [Search]) {
  expect tab.count(css(".curve")) == searches.size
  if searches.is_empty() { return }
  starts = searches.map(it => it.first_budget())
  (left, right) = (starts.min() else 0, searches.map(it => it.given).max() else 0)
  axis = score_axis(tab)
  for i, search in searches {
    drawn = numbers_in(tab.attribute(css(".curve.{search.method.name}"), "d") else "")
    end = drawn.last_items(2)
    expect drawn[0].is_near(place_between(starts[i], left, right), 0.01)
    expect end[0].is_near(place_between(search.given, left, right), 0.01)
    expect axis.score_at(end[1]).is_near(search.score(search.given), 0.005)
  }
}

// In percent, on a logarithmic axis.
fn place_between(budget: Int, left: Int, right: Int) -> F64 {
  if left == right { return 50.0 }
  100.0 * (F64(budget) / F64(left)).ln() / (F64(right) / F64(left)).ln()
}

// The plot, the axes and the table follow the brush, and the maps don't.
fn check_tries(tab: BrowserTab, case: Case) {
  (all, kept) = (case.all, case.kept)
  expect tab.texts(css(".kept")) == ["{kept.size} of {all.size} tries."]
  expect tab.count(css(".dot:not(.outside)")) == kept.size
  expect tab.count(css(".thread:not(.outside)")) == kept.size
  if kept.any(it => not it.validations.is_empty()) {
    best = best_of(kept)
    expect tab.texts(css(".inspector b"))
      == ["{best.recipe.method.label} #{(all.find(best) else -1) + 1}"]
    expect shows(tab.texts(css(".ledger tbody td"))[2], [best.score()])
    is_alone = unbeaten(kept).size == 1
    expect tab.texts(css(".inspector p"))[0].ends_with(", the best here") == is_alone
    expect tab.texts(css(".starred"))[0].starts_with("The best try,") == is_alone
  }

  for method in case.methods {
    if method == case.left_out { continue }
    var counts = List.filled(case.region_count, 0)
    for at, one in all {
      if one.recipe.method == method { counts[case.regions[at]] += 1 }
    }

    expect tab.texts(css(".map.{method.name} .region b")) == counts.map(it => "{it}")
  }
}

// Checks the whole page, and returns its headline.
pub fn check_page(tab: BrowserTab, case: Case) -> Text {
  searches = searches_of(case)
  check_cards(tab, case)
  check_tries(tab, case)
  check_curves(tab, searches)
  duel = duel_in(case, searches)
  check_tags(tab, case, duel)
  if duel is some(it) {
    check_race(tab, case, searches, it.equal)
    check_explanation(tab, case, searches, it)
  } else {
    expect tab.count(css(".lead-strip .ahead")) == 0
  }

  headline = headline_of(case, searches, duel)
  expect tab.texts(css(".verdict h2")) == [headline]
  headline
}
