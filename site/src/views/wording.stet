// Puts a verdict into words.
import ../rules/caveats { Rematch, close_behind, rematch }
import ../rules/configs { Config }
import ../rules/contest { Contest }
import ../rules/curves { Curve, Measure, curve_of }
import ../rules/lead { Stretch, handovers }
import ../rules/luck { chances_of_winning }
import ../rules/runs { Method }
import ../rules/verdict { Comparison, Entrant, Verdict, ahead, close_margin, enough_tries }
import ./units {
  as_shown, budget_text, equal_what, in_seconds, listed, percent, points, share, time_text,
  tries_text,
}

// `top_tries` are all those that have the top score.
pub fn headline(verdict: Verdict, top_tries: [Config], measure: Measure) -> Text {
  match verdict {
    :nothing_tried => "Nothing was tried here."
    :nothing_finished => "Every try here failed."
    :unopposed(method) => "{method.label} has no rival here."
    :no_equal_budget(method) => "{opening(method, top_tries)}, but no budget was given to all."
    :compared(it) => "{opening(it.leader.method, top_tries)}, {ending(it, measure)}."
  }
}

fn opening(leader: Method, top_tries: [Config]) -> Text {
  is_alone = top_tries.all(config => config.recipe.method == leader)
  "{leader.label} {if is_alone { "tops the table" } else { "ties for the top score" }}"
}

fn ending(comparison: Comparison, measure: Measure) -> Text {
  match comparison.finding {
    :too_few_tries => "but there are too few tries to judge"
    :too_close => "but at {equal_what(measure)} it's too close to call"
    :budget_too_small => "but the budget is too small to judge"
    :upheld => "and still wins at {equal_what(measure)}"
    :overturned => "but {comparison.rival.method.label} beats it at {equal_what(measure)}"
  }
}

// The figures behind the headline. `contest` is the one that the verdict was reached on.
pub fn explanation(verdict: Verdict, contest: Contest, ticked: [Method]) -> Text {
  match verdict {
    :nothing_tried => "Widen a brush, or bring back a method that you've left out."
    :nothing_finished => "They still count as tries, and their time was still spent."
    :unopposed(_) => "Widen a brush, or bring back a method, to have something to compare it with."
    :no_equal_budget(_) => "One method's average try costs more than all of another's together."
    :compared(it) => {
      var sentences = [figures(it, contest.curves, contest.measure), moral(it, contest)].list()
      if runners_up(it, contest.curves) is some(sentence) { sentences.push(sentence) }
      if contest.measure == :time { sentences.push(purchases(it, contest.curves)) }
      if upset(it, contest.curves) is some(sentence) { sentences.push(sentence) }
      if held_down(it, contest) is some(sentence) { sentences.push(sentence) }
      untried = ticked.filter(method => contest.curves.all(curve => curve.method != method))
      for method in untried {
        sentences.push("{method.label} wasn't tried here, so it drops out.")
      }

      sentences.join(" ")
    }
  }
}

fn figures(comparison: Comparison, curves: [Curve], measure: Measure) -> Text {
  (leader, rival) = (comparison.leader, comparison.rival)
  leader_had = budget_text(curve_of(leader.method, curves).spent, measure)
  rival_had = budget_text(curve_of(rival.method, curves).spent, measure)
  "{leader.method.label} had {leader_had}, and {rival.method.label} had {rival_had}. "
    + "Give each {budget_text(comparison.budget, measure)}, and {expectation(leader, rival)}."
}

fn expectation(leader: Entrant, rival: Entrant) -> Text {
  "expect {percent(leader.expected)} from {leader.method.label} "
    + "and {percent(rival.expected)} from {rival.method.label}"
}

// Why the two were given less than both of them had.
fn held_down(comparison: Comparison, contest: Contest) -> Text? {
  Rematch { setters, budget, leader, rival } = try rematch(comparison, contest.curves)
  names = listed(setters.map(it => it.label))
  "{names} set the budget of {budget_text(comparison.budget, contest.measure)}. "
    + "At {budget_text(budget, contest.measure)}, the most that both {leader.method.label} and "
    + "{rival.method.label} had, {expectation(leader, rival)}."
}

fn moral(comparison: Comparison, contest: Contest) -> Text {
  (curves, measure) = (contest.curves, contest.measure)
  (leader, rival) = (comparison.leader, comparison.rival)
  match comparison.finding {
    :too_few_tries => {
      thin = curves.filter(it => it.tries() < enough_tries).map(it => "{it.method.label}")
      "But {listed(thin)} had fewer than {enough_tries} tries here, so that's mostly luck."
    }
    :too_close => closeness(leader.expected, rival.expected)
    :budget_too_small => overspending(ahead(leader, rival), comparison.budget, contest)
    :upheld => catching_up(leader.method, rival.expected, curves, measure, "needs just")
    :overturned => catching_up(leader.method, rival.expected, curves, measure, "needs")
  }
}

fn looks_close(one: Int, other: Int) -> Bool {
  (as_shown(one) - as_shown(other)).abs() < close_margin
}

fn closeness(one: Int, other: Int) -> Text {
  if looks_close(one, other) {
    return "Another seed could close a gap of under {points(close_margin)}."
  }

  "The gap is just under {points(close_margin)} before rounding, so another seed could close it."
}

// Why a rival that beats the leader has no tag.
fn runners_up(comparison: Comparison, curves: [Curve]) -> Text? {
  if comparison.finding != :overturned { return none }
  (rival, near) = (comparison.rival, close_behind(comparison, curves))
  if near.is_empty() { return none }
  named = near.map(it => "{it.method.label}, at {percent(it.expected)},").join(" and ")
  verb = if near.size == 1 { "is" } else { "are" }
  said = "{named} {verb} too close to {rival.method.label} to call."
  hidden_by_rounding = near.first_where(it => not looks_close(it.expected, rival.expected))
  "{said} {closeness((hidden_by_rounding else return said).expected, rival.expected)}"
}

// The exact seconds are given because the try and the budget can round to the same time.
fn overspending(method: Method, budget: Int, contest: Contest) -> Text {
  dearest = contest.dearest_try(method) else panic("an entrant was tried")
  (took, given) = (in_seconds(dearest.cost()), in_seconds(budget))
  "But {method.label}'s try #{dearest.number} alone took {time_text(dearest.cost())} "
    + "({took.with_commas()} s against a budget of {given.with_commas()} s)."
}

fn catching_up(method: Method, score: Int, curves: [Curve], measure: Measure, needs: Str) -> Text {
  budget = curve_of(method, curves).budget_to_reach(score)
    else panic("the table's leader ends with the highest score")
  "{method.label} {needs} {budget_text(budget, measure)} to match that."
}

fn purchases(comparison: Comparison, curves: [Curve]) -> Text {
  (leader, rival) = (comparison.leader.method, comparison.rival.method)
  leader_gets = tries_bought(curve_of(leader, curves), comparison.budget)
  rival_gets = tries_bought(curve_of(rival, curves), comparison.budget)
  noun = if leader_gets == "1" { "try" } else { "tries" }
  "The equal budget buys {leader.label} {leader_gets} {noun} and {rival.label} {rival_gets}."
}

// To a tenth, unless it's exactly a whole number.
fn tries_bought(curve: Curve, budget: Int) -> Text {
  scaled = budget * curve.tries()
  if scaled % curve.spent == 0 { return "{scaled / curve.spent}" }
  tenths = (scaled * 10 + curve.spent / 2) / curve.spent
  "{tenths / 10}.{tenths % 10}"
}

// Names the methods that win more replays than the headline's winner, as the readout rounds them.
fn upset(comparison: Comparison, curves: [Curve]) -> Text? {
  if comparison.finding is not :upheld | :overturned { return none }
  winner = ahead(comparison.leader, comparison.rival)
  chances = chances_of_winning(curves, comparison.budget)
  own = chances[curves.find_where(it => it.method == winner) else panic("an entrant has a curve")]
  var luckier = List<Text>()
  for i, chance in chances {
    if chance > own and share(chance) != share(own) {
      luckier.push("{curves[i].method.label} wins {share(chance)}")
    }
  }

  if luckier.is_empty() { return none }
  "The verdict goes by the mean, though {listed(luckier)} of replays to {winner.label}'s {share(own)}."
}

// Who leads from the least budget that every method had to the greatest.
pub fn lead_story(stretches: [Stretch], measure: Measure) -> Text {
  matched = stretches.filter(it => it.lead != :unmatched)
  if matched.is_empty() {
    return "A lead needs rivals, and a budget that all of them had."
  }

  extent = fair_match(matched[0].first, matched[matched.size - 1].last, measure)
  leaders = matched.filter_map(it => if it.lead is :ahead(method) { some(method) } else { none })
  first = leaders.first() else return "{extent}, and it's a tie throughout."
  changes = handovers(matched).map(it => {
    "{it.to.label} takes over at {budget_text(it.budget, measure)}."
  })

  // A tie for first can be between two other methods.
  if changes.is_empty() {
    has_tie = matched.any(it => it.lead == :tied)
    how = if has_tie { "leads wherever there's no tie for first" } else { "is never behind in it" }
    return "{extent}, and {first.label} {how}."
  }

  start = if matched[0].lead == :tied { "after a tie" } else { "at first" }
  "{first.label} leads {start}. {changes.join(" ")} {extent}."
}

fn fair_match(first: Int, last: Int, measure: Measure) -> Text {
  match measure {
    :tries => "The fair match ends at {tries_text(last)}"
    :time => "The fair match runs from {time_text(first)} to {time_text(last)}"
  }
}
