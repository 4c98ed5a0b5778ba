// The lab's table, and whether its leader is still ahead when every method has the same budget.
import ./configs { Config, total_cost, winner }
import ./contest { Contest }
import ./curves { Curve, stays_within_tries, worth }
import ./lead { equal_budget }
import ./runs { Method }

// One method's line in the lab's table. `failed` counts the tries in which no run finished.
pub data Standing { key method: Method, tries: Int, failed: Int, cost: Int, best: Config? }

pub fn standing(method: Method, configs: [Config]) -> Standing {
  spec tried = configs.filter(config => config.recipe.method == method)
  claim result.method == method and result.tries == tried.size
  claim result.failed == tried.count(config => config.runs.all(run => run.has_failed()))
  claim result.cost == tried.sum(config => config.runs.sum(run => Int(run.milliseconds)))
  claim (result.best is none) == (result.failed == result.tries)
  claim if winner(tried) is some(at) { result.best == tried[at] }

  // A card never shows another method's try, or passes over a better one of its own.
  claim if result.best is some(best) {
    best.recipe.method == method
      and every config in tried { (config.validation() else 0) <= (best.validation() else -1) }
  }

  own = configs.filter(config => config.recipe.method == method)
  Standing {
    method,
    tries: own.size,
    failed: own.count(config => config.validation() is none),
    cost: total_cost(own),
    best: winner(own).map(at => own[at]),
  }
}

// A gap of a fifth of a point is about what another seed would change.
pub const close_margin = 2000

// With fewer tries than this, a method's best score is mostly luck.
pub const enough_tries = 5

// The first that applies is given. The budget is too small if the method that's ahead has a try
// that cost more.
pub type Finding = too_few_tries | too_close | budget_too_small | upheld | overturned

// A method, and the best score that it can expect from the equal budget.
pub data Entrant { method: Method, expected: Int }

pub data Comparison {
  budget: Int,
  // The method that tops the table.
  leader: Entrant,
  // The best of the others at the equal budget.
  rival: Entrant,
  finding: Finding,
}

// The one of the two that can expect more, whether or not that makes it the winner.
pub fn ahead(leader: Entrant, rival: Entrant) -> Method {
  if rival.expected > leader.expected { rival.method } else { leader.method }
}

pub type Verdict =
  | nothing_tried
  | nothing_finished
  | unopposed(Method)
  | no_equal_budget(Method)
  | compared(Comparison)

pub fn judge(contest: Contest) -> Verdict {
  // Every method that was tried takes part.
  claim if result is :compared(it) {
    every config in contest.configs {
      any curve in contest.curves {
        curve.method == config.recipe.method and curve.reaches(it.budget)
      }
    }
  }

  // Both scores are read at one budget, which every method really had.
  claim if result is :compared(it) {
    contest.curves.all(curve => curve.at(it.budget) is not none)
      and is_read_from(it.leader, contest.curves, it.budget)
      and is_read_from(it.rival, contest.curves, it.budget)
  }

  // The table's leader is never upheld while another method does as well on the same budget.
  claim if result is :compared(it) and it.finding == :upheld {
    every curve in contest.curves {
      curve.method == it.leader.method or (curve.at(it.budget) else 0) < it.leader.expected
    }
  }

  claim if result is :compared(it) and it.finding == :overturned {
    it.rival.method != it.leader.method and it.rival.expected > it.leader.expected
  }

  // The budget is the largest that every method had.
  claim if result is :compared(it) { equal_budget(contest.curves) == it.budget }

  // The rival is the best of the others.
  claim if result is :compared(it) {
    it.rival.method != it.leader.method and every curve in contest.curves {
      curve.method == it.leader.method or curve.height(it.budget) <= it.rival.expected
    }
  }

  claim if result is :compared(it) {
    gap = it.leader.expected - it.rival.expected
    (is_leader_clear, is_rival_clear) = (gap >= fifth_of_a_point, gap <= -fifth_of_a_point)
    (it.finding != :too_few_tries) == all_had_five_tries(contest.curves) and match it.finding {
      :too_few_tries => true
      :too_close => not is_leader_clear and not is_rival_clear
      :budget_too_small => (is_leader_clear and overspends(it.leader.method, contest, it.budget))
        or (is_rival_clear and overspends(it.rival.method, contest, it.budget))
      :upheld => is_leader_clear and not overspends(it.leader.method, contest, it.budget)
      :overturned => is_rival_clear and not overspends(it.rival.method, contest, it.budget)
    }
  }

  // The leader is the method of the try that won on validation, and a comparison is withheld only
  // for the reason that's given.
  claim match result {
    :nothing_tried => contest.configs.is_empty()
    :nothing_finished => contest.configs.size > 0 and winner(contest.configs) is none
    :unopposed(method) => tops_table(method, contest.configs)
      and every config in contest.configs { config.recipe.method == method }
    :no_equal_budget(method) =>
      tops_table(method, contest.configs) and equal_budget(contest.curves) is none
    :compared(it) => tops_table(it.leader.method, contest.configs)
  }

  (configs, curves) = (contest.configs, contest.curves)
  if configs.is_empty() { return :nothing_tried }
  top = configs[winner(configs) else return :nothing_finished].recipe.method
  budget = equal_budget(curves) else return :no_equal_budget(top)
  entrants = curves.map(curve => entrant(curve, budget))

  // So the next line can't panic.
  prove any it in entrants { it.method == top }
  leader = entrants.first_where(it => it.method == top) else panic("the winner was tried")
  others = entrants.filter(it => it.method != top)
  rival = others.max_by(it => it.expected) else return :unopposed(top)
  has_enough = curves.all(curve => curve.tries() >= enough_tries)
  is_affordable = contest.can_afford(ahead(leader, rival), budget)
  :compared(Comparison {
    budget,
    leader,
    rival,
    finding: finding(has_enough, is_affordable, leader.expected - rival.expected),
  })
}

// The claims have their own copies of the two limits, so that a slip in the code's is caught.
const fifth_of_a_point = 1_000_000 / 100 / 5

spec fn all_had_five_tries(curves: [Curve]) -> Bool {
  every curve in curves { curve.points.size >= 5 }
}

spec fn overspends(method: Method, contest: Contest, budget: Int) -> Bool {
  contest.measure == :time
    and any config in contest.configs { config.recipe.method == method and config.cost() > budget }
}

spec fn tops_table(method: Method, configs: [Config]) -> Bool {
  winner(configs) is some(best) and configs[best].recipe.method == method
}

spec fn is_read_from(entrant: Entrant, curves: [Curve], budget: Int) -> Bool {
  any curve in curves {
    curve.method == entrant.method and curve.at(budget) == entrant.expected
  }
}

fn entrant(curve: Curve, budget: Int) -> Entrant {
  Entrant { method: curve.method, expected: curve.at(budget) else panic("the budget is shared") }
}

fn finding(has_enough_tries: Bool, is_affordable: Bool, margin: Int) -> Finding {
  if not has_enough_tries { return :too_few_tries }
  if margin.abs() < close_margin { return :too_close }
  if not is_affordable { return :budget_too_small }
  if margin > 0 { :upheld } else { :overturned }
}

// The method that's clearly ahead of every other at the equal budget, if one is, and if that budget
// would pay for any one of its tries.
pub fn fair_winner(contest: Contest) -> Method? {
  claim if result is some(method) { wins_fairly(method, contest) }
  claim every method: Method {
    if wins_fairly(method, contest) { result == method }
  }

  curves = contest.curves
  if curves.size < 2 or curves.any(curve => curve.tries() < enough_tries) { return none }
  budget = try equal_budget(curves)
  entrants = curves.map(curve => entrant(curve, budget))
  best = try entrants.max_by(it => it.expected)
  is_clear =
    entrants.all(it => it.method == best.method or it.expected + close_margin <= best.expected)
  if is_clear and contest.can_afford(best.method, budget) { best.method } else { none }
}

spec fn wins_fairly(method: Method, contest: Contest) -> Bool {
  curves = contest.curves
  budget = equal_budget(curves) else return false
  if overspends(method, contest, budget) { return false }
  curves.size >= 2 and all_had_five_tries(curves) and any own in curves {
    own.method == method and every other in curves {
      other.method == method or other.height(budget) + fifth_of_a_point <= own.height(budget)
    }
  }
}

// The other methods that keep the tag from a rival that has beaten the table's leader.
pub fn close_behind(comparison: Comparison, curves: [Curve]) -> List<Entrant> {
  require curves.all(curve => curve.at(comparison.budget) is not none)

  spec rival = comparison.rival
  spec budget = comparison.budget
  claim every curve in curves {
    if curve.method != rival.method and rival.expected - curve.height(budget) < fifth_of_a_point {
      any it in result {
        it.method == curve.method and it.expected == curve.height(budget)
      }
    }
  }

  claim every it in result {
    it.method != rival.method
      and rival.expected - it.expected < fifth_of_a_point
      and is_read_from(it, curves, budget)
  }

  curves.map(curve => entrant(curve, comparison.budget)).filter(it => {
    it.method != comparison.rival.method and it.expected + close_margin > comparison.rival.expected
  })
}

// `setters` had just the equal budget, and `budget` is the largest that both of the two had.
pub data Rematch { setters: List<Method>, budget: Int, leader: Entrant, rival: Entrant }

// How the two compare on their own, if it's other methods that hold their budget down.
pub fn rematch(comparison: Comparison, curves: [Curve]) -> Rematch? {
  require curves.all(curve => curve.at(comparison.budget) is not none)

  spec one = curve_of(comparison.leader.method, curves)
  spec other = curve_of(comparison.rival.method, curves)
  claim (result is not none) == (one.spent > comparison.budget and other.spent > comparison.budget)
  claim if result is some(it) {
    (it.leader.method, it.rival.method) == (comparison.leader.method, comparison.rival.method)
      and one.at(it.budget) == it.leader.expected
      and other.at(it.budget) == it.rival.expected
      and not (one.reaches(it.budget + 1) and other.reaches(it.budget + 1))
  }

  claim if result is some(it) {
    every method: Method {
      it.setters.has(method)
        == any curve in curves { curve.method == method and curve.spent == comparison.budget }
    }
  }

  leader = curve_of(comparison.leader.method, curves)
  rival = curve_of(comparison.rival.method, curves)
  budget = min(leader.spent, rival.spent)
  if budget == comparison.budget { return none }
  Rematch {
    setters: curves.filter(curve => curve.spent == comparison.budget).map(curve => curve.method),
    budget,
    leader: entrant(leader, budget),
    rival: entrant(rival, budget),
  }
}

pub fn curve_of(method: Method, curves: [Curve]) -> read Curve {
  claim result.method == method and curves.has(result)

  curves.first_where(curve => curve.method == method) else panic("an entrant has a curve")
}

// Two methods are never held to less than both had without someone being named for it, and those
// that are named are just the ones whose own tries come to the equal budget.
pub proof fn setters_are_named(contest: Contest, comparison: Comparison, method: Method) {
  require judge(contest) == :compared(comparison)

  spec (leader, rival, budget) = (comparison.leader, comparison.rival, comparison.budget)
  claim if rematch(comparison, contest.curves) returns found {
    (found is not none)
      == (given_to(leader.method, contest) > budget and given_to(rival.method, contest) > budget)
  }

  claim if rematch(comparison, contest.curves) returns some(it) {
    it.setters.size > 0 and it.setters.has(method) == (given_to(method, contest) == budget)
  }

  prove every curve in contest.curves { curve.spent == given_to(curve.method, contest) }
  prove any curve in contest.curves { curve.spent == budget }
}

spec fn given_to(method: Method, contest: Contest) -> Int {
  own = contest.configs.filter(config => config.recipe.method == method)
  if contest.measure == :tries { own.size } else { total_cost(own) }
}

// A reader who's told that the leader is beaten sees either the tag or why there's none.
pub proof fn missing_tag_is_explained(contest: Contest, comparison: Comparison) {
  require judge(contest) == :compared(comparison) and comparison.finding == :overturned

  claim (fair_winner(contest) is none) == (close_behind(comparison, contest.curves).size > 0)

  (curves, rival, budget) = (contest.curves, comparison.rival, comparison.budget)
  prove every a in curves {
    every b in curves { a.method != b.method or a == b }
  }

  prove curves.size >= 2
  headline_and_tag_agree(contest, judge(contest), fair_winner(contest))
  if close_behind(comparison, curves).is_empty() {
    prove every other in curves {
      other.method == rival.method or other.height(budget) + fifth_of_a_point <= rival.expected
    }

    prove wins_fairly(rival.method, contest)
  }
}

// The headline is worded from `judge`, and the "Fair winner" tag is placed by `fair_winner`.
pub proof fn headline_and_tag_agree(contest: Contest, verdict: Verdict, tag: Method?) {
  require judge(contest) == verdict and fair_winner(contest) == tag

  claim match verdict {
    :compared(it) if it.finding == :upheld => tag == it.leader.method
    // There's no tag if the third method is close behind the rival.
    :compared(it) if it.finding == :overturned => tag is none or tag == it.rival.method
    else => tag is none
  }

  curves = contest.curves
  prove if tag is some(method) { wins_fairly(method, contest) }
  match verdict {
    :compared(it) => {
      prove every a in curves {
        every b in curves { a.method != b.method or a == b }
      }

      prove curves.size >= 2
      prove if it.finding == :upheld { wins_fairly(it.leader.method, contest) }
      prove if tag is some(method) {
        (it.finding == :upheld and method == it.leader.method)
          or (it.finding == :overturned and method == it.rival.method)
      }
    }
    :nothing_tried | :nothing_finished => failures_never_win(contest)
    :unopposed(method) => {
      prove every curve in curves { curve.method == method }
      prove curves.size < 2
    }
    :no_equal_budget(_) => {}
  }
}

proof fn failures_never_win(contest: Contest) {
  require every config in contest.configs { config.validation() is none }

  claim every method: Method { not wins_fairly(method, contest) }

  if equal_budget(contest.curves) returns some(budget) {
    prove every curve in contest.curves { curve.height(budget) == contest.guess } by {
      stays_within_tries(curve, contest.configs, contest.measure, contest.guess, budget)
    }
  }
}

// The harm that the page is there to prevent, said of the tries themselves and not of their curves.
pub proof fn nobody_is_shortchanged(contest: Contest, method: Method) {
  spec own = contest.configs.filter(config => config.recipe.method == method)
  spec given = if contest.measure == :tries { own.size } else { total_cost(own) }

  // No method is judged on more than it was given.
  claim if judge(contest) is :compared(it) and own.size > 0 { it.budget <= given }

  // Nobody is named the winner over a method that was barely tried.
  claim if 1 <= own.size < 5 { fair_winner(contest) is none }

  // Nobody wins on a score that none of its tries got.
  claim if judge(contest) is :compared(it) {
    every entrant in [it.leader, it.rival] {
      entrant.method != method
        or any config in own { entrant.expected <= worth(config, contest.guess) }
    }
  }

  // A method that was tried has a curve.
  prove if own.size > 0 {
    any config in contest.configs { config.recipe.method == method }
  }

  prove if own.size > 0 {
    any curve in contest.curves { curve.method == method }
  }

  if judge(contest) is :compared(it)
      and contest.curves.first_where(curve => curve.method == method) is some(curve) {
    // The method's own curve ends at what it was given, and reaches the budget.
    prove curve.spent == given and curve.reaches(it.budget)
    stays_within_tries(curve, contest.configs, contest.measure, contest.guess, it.budget)
  }
}

// A method never wins on less time than one of its own tries took, whether that finished or not.
pub proof fn no_winner_overspends(contest: Contest, config: Config) {
  require contest.measure == :time and contest.configs.has(config)

  spec method = config.recipe.method
  spec taken = config.runs.sum(run => Int(run.milliseconds))
  claim if fair_winner(contest) == method {
    equal_budget(contest.curves) is some(budget) and taken <= budget
  }

  claim if judge(contest) is :compared(it) and taken > it.budget {
    not (it.finding == :upheld and it.leader.method == method)
      and not (it.finding == :overturned and it.rival.method == method)
  }
}
