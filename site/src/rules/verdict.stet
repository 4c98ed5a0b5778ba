// The lab's table, and whether its leader is still ahead when every method has the same budget.
import ./configs { Config, total_cost, winner }
import ./contest { Contest }
import ./curves { Curve }
import ./lead { equal_budget }
import ./runs { Method }

// One method's line in the lab's table. `failed` counts the tries in which no run finished.
pub data Standing { key method: Method, tries: Int, failed: Int, cost: Int, best: Config? }

pub fn standing(method: Method, configs: [Config]) -> Standing {
  spec tried = configs.filter(config => config.recipe.method == method)
  claim result.method == method and result.tries == tried.size
  claim result.failed == tried.count(config => config.runs.all(run => run.has_failed()))
  claim result.cost == tried.sum(config => config.runs.sum(run => Int(run.seconds)))
  claim (result.best is none) == (result.failed == result.tries)
  claim if winner(tried) is some(at) { result.best == tried[at] }

  // A card never shows another method's try, or passes over a better one of its own.
  claim if result.best is some(best) {
    best.recipe.method == method
      and every config in tried { (config.validation() else 0) <= (best.validation() else -1) }
  }

  own = configs.filter(config => config.recipe.method == method)
  Standing {
    method,
    tries: own.size,
    failed: own.count(config => config.validation() is none),
    cost: total_cost(own),
    best: winner(own).map(at => own[at]),
  }
}

// A gap of a fifth of a point is about what another seed would change.
pub const close_margin = 2000

// With fewer tries than this, a method's best score is mostly luck.
pub const enough_tries = 5

pub type Finding = too_few_tries | too_close | upheld | overturned

// A method, and the best score that it can expect from the equal budget.
pub data Entrant { method: Method, expected: Int }

pub data Comparison {
  budget: Int,
  // The method that tops the table.
  leader: Entrant,
  // The best of the others at the equal budget.
  rival: Entrant,
  finding: Finding,
}

pub type Verdict =
  | nothing_tried
  | nothing_finished
  | unopposed(Method)
  | no_equal_budget(Method)
  | compared(Comparison)

pub fn judge(contest: Contest) -> Verdict {
  // Both scores are read at one budget, which every method really had.
  claim if result is :compared(it) {
    contest.curves.all(curve => curve.at(it.budget) is not none)
      and is_read_from(it.leader, contest.curves, it.budget)
      and is_read_from(it.rival, contest.curves, it.budget)
  }

  // The table's leader is never upheld while another method does as well on the same budget.
  claim if result is :compared(it) and it.finding == :upheld {
    every curve in contest.curves {
      curve.method == it.leader.method or (curve.at(it.budget) else 0) < it.leader.expected
    }
  }

  claim if result is :compared(it) and it.finding == :overturned {
    it.rival.method != it.leader.method and it.rival.expected > it.leader.expected
  }

  // The leader is the method of the try that won on validation.
  claim if result is :compared(it) {
    winner(contest.configs) is some(best)
      and contest.configs[best].recipe.method == it.leader.method
  }

  (configs, curves) = (contest.configs, contest.curves)
  if configs.is_empty() { return :nothing_tried }
  top = configs[winner(configs) else return :nothing_finished].recipe.method
  budget = equal_budget(curves) else return :no_equal_budget(top)
  entrants = curves.map(curve => entrant(curve, budget))
  leader = entrants.first_where(it => it.method == top) else panic("the winner was tried")
  others = entrants.filter(it => it.method != top)
  rival = others.max_by(it => it.expected) else return :unopposed(top)
  has_enough = curves.all(curve => curve.tries() >= enough_tries)
  :compared(Comparison {
    budget,
    leader,
    rival,
    finding: finding(has_enough, leader.expected - rival.expected),
  })
}

spec fn is_read_from(entrant: Entrant, curves: [Curve], budget: Int) -> Bool {
  any curve in curves {
    curve.method == entrant.method and curve.at(budget) == entrant.expected
  }
}

fn entrant(curve: Curve, budget: Int) -> Entrant {
  Entrant { method: curve.method, expected: curve.at(budget) else panic("the budget is shared") }
}

fn finding(has_enough_tries: Bool, margin: Int) -> Finding {
  if not has_enough_tries { return :too_few_tries }
  if margin.abs() < close_margin { return :too_close }
  if margin > 0 { :upheld } else { :overturned }
}

// The least of these budgets with which a method can expect to reach a score.
pub fn budget_to_reach(curve: Curve, score: Int, budgets: [Int]) -> Int? {
  try budgets.first_where(budget => curve.at(budget) is some(reached) and reached >= score)
}

// The method that's clearly ahead of every other at the equal budget, if one is.
pub fn fair_winner(contest: Contest) -> Method? {
  claim if result is some(method) {
    equal_budget(contest.curves) is some(budget) and any own in contest.curves {
      own.method == method and every other in contest.curves {
        other.method == method
          or (other.at(budget) else 0) + close_margin <= (own.at(budget) else 0)
      }
    }
  }

  curves = contest.curves
  if curves.size < 2 or curves.any(curve => curve.tries() < enough_tries) { return none }
  budget = try equal_budget(curves)
  entrants = curves.map(curve => entrant(curve, budget))
  best = try entrants.max_by(it => it.expected)
  is_clear =
    entrants.all(it => it.method == best.method or it.expected + close_margin <= best.expected)
  if is_clear { best.method } else { none }
}
