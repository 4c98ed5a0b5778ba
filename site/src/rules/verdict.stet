// Whether the leader of a lab's table is still ahead when every method has the same budget.
import ./configs { winner }
import ./contest { Contest }
import ./curves { Curve }
import ./lead { equal_budget }
import ./runs { Method }
import ./terms { all_had_five_tries, fifth_of_a_point, is_read_from, overspends, tops_table }

// A gap of a fifth of a point is about what another seed would change.
pub const close_margin = 2000

// With fewer tries than this, a method's best score is mostly luck.
pub const enough_tries = 5

// The first that applies is given. The budget is too small if the method that's ahead has a try
// that cost more.
pub type Finding = too_few_tries | too_close | budget_too_small | upheld | overturned

// A method, and the best score that it can expect from the equal budget.
pub data Entrant { method: Method, expected: Int }

pub fn entrant(curve: Curve, budget: Int) -> Entrant {
  Entrant { method: curve.method, expected: curve.at(budget) else panic("the budget is shared") }
}

pub data Comparison {
  budget: Int,
  // The method that tops the table.
  leader: Entrant,
  // The best of the others at the equal budget.
  rival: Entrant,
  finding: Finding,
}

// The one of the two that can expect more, whether or not that makes it the winner.
pub fn ahead(leader: Entrant, rival: Entrant) -> Method {
  if rival.expected > leader.expected { rival.method } else { leader.method }
}

pub type Verdict =
  | nothing_tried
  | nothing_finished
  | unopposed(Method)
  | no_equal_budget(Method)
  | compared(Comparison)

pub fn judge(contest: Contest) -> Verdict {
  // Every method that was tried takes part.
  claim if result is :compared(it) {
    every config in contest.configs {
      any curve in contest.curves {
        curve.method == config.recipe.method and curve.reaches(it.budget)
      }
    }
  }

  // Both scores are read at one budget, which every method really had.
  claim if result is :compared(it) {
    contest.curves.all(curve => curve.at(it.budget) is not none)
      and is_read_from(it.leader, contest.curves, it.budget)
      and is_read_from(it.rival, contest.curves, it.budget)
  }

  // The budget is the largest that every method had.
  claim if result is :compared(it) { equal_budget(contest.curves) == it.budget }

  // The rival is the best of the others.
  claim if result is :compared(it) {
    it.rival.method != it.leader.method and every curve in contest.curves {
      curve.method == it.leader.method or curve.height(it.budget) <= it.rival.expected
    }
  }

  // Each finding is given just when its reason holds.
  claim if result is :compared(it) {
    gap = it.leader.expected - it.rival.expected
    (is_leader_clear, is_rival_clear) = (gap >= fifth_of_a_point, gap <= -fifth_of_a_point)
    (it.finding != :too_few_tries) == all_had_five_tries(contest.curves) and match it.finding {
      :too_few_tries => true
      :too_close => not is_leader_clear and not is_rival_clear
      :budget_too_small => (is_leader_clear and overspends(it.leader.method, contest, it.budget))
        or (is_rival_clear and overspends(it.rival.method, contest, it.budget))
      :upheld => is_leader_clear and not overspends(it.leader.method, contest, it.budget)
      :overturned => is_rival_clear and not overspends(it.rival.method, contest, it.budget)
    }
  }

  // The leader is the method of the try that won on validation, and a comparison is withheld only
  // for the reason that's given.
  claim match result {
    :nothing_tried => contest.configs.is_empty()
    :nothing_finished => contest.configs.size > 0 and winner(contest.configs) is none
    :unopposed(method) => tops_table(method, contest.configs)
      and every config in contest.configs { config.recipe.method == method }
    :no_equal_budget(method) =>
      tops_table(method, contest.configs) and equal_budget(contest.curves) is none
    :compared(it) => tops_table(it.leader.method, contest.configs)
  }

  (configs, curves) = (contest.configs, contest.curves)
  if configs.is_empty() { return :nothing_tried }
  top = configs[winner(configs) else return :nothing_finished].recipe.method
  budget = equal_budget(curves) else return :no_equal_budget(top)
  entrants = curves.map(curve => entrant(curve, budget))

  // So the next line can't panic.
  prove any it in entrants { it.method == top }
  leader = entrants.first_where(it => it.method == top) else panic("the winner was tried")
  others = entrants.filter(it => it.method != top)
  rival = others.max_by(it => it.expected) else return :unopposed(top)
  has_enough = curves.all(curve => curve.tries() >= enough_tries)
  is_affordable = contest.can_afford(ahead(leader, rival), budget)
  :compared(Comparison {
    budget,
    leader,
    rival,
    finding: finding(has_enough, is_affordable, leader.expected - rival.expected),
  })
}

fn finding(has_enough_tries: Bool, is_affordable: Bool, margin: Int) -> Finding {
  if not has_enough_tries { return :too_few_tries }
  if margin.abs() < close_margin { return :too_close }
  if not is_affordable { return :budget_too_small }
  if margin > 0 { :upheld } else { :overturned }
}
