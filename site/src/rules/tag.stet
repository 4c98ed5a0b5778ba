// Who gets the "Fair winner" tag, and the proof that the headline agrees with it.
import ./contest { Contest }
import ./curves { stays_within_tries }
import ./lead { equal_budget }
import ./runs { Method }
import ./terms { wins_fairly }
import ./verdict { Verdict, close_margin, enough_tries, entrant, judge }

// The method that's clearly ahead of every other at the equal budget, if one is, and if that budget
// would pay for any one of its tries.
pub fn fair_winner(contest: Contest) -> Method? {
  claim if result is some(method) { wins_fairly(method, contest) }
  claim every method: Method {
    if wins_fairly(method, contest) { result == method }
  }

  curves = contest.curves
  if curves.size < 2 or curves.any(curve => curve.tries() < enough_tries) { return none }
  budget = try equal_budget(curves)
  entrants = curves.map(curve => entrant(curve, budget))
  best = try entrants.max_by(it => it.expected)
  is_clear =
    entrants.all(it => it.method == best.method or it.expected + close_margin <= best.expected)
  if is_clear and contest.can_afford(best.method, budget) { best.method } else { none }
}

// The headline is worded from `judge`, and the "Fair winner" tag is placed by `fair_winner`.
pub proof fn headline_and_tag_agree(contest: Contest, verdict: Verdict, tag: Method?) {
  require judge(contest) == verdict and fair_winner(contest) == tag

  claim match verdict {
    :compared(it) if it.finding == :upheld => tag == it.leader.method
    // There's no tag if any other method is close behind the rival.
    :compared(it) if it.finding == :overturned => tag is none or tag == it.rival.method
    else => tag is none
  }

  curves = contest.curves
  prove if tag is some(method) { wins_fairly(method, contest) }
  match verdict {
    :compared(it) => {
      prove every a in curves {
        every b in curves { a.method != b.method or a == b }
      }

      prove curves.size >= 2
      prove if it.finding == :upheld { wins_fairly(it.leader.method, contest) }
      prove if tag is some(method) {
        (it.finding == :upheld and method == it.leader.method)
          or (it.finding == :overturned and method == it.rival.method)
      }
    }
    :nothing_tried | :nothing_finished => failures_never_win(contest)
    :unopposed(method) => {
      prove every curve in curves { curve.method == method }
      prove curves.size < 2
    }
    :no_equal_budget(_) => {}
  }
}

proof fn failures_never_win(contest: Contest) {
  require every config in contest.configs { config.validation() is none }

  claim every method: Method { not wins_fairly(method, contest) }

  if equal_budget(contest.curves) returns some(budget) {
    prove every curve in contest.curves { curve.height(budget) == contest.guess } by {
      stays_within_tries(curve, contest.configs, contest.measure, contest.guess, budget)
    }
  }
}
