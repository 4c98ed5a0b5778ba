// What the explanation adds to a verdict: who's too close for there to be a tag, and who held the
// budget down.
import ./contest { Contest }
import ./curves { Curve, curve_of }
import ./runs { Method }
import ./tag { fair_winner, headline_and_tag_agree }
import ./terms { fifth_of_a_point, given_to, is_read_from, wins_fairly }
import ./verdict { Comparison, Entrant, close_margin, entrant, judge }

// The other methods that keep the tag from a rival that has beaten the table's leader.
pub fn close_behind(comparison: Comparison, curves: [Curve]) -> List<Entrant> {
  require curves.all(curve => curve.at(comparison.budget) is not none)

  spec rival = comparison.rival
  spec budget = comparison.budget
  claim every curve in curves {
    if curve.method != rival.method and rival.expected - curve.height(budget) < fifth_of_a_point {
      any it in result {
        it.method == curve.method and it.expected == curve.height(budget)
      }
    }
  }

  claim every it in result {
    it.method != rival.method
      and rival.expected - it.expected < fifth_of_a_point
      and is_read_from(it, curves, budget)
  }

  curves.map(curve => entrant(curve, comparison.budget)).filter(it => {
    it.method != comparison.rival.method and it.expected + close_margin > comparison.rival.expected
  })
}

// A reader who's told that the leader is beaten sees either the tag or why there's none.
pub proof fn missing_tag_is_explained(contest: Contest, comparison: Comparison) {
  require judge(contest) == :compared(comparison) and comparison.finding == :overturned

  claim (fair_winner(contest) is none) == (close_behind(comparison, contest.curves).size > 0)

  (curves, rival, budget) = (contest.curves, comparison.rival, comparison.budget)
  prove every a in curves {
    every b in curves { a.method != b.method or a == b }
  }

  prove curves.size >= 2
  headline_and_tag_agree(contest, judge(contest), fair_winner(contest))
  if close_behind(comparison, curves).is_empty() {
    prove every other in curves {
      other.method == rival.method or other.height(budget) + fifth_of_a_point <= rival.expected
    }

    prove wins_fairly(rival.method, contest)
  }
}

// `setters` had just the equal budget, and `budget` is the largest that both of the two had.
pub data Rematch { setters: List<Method>, budget: Int, leader: Entrant, rival: Entrant }

// How the two compare on their own, if it's other methods that hold their budget down.
pub fn rematch(comparison: Comparison, curves: [Curve]) -> Rematch? {
  require curves.all(curve => curve.at(comparison.budget) is not none)

  spec one = curve_of(comparison.leader.method, curves)
  spec other = curve_of(comparison.rival.method, curves)
  claim (result is not none) == (one.spent > comparison.budget and other.spent > comparison.budget)
  claim if result is some(it) {
    (it.leader.method, it.rival.method) == (comparison.leader.method, comparison.rival.method)
      and one.at(it.budget) == it.leader.expected
      and other.at(it.budget) == it.rival.expected
      and not (one.reaches(it.budget + 1) and other.reaches(it.budget + 1))
  }

  claim if result is some(it) {
    every method: Method {
      it.setters.has(method)
        == any curve in curves { curve.method == method and curve.spent == comparison.budget }
    }
  }

  leader = curve_of(comparison.leader.method, curves)
  rival = curve_of(comparison.rival.method, curves)
  budget = min(leader.spent, rival.spent)
  if budget == comparison.budget { return none }
  Rematch {
    setters: curves.filter(curve => curve.spent == comparison.budget).map(curve => curve.method),
    budget,
    leader: entrant(leader, budget),
    rival: entrant(rival, budget),
  }
}

// Two methods are never held to less than both had without someone being named for it, and those
// that are named are just the ones whose own tries come to the equal budget.
pub proof fn setters_are_named(contest: Contest, comparison: Comparison, method: Method) {
  require judge(contest) == :compared(comparison)

  spec (leader, rival, budget) = (comparison.leader, comparison.rival, comparison.budget)
  claim if rematch(comparison, contest.curves) returns found {
    (found is not none)
      == (given_to(leader.method, contest) > budget and given_to(rival.method, contest) > budget)
  }

  claim if rematch(comparison, contest.curves) returns some(it) {
    it.setters.size > 0 and it.setters.has(method) == (given_to(method, contest) == budget)
  }

  prove every curve in contest.curves { curve.spent == given_to(curve.method, contest) }
  prove any curve in contest.curves { curve.spent == budget }
}
