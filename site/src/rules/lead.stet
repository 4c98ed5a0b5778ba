// Which method is ahead at each budget, and where that changes.
import ./curves { Curve, Measure }
import ./runs { Method }

// A budget is `unmatched` if some method wasn't given it, or if there's nobody to compare with.
pub type Lead = ahead(Method) | tied | unmatched

pub fn lead_at(curves: [Curve], budget: Int) -> Lead {
  // Nobody leads at a budget that a rival didn't have.
  claim (result == :unmatched) == (curves.size < 2 or curves.any(curve => curve.at(budget) is none))
  claim if result is :ahead(method) {
    any i in 0..curves.size { curves[i].method == method and is_ahead(curves, i, budget) }
  }

  claim if result == :tied {
    every i in 0..curves.size { not is_ahead(curves, i, budget) }
  }

  if curves.size < 2 or curves.any(curve => curve.at(budget) is none) { return :unmatched }
  scores = curves.map(curve => curve.at(budget) else panic("every curve reaches this budget"))
  best = scores.find_max_by(score => score) else panic("there are curves")
  for other, score in scores {
    if other != best and score == scores[best] { return :tied }
  }

  :ahead(curves[best].method)
}

spec fn is_ahead(curves: [Curve], i: Int, budget: Int) -> Bool {
  0 <= i < curves.size and every other in 0..curves.size {
    other == i or (curves[other].at(budget) else 0) < (curves[i].at(budget) else 0)
  }
}

// The largest budget that every method was given, if they have one in common.
pub fn equal_budget(curves: [Curve]) -> Int? {
  claim if result is some(budget) {
    curves.all(curve => curve.at(budget) is not none) and curves.any(curve => curve.spent == budget)
  }

  claim if result is none and curves.size > 0 {
    every budget: Int { curves.any(curve => not curve.reaches(budget)) }
  }

  claim if curves.is_empty() { result is none }

  shortest = try curves.min_by(curve => curve.spent)
  if curves.all(curve => curve.at(shortest.spent) is not none) { shortest.spent } else { none }
}

// The budgets to look at, in order: every number of tries, or times that are 2% apart. Both ends of
// each curve are among them.
pub fn budgets(curves: [Curve], measure: Measure) -> List<Int> {
  ends = curves.map(curve => curve.first_budget()) + curves.map(curve => curve.spent)
  var found = Set.of(ends), budget = ends.min() else return []
  last = ends.max() else return []
  while budget < last {
    found.add(budget)
    budget += if measure == :tries { 1 } else { max(1, budget / 50) }
  }

  found.keys().sorted()
}

// The budgets from `first` to `last` all have the same lead.
pub data Stretch { lead: Lead, key first: Int, last: Int }

pub fn stretches(curves: [Curve], budgets: [Int]) -> List<Stretch> {
  budgets.chunks_by(budget => lead_at(curves, budget)).map(run => {
    Stretch { lead: lead_at(curves, run[0]), first: run[0], last: run[run.size - 1] }
  })
}

// `budget` is the first at which `to` is ahead.
pub data Handover { key budget: Int, from: Method, to: Method }

// A tie doesn't hand the lead over, unless someone else comes out of it ahead.
pub fn handovers(stretches: [Stretch]) -> List<Handover> {
  var found = List<Handover>(), holder: Method? = none
  for stretch in stretches {
    :ahead(to) = stretch.lead else continue
    if holder is some(from) and from != to {
      found.push(Handover { budget: stretch.first, from, to })
    }

    holder = to
  }

  found
}
