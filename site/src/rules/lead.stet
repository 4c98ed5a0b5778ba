// Which method is ahead at each budget, and where that changes.
import ./curves { Curve, Measure, never_falls }
import ./runs { Method }

// A budget is `unmatched` if some method wasn't given it, or if there's nobody to compare with.
pub type Lead = ahead(Method) | tied | unmatched

pub fn lead_at(curves: [Curve], budget: Int) -> Lead {
  claim is_lead(result, curves, budget)

  if curves.size < 2 or curves.any(curve => curve.at(budget) is none) { return :unmatched }
  scores = curves.map(curve => curve.at(budget) else panic("every curve reaches this budget"))
  best = scores.find_max_by(score => score) else panic("there are curves")
  for other, score in scores {
    if other != best and score == scores[best] { return :tied }
  }

  :ahead(curves[best].method)
}

// Nobody leads at a budget that a rival didn't have.
spec fn is_lead(lead: Lead, curves: [Curve], budget: Int) -> Bool {
  is_matched = curves.size >= 2 and all_reach(curves, budget)
  match lead {
    :unmatched => not is_matched
    :tied => is_matched and every i in 0..curves.size { not is_ahead(curves, i, budget) }
    :ahead(method) => is_matched
      and any i in 0..curves.size { curves[i].method == method and is_ahead(curves, i, budget) }
  }
}

spec fn all_reach(curves: [Curve], budget: Int) -> Bool {
  every curve in curves { curve.reaches(budget) }
}

spec fn is_ahead(curves: [Curve], i: Int, budget: Int) -> Bool {
  0 <= i < curves.size and every other in 0..curves.size {
    other == i or curves[other].height(budget) < curves[i].height(budget)
  }
}

// The largest budget that every method was given, if they have one in common.
pub fn equal_budget(curves: [Curve]) -> Int? {
  claim if result is some(budget) {
    curves.all(curve => curve.at(budget) is not none) and curves.any(curve => curve.spent == budget)
  }

  claim if result is none and curves.size > 0 {
    every budget: Int { curves.any(curve => not curve.reaches(budget)) }
  }

  claim if curves.is_empty() { result is none }

  shortest = try curves.min_by(curve => curve.spent)
  if curves.all(curve => curve.at(shortest.spent) is not none) { shortest.spent } else { none }
}

// The budgets to draw curves through, and for the cursor to stop at, in order: every number of
// tries, or times that are 2% apart. Both ends of each curve are among them.
pub fn budgets(curves: [Curve], measure: Measure) -> List<Int> {
  claim result.is_sorted()
  claim every curve in curves { result.has(curve.first_budget()) and result.has(curve.spent) }
  claim every budget in result {
    any curve in curves { budget <= curve.spent }
  }

  ends = curves.map(curve => curve.first_budget()) + curves.map(curve => curve.spent)
  var found = Set.of(ends), budget = ends.min() else return []
  last = ends.max() else return []
  while budget < last {
    invariant every end in ends { found.has(end) }
    invariant every kept in found { kept <= last }

    found.add(budget)
    budget += if measure == :tries { 1 } else { max(1, budget / 50) }
  }

  in_order = found.keys().sorted()
  prove every end in ends { in_order.has(end) }
  prove every kept in in_order { kept <= last }
  prove every i in 0..curves.size {
    ends[i] == curves[i].first_budget() and ends[curves.size + i] == curves[i].spent
  }

  prove every curve in curves { curve.first_budget() <= curve.spent }
  prove any curve in curves { last <= curve.spent }
  in_order
}

// The budgets from `first` to `last` all have the same lead.
pub data Stretch { lead: Lead, key first: Int, last: Int }

// Who leads at every whole budget, from the start of the first curve to the end of the last.
pub fn stretches(curves: [Curve]) -> List<Stretch> {
  claim every stretch in result { is_true_of(stretch, curves) }
  claim follow_on(result)
  claim if result.is_empty() {
    curves.is_empty()
  } else {
    result[0].first == curves.map(curve => curve.first_budget()).min()
      and result[result.size - 1].last == curves.map(curve => curve.spent).max()
  }

  start = curves.map(curve => curve.first_budget()).min() else return []
  end = curves.map(curve => curve.spent).max() else return []

  // There can be trillions of milliseconds, so this goes only to those where the lead could change.
  var found = List<Stretch>(), first = start
  while first <= end {
    // What's been found is true, and covers every budget before `first`.
    invariant follow_on(found) and every stretch in found { is_true_of(stretch, curves) }
    invariant if found.is_empty() {
      first == start
    } else {
      found[0].first == start and found[found.size - 1].last == first - 1
    }

    lead = lead_at(curves, first)
    last = sure_until(curves, lead, first, end)
    if edit found.last() is some(stretch) and stretch.lead == lead {
      stretch.last = last
    } else {
      found.push(Stretch { lead, first, last })
    }

    first = last + 1
  }

  found
}

spec fn is_true_of(stretch: Stretch, curves: [Curve]) -> Bool {
  stretch.first <= stretch.last
    and every budget in stretch.first..=stretch.last { is_lead(stretch.lead, curves, budget) }
}

// Each begins just after the one before it, and has another lead.
spec fn follow_on(stretches: [Stretch]) -> Bool {
  every i in 1..stretches.size {
    stretches[i].first == stretches[i - 1].last + 1 and stretches[i].lead != stretches[i - 1].lead
  }
}

// Curves never fall, so a lead is safe until a rival reaches the score that the leader began with.
fn sure_until(curves: [Curve], lead: Lead, first: Int, end: Int) -> Int {
  proved require first <= end and is_lead(lead, curves, first)

  claim result <= end and is_true_of(Stretch { lead, first, last: result }, curves)

  if lead == :tied { return tied_until(curves, first, end) }
  if lead == :unmatched {
    if curves.size < 2 or curves.any(curve => curve.spent < first) { return end }
    late = curves.first_where(curve => first < curve.first_budget()) else panic("one hasn't begun")
    return min(late.first_budget() - 1, end)
  }

  scores = curves.map(curve => curve.at(first) else panic("a lead is at a shared budget"))
  best = scores.find_max_by(score => score) else panic("a lead has rivals")
  var last = min(curves[best].spent, end)
  for other, curve in curves {
    if other != best { last = min(last, curve.last_under(scores[best])) }
  }

  proof stays_ahead(curves, best, first, last)
  last
}

// A tie lasts until some curve passes its first score. A top curve that has a twin can do so, since
// they stay level.
fn tied_until(curves: [Curve], first: Int, end: Int) -> Int {
  proved require first <= end and is_lead(:tied, curves, first)

  claim result <= end and is_true_of(Stretch { lead: :tied, first, last: result }, curves)

  scores = curves.map(curve => curve.at(first) else panic("a tie is at a shared budget"))
  best = scores.find_max_by(score => score) else panic("a tie has rivals")
  top = curves[best]
  var last = min(top.spent, end), twin: Int? = none
  for other, curve in curves {
    invariant first <= last <= min(top.spent, end)
    invariant every earlier in curves[..other] {
      are_twins(earlier, top) or last <= earlier.last_under(scores[best] + 1)
    }

    invariant if twin is some(it) {
      0 <= it < curves.size and it != best and are_twins(curves[it], top)
    }

    if other == best { continue }
    if are_twins(curve, top) {
      twin = other
    } else {
      last = min(last, curve.last_under(scores[best] + 1))
    }
  }

  if twin is none { last = min(last, top.last_under(scores[best] + 1)) }
  prove every curve in curves { stays_under(curve, top, first, last) }
  proof tie_lasts(curves, best, twin, first, last)
  last
}

spec fn stays_under(curve: Curve, top: Curve, first: Int, last: Int) -> Bool {
  curve.reaches(last) and (are_twins(curve, top) or curve.height(last) <= top.height(first))
}

proof fn tie_lasts(curves: [Curve], best: Int, twin: Int?, first: Int, last: Int) {
  require 0 <= best < curves.size and is_lead(:tied, curves, first)
  require every curve in curves { curve.height(first) <= curves[best].height(first) }
  require every curve in curves { stays_under(curve, curves[best], first, last) }
  require match twin {
    some(it) => 0 <= it < curves.size and it != best and are_twins(curves[it], curves[best])
    none => curves[best].height(last) <= curves[best].height(first)
  }

  claim every budget in first..=last { is_lead(:tied, curves, budget) } by {
    top = curves[best]
    prove every curve in curves { curve.height(first) <= curve.height(budget) } by {
      never_falls(curve, first, budget)
    }

    prove every curve in curves { curve.height(budget) <= top.height(budget) } by {
      // A curve that's no twin ends at most where the top one began.
      never_falls(curve, budget, last)
      if are_twins(curve, top) { twins_are_level(curve, top, budget) }
    }

    // Either the twin keeps up with the top curve, or that's flat and whoever was level still is.
    if twin is some(it) {
      twins_are_level(curves[it], top, budget)
    } else {
      never_falls(top, budget, last)
      prove not is_ahead(curves, best, first)
      prove not is_ahead(curves, best, budget)
    }
  }
}

proof fn twins_are_level(one: Curve, other: Curve, budget: Int) {
  require are_twins(one, other)

  claim one.height(budget) == other.height(budget)
}

fn are_twins(one: Curve, other: Curve) -> Bool {
  one.spent == other.spent and one.points == other.points
}

proof fn stays_ahead(curves: [Curve], best: Int, first: Int, last: Int) {
  require 0 <= best < curves.size
  require every curve in curves { curve.reaches(first) and curve.reaches(last) }
  require every other in 0..curves.size {
    other == best or curves[other].height(last) < curves[best].height(first)
  }

  claim every budget in first..=last { all_reach(curves, budget) }
  claim every budget in first..=last { is_ahead(curves, best, budget) } by {
    // The leader is at least where it began, and no rival is past where it ends.
    never_falls(curves[best], first, budget)
    prove every curve in curves { curve.height(budget) <= curve.height(last) } by {
      never_falls(curve, budget, last)
    }
  }
}

// `budget` is the first at which `to` is ahead.
pub data Handover { key budget: Int, from: Method, to: Method }

// A tie doesn't hand the lead over, unless someone else comes out of it ahead.
pub fn handovers(stretches: [Stretch]) -> List<Handover> {
  claim result == range_list(0, stretches.size).filter_map(at => handover_at(stretches, at))

  // If no change is reported, no second method was ever ahead.
  claim if result.is_empty() {
    every stretch in stretches {
      if stretch.lead is :ahead(method) { last_leader(stretches) == method }
    }
  }

  var found = List<Handover>(), holder: Method? = none
  for at, stretch in stretches {
    invariant holder == last_leader(stretches[..at])
    invariant found == range_list(0, at).filter_map(it => handover_at(stretches, it))
    invariant if found.is_empty() {
      every earlier in stretches[..at] {
        if earlier.lead is :ahead(method) { holder == method }
      }
    }

    :ahead(to) = stretch.lead else continue
    if holder is some(from) and from != to {
      found.push(Handover { budget: stretch.first, from, to })
    }

    holder = to
  }

  found
}

spec fn handover_at(stretches: [Stretch], at: Int) -> Handover? {
  stretch = try stretches.get(at)
  from = try last_leader(stretches[..at])
  if stretch.lead is :ahead(to) and to != from {
    Handover { budget: stretch.first, from, to }
  } else {
    none
  }
}

spec fn last_leader(stretches: [Stretch]) -> Method? {
  last = try stretches.last()
  if last.lead is :ahead(method) { method } else { last_leader(stretches[..stretches.size - 1]) }
}
