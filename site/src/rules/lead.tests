import ../helpers/samples { baseline, heron, nimbus, tries }
import ./curves { curves_of }
import ./runs { coin_toss }

test "a steady method leads at first, and a risky one overtakes it" {
  // Nimbus is expected to reach 73.75, 85, 88.75 and 90, and Heron 84, 85.3 and 86.
  curves = curves_of(tries(nimbus, [0, 70, 85, 90]) + tries(heron, [82, 84, 86]), :tries, coin_toss)
  found = stretches(curves)
  expect found == [
    Stretch { lead: :ahead(heron), first: 1, last: 2 },
    Stretch { lead: :ahead(nimbus), first: 3, last: 3 },
    Stretch { lead: :unmatched, first: 4, last: 4 },
  ]
  expect handovers(found) == [Handover { budget: 3, from: heron, to: nimbus }]
  expect equal_budget(curves) == 3
}

test "equal scores are a tie, and a method alone has no lead" {
  configs = tries(nimbus, [80, 90]) + tries(heron, [90, 80])
  expect lead_at(curves_of(configs, :tries, coin_toss), 2) == :tied
  expect lead_at(curves_of(configs[..2], :tries, coin_toss), 2) == :unmatched
}

test "a tie between two stretches of one method isn't a handover" {
  leads: List<Lead> = [:ahead(heron), :tied, :ahead(heron), :tied, :ahead(nimbus), :unmatched]
  found = handovers(List.filled_by(6, i => Stretch { lead: leads[i], first: i + 1, last: i + 1 }))
  expect found == [Handover { budget: 5, from: heron, to: nimbus }]
}

test "there's no equal budget if one method's try costs more than all of another's" {
  curves =
    curves_of(tries(nimbus, [90], milliseconds: 500) + tries(heron, [80, 81]), :time, coin_toss)
  expect equal_budget(curves) is none
  expect stretches(curves) == [Stretch { lead: :unmatched, first: 60, last: 500 }]
}

test "budgets of time include both ends of each curve" {
  curves = curves_of(
    tries(nimbus, [90, 80], milliseconds: 777) + tries(heron, [80, 81], milliseconds: 601),
    :time,
    coin_toss,
  )
  found = budgets(curves, :time)
  expect found.is_sorted() and found.first() == 601 and found.last() == 1554
  expect found.has(777) and found.has(1202)
}

test "a tie that lasts for billions of seconds is found at once" {
  scores = each([0; 400].list(), List.filled_by(400, i => 50 + i % 50))
  configs = tries(nimbus, scores, milliseconds: 10_000_000_000)
    + tries(heron, scores, milliseconds: 10_000_000_000)
    + tries(baseline, [0; 400], milliseconds: 10_000_000_000)
  expect stretches(curves_of(configs, :time, coin_toss))
    == [Stretch { lead: :tied, first: 10_000_000_000, last: 4_000_000_000_000 }]
}

expect budgets([], :tries).is_empty()
