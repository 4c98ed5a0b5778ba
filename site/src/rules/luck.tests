import ../helpers/samples { heron, nimbus, tries }
import ./curves { curves_of }
import ./runs { coin_toss }

type Percent = Int where 70 <= it <= 75

// The best score in each pair of different tries.
fn bests_of_pairs(scores: [Int]) -> List<Int> {
  var bests = List<Int>()
  for later in 0..scores.size {
    for earlier in 0..later { bests.push(max(scores[earlier], scores[later])) }
  }

  bests
}

test "the chance of winning is the share of all pairings that are won outright" (
  a: List<Percent>,
  b: List<Percent>,
) {
  nimbus_scores = (a.first_items(5).list() + [72, 74]).map(it => Int(it))
  heron_scores = (b.first_items(3).list() + [71, 74]).map(it => Int(it))
  (ours, theirs) = (bests_of_pairs(nimbus_scores), bests_of_pairs(heron_scores))
  pairings = F64(ours.size * theirs.size)
  found = chances_of_winning(
    curves_of(tries(nimbus, nimbus_scores) + tries(heron, heron_scores), :tries, coin_toss),
    2,
  )
  expect found[0].is_near(F64(ours.sum(best => theirs.count(it => it < best))) / pairings, 1e-9)
  expect found[1].is_near(F64(ours.sum(best => theirs.count(it => it > best))) / pairings, 1e-9)
}

test "what's left of a budget of time buys a chance of one more try" {
  // Nimbus gets its 90 in half of its single tries, and has a second try one time in four.
  curves =
    curves_of(tries(nimbus, [70, 90]) + tries(heron, [80], milliseconds: 75), :time, coin_toss)
  expect chances_of_winning(curves, 75) == [0.625, 0.375]
}

test "the middle half narrows to the best score at the last try" {
  curve = curves_of(tries(heron, [70, 71, 72, 73, 74, 75, 76]), :tries, coin_toss)[0]
  expect middle_half(curve, 1) == (710_000, 750_000)
  expect middle_half(curve, 7) == (760_000, 760_000)
}
