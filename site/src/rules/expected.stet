// The best score to expect from fewer tries than a lab really made.
//
// Imagine that the lab had made the same tries in a random order, and had stopped early. Averaging
// over every such order needs no model of the scores, and can say nothing about more tries than
// were made.
import ./runs { Score }

// Sums are kept in millionths of a Score, so that rounding can't add up to anything visible.
const precision = 1_000_000

// Item n - 1 is the mean of the best score, over all the ways to pick n different tries.
pub fn expected_best(ranked: [Score]) -> List<Int> {
  require ranked.size >= 1 and ranked.is_sorted()

  claim result.size == ranked.size
  claim every point in result { ranked[0] <= point <= ranked[ranked.size - 1] }
  claim every n in 1..result.size { result[n - 1] <= result[n] }
  claim result[result.size - 1] == ranked[ranked.size - 1]

  // A search falls short of the top score by each gap that none of its tries is above. So the
  // shortfall to expect is the sum of the gaps, each weighted by the chance of that.
  top = ranked[ranked.size - 1]
  var shortfalls = gaps(ranked), points = List<Int>()
  for tries_made in 0..ranked.size {
    invariant every point in points {
      point <= top - (shortfalls.sum() + precision / 2) / precision
    }

    try_once_more(edit shortfalls, tries_made)
    points.push(top - (shortfalls.sum() + precision / 2) / precision)
  }

  points
}

// Gap i lies just above the i + 1 lowest scores.
fn gaps(ranked: [Score]) -> List<Int> {
  require ranked.size >= 1 and ranked.is_sorted()

  claim result.size == ranked.size - 1 and result.all(gap => gap >= 0)
  claim result.sum() == (ranked[ranked.size - 1] - ranked[0]) * precision

  var found = List<Int>()
  for i in 1..ranked.size { found.push((Int(ranked[i]) - ranked[i - 1]) * precision) }
  found
}

// Multiplies each shortfall by the chance that the next try is below its gap too.
fn try_once_more(edit shortfalls: List<Int>, tries_made: Int) {
  require 0 <= tries_made <= shortfalls.size and shortfalls.all(it => it >= 0)

  claim shortfalls.size == old shortfalls.size and shortfalls.all(it => it >= 0)
  claim 0 <= shortfalls.sum() <= old shortfalls.sum()
  claim if tries_made == shortfalls.size { shortfalls.sum() == 0 }

  untried = shortfalls.size + 1 - tries_made
  for i in 0..shortfalls.size {
    untried_below = max(0, i + 1 - tries_made)
    shortfalls[i] = shortfalls[i] * untried_below / untried
  }
}
