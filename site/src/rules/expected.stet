// The best score to expect from fewer tries than a lab really made.
//
// Imagine that the lab had made the same tries in a random order, and had stopped early. Averaging
// over every such order needs no model of the scores, and can say nothing about more tries than
// were made.
import ./runs { Score }
import ./subsets {
  count_subsets, missed, subset_bests, subsets_of_one, sum_subsets, ways, ways_with_one_more,
}

// Sums are kept in millionths of a Score, so that rounding can't add up to anything visible.
const precision = 1_000_000

// Item n - 1 is the mean of the best score, over all the ways to pick n different tries.
pub fn expected_best(ranked: [Score]) -> List<Int> {
  require ranked.size >= 1 and ranked.is_sorted()

  claim result.size == ranked.size
  claim every point in result { ranked[0] <= point <= ranked[ranked.size - 1] }
  claim every n in 1..result.size { result[n - 1] <= result[n] }
  claim result[result.size - 1] == ranked[ranked.size - 1]
  claim every i, point in result { is_mean(point, subset_bests(ranked, i + 1), ranked.size) }

  // One try gets no benefit from the others.
  claim is_mean(result[0], ranked.map(score => Int(score)), ranked.size)

  // A search falls short of the top score by each gap that none of its tries is above. So the
  // shortfall to expect is the sum of the gaps, each weighted by the chance of that.
  top = ranked[ranked.size - 1]
  var shortfalls = gaps(ranked), points = List<Int>()
  for tries_made in 0..ranked.size {
    invariant every point in points {
      point <= top - (shortfalls.sum() + precision / 2) / precision
    }

    invariant are_shortfalls(shortfalls, ranked, tries_made)

    spec before = shortfalls
    try_once_more(edit shortfalls, tries_made)
    proof shortfalls_follow(before, shortfalls, ranked, tries_made)
    proof shortfalls_give_mean(shortfalls, ranked, tries_made + 1)
    points.push(top - (shortfalls.sum() + precision / 2) / precision)
  }

  proof subsets_of_one(ranked)
  points
}

// To the nearest whole Score, give or take a millionth of one for each of the `tries * tries`
// divisions on the way. For 300 tries, that's 0.59 of a Score in all.
spec fn is_mean(point: Int, scores: [Int], tries: Int) -> Bool {
  opaque

  error = (point * scores.size - scores.sum()).abs()
  scores.size >= 1 and error * 1_000_000 <= scores.size * (500_000 + tries * tries)
}

// Gap i lies just above the i + 1 lowest scores.
fn gaps(ranked: [Score]) -> List<Int> {
  require ranked.size >= 1 and ranked.is_sorted()

  claim result.size == ranked.size - 1 and result.all(gap => gap >= 0)
  claim every i, gap in result { gap == gap_above(ranked, i) }
  claim result.sum() == (ranked[ranked.size - 1] - ranked[0]) * precision

  var found = List<Int>()
  for i in 1..ranked.size { found.push((Int(ranked[i]) - ranked[i - 1]) * precision) }
  found
}

// Multiplies each shortfall by the chance that the next try is below its gap too.
fn try_once_more(edit shortfalls: List<Int>, tries_made: Int) {
  require 0 <= tries_made <= shortfalls.size and shortfalls.all(it => it >= 0)

  claim shortfalls.size == old shortfalls.size and shortfalls.all(it => it >= 0)
  claim 0 <= shortfalls.sum() <= old shortfalls.sum()
  claim if tries_made == shortfalls.size { shortfalls.sum() == 0 }
  claim every i, shortfall in shortfalls {
    shortfall == shrunk((old shortfalls)[i], i + 1, shortfalls.size + 1, tries_made)
  }

  untried = shortfalls.size + 1 - tries_made
  for i in 0..shortfalls.size {
    untried_below = max(0, i + 1 - tries_made)
    shortfalls[i] = shortfalls[i] * untried_below / untried
  }
}

// The rest is the proof that each point is the mean over all subsets.

spec fn gap_above(ranked: [Score], i: Int) -> Int { (Int(ranked[i + 1]) - ranked[i]) * precision }

spec fn shrunk(shortfall: Int, below: Int, all: Int, made: Int) -> Int {
  shortfall * max(0, below - made) / (all - made)
}

// A shortfall is its gap times the share of subsets that lie below it, less at most 1 for each time
// that it was rounded down.
spec fn is_shortfall(shortfall: Int, gap: Int, below: Int, all: Int, made: Int) -> Bool {
  opaque

  shortfall * ways(all, made) <= gap * ways(below, made) <= (shortfall + made) * ways(all, made)
}

spec fn are_shortfalls(shortfalls: [Int], ranked: [Score], made: Int) -> Bool {
  shortfalls.size == ranked.size - 1 and every i, shortfall in shortfalls {
    is_shortfall(shortfall, gap_above(ranked, i), i + 1, ranked.size, made)
  }
}

proof fn shortfalls_follow(before: [Int], after: [Int], ranked: [Score], made: Int) {
  require 0 <= made < ranked.size and are_shortfalls(before, ranked, made)
  require before.all(it => it >= 0) and after.size == before.size
  require every i, shortfall in after { shortfall == shrunk(before[i], i + 1, ranked.size, made) }

  claim are_shortfalls(after, ranked, made + 1)

  prove every i in 0..after.size {
    is_shortfall(after[i], gap_above(ranked, i), i + 1, ranked.size, made + 1)
  } by {
    shortfall_follows(before[i], gap_above(ranked, i), i + 1, ranked.size, made)
  }
}

proof fn shortfall_follows(shortfall: Int, gap: Int, below: Int, all: Int, made: Int) {
  require shortfall >= 0 and 0 <= below <= all and 0 <= made < all
  require is_shortfall(shortfall, gap, below, all, made)

  spec next = shrunk(shortfall, below, all, made)
  claim is_shortfall(next, gap, below, all, made + 1)

  (untried_below, untried) = (max(0, below - made), all - made)
  (subsets, exact) = (ways(all, made), gap * ways(below, made))
  ways_with_one_more(all, made)
  ways_with_one_more(below, made)

  // The division loses less than 1, and the earlier losses only shrink.
  prove next * untried <= shortfall * untried_below
    and (shortfall + made) * untried_below <= (next + made + 1) * untried
  mul_monotonic(shortfall * subsets, exact, untried_below)
  mul_monotonic(exact, (shortfall + made) * subsets, untried_below)
  mul_monotonic((shortfall + made) * untried_below, (next + made + 1) * untried, subsets)
  prove gap * ways(below, made + 1) * (made + 1)
    <= (next + made + 1) * ways(all, made + 1) * (made + 1)
}

proof fn sum_shortfalls(shortfalls: [Int], ranked: [Score], made: Int, count: Int) {
  require are_shortfalls(shortfalls, ranked, made) and 0 <= count <= shortfalls.size

  spec total = shortfalls[..count].sum()
  spec subsets = ways(ranked.size, made)
  claim total * subsets
    <= missed(ranked[..count + 1], made) * precision
    <= (total + made * count) * subsets

  if count > 0 {
    sum_shortfalls(shortfalls, ranked, made, count - 1)
    prove is_shortfall(
      shortfalls[count - 1],
      gap_above(ranked, count - 1),
      count,
      ranked.size,
      made,
    )
  }
}

proof fn shortfalls_give_mean(shortfalls: [Int], ranked: [Score], made: Int) {
  require ranked.is_sorted() and 1 <= made <= ranked.size
  require are_shortfalls(shortfalls, ranked, made) and shortfalls.sum() >= 0

  spec point = ranked[ranked.size - 1] - (shortfalls.sum() + precision / 2) / precision
  claim is_mean(point, subset_bests(ranked, made), ranked.size)

  count_subsets(ranked, made)
  sum_subsets(ranked, made)
  sum_shortfalls(shortfalls, ranked, made, shortfalls.size)
  (total, subsets) = (shortfalls.sum(), ways(ranked.size, made))
  rounded = (total + precision / 2) / precision
  prove made * shortfalls.size <= ranked.size * ranked.size
  mul_monotonic(rounded * precision, total + precision / 2, subsets)
}
