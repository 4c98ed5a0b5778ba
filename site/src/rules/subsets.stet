// What "the mean over all subsets" means, and the counting that the proof of expected.stet needs.
// None of this is ever run.
import ./runs { Score }

// The best score of each way to pick `size` different tries. A subset has the last try or it
// hasn't.
pub spec fn subset_bests(scores: [Score], size: Int) -> [Int] {
  if size <= 0 { return [0] }
  last = scores.last() else return []
  others = scores[..scores.size - 1]
  subset_bests(others, size) + subset_bests(others, size - 1).map(best => max(best, Int(last)))
}

// The number of ways to pick `size` of `count` things.
pub spec fn ways(count: Int, size: Int) -> Int {
  claim result >= 0
  claim if 0 <= size <= count { result >= 1 }
  claim if 0 <= count < size { result == 0 }

  if size <= 0 { return 1 }
  if count <= 0 { return 0 }
  ways(count - 1, size) + ways(count - 1, size - 1)
}

pub proof fn ways_with_one_more(count: Int, size: Int) {
  require count >= 0 and size >= 0

  claim ways(count, size + 1) * (size + 1) == ways(count, size) * max(0, count - size)

  if count > 0 {
    ways_with_one_more(count - 1, size)
    if size > 0 { ways_with_one_more(count - 1, size - 1) }
  }
}

// Each gap between neighboring scores, times the number of subsets that lie wholly below it.
pub spec fn missed(ranked: [Score], size: Int) -> Int {
  below = ranked.size - 1
  if below <= 0 { return 0 }
  missed(ranked[..below], size) + (Int(ranked[below]) - ranked[below - 1]) * ways(below, size)
}

pub proof fn count_subsets(scores: [Score], size: Int) {
  claim subset_bests(scores, size).size == ways(scores.size, size)

  if size > 0 and scores.size > 0 {
    count_subsets(scores[..scores.size - 1], size)
    count_subsets(scores[..scores.size - 1], size - 1)
  }
}

proof fn no_subset_exceeds(scores: [Score], size: Int, top: Score) {
  require every score in scores { score <= top }

  claim every best in subset_bests(scores, size) { best <= top }

  if size > 0 and scores.size > 0 {
    no_subset_exceeds(scores[..scores.size - 1], size, top)
    no_subset_exceeds(scores[..scores.size - 1], size - 1, top)
  }
}

// A subset's best falls short of the top score by just the gaps that it lies below.
pub proof fn sum_subsets(ranked: [Score], size: Int) {
  require ranked.size >= 1 and ranked.is_sorted() and size >= 1

  spec top = ranked[ranked.size - 1]
  claim subset_bests(ranked, size).sum() == top * ways(ranked.size, size) - missed(ranked, size)

  others = ranked[..ranked.size - 1]
  count_subsets(others, size - 1)
  no_subset_exceeds(others, size - 1, top)
  prove subset_bests(others, size - 1).map(best => max(best, Int(top))).sum()
    == top * ways(others.size, size - 1)
  if others.size > 0 { sum_subsets(others, size) }
}

pub proof fn subsets_of_one(scores: [Score]) {
  claim subset_bests(scores, 1) == scores.map(score => Int(score))

  if scores.size > 0 { subsets_of_one(scores[..scores.size - 1]) }
}
