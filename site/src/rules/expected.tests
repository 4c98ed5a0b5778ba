// Goes through every subset of the tries, each of which is the bits of a number.
fn mean_best_of_all_subsets(scores: [Score], size: Int) -> F64 {
  var total = 0, subsets = 0
  for bits in 0..(1 << scores.size) {
    var picked = List<Score>()
    for i, score in scores {
      if (bits >> i) % 2 == 1 { picked.push(score) }
    }

    if picked.size == size and picked.max() is some(best) {
      total += best
      subsets += 1
    }
  }

  F64(total) / F64(subsets)
}

test "each point is the mean over every way to pick that many tries" (
  first: Score,
  rest: List<Score>,
) {
  var scores = rest.first_items(7).list()
  scores.push(first)
  for i, point in expected_best(scores.sorted()) {
    expect F64(point).is_near(mean_best_of_all_subsets(scores, i + 1), 1.0)
  }
}

test "rounding doesn't build up over a long search" {
  // The best of n different numbers from 1 to N is expected to be n (N + 1) / (n + 1).
  ranked: List<Score> = List.filled_by(1000, i => (i + 1) * 1000)
  for i, point in expected_best(ranked) {
    expect F64(point).is_near(1000.0 * F64(i + 1) * 1001.0 / F64(i + 2), 1.0)
  }
}

test "nor over the 5,000 tries that an opened log can have" {
  set_time_limit(2m)
  ranked: List<Score> = List.filled_by(5000, i => (i + 1) * 200)
  for i, point in expected_best(ranked) {
    expect F64(point).is_near(200.0 * F64(i + 1) * 5001.0 / F64(i + 2), 1.0)
  }
}

expect expected_best([600, 700, 1100]) == [800, 967, 1100]
expect expected_best([5]) == [5]
