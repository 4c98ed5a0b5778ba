import ./curves { curves_of }
import ./samples { tries }

test "replays never fall, end at the best try, and average out to the curve" {
  curve = curves_of(tries(:heron, [0, 70, 75, 80, 90]), :tries)[0]
  replays = List.filled_by(4000, deal => replay(curve, deal))
  expect replays.all(it => it.is_sorted() and it[4] == 900_000)
  for n, point in curve.points {
    expect (replays.sum(it => Int(it[n])) / 4000 - point).abs() < 7000
  }
}

test "a replay has a score only where its curve does" {
  curve = curves_of(tries(:heron, [70, 90]), :time)[0]
  found = [59, 60, 119, 120, 121].map(budget => replayed_score(curve, 1, budget))
  first = replay(curve, 1)[0]
  expect found == [none, first, first, 900_000, none]
}

test "a second short of two tries, nearly every replay has made both" {
  // The curve is at 89.83% here, which is 10 points above what one try can expect.
  curve = curves_of(tries(:heron, [70, 90]), :time)[0]
  found = List.filled_by(1000, deal => replayed_score(curve, deal, 119))
  expect found.count(score => score == 900_000) > 980
}
