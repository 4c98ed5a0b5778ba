import ../helpers/samples { heron, nimbus, tries }
import ./curves { Measure, curves_of }
import ./luck { chances_of_winning }
import ./runs { coin_toss }

test "replays never fall, end at the best try, and average out to the curve" {
  curve = curves_of(tries(heron, [0, 70, 75, 80, 90]), :tries, coin_toss)[0]
  replays = List.filled_by(4000, deal => replay(curve, deal))
  expect replays.all(it => it.is_sorted() and it[4] == 900_000)
  for n, point in curve.points {
    expect (replays.sum(it => Int(it[n])) / 4000 - point).abs() < 7000
  }
}

test "a replay has a score only where its curve does" {
  curve = curves_of(tries(heron, [70, 90]), :time, coin_toss)[0]
  found = [59, 60, 119, 120, 121].map(budget => replayed_score(curve, 1, budget))
  first = replay(curve, 1)[0]
  expect found == [none, first, 900_000, 900_000, none]
}

test "a millisecond short of two tries, nearly every replay has made both" {
  // The curve is at 89.83% here, which is 10 points above what one try can expect.
  curve = curves_of(tries(heron, [70, 90]), :time, coin_toss)[0]
  found = List.filled_by(1000, deal => replayed_score(curve, deal, 119))
  expect found.count(score => score == 900_000) > 980
}

type Percent = Int where 70 <= it <= 90
type TryTime = Int where 20 <= it <= 39
type Tenths = Int where 0 <= it <= 10

const deals = 4000

// Both limits are over 4 standard errors of that many deals.
test "at any budget, replays average out to each curve, and are won as often as is said" (
  a: List<Percent>,
  b: List<Percent>,
  milliseconds: (TryTime, TryTime),
  measure: Measure,
  along: Tenths,
) {
  set_time_limit(120s)
  nimbus_scores = (a.first_items(2).list() + [70, 90]).map(it => Int(it))
  heron_scores = (b.first_items(2).list() + [75, 85]).map(it => Int(it))
  configs = tries(nimbus, nimbus_scores, milliseconds: milliseconds.0)
    + tries(heron, heron_scores, milliseconds: milliseconds.1)
  curves = curves_of(configs, measure, coin_toss)
  first = max(curves[0].first_budget(), curves[1].first_budget())
  budget = first + (min(curves[0].spent, curves[1].spent) - first) * along / 10

  scores = curves.map(curve => {
    List.filled_by(
      deals,
      deal => Int(replayed_score(curve, deal, budget) else panic("it's shared")),
    )
  })

  for own, chance in chances_of_winning(curves, budget) {
    expect (scores[own].sum() / deals - (curves[own].at(budget) else 0)).abs() < 7000
    wins = List.filled_by(deals, deal => scores[own][deal] > scores[1 - own][deal]).count(it => it)
    expect (F64(wins) / F64(deals)).is_near(chance, 0.035)
  }
}

test "a replay's steps are where its score changes, to the millisecond" (
  scores: List<Percent>,
  milliseconds: (TryTime, TryTime),
  measure: Measure,
  deal: u8,
) {
  configs = tries(heron, scores.first_items(6).map(it => Int(it)), milliseconds: milliseconds.0)
    + tries(heron, [80], milliseconds: milliseconds.1)
  curve = curves_of(configs, measure, coin_toss)[0]
  steps = replay_steps(curve, deal)
  for budget in 0..=curve.spent {
    expect replayed_score(curve, deal, budget) == steps.last_where(it => it.0 <= budget)?.1
  }
}

test "no two of six methods share a stream of chances, and each keeps the two that it has had" {
  methods = List.filled_by(6, place => Method { ..heron, place })
  expect methods.map(order_stream) == [0, 1, 2, 6, 7, 8]
  expect methods.map(head_start_stream) == [3, 4, 5, 9, 10, 11]
}
