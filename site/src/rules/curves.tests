import ../helpers/samples { heron, nimbus, tries }
import ./runs { coin_toss }

fn curve(configs: [Config], measure: Measure) -> Curve {
  Curve.of(heron, configs, measure, coin_toss) else panic("Heron was tried")
}

test "a failed try takes a place in the search, and is worth a coin toss" {
  found = curve(tries(heron, [80, 0, 92]), :tries)
  expect found.points == [740_000, 880_000, 920_000]
}

test "a failed try is worth the score by guessing, and no try is worth less" {
  configs = tries(heron, [0, 5, 40, 92])
  expect configs.map(it => worth(it, 100_000)) == [100_000, 100_000, 400_000, 920_000]
  expect curves_of(configs, :tries, 0)[0].points[0] == 342_500
  expect curves_of(configs, :tries, 1_000_000)[0].points == [1_000_000; 4]
}

test "a curve ends at the last try" {
  found = curve(tries(heron, [80, 90]) + tries(nimbus, [70, 70, 99]), :tries)
  expect [0, 1, 2, 3].map(budget => found.at(budget)) == [none, 850_000, 900_000, none]
}

test "a budget of time buys tries at their mean cost, failures included" {
  found = curve(tries(heron, [90], milliseconds: 170) + tries(heron, [0], milliseconds: 30), :time)
  expect found.first_budget() == 100
  expect [99, 100, 125, 200, 201].map(budget => found.at(budget))
    == [none, 700_000, 750_000, 900_000, none]
}

test "a curve can rise steeply over the most time that a log can hold" {
  var configs = tries(heron, [0, 100], milliseconds: 10_000_000_000)
  for edit config in configs { config.runs = List.filled(2500, config.runs[0]) }
  expect curves_of(configs, :time, 0)[0].at(47_500_000_000_000) == 950_000
}

test "a method that wasn't tried has no curve" {
  expect curves_of(tries(heron, [80]), :tries, coin_toss).map(it => it.method) == [heron]
}

test "the time that's needed to reach a score is found to the millisecond" {
  // From 1000 milliseconds to 2000, the curve rises from 80% to 90%.
  found = curve(tries(heron, [70, 90], milliseconds: 1000), :time)
  expect [0, 851_700, 851_701, 900_000, 900_001].map(score => found.budget_to_reach(score))
    == [1000, 1517, 1518, 2000, none]
}
