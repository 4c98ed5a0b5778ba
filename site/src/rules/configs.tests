import ../helpers/samples { failed, finished, heron, nimbus, recipe, tries }

test "runs that differ only by seed are one configuration, wherever they are in the log" {
  (slow, fast) = (recipe(heron, rate: 3), recipe(heron, rate: 9))
  configs = group([
    finished(slow, 80, seed: 1),
    finished(fast, 70, seed: 1),
    finished(slow, 90, seed: 2),
    finished(recipe(nimbus, rate: 3), 60, seed: 1),
  ])
  expect configs.map(it => (it.number, it.runs.size)) == [(1, 2), (2, 1), (3, 1)]
  expect configs[0].validation() == 850_000
}

test "a failed seed adds to the cost, and not to the mean" {
  shaky = recipe(nimbus)
  configs = group([
    finished(shaky, 80, test: 78, milliseconds: 100),
    failed(shaky, seed: 1, milliseconds: 7),
  ])
  expect configs.size == 1 and configs[0].cost() == 107
  expect configs[0].validation() == 800_000 and configs[0].test() == 780_000
}

test "a try has a test score only if all its finished runs have one" {
  tried = recipe(nimbus)
  expect group([finished(tried, 80, test: 78), finished(tried, 82, test: none)])[0].test() is none
  expect group([finished(tried, 80, test: 78), finished(tried, 82, test: 79)])[0].test() == 785_000
}

test "a configuration whose runs all failed is still a try" {
  configs = group([
    failed(recipe(nimbus), milliseconds: 5),
    failed(recipe(nimbus), seed: 1, milliseconds: 6),
  ])
  expect configs.size == 1 and total_cost(configs) == 11
  expect configs[0].validation() is none and winner(configs) is none
}

test "neither a better test score nor one lucky seed wins" {
  (lucky, steady, flattered) =
    (recipe(heron, units: 1), recipe(heron, units: 2), recipe(heron, units: 3))
  configs = group([
    finished(lucky, 95),
    finished(lucky, 75, seed: 1),
    finished(steady, 86),
    finished(flattered, 84, test: 99),
  ])
  expect winner(configs) == 1
}

expect winner(tries(heron, [0, 80, 90, 90])) == 2
expect winner([]) is none
expect group([]).is_empty()
