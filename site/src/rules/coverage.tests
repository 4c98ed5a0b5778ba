import ../helpers/samples { failed, finished, heron, learning_rate, nimbus, recipe, tries, width }
import ../labs/cast
import ./configs { group }

test "quarters cover each axis exactly" {
  setting = each(cast.axes)
  for level in 0..setting.levels() { expect quarters(setting).count(it => it.has(level)) == 1 }
  expect quarters(setting)[3].to == setting.levels()
}

fn with_values(count: Int) -> Setting {
  Setting { ..learning_rate, values: List.filled_by(count, i => :number("{i}")) }
}

test "of n values, number i is in quarter 4i/n, and an empty quarter is left out" {
  n = each(1, 2, 3, 4, 5, 6, 7, 9, 4999, 5000)
  by_hand = List.filled_by(n, i => i).group_by(i => 4 * i / n).values()
  expect quarters(with_values(n)) == by_hand.map(it => Span.between(it[0], it[it.size - 1]))
}

test "with one setting, a map is one row" {
  rate = with_values(5)
  expect cells(tries(heron, [80; 5]), heron, rate, rate).map(it => it.tries) == [2, 1, 1, 1]
}

test "a cell counts one method's configurations, and neither seeds nor only successes" {
  (good, bad) = (recipe(heron, rate: 6, units: 11), recipe(heron, rate: 11, units: 9))
  configs = group([
    finished(good, 80),
    finished(good, 84, seed: 1),
    failed(bad),
    finished(recipe(nimbus, rate: 6, units: 11), 99),
  ])
  found = cells(configs, heron, learning_rate, width)
  expect found[1]
    == Cell { across: Span.between(6, 11), up: Span.between(9, 11), tries: 2, best: 820_000 }
  expect found[1].is_barely_explored() and found.sum(cell => cell.tries) == 2
}

test "neighboring quarters that were barely tried are one blind spot" {
  // Six tries are in the first quarter, and two in the second.
  spots = blind_spots(tries(heron, [80; 8]), heron, learning_rate)
  expect spots.map(it => (it.span, it.tries)) == [(Span.between(6, 23), 2)]
}

test "three tries make a quarter explored, and part the blind spots beside it" {
  spots = blind_spots(tries(heron, [80; 9])[5..], heron, learning_rate)
  expect spots.map(it => (it.span, it.tries))
    == [(Span.between(0, 5), 1), (Span.between(12, 23), 0)]
}
