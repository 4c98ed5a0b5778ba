import ../rules/runs { Score }

// The tries or seconds that a label such as "30", "90 s", "15 min" or "2 h" stands for.
fn amount_of(label: Str) -> Int {
  (number, unit) = label.cut(' ')
  size = if unit == "h" { 3600 } else if unit == "min" { 60 } else { 1 }
  (number.to_int() else panic("a label begins with a whole number")) * size
}

test "any axis of time or tries has a tick, and each is where its label says" (
  start: u16,
  length: u16,
  measure: Measure,
  has_room: Bool,
) {
  low = 1 + Int(start)
  scale = LogScale.over(low, low + length, room: if has_room { 1.15 } else { 1.0 })
  ticks = scale.ticks(measure)
  expect ticks.size >= 1
  for tick in ticks {
    expect 0.0 <= tick.at <= 1.0 and tick.at == scale.place(amount_of(tick.label))
  }
}

test "an axis that holds none of the usual ticks gets a round one near its middle" {
  ends = [(61, 62), (70, 110), (200, 290), (3700, 7000), (11_000, 30_000)]
  expect ends.flat_map(((low, high)) => LogScale.over(low, high).ticks(:time)).map(it => it.label)
    == ["61 s", "90 s", "4 min", "85 min", "5 h"]
}

test "an axis of thousands of tries or of hours has ticks along its length" {
  expect LogScale.over(1, 4500).ticks(:tries).last()?.label == "3000"
  expect LogScale.over(1, 50_000_000_000).ticks(:time).map(it => it.label)
    == ["1 s", "100 h", "1000000 h"]
  expect LogScale.over(10_000_000, 50_000_000).ticks(:time).map(it => it.label) == ["10000 h"]
}

test "an axis of scores holds them all, and stays from 0% to 100%" (one: Score, other: Score) {
  scale = ScoreScale.over([one, other])
  expect 0 <= scale.low <= min(one, other) and max(one, other) <= scale.high <= 1_000_000
  expect scale.low < scale.high
}
