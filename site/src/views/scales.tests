import decimal
import ../rules/runs { Score }

// The tries or milliseconds that a label such as "30", "0.3 s", "15 min" or "2 h" stands for.
fn amount_of(label: Str) -> Int {
  (number, unit) = label.cut(' ')
  thousandths = decimal.read(number, 3) else panic("a label begins with a number")
  if unit is none { return thousandths / 1000 }
  thousandths * if unit == "h" { 3600 } else if unit == "min" { 60 } else { 1 }
}

fn over_seconds(low: Int, high: Int) -> LogScale { LogScale.over(low * 1000, high * 1000) }

test "any axis of time or tries has a tick, and each is where its label says" (
  start: u16,
  length: u16,
  measure: Measure,
  has_room: Bool,
) {
  unit = each(1, 100, 1000)
  low = (1 + Int(start)) * unit
  scale = LogScale.over(low, low + Int(length) * unit, room: if has_room { 1.15 } else { 1.0 })
  ticks = scale.ticks(measure)
  expect ticks.size >= 1
  for tick in ticks {
    expect 0.0 <= tick.at <= 1.0

    // An axis that's shorter than the third digit of its seconds may hold no time that can be
    // shown.
    if measure == :time and not has_room and 1000 < low < 60_000 and 0 < Int(length) * unit < 100 {
      expect ticks.size == 1 and (amount_of(tick.label) - low).abs() < 150
    } else {
      expect tick.at == scale.place(amount_of(tick.label))
    }
  }
}

test "an axis that holds none of the usual ticks gets a round one near its middle" {
  ends = [(61, 62), (70, 110), (200, 290), (3700, 7000), (11_000, 30_000)]
  expect ends.flat_map(((low, high)) => over_seconds(low, high).ticks(:time)).map(it => it.label)
    == ["61 s", "90 s", "4 min", "85 min", "5 h"]
  quick = [(4, 6), (41, 57), (350, 900), (12_310, 12_380), (60_110, 60_180)]
  expect quick.flat_map(((low, high)) => LogScale.over(low, high).ticks(:time)).map(it => it.label)
    == ["0.005 s", "0.05 s", "0.6 s", "12.4 s", "60.15 s"]
}

test "an axis of thousands of tries or of hours has ticks along its length" {
  expect LogScale.over(1, 4500).ticks(:tries).last()?.label == "3000"
  expect over_seconds(1, 50_000_000_000).ticks(:time).map(it => it.label)
    == ["1 s", "100 h", "1000000 h"]
  expect over_seconds(10_000_000, 50_000_000).ticks(:time).map(it => it.label) == ["10000 h"]
}

test "so does an axis that starts under a second" {
  expect LogScale.over(20, 1500).ticks(:time).map(it => it.label)
    == ["0.03 s", "0.1 s", "0.3 s", "1 s"]
  expect LogScale.over(1, 700_000).ticks(:time).map(it => it.label)
    == ["0.001 s", "0.1 s", "10 s", "10 min"]
}

test "an axis of scores holds them all, and stays from 0% to 100%" (one: Score, other: Score) {
  scale = ScoreScale.over([one, other])
  expect 0 <= scale.low <= min(one, other) and max(one, other) <= scale.high <= 1_000_000
  expect scale.low < scale.high
}
