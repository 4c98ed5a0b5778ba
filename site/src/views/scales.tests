// The tries or seconds that a label such as "30", "90 s", "15 min" or "2 h" stands for.
fn amount_of(label: Str) -> Int {
  (number, unit) = label.cut(' ')
  size = if unit == "h" { 3600 } else if unit == "min" { 60 } else { 1 }
  (number.to_int() else panic("a label begins with a whole number")) * size
}

test "any axis of time or tries has a tick, and each is where its label says" (
  start: u16,
  length: u16,
  measure: Measure,
  has_room: Bool,
) {
  low = 1 + Int(start)
  scale = LogScale.over(low, low + length, room: if has_room { 1.15 } else { 1.0 })
  ticks = scale.ticks(measure)
  expect ticks.size >= 1
  for tick in ticks {
    expect 0.0 <= tick.at <= 1.0 and tick.at == scale.place(amount_of(tick.label))
  }
}
