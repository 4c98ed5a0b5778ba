import ../rules/samples { batch, learning_rate }

expect axis_labels(batch).map(it => it.text) == ["8", "32", "128", "512", "1024"]
expect axis_labels(learning_rate).map(it => it.level) == [0, 6, 12, 18, 23]

test "a name that's a long number keeps its size in its label" {
  values: List<Text> = [
    "-0.00000012345", "5.16123456e-05", "0.24414086123", "0.0010001", "1000000000",
  ]
  expect axis_labels(Setting { ..batch, values }).map(it => it.text)
    == ["-1.2…e-7", "5.1…e-5", "0.24414086123", "0.0010001", "1e9"]
}

type Length = Int where 0 <= it <= 30

test "labels never overlap, whatever their number and lengths" (first: Length, rest: List<Length>) {
  lengths = [first].list() + rest
  count = each(1, 2, 5, 6, 7, 8, 9, 5000)
  values = List.filled_by(count, i => "x".repeat(lengths[i % lengths.size]))
  labels = axis_labels(Setting { ..batch, values })
  expect labels[0].level == 0 and labels[labels.size - 1].level == count - 1
  expect count > 6 or labels.size == count
  for i in 1..labels.size {
    expect labels[i - 1].at + labels[i - 1].width / 2.0
      <= labels[i].at - labels[i].width / 2.0 + 1e-9
  }
}
