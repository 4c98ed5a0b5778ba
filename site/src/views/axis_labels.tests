import ../helpers/samples { batch, learning_rate }
import ../rules/settings { Value }

expect axis_labels(batch).clipped.map(it => it.label.text) == ["8", "32", "128", "512", "1024"]
expect axis_labels(learning_rate).clipped.map(it => it.label.level) == [0, 6, 12, 18, 23]

type Length = Int where 0 <= it <= 30

test "labels never overlap, whatever their number and lengths" (first: Length, rest: List<Length>) {
  lengths = [first].list() + rest
  count = each(1, 2, 5, 6, 7, 8, 9, 5000)
  values = List.filled_by(count, i => Value.name("x".repeat(lengths[i % lengths.size])))
  labels = axis_labels(Setting { ..batch, values }).clipped
  expect labels[0].label.level == 0 and labels[labels.size - 1].label.level == count - 1
  expect count > 6 or labels.size == count
  for i in 1..labels.size {
    expect labels[i - 1].label.at + labels[i - 1].room / 2.0
      <= labels[i].label.at - labels[i].room / 2.0 + 1e-9
  }
}
