import ../helpers/samples { batch, learning_rate }
import ../rules/settings { Value }

expect axis_labels(batch).map(it => it.text) == ["8", "32", "128", "512", "1024"]
expect axis_labels(learning_rate).map(it => it.level) == [0, 6, 12, 18, 23]

type Length = Int where 0 <= it <= 30

test "labels never overlap, whatever their number and lengths" (first: Length, rest: List<Length>) {
  lengths = [first].list() + rest
  count = each(1, 2, 5, 6, 7, 8, 9, 5000)
  values = List.filled_by(count, i => Value.name("x".repeat(lengths[i % lengths.size])))
  labels = axis_labels(Setting { ..batch, values })
  expect labels[0].level == 0 and labels[labels.size - 1].level == count - 1
  expect count > 6 or labels.size == count
  for i in 1..labels.size {
    expect labels[i - 1].at + labels[i - 1].width / 2.0
      <= labels[i].at - labels[i].width / 2.0 + 1e-9
  }
}
