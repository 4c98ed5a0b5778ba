import ../helpers/samples { batch }

fn dragged(before: Span, levels: [Int]) -> Span {
  xs = levels.map(level => F64(level) * 40.0 + 20.0)
  var drag = Drag { setting: batch, pointer: 1, first_x: xs[0], first_level: levels[0], before }
  for x in xs { _ = drag.move_to(x, 320.0) }
  drag.drop_at(xs[xs.size - 1], 320.0)
}

test "a drag draws a brush in either direction, down to one level" {
  expect dragged(Span.whole(batch), [5, 2]) == Span.between(2, 5)
  expect dragged(Span.between(0, 1), [3, 4, 3]) == Span.between(3, 3)
}

test "a brush slides, and stays when it's clicked, but goes at a click beside it" {
  expect dragged(Span.between(1, 3), [2, 7]) == Span.between(5, 7)
  expect dragged(Span.between(1, 3), [2]) == Span.between(1, 3)
  expect dragged(Span.between(1, 3), [4]) == Span.whole(batch)
}

expect [-0.2, 0.124, 0.125, 1.0].map(place => level_at(place, batch)) == [0, 0, 1, 7]
