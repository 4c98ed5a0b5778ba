import ../helpers/samples { batch, heron, learning_rate, nimbus, recipe, tries, width }

test "a brush keeps the tries inside it, failed or not" {
  var brush = Brush()
  brush.set(learning_rate, Span.between(2, 1))
  expect brush.select(tries(heron, [80, 0, 82, 83])).map(it => it.number) == [2, 3]
}

test "a try has to be inside the span on every axis, and of a method that's shown" {
  var brush = Brush()
  brush.set(learning_rate, Span.between(4, 8))
  brush.set(width, Span.between(3, 3))
  brush.show(nimbus, false)
  expect brush.keeps(recipe(heron, rate: 8, units: 3))
  expect not brush.keeps(recipe(heron, rate: 8, units: 4))
  expect not brush.keeps(recipe(nimbus, rate: 8, units: 3))
}

test "a span that covers its axis, or runs off it, narrows nothing" {
  var brush = Brush()
  brush.set(batch, Span.between(0, 7))
  brush.set(width, Span.between(3, 12))
  expect not brush.narrows_any()
}

expect Span.between(2, 4).moved(-9, batch) == Span.between(0, 2)
expect Span.between(2, 4).moved(9, batch) == Span.between(5, 7)
