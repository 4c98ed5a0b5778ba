import ../helpers/samples { heron, nimbus }

test "a lead that flickers is drawn in few pieces, but a rival's one millisecond still shows" {
  var stretches = List.filled_by(100_000, i => Stretch {
    lead: if i % 2 == 0 { :ahead(nimbus) } else { :tied },
    first: 1_000_000 + i,
    last: 1_000_000 + i,
  })

  stretches[501].lead = :ahead(heron)
  drawn = pieces(stretches, LogScale.over(1, 1_100_000))
  expect drawn.size < 100 and drawn.count(it => it.0 == :ahead(heron)) == 1
}
