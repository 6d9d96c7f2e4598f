test "a beam includes its edges, and nothing past them" {
  beam = Beam { direction: 90, width: 25 }
  expect beam.covers(77.5) and beam.covers(90) and beam.covers(102.5)
  expect not beam.covers(77.49) and not beam.covers(102.51) and not beam.covers(270)
}

test "a beam can cross north" {
  beam = Beam { direction: 355, width: 30 }
  expect beam.covers(340) and beam.covers(0) and beam.covers(360) and beam.covers(10)
  expect not beam.covers(10.01)
  expect beam.angle_to(10) == 15
}

test "an omnidirectional antenna covers everything" (direction: Direction, bearing: Direction) {
  expect Beam { direction, width: 360 }.covers(bearing)
}
