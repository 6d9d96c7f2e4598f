import ./samples { radio, roof, valley_of }

// B is 1 km east of A. At 5180 MHz that loses 32.45 + 0 + 74.29 dB. Each radio has 20 dBm and,
// with a 30 degree beam, 14.8 dBi.
fn strength_between(a_direction: Int, b_direction: Int, formula: Formula) -> Decibels {
  a = roof("A", 0.0, 0.0) + radio("x", a_direction, 36)
  b = roof("B", 1.0, 0.0) + radio("x", b_direction, 36)
  stations = valley_of([a, b]).stations
  formula.strength(stations[0], stations[1])
}

test "each antenna that faces away costs 25 dB" {
  expect strength_between(90, 270, free_space) == -57.1
  expect strength_between(0, 270, free_space) == -82.1
  expect strength_between(90, 0, free_space) == -82.1
  expect strength_between(0, 0, free_space) == -107.1
}

test "the formula's coefficients can be changed" {
  formula = Formula { ..free_space, base: 100, distance: 30, frequency: 0, off_beam: 10 }
  expect formula.path_loss(10_000.0, Channel { center: 5180, width: 20 }) == 130
  expect strength_between(0, 270, formula) == -60.4
}

test "radios on one roof are 3 meters apart, and outside each other's beams" {
  stations = valley_of([roof("A", 0.0, 0.0) + radio("x", 0, 36) + radio("y", 180, 36)]).stations
  expect free_space.strength(stations[0], stations[1]) == -56.7
}

test "a signal that's exactly at the sensitivity is heard" {
  expect free_space.is_audible(-85) and not free_space.is_audible(-85.1)
}
