import ./samples { radio, roof, valley_of }

// A/x links to B/x, which is 1 km to the east. This lists what A/x hears from the other roofs.
fn heard_at_a(others: [Text], a_radios: Str = "", b_partners: [Text] = ["A/x"]) -> List<Text> {
  a = roof("A", 0.0, 0.0) + radio("x", 90, 36, ["B/x"]) + a_radios
  b = roof("B", 1.0, 0.0) + radio("x", 270, 36, b_partners)
  stations = valley_of([a, b] + others).stations
  partner = stations.first_where(station => station.label == "B/x") else panic("B has a radio")
  heard_by(stations[0], partner, stations, signal.free_space)
    .map(one => "{stations[one.transmitter].label} {one.strength}")
}

const behind_b = roof("C", 2.0, 0.0)

test "a transmitter is blamed only if its channel overlaps" {
  expect heard_at_a([behind_b + radio("x", 270, each(36, 39))]) is [_]
  expect heard_at_a([behind_b + radio("x", 270, each(32, 40, 1))]).is_empty()
}

test "a transmitter is blamed only if it's loud enough" {
  expect heard_at_a([behind_b + radio("x", 270, 36)]) == ["C/x -63.2"]
  expect heard_at_a([behind_b + radio("x", 90, 36)]).is_empty()
}

test "the loudest comes first, even from outside the beam or the same roof" {
  beside = roof("D", 0.0, 0.1) + radio("x", 180, 36)
  expect heard_at_a([behind_b + radio("x", 270, 36), beside], a_radios: radio("y", 0, 36))
    == ["A/y -56.7", "D/x -62.1", "C/x -63.2"]
}

test "a sector's other clients take turns, but only if they really are its clients" {
  near_a = roof("C", 0.1, 0.0)
  client = near_a + radio("x", 90, 36, ["B/x"])
  expect heard_at_a([client], b_partners: ["A/x", "C/x"]).is_empty()
  expect heard_at_a([client]) is [_]
  expect heard_at_a([near_a + radio("x", 90, 37, ["B/x"])], b_partners: ["A/x", "C/x"]) is [_]
}
