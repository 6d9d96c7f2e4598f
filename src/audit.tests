import ./samples { radio, roof, valley_of }

// Each fault's near end and its homes, in order.
fn ranking(files: [Text]) -> List<Text> {
  network = valley_of(files)
  audit = run(network, signal.free_space)
  audit.faults.map(fault => "{network.stations[audit.links[fault.link].near].label} {fault.homes}")
}

const hub = roof("Hub", 0.0, 0.0) + radio("e", 90, 36, ["A/w"]) + radio("n", 0, 44, ["B/s"])

test "the fault that cuts off the most homes comes first" {
  a = roof("A", 1.0, 0.0, homes: 2) + radio("w", 0, 36, ["Hub/e"])
  b = roof("B", 0.0, 1.0, homes: 5) + radio("s", 180, 48, ["Hub/n"])
  expect ranking([hub, a, b]) == ["B/s 5", "A/w 2"]
}

test "a link with interference is a fault, but still a working route" {
  a = roof("A", 1.0, 0.0, homes: 2) + radio("w", 270, 36, ["Hub/e"]) + radio("hotspot", 0, 36)
  b = roof("B", 0.0, 1.0, homes: 2) + radio("s", 180, 48, ["Hub/n"])
  expect ranking([hub, a, b]) == ["B/s 2", "A/w 2"]  // The broken link wins the tie.
  expect run(valley_of([hub, a, b]), signal.free_space).offline == [1]
}

test "a broken link costs nothing while another route works" {
  a = roof("A", 1.0, 0.0) + radio("w", 270, 36, ["Hub/e"]) + radio("nw", 315, 100, ["B/se"])
  b = roof("B", 0.0, 1.0) + radio("s", 180, 48, ["Hub/n"]) + radio("se", 135, 100, ["A/nw"])
  expect ranking([hub, a, b]) == ["B/s 0"]
}

test "a misspelled radio still shows the homes that depend on it" {
  lone_hub = roof("Hub", 0.0, 0.0)
  a = roof("A", 1.0, 0.0, homes: 4) + radio("w", 270, 36, ["Hub/typo", "Nowhere/x"])
  expect ranking([lone_hub, a]) == ["A/w 4", "A/w 0"]
}

test "an empty network has no faults" { expect ranking([]).is_empty() }

test "what a hotspot hears isn't checked, and nor is a link whose partner is missing" {
  neighbor = roof("B", 0.01, 0.0) + radio("wifi", 270, 36)
  expect ranking([roof("Hub", 0.0, 0.0) + radio("wifi", 90, 36), neighbor]).is_empty()

  lonely = roof("Hub", 0.0, 0.0) + radio("e", 90, 36, [each("B/typo", "Nowhere/x")])
  expect run(valley_of([lonely, neighbor]), signal.free_space).faults is [fault]
    and fault.heard_at_near.is_empty()
}

test "a sector's client takes turns even while its own link is broken" {
  sector = roof("Hub", 0.0, 0.0) + radio("e", 90, 36, ["A/x", "B/x"])
  turned_to_b = roof("A", 1.0, 0.0) + radio("x", 90, 36, ["Hub/e"])
  b = roof("B", 2.0, 0.0) + radio("x", 270, 36, ["Hub/e"])
  expect ranking([sector, turned_to_b, b]) == ["A/x 1"]

  // It's blamed once the sector no longer names it.
  expect ranking([sector.replace("partner: A/x\n", ""), turned_to_b, b]) == ["A/x 1", "B/x 1"]
}
