import ./samples { radio, roof, valley_of }

// The links between A's radios and those of B, which is to the east.
fn links_of(a_radios: Str, b_radios: Str, kilometers: F64 = 1.0) -> List<Link> {
  network = valley_of([roof("A", 0.0, 0.0) + a_radios, roof("B", kilometers, 0.0) + b_radios])
  find(network, signal.free_space)
}

// The defects of each of them, where no partner is missing.
fn defects_of(a_radios: Str, b_radios: Str, kilometers: F64 = 1.0) -> List<List<Defect>> {
  found = links_of(a_radios, b_radios, kilometers)
  expect found.all(link => link.far is :station(_))
  found.map(link => link.defects)
}

const good_a = radio("x", 90, 36, ["B/x"])
const good_b = radio("x", 270, 36, ["A/x"])

test "radios that face and name each other make one link that works" {
  expect defects_of(good_a, good_b) == [[]]
  expect defects_of(radio("x", 105, 36, ["B/x"]), radio("x", 255, 36, ["A/x"])) == [[]]
}

test "the ends have to agree on a channel's center and its width" {
  expect defects_of(good_a, radio("x", 270, 37, ["A/x"])) == [[:channels_differ]]
  expect defects_of(good_a, good_b + "width: 10") == [[:channels_differ]]
  expect defects_of(good_a, good_b.replace("channel: 36", "channel: 5180 MHz")) == [[]]
}

test "either end can point the wrong way" {
  expect defects_of(radio("x", 106, 36, ["B/x"]), good_b) == [[:points_away(0, 90)]]
  expect defects_of(good_a, radio("x", 90, 36, ["A/x"])) == [[:points_away(1, 270)]]
}

test "every defect of a link is found" {
  expect defects_of(radio("x", 0, 36, ["B/x"]), radio("x", 0, 40))
    == [[:not_named_back, :channels_differ, :points_away(0, 90), :points_away(1, 270)]]
}

test "a partner has to exist, and to name the radio back" {
  expect defects_of(radio("x", 90, 36), good_b) == [[:not_named_back]]

  missing = links_of(radio("x", 90, 36, ["B/y", "C/x"]), "")
  expect missing.map(link => link.far) is [:no_such_radio(1, _), :no_such_roof(_)]
  expect missing.all(
    link => not link.works() and not link.is_named_back() and link.defects.is_empty()
  )
}

test "each end has to hear the other" {
  expect defects_of(good_a, good_b, 100.0) == [[:too_weak(0, -97.1), :too_weak(1, -97.1)]]
  expect defects_of(good_a + "power: -10", good_b) == [[:too_weak(1, -87.1)]]
}

test "roofs at the same position can't be aimed at each other" {
  expect defects_of(good_a, good_b, 0.0) == [[:same_position]]
}

test "a sector has a link with each of its partners" {
  expect defects_of(radio("x", 90, 36, ["B/x", "B/y"]), good_b + radio("y", 270, 40, ["A/x"]))
    == [[], [:channels_differ]]
}

test "roofs at one position that's written in two ways can't be linked" {
  (here, there) =
    each(("10\nlongitude: 180", "10\nlongitude: -180"), ("90\nlongitude: 0", "90\nlongitude: 50"))
  a = "roof: A\nhomes: 1\nlatitude: {here}\n" + good_a.replace("beam: 30", "beam: 360")
  b = "roof: B\nhomes: 1\nlatitude: {there}\n" + good_b.replace("beam: 30", "beam: 360")
  expect find(valley_of([a, b]), signal.free_space).map(link => link.defects) == [[:same_position]]
}
