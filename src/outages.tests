// Roof 0 is the gateway.
fn mesh_of(roof_count: Size, hops: [(Size, Size)]) -> Mesh {
  Mesh(List.filled_by(roof_count, at => at == 0), hops.map(((a, b)) => routes.Hop { a, b }))
}

test "a link in a chain cuts off all that's behind it, whatever else is broken" {
  chain = mesh_of(4, [(0, 1), (1, 2), (2, 3)])
  works = [each(true, false), each(true, false), each(true, false)]
  expect cut_off_by(chain, works, 0) == [1, 2, 3]
  expect cut_off_by(chain, works, 1) == [2, 3]
  expect cut_off_by(chain, works, 2) == [3]
}

test "a spare route saves a roof only if it works" {
  ring = mesh_of(3, [(0, 1), (1, 2), (2, 0)])
  expect cut_off_by(ring, [true, true, true], each(0, 1, 2)).is_empty()
  expect cut_off_by(ring, [true, true, false], 0) == [1, 2]
  expect cut_off_by(ring, [true, true, false], 2).is_empty()
}

test "either of two broken links between the same roofs would bring the roof back" {
  pair = mesh_of(2, [(0, 1), (0, 1)])
  expect cut_off_by(pair, [false, false], each(0, 1)) == [1]
  expect cut_off_by(pair, [true, true], each(0, 1)).is_empty()
  expect offline(pair, [false, false]) == [1]
}

test "a roof with no planned route is offline, but no link is blamed for it" {
  island = mesh_of(3, [(1, 2)])
  expect cut_off_by(island, [true], 0).is_empty()
  expect offline(island, [true]) == [1, 2]
}
