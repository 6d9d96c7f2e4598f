// Roof 0 is the gateway.
fn mesh_of(roof_count: Size, hops: [(Size, Size)]) -> Mesh {
  Mesh(List.filled_by(roof_count, at => at == 0), hops.map(((a, b)) => routes.Hop { a, b }))
}

fn counted(mesh: Mesh, works: [Bool], hop: Size) -> List<Size> {
  Routing(mesh, works).cut_off_by(hop)
}

test "a link in a chain cuts off all that's behind it, whatever else is broken" {
  chain = mesh_of(4, [(0, 1), (1, 2), (2, 3)])
  works = [each(true, false), each(true, false), each(true, false)]
  expect counted(chain, works, 0) == [1, 2, 3]
  expect counted(chain, works, 1) == [2, 3]
  expect counted(chain, works, 2) == [3]
}

test "a spare route saves a roof only if it works" {
  ring = mesh_of(3, [(0, 1), (1, 2), (2, 0)])
  expect counted(ring, [true, true, true], each(0, 1, 2)).is_empty()
  expect counted(ring, [true, true, false], 0) == [1, 2]
  expect counted(ring, [true, true, false], 2).is_empty()
}

test "either of two broken links between the same roofs would bring the roof back" {
  pair = mesh_of(2, [(0, 1), (0, 1)])
  expect counted(pair, [false, false], each(0, 1)) == [1]
  expect counted(pair, [true, true], each(0, 1)).is_empty()
  expect Routing(pair, [false, false]).offline() == [1]
}

test "a roof with no planned route is offline, but no link is blamed for it" {
  island = mesh_of(3, [(1, 2)])
  expect counted(island, [true], 0).is_empty()
  expect Routing(island, [true]).offline() == [1, 2]
}

test "routes that tie for the fewest repairs all count, and one with more doesn't" {
  ring = mesh_of(4, [(0, 1), (1, 2), (2, 3), (3, 0)])
  expect [0, 1, 2, 3].map(hop => counted(ring, [false, false, false, false], hop))
    == [[1, 2], [2], [2], [2, 3]]
  expect [0, 1, 2, 3].map(hop => counted(ring, [false, false, false, true], hop))
    == [[1], [], [2], [3]]
}

test "a broken link that leads nowhere, or between two roofs as far out, is nobody's repair" {
  mesh = mesh_of(3, [(0, 1), (0, 2), (1, 2), (1, 1)])
  expect counted(mesh, [false, false, false, false], each(2, 3)).is_empty()
}
