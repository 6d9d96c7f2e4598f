// Roof 0 is the gateway. 0, 1 and 2 make a ring, 3 hangs from 2, and 4 has no link.
fn ring() -> Mesh {
  hops = [(0, 1), (2, 1), (2, 0), (3, 2)].map(((a, b)) => Hop { a, b })
  Mesh([true, false, false, false, false], hops)
}

test "a ring survives one failure, but not two" {
  expect ring().online([true, true, true, true]) == [true, true, true, true, false]
  expect ring().online([false, true, true, true]) == [true, true, true, true, false]
  expect ring().online([true, false, false, true]) == [true, true, false, false, false]
}

test "any gateway will do" {
  mesh = Mesh([true, false, true], [Hop { a: 0, b: 1 }, Hop { a: 1, b: 2 }])
  expect mesh.online([false, true]) == [true, true, true]
  expect mesh.online([false, false]) == [true, false, true]
}

test "with no gateway, nobody is online" {
  expect Mesh([false, false], [Hop { a: 0, b: 1 }]).online([true]) == [false, false]
  expect Mesh([], []).online([]).is_empty()
}

test "a roof's repairs are those of its best route, even if that's the long way round" {
  expect ring().fewest_repairs([true, true, true, true]) == [0, 0, 0, 0, none]
  expect ring().fewest_repairs([true, true, false, false]) == [0, 0, 0, 1, none]
  expect ring().fewest_repairs([false, false, false, false]) == [0, 1, 1, 2, none]
  expect Mesh([false, false], [Hop { a: 0, b: 1 }]).fewest_repairs([true]) == [none, none]
}
