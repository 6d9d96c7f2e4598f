// Lemmas about the fewest repairs. A reader of the rules can skip them.
part of routes

spec fn repairs_of(works: [Bool], at: Int) -> Int {
  if works.get(at) == false { 1 } else { 0 }
}

spec fn Mesh.has_route_across(self, works: [Bool], hop: Int, roof: Int, repairs: Int) -> Bool {
  opaque
  any route: Route {
    @is_route_to(route.crossed, roof)
      and route.crossed.has(hop)
      and broken_on(works, route.crossed) <= repairs
  }
}

proof fn route_is_witness(
  mesh: Mesh,
  works: [Bool],
  hop: Int,
  roof: Int,
  route: Route,
  limit: Int,
) {
  require mesh.is_route_to(route.crossed, roof)
  claim mesh.has_route_with(works, roof, broken_on(works, route.crossed))
  claim if route.crossed.has(hop) and broken_on(works, route.crossed) <= limit {
    mesh.has_route_across(works, hop, roof, limit)
  }
}

proof fn route_goes_on(mesh: Mesh, works: [Bool], crossed: [Int], at: Int, from: Int) {
  require 0 <= at < mesh.hops.size, mesh.hops[at].touches(from), mesh.is_route_to(crossed, from)
  claim mesh.is_route_to(crossed + [at], mesh.hops[at].other_end(from))
  claim broken_on(works, crossed + [at]) == broken_on(works, crossed) + repairs_of(works, at)
}

proof fn repairs_add_up(mesh: Mesh, works: [Bool], at: Int, from: Int, so_far: Int) {
  require 0 <= at < mesh.hops.size, mesh.hops[at].touches(from)
  require mesh.has_route_with(works, from, so_far)

  spec to = mesh.hops[at].other_end(from)
  spec repairs = so_far + repairs_of(works, at)
  claim mesh.has_route_with(works, to, repairs) and mesh.has_route_across(works, at, to, repairs)

  prove every route: Route {
    if mesh.is_route_to(route.crossed, from) and broken_on(works, route.crossed) == so_far {
      mesh.has_route_with(works, to, repairs) and mesh.has_route_across(works, at, to, repairs)
    }
  } by {
    route_goes_on(mesh, works, route.crossed, at, from)
    route_is_witness(mesh, works, at, to, Route { crossed: route.crossed + [at] }, repairs)
  }
}

proof fn route_across_goes_on(
  mesh: Mesh,
  works: [Bool],
  hop: Int,
  at: Int,
  from: Int,
  so_far: Int,
) {
  require 0 <= at < mesh.hops.size, mesh.hops[at].touches(from)
  require mesh.has_route_across(works, hop, from, so_far)

  spec to = mesh.hops[at].other_end(from)
  spec repairs = so_far + repairs_of(works, at)
  claim mesh.has_route_across(works, hop, to, repairs)

  prove every route: Route {
    if mesh.is_route_to(route.crossed, from)
        and route.crossed.has(hop)
        and broken_on(works, route.crossed) <= so_far {
      mesh.has_route_across(works, hop, to, repairs)
    }
  } by {
    route_goes_on(mesh, works, route.crossed, at, from)
    route_is_witness(mesh, works, hop, to, Route { crossed: route.crossed + [at] }, repairs)
  }
}

proof fn no_route_has_fewer(mesh: Mesh, works: [Bool], fewest: [Size?], crossed: [Int], roof: Int) {
  require mesh.are_fewest_repairs(works, fewest), mesh.is_route_to(crossed, roof)
  claim takes_at_most(fewest, roof, broken_on(works, crossed))

  if crossed.last() is some(last) {
    no_route_has_fewer(
      mesh,
      works,
      fewest,
      crossed[..crossed.size - 1],
      mesh.hops[last].other_end(roof),
    )
  }
}

// `mended` is `works` with one broken hop mended.
pub spec fn is_mended(works: [Bool], hop: Int, mended: [Bool]) -> Bool {
  works.get(hop) == false
    and mended.size == works.size
    and every at in 0..works.size { mended[at] == (at == hop or works[at]) }
}

proof fn mending_saves_on_routes_across(works: [Bool], hop: Int, mended: [Bool], crossed: [Int]) {
  require is_mended(works, hop, mended)
  claim broken_on(mended, crossed) <= broken_on(works, crossed)
  claim crossed.has(hop) == (broken_on(mended, crossed) < broken_on(works, crossed))

  if crossed.size > 0 {
    mending_saves_on_routes_across(works, hop, mended, crossed[..crossed.size - 1])
  }
}

// A route may cross the mended hop many times. But if it does better than the roof does today, then
// one crossing will do.
proof fn one_crossing_is_enough(
  mesh: Mesh,
  works: [Bool],
  fewest: [Size?],
  hop: Int,
  mended: [Bool],
  crossed: [Int],
  roof: Int,
) {
  require mesh.are_fewest_repairs(works, fewest),
    is_mended(works, hop, mended),
    0 <= hop < mesh.hops.size
  require mesh.is_route_to(crossed, roof)

  spec left = broken_on(mended, crossed)
  claim takes_at_most(fewest, roof, left) or mesh.has_route_across(works, hop, roof, left + 1)
  claim takes_at_most(fewest, roof, left)
    or takes_at_most(fewest, mesh.hops[hop].a, left)
    or takes_at_most(fewest, mesh.hops[hop].b, left)

  if crossed.last() is some(last) {
    earlier = crossed[..crossed.size - 1]
    from = mesh.hops[last].other_end(roof)
    so_far = broken_on(mended, earlier)
    one_crossing_is_enough(mesh, works, fewest, hop, mended, earlier, from)
    if takes_at_most(fewest, from, so_far) and fewest[from] is some(count) {
      repairs_add_up(mesh, works, last, from, count)
    } else {
      route_across_goes_on(mesh, works, hop, last, from, so_far + 1)
    }
  }
}

proof fn best_route_is_witness(mesh: Mesh, works: [Bool], fewest: [Size?], hop: Int, roof: Int) {
  require mesh.are_fewest_repairs(works, fewest), 0 <= roof < fewest.size
  claim mesh.is_among_fewest_repairs(works, hop, roof)
    == (works.get(hop) == false
      and fewest[roof] is some(count)
      and mesh.has_route_across(works, hop, roof, count))

  prove every route: Route {
    if mesh.is_route_to(route.crossed, roof) {
      takes_at_most(fewest, roof, broken_on(works, route.crossed))
    }
  } by {
    no_route_has_fewer(mesh, works, fewest, route.crossed, roof)
  }
}

pub proof fn mending_saves_a_repair(
  mesh: Mesh,
  works: [Bool],
  fewest: [Size?],
  hop: Int,
  mended: [Bool],
  once_mended: [Size?],
  roof: Int,
) {
  require mesh.are_fewest_repairs(works, fewest), mesh.are_fewest_repairs(mended, once_mended)
  require is_mended(works, hop, mended), 0 <= roof < fewest.size, 0 <= roof < once_mended.size
  claim (once_mended[roof] != fewest[roof]) == mesh.is_among_fewest_repairs(works, hop, roof)

  best_route_is_witness(mesh, works, fewest, hop, roof)
  if fewest[roof] is some(count) {
    prove every route: Route {
      if mesh.is_route_to(route.crossed, roof) and broken_on(works, route.crossed) <= count {
        takes_at_most(once_mended, roof, if route.crossed.has(hop) { count - 1 } else { count })
      }
    } by {
      // Mending the hop makes a route cheaper just if the route crosses it.
      mending_saves_on_routes_across(works, hop, mended, route.crossed)

      // Today's best route is still there once the hop is mended, so it limits the new count.
      no_route_has_fewer(mesh, mended, once_mended, route.crossed, roof)
    }
  }

  if once_mended[roof] is some(left) {
    prove every route: Route {
      if mesh.is_route_to(route.crossed, roof) and broken_on(mended, route.crossed) == left {
        fewest[roof] is some(count)
          and (count <= left or mesh.has_route_across(works, hop, roof, count))
      }
    } by {
      no_route_has_fewer(mesh, works, fewest, route.crossed, roof)
      one_crossing_is_enough(mesh, works, fewest, hop, mended, route.crossed, roof)
    }
  }
}

proof fn route_that_is_up_works(mesh: Mesh, is_up: [Bool], crossed: [Int], roof: Int) {
  require mesh.is_route_to(crossed, roof), is_up.size == mesh.hops.size
  claim mesh.has_route(is_up, roof) or any at in crossed { is_up.get(at) == false }

  if crossed.last() is some(last) {
    from = mesh.hops[last].other_end(roof)
    route_that_is_up_works(mesh, is_up, crossed[..crossed.size - 1], from)
    if is_up[last] and mesh.has_route(is_up, from) {
      route_crosses_hop(mesh, is_up, last, from, roof)
    }
  }
}

pub spec fn all_work(is_up: [Bool], works: [Bool]) -> Bool {
  every at in 0..is_up.size {
    if is_up[at] { works.get(at) == true }
  }
}

proof fn chain_has_a_count(mesh: Mesh, works: [Bool], fewest: [Size?], is_up: [Bool], steps: Int) {
  require mesh.are_fewest_repairs(works, fewest)
  claim every roof in 0..fewest.size {
    if mesh.is_within(is_up, roof, steps) {
      fewest[roof] is some(count) and (count == 0 or not all_work(is_up, works))
    }
  }

  if steps > 0 { chain_has_a_count(mesh, works, fewest, is_up, steps - 1) }
}

proof fn route_has_a_count(mesh: Mesh, works: [Bool], fewest: [Size?], is_up: [Bool], roof: Int) {
  require mesh.are_fewest_repairs(works, fewest), 0 <= roof < fewest.size
  claim if mesh.has_route(is_up, roof) {
    fewest[roof] is some(count) and (count == 0 or not all_work(is_up, works))
  }

  prove every steps: Steps {
    if mesh.is_within(is_up, roof, steps.count) {
      fewest[roof] is some(count) and (count == 0 or not all_work(is_up, works))
    }
  } by {
    chain_has_a_count(mesh, works, fewest, is_up, steps.count)
  }
}

// If a roof has a route over the hops in `more`, and none over those in `fewer`, then its best
// routes have a hop that `fewer` lacks.
pub proof fn best_route_has_a_lost_hop(
  mesh: Mesh,
  works: [Bool],
  fewest: [Size?],
  more: [Bool],
  fewer: [Bool],
  roof: Int,
) {
  require mesh.are_fewest_repairs(works, fewest),
    0 <= roof < fewest.size,
    fewer.size == mesh.hops.size
  require mesh.has_route(more, roof), not mesh.has_route(fewer, roof), all_work(works, fewer)
  claim any hop in 0..fewer.size {
    not fewer[hop] and mesh.is_among_fewest_repairs(works, hop, roof)
  }

  route_has_a_count(mesh, works, fewest, more, roof)
  if fewest[roof] is some(count) {
    prove every route: Route {
      if mesh.is_route_to(route.crossed, roof) and broken_on(works, route.crossed) == count {
        any hop in 0..fewer.size {
          not fewer[hop] and mesh.is_among_fewest_repairs(works, hop, roof)
        }
      }
    } by {
      route_that_is_up_works(mesh, fewer, route.crossed, roof)
      if route.crossed.first_where(at => fewer.get(at) == false) is some(hop) {
        best_route_is_witness(mesh, works, fewest, hop, roof)
      }
    }
  }
}

pub proof fn roof_with_repairs_is_offline(
  mesh: Mesh,
  works: [Bool],
  fewest: [Size?],
  is_up: [Bool],
  hop: Int,
  roof: Int,
) {
  require mesh.are_fewest_repairs(works, fewest), 0 <= roof < fewest.size, all_work(is_up, works)
  claim if mesh.is_among_fewest_repairs(works, hop, roof) { not mesh.has_route(is_up, roof) }

  route_has_a_count(mesh, works, fewest, is_up, roof)
}

pub proof fn online_roof_needs_no_repairs(
  mesh: Mesh,
  works: [Bool],
  fewest: [Size?],
  is_up: [Bool],
  roof: Int,
) {
  require mesh.are_fewest_repairs(works, fewest), 0 <= roof < fewest.size
  require is_up.size == works.size, all_work(is_up, works), all_work(works, is_up)
  claim mesh.has_route(is_up, roof) == (fewest[roof] == 0)

  route_has_a_count(mesh, works, fewest, is_up, roof)
  prove every route: Route {
    if mesh.is_route_to(route.crossed, roof) and broken_on(works, route.crossed) == 0 {
      mesh.has_route(is_up, roof)
    }
  } by {
    route_that_is_up_works(mesh, is_up, route.crossed, roof)
  }
}
