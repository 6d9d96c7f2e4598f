// How many repairs each roof is from the internet.
part of routes

pub spec data Route { crossed: [Int] }  // The positions of its hops, from the gateway on.

// The hops lead, one after another, from a gateway to the roof, whether they work or not.
pub spec fn Mesh.is_route_to(self, crossed: [Int], roof: Int) -> Bool {
  last = crossed.last() else return @is_gateway.get(roof) == true
  @hops.get(last) is some(hop)
    and hop.touches(roof)
    and @is_route_to(crossed[..crossed.size - 1], hop.other_end(roof))
}

pub spec fn broken_on(works: [Bool], crossed: [Int]) -> Int {
  crossed.count(at => works.get(at) == false)
}

// The hop is broken, and lies on a route to the roof that has the fewest broken hops.
pub spec fn Mesh.is_among_fewest_repairs(self, works: [Bool], hop: Int, roof: Int) -> Bool {
  opaque
  works.get(hop) == false and any route: Route {
    @is_route_to(route.crossed, roof) and route.crossed.has(hop) and every other: Route {
      if @is_route_to(other.crossed, roof) {
        broken_on(works, route.crossed) <= broken_on(works, other.crossed)
      }
    }
  }
}

spec fn Mesh.has_route_with(self, works: [Bool], roof: Int, repairs: Int) -> Bool {
  opaque
  any route: Route {
    @is_route_to(route.crossed, roof) and broken_on(works, route.crossed) == repairs
  }
}

spec fn takes_at_most(fewest: [Size?], roof: Int, repairs: Int) -> Bool {
  0 <= roof < fewest.size and fewest[roof] is some(count) and count <= repairs
}

// Crossing the hop from this roof is no better a way to its other end than the one that's known.
spec fn Mesh.is_no_shortcut(self, works: [Bool], fewest: [Size?], at: Int, from: Int) -> Bool {
  hop = @hops.get(at) else return true
  some(some(so_far)) = fewest.get(from) else return true
  takes_at_most(
    fewest,
    hop.other_end(from),
    if works.get(at) == false { so_far + 1 } else { so_far },
  )
}

// Each count is that of a real route, a gateway's is 0, and no hop could improve on any.
pub spec fn Mesh.are_fewest_repairs(self, works: [Bool], fewest: [Size?]) -> Bool {
  opaque
  works.size == @hops.size
    and fewest.size == @is_gateway.size
    and (every roof in 0..fewest.size {
      if fewest[roof] is some(count) { @has_route_with(works, roof, count) }
    })
    and (every roof in 0..fewest.size {
      if @is_gateway[roof] { fewest[roof] == 0 }
    })
    and every at, hop in @hops {
      @is_no_shortcut(works, fewest, at, hop.a) and @is_no_shortcut(works, fewest, at, hop.b)
    }
}

// For each roof, the fewest broken hops on any planned route to it, or none if it has no such
// route.
pub fn Mesh.fewest_repairs(self, works: [Bool]) -> List<Size?> {
  require works.size == @hops.size
  claim result.size == @is_gateway.size
  claim @are_fewest_repairs(works, result)

  var fewest = List<Size?>(), waiting = Deque<Size>()
  for roof, is_gateway in @is_gateway {
    fewest.push(if is_gateway { 0 } else { none })
    if is_gateway { waiting.push_back(roof) }
  }

  while waiting.pop_front() is some(roof) {
    invariant every r in 0..fewest.size {
      if @is_gateway[r] { fewest[r] == 0 }
    }

    invariant every r in 0..fewest.size {
      if fewest[r] is some(count) { @has_route_with(works, r, count) }
    }

    // A hop can only be a shortcut from a roof that's still waiting.
    invariant every at, hop in @hops {
      @is_no_shortcut(works, fewest, at, hop.a) or waiting.has(hop.a)
    }

    invariant every at, hop in @hops {
      @is_no_shortcut(works, fewest, at, hop.b) or waiting.has(hop.b)
    }

    so_far = fewest[roof] else panic("a roof only waits once it has been reached")
    for done, at in @hops_at[roof] {
      invariant fewest.size == @is_gateway.size and fewest[roof] == so_far

      invariant every i, hop in @hops {
        @is_no_shortcut(works, fewest, i, hop.a)
          or waiting.has(hop.a)
          or (hop.a == roof and @hops_at[roof][done..].has(i))
      }

      invariant every i, hop in @hops {
        @is_no_shortcut(works, fewest, i, hop.b)
          or waiting.has(hop.b)
          or (hop.b == roof and @hops_at[roof][done..].has(i))
      }

      hop = @hops[at]
      neighbor = if hop.a == roof { hop.b } else { hop.a }
      repairs = if works[at] { so_far } else { so_far + 1 }
      if fewest[neighbor] is some(known) and known <= repairs { continue }
      proof repairs_add_up(self, works, at, roof, so_far)
      fewest[neighbor] = repairs

      // The roofs with the fewest repairs go first, so that none has to wait more than twice.
      if works[at] { waiting.push_front(neighbor) } else { waiting.push_back(neighbor) }
    }
  }

  fewest
}
