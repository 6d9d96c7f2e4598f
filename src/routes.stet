// Which roofs can reach the internet. Roofs and hops are known by their positions in a list.
part repairs, proofs/repairs

// A link as a router sees it. Traffic crosses it either way, and passes freely within a roof.
pub data Hop { a: Size, b: Size }

pub type Mesh {
  pub readonly is_gateway: List<Bool>,
  pub readonly hops: List<Hop>,
  hops_at: List<List<Size>>,  // The hops that touch each roof.
}
  claim @hops_at.size == @is_gateway.size
  claim every hop in @hops { hop.a < @is_gateway.size and hop.b < @is_gateway.size }
  claim every at, hop in @hops { @hops_at[hop.a].has(at) and @hops_at[hop.b].has(at) }
  claim every roof, touching in @hops_at {
    every at in touching { at < @hops.size and @hops[at].touches(roof) }
  }

pub fn Mesh.new(is_gateway: [Bool], hops: [Hop]) -> Mesh {
  claim result.is_gateway == is_gateway and result.hops == hops

  var hops_at = List.filled(is_gateway.size, List<Size>())
  for at, hop in hops {
    hops_at[hop.a].push(at)
    hops_at[hop.b].push(at)
  }

  Mesh { is_gateway, hops, hops_at }
}

spec fn Hop.touches(self, roof: Int) -> Bool { @a == roof or @b == roof }

spec fn Hop.other_end(self, roof: Int) -> Int {
  if @a == roof { @b } else { @a }
}

pub spec fn Mesh.is_within(self, is_up: [Bool], roof: Int, steps: Int) -> Bool {
  if steps <= 0 { return @is_gateway.get(roof) == true }
  any at in 0..@hops.size {
    is_up.get(at) == true
      and @hops[at].touches(roof)
      and @is_within(is_up, @hops[at].other_end(roof), steps - 1)
  }
}

pub spec data Steps { count: Int }  // Unlike an Int's, this count has no limit.

// Some chain of hops that are all up leads from the roof to a gateway.
pub spec fn Mesh.has_route(self, is_up: [Bool], roof: Int) -> Bool {
  any steps: Steps { @is_within(is_up, roof, steps.count) }
}

// Every gateway is marked, and no hop that's up leads from a marked roof to one that isn't.
spec fn Mesh.is_settled(self, is_up: [Bool], marks: [Bool]) -> Bool {
  marks.size == @is_gateway.size
    and (every roof in 0..marks.size {
      if @is_gateway[roof] { marks[roof] }
    })
    and every at in 0..@hops.size {
      if is_up.get(at) == true { marks.get(@hops[at].a) == marks.get(@hops[at].b) }
    }
}

proof fn settled_marks_miss_no_route(mesh: Mesh, is_up: [Bool], marks: [Bool], steps: Int) {
  require mesh.is_settled(is_up, marks)
  claim every roof in 0..marks.size {
    if mesh.is_within(is_up, roof, steps) { marks[roof] }
  }

  if steps > 0 { settled_marks_miss_no_route(mesh, is_up, marks, steps - 1) }
}

proof fn chain_is_route(mesh: Mesh, is_up: [Bool], roof: Int, steps: Steps) {
  claim if mesh.is_within(is_up, roof, steps.count) { mesh.has_route(is_up, roof) }
}

proof fn route_crosses_hop(mesh: Mesh, is_up: [Bool], at: Int, from: Int, to: Int) {
  require 0 <= at < mesh.hops.size, is_up.get(at) == true, mesh.hops[at].touches(from)
  require to == mesh.hops[at].other_end(from)
  require mesh.has_route(is_up, from)
  claim mesh.has_route(is_up, to)

  prove every steps: Steps {
    if mesh.is_within(is_up, from, steps.count) { mesh.has_route(is_up, to) }
  } by {
    chain_is_route(mesh, is_up, to, Steps { count: max(steps.count, 0) + 1 })
  }
}

// For each roof, whether it can reach a gateway over the hops that are up.
pub fn Mesh.online(self, is_up: [Bool]) -> List<Bool> {
  require is_up.size == @hops.size
  claim result.size == @is_gateway.size
  claim every roof in 0..result.size { result[roof] == @has_route(is_up, roof) }

  var is_online = copy @is_gateway, waiting = List<Size>()
  for roof, is_gateway in @is_gateway {
    invariant every r in 0..roof {
      if @is_gateway[r] { waiting.has(r) }
    }

    if is_gateway { waiting.push(roof) }
  }

  while waiting.pop() is some(roof) {
    invariant every r in 0..is_online.size {
      if @is_gateway[r] { is_online[r] }
    }

    invariant every r in 0..is_online.size {
      if is_online[r] { @has_route(is_up, r) }
    }

    invariant every r in waiting { r < is_online.size and is_online[r] }

    // A working hop that leads to a roof not yet reached has an end that's still waiting.
    invariant every at, hop in @hops {
      if is_up[at] and is_online[hop.a] != is_online[hop.b] {
        waiting.has(hop.a) or waiting.has(hop.b)
      }
    }

    for done, at in @hops_at[roof] {
      invariant is_online.size == @is_gateway.size and is_online[roof]

      invariant every i, hop in @hops {
        if is_up[i] and is_online[hop.a] != is_online[hop.b] {
          waiting.has(hop.a) or waiting.has(hop.b) or @hops_at[roof][done..].has(i)
        }
      }

      hop = @hops[at]
      neighbor = if hop.a == roof { hop.b } else { hop.a }
      if is_up[at] and not is_online[neighbor] {
        proof route_crosses_hop(self, is_up, at, roof, neighbor)
        is_online[neighbor] = true
        waiting.push(neighbor)
      }
    }
  }

  // With nobody waiting, the marks are settled, so no roof with a route was left out.
  prove every steps: Steps {
    every roof in 0..is_online.size {
      if @is_within(is_up, roof, steps.count) { is_online[roof] }
    }
  } by {
    settled_marks_miss_no_route(self, is_up, is_online, steps.count)
  }

  is_online
}

pub proof fn more_hops_lose_no_route(mesh: Mesh, fewer: [Bool], more: [Bool]) {
  require fewer.size == more.size,
    every at in 0..fewer.size {
      if fewer[at] { more[at] }
    }

  claim every roof: Int {
    if mesh.has_route(fewer, roof) { mesh.has_route(more, roof) }
  }

  prove every steps: Steps {
    every roof: Int {
      if mesh.is_within(fewer, roof, steps.count) { mesh.is_within(more, roof, steps.count) }
    }
  } by {
    more_hops_lose_no_chain(mesh, fewer, more, steps.count)
  }
}

proof fn more_hops_lose_no_chain(mesh: Mesh, fewer: [Bool], more: [Bool], steps: Int) {
  require fewer.size == more.size,
    every at in 0..fewer.size {
      if fewer[at] { more[at] }
    }

  claim every roof: Int {
    if mesh.is_within(fewer, roof, steps) { mesh.is_within(more, roof, steps) }
  }

  if steps > 0 { more_hops_lose_no_chain(mesh, fewer, more, steps - 1) }
}
