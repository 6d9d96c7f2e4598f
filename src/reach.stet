// What the audit's claims mean by a route, in terms of the valley's own roofs and links. None of
// this runs, and none of it uses the code that builds a mesh, so a slip there can't change the
// rule.
import ./links { Link }
import ./routes { Mesh, Route, Steps }
import ./valley { Station, Valley }

// Which links carry traffic. A link is known by its position in the audit's links.
pub spec type Situation =
  | today
  | today_with(link: Int)
  | today_without(link: Int)
  | all_mended
  | all_mended_without(link: Int)

spec fn Situation.has_up(self, at: Int, link: Link) -> Bool {
  match self {
    :today => link.works()
    :today_with(mended) => at == mended or link.works()
    :today_without(failed) => at != failed and link.works()
    :all_mended => true
    :all_mended_without(failed) => at != failed
  }
}

// The link was meant to lead from the first roof to the second. One to an unknown roof gets no
// further than its own.
spec fn leads(link: Link, stations: [Station], from: Int, to: Int) -> Bool {
  stations.get(link.near) is some(near) and near.roof == from and match link.far {
    :station(id) => stations.get(id) is some(far) and far.roof == to
    :no_such_radio(roof, _) => roof == to
    :no_such_roof(_) => from == to
  }
}

spec fn is_within(
  network: Valley,
  all_links: [Link],
  situation: Situation,
  roof: Int,
  steps: Int,
) -> Bool {
  if steps <= 0 {
    return network.roofs.get(roof) is some(last) and last.is_gateway
  }

  any at, link in all_links {
    situation.has_up(at, link) and any next in 0..network.roofs.size {
      (leads(link, network.stations, roof, next) or leads(link, network.stations, next, roof))
        and is_within(network, all_links, situation, next, steps - 1)
    }
  }
}

// Some chain of links that all carry traffic leads from the roof to a gateway.
pub spec fn has_route(network: Valley, all_links: [Link], situation: Situation, roof: Int) -> Bool {
  opaque
  any steps: Steps { is_within(network, all_links, situation, roof, steps.count) }
}

spec fn is_joined_within(
  network: Valley,
  all_links: [Link],
  roof: Int,
  other: Int,
  steps: Int,
) -> Bool {
  if steps <= 0 { return roof == other }

  any link in all_links {
    any next in 0..network.roofs.size {
      (leads(link, network.stations, roof, next) or leads(link, network.stations, next, roof))
        and is_joined_within(network, all_links, next, other, steps - 1)
    }
  }
}

// Some chain of links, working or broken, leads from one roof to the other.
pub spec fn are_joined(network: Valley, all_links: [Link], roof: Int, other: Int) -> Bool {
  opaque
  any steps: Steps {
    is_joined_within(network, all_links, roof, other, steps.count)
  }
}

// The links are planned to lead, one after another, from a gateway to the roof.
spec fn is_route_to(network: Valley, all_links: [Link], crossed: [Int], roof: Int) -> Bool {
  last = crossed.last() else return network.roofs.get(roof) is some(first) and first.is_gateway
  all_links.get(last) is some(link) and any before in 0..network.roofs.size {
    (leads(link, network.stations, roof, before) or leads(link, network.stations, before, roof))
      and is_route_to(network, all_links, crossed[..crossed.size - 1], before)
  }
}

spec fn is_broken(all_links: [Link], at: Int) -> Bool {
  all_links.get(at) is some(link) and not link.works()
}

spec fn broken_on(all_links: [Link], crossed: [Int]) -> Int {
  crossed.count(at => is_broken(all_links, at))
}

// The link is broken, and lies on a planned route to the roof that has the fewest broken links.
pub spec fn is_among_fewest_repairs(
  network: Valley,
  all_links: [Link],
  link: Int,
  roof: Int,
) -> Bool {
  opaque
  is_broken(all_links, link) and any route: Route {
    is_route_to(network, all_links, route.crossed, roof)
      and route.crossed.has(link)
      and every other: Route {
        if is_route_to(network, all_links, other.crossed, roof) {
          broken_on(all_links, route.crossed) <= broken_on(all_links, other.crossed)
        }
      }
  }
}

// The mesh has the valley's gateways, and a hop between the roofs of each link.
pub spec fn is_mesh_of(mesh: Mesh, network: Valley, all_links: [Link]) -> Bool {
  mesh.is_gateway.size == network.roofs.size
    and mesh.hops.size == all_links.size
    and (every at, roof in network.roofs { mesh.is_gateway[at] == roof.is_gateway })
    and every at, hop in mesh.hops { leads(all_links[at], network.stations, hop.a, hop.b) }
}

pub spec fn is_situation(is_up: [Bool], all_links: [Link], situation: Situation) -> Bool {
  is_up.size == all_links.size
    and every at, link in all_links { is_up[at] == situation.has_up(at, link) }
}

pub proof fn mesh_has_same_routes(
  mesh: Mesh,
  is_up: [Bool],
  network: Valley,
  all_links: [Link],
  situation: Situation,
) {
  require is_mesh_of(mesh, network, all_links), is_situation(is_up, all_links, situation)
  claim every roof in 0..network.roofs.size {
    mesh.has_route(is_up, roof) == has_route(network, all_links, situation, roof)
  }

  prove every steps: Steps {
    every roof in 0..network.roofs.size {
      mesh.is_within(is_up, roof, steps.count)
        == is_within(network, all_links, situation, roof, steps.count)
    }
  } by {
    mesh_has_same_chains(mesh, is_up, network, all_links, situation, steps.count)
  }
}

proof fn mesh_has_same_chains(
  mesh: Mesh,
  is_up: [Bool],
  network: Valley,
  all_links: [Link],
  situation: Situation,
  steps: Int,
) {
  require is_mesh_of(mesh, network, all_links), is_situation(is_up, all_links, situation)
  claim every roof in 0..network.roofs.size {
    mesh.is_within(is_up, roof, steps) == is_within(network, all_links, situation, roof, steps)
  }

  if steps > 0 {
    mesh_has_same_chains(mesh, is_up, network, all_links, situation, steps - 1)
  }
}

// The mesh has a hop for each link, all of them up, and this roof is its only gateway.
pub spec fn is_mesh_around(
  mesh: Mesh,
  is_up: [Bool],
  network: Valley,
  all_links: [Link],
  center: Int,
) -> Bool {
  mesh.is_gateway.size == network.roofs.size
    and mesh.hops.size == all_links.size
    and is_situation(is_up, all_links, :all_mended)
    and (every roof, is_gateway in mesh.is_gateway { is_gateway == (roof == center) })
    and every at, hop in mesh.hops { leads(all_links[at], network.stations, hop.a, hop.b) }
}

pub proof fn mesh_has_same_joins(
  mesh: Mesh,
  is_up: [Bool],
  network: Valley,
  all_links: [Link],
  center: Int,
) {
  require is_mesh_around(mesh, is_up, network, all_links, center)
  claim every roof in 0..network.roofs.size {
    mesh.has_route(is_up, roof) == are_joined(network, all_links, roof, center)
  }

  prove every steps: Steps {
    every roof in 0..network.roofs.size {
      mesh.is_within(is_up, roof, steps.count)
        == is_joined_within(network, all_links, roof, center, steps.count)
    }
  } by {
    mesh_has_same_joins_within(mesh, is_up, network, all_links, center, steps.count)
  }
}

proof fn mesh_has_same_joins_within(
  mesh: Mesh,
  is_up: [Bool],
  network: Valley,
  all_links: [Link],
  center: Int,
  steps: Int,
) {
  require is_mesh_around(mesh, is_up, network, all_links, center)
  claim every roof in 0..network.roofs.size {
    mesh.is_within(is_up, roof, steps) == is_joined_within(network, all_links, roof, center, steps)
  }

  if steps > 0 {
    mesh_has_same_joins_within(mesh, is_up, network, all_links, center, steps - 1)
  }
}

pub proof fn mesh_has_same_repairs(
  mesh: Mesh,
  works: [Bool],
  network: Valley,
  all_links: [Link],
  link: Int,
) {
  require is_mesh_of(mesh, network, all_links), is_situation(works, all_links, :today)
  claim every roof in 0..network.roofs.size {
    mesh.is_among_fewest_repairs(works, link, roof)
      == is_among_fewest_repairs(network, all_links, link, roof)
  } by {
    prove every route: Route {
      mesh.is_route_to(route.crossed, roof) == is_route_to(network, all_links, route.crossed, roof)
        and routes.broken_on(works, route.crossed) == broken_on(all_links, route.crossed)
    } by {
      mesh_has_same_plans(mesh, works, network, all_links, route.crossed)
    }
  }
}

proof fn mesh_has_same_plans(
  mesh: Mesh,
  works: [Bool],
  network: Valley,
  all_links: [Link],
  crossed: [Int],
) {
  require is_mesh_of(mesh, network, all_links), is_situation(works, all_links, :today)
  claim every roof in 0..network.roofs.size {
    mesh.is_route_to(crossed, roof) == is_route_to(network, all_links, crossed, roof)
  }

  claim routes.broken_on(works, crossed) == broken_on(all_links, crossed)

  if crossed.size > 0 {
    mesh_has_same_plans(mesh, works, network, all_links, crossed[..crossed.size - 1])
  }
}

// Each link that carries traffic among the first links does so among the others too.
pub spec fn stay_up(first: [Link], before: Situation, others: [Link], after: Situation) -> Bool {
  every at, link in first {
    if before.has_up(at, link) {
      any i, same in others { identical(same, link) and after.has_up(i, same) }
    }
  }
}

pub proof fn same_links_keep_routes(
  network: Valley,
  first: [Link],
  before: Situation,
  others: [Link],
  after: Situation,
) {
  require stay_up(first, before, others, after)
  claim every roof in 0..network.roofs.size {
    if has_route(network, first, before, roof) { has_route(network, others, after, roof) }
  }

  prove every steps: Steps {
    every roof in 0..network.roofs.size {
      if is_within(network, first, before, roof, steps.count) {
        is_within(network, others, after, roof, steps.count)
      }
    }
  } by {
    same_links_keep_chains(network, first, before, others, after, steps.count)
  }
}

proof fn same_links_keep_chains(
  network: Valley,
  first: [Link],
  before: Situation,
  others: [Link],
  after: Situation,
  steps: Int,
) {
  require stay_up(first, before, others, after)
  claim every roof in 0..network.roofs.size {
    if is_within(network, first, before, roof, steps) {
      is_within(network, others, after, roof, steps)
    }
  }

  if steps > 0 {
    same_links_keep_chains(network, first, before, others, after, steps - 1)
  }
}
