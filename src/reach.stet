// What a route means, in terms of the valley's own roofs and links. The claims on the audit, on
// counting homes and on what concerns a roof all rest on it. None of this runs, and none of it uses
// the code that builds a mesh, so a slip there can't change the rule.
part proofs/reach

import ./links { Link }
import ./routes { Mesh, Route, Steps }
import ./valley { Station, Valley }

// Which links carry traffic. A link is known by its position in the audit's links.
pub spec type Situation =
  | today
  | today_with(link: Int)
  | today_without(link: Int)
  | all_mended
  | all_mended_without(link: Int)

spec fn Situation.has_up(self, at: Int, link: Link) -> Bool {
  match self {
    :today => link.works()
    :today_with(mended) => at == mended or link.works()
    :today_without(failed) => at != failed and link.works()
    :all_mended => true
    :all_mended_without(failed) => at != failed
  }
}

// The link was meant to lead from the first roof to the second. One to an unknown roof gets no
// further than its own.
spec fn leads(link: Link, stations: [Station], from: Int, to: Int) -> Bool {
  stations.get(link.near) is some(near) and near.roof == from and match link.far {
    :station(id) => stations.get(id) is some(far) and far.roof == to
    :no_such_radio(roof, _) => roof == to
    :no_such_roof(_) => from == to
  }
}

spec fn is_within(
  network: Valley,
  all_links: [Link],
  situation: Situation,
  roof: Int,
  steps: Int,
) -> Bool {
  if steps <= 0 {
    return network.roofs.get(roof) is some(last) and last.is_gateway
  }

  any at, link in all_links {
    situation.has_up(at, link) and any next in 0..network.roofs.size {
      (leads(link, network.stations, roof, next) or leads(link, network.stations, next, roof))
        and is_within(network, all_links, situation, next, steps - 1)
    }
  }
}

// Some chain of links that all carry traffic leads from the roof to a gateway.
pub spec fn has_route(network: Valley, all_links: [Link], situation: Situation, roof: Int) -> Bool {
  opaque
  any steps: Steps { is_within(network, all_links, situation, roof, steps.count) }
}

spec fn is_joined_within(
  network: Valley,
  all_links: [Link],
  roof: Int,
  other: Int,
  steps: Int,
) -> Bool {
  if steps <= 0 { return roof == other }

  any link in all_links {
    any next in 0..network.roofs.size {
      (leads(link, network.stations, roof, next) or leads(link, network.stations, next, roof))
        and is_joined_within(network, all_links, next, other, steps - 1)
    }
  }
}

// Some chain of links, working or broken, leads from one roof to the other.
pub spec fn are_joined(network: Valley, all_links: [Link], roof: Int, other: Int) -> Bool {
  opaque
  any steps: Steps {
    is_joined_within(network, all_links, roof, other, steps.count)
  }
}

// The links are planned to lead, one after another, from a gateway to the roof.
spec fn is_route_to(network: Valley, all_links: [Link], crossed: [Int], roof: Int) -> Bool {
  last = crossed.last() else return network.roofs.get(roof) is some(first) and first.is_gateway
  all_links.get(last) is some(link) and any before in 0..network.roofs.size {
    (leads(link, network.stations, roof, before) or leads(link, network.stations, before, roof))
      and is_route_to(network, all_links, crossed[..crossed.size - 1], before)
  }
}

spec fn is_broken(all_links: [Link], at: Int) -> Bool {
  all_links.get(at) is some(link) and not link.works()
}

spec fn broken_on(all_links: [Link], crossed: [Int]) -> Int {
  crossed.count(at => is_broken(all_links, at))
}

// The link is broken, and lies on a planned route to the roof that has the fewest broken links.
pub spec fn is_among_fewest_repairs(
  network: Valley,
  all_links: [Link],
  link: Int,
  roof: Int,
) -> Bool {
  opaque
  is_broken(all_links, link) and any route: Route {
    is_route_to(network, all_links, route.crossed, roof)
      and route.crossed.has(link)
      and every other: Route {
        if is_route_to(network, all_links, other.crossed, roof) {
          broken_on(all_links, route.crossed) <= broken_on(all_links, other.crossed)
        }
      }
  }
}

// The mesh has the valley's gateways, and a hop between the roofs of each link.
pub spec fn is_mesh_of(mesh: Mesh, network: Valley, all_links: [Link]) -> Bool {
  mesh.is_gateway.size == network.roofs.size
    and mesh.hops.size == all_links.size
    and (every at, roof in network.roofs { mesh.is_gateway[at] == roof.is_gateway })
    and every at, hop in mesh.hops { leads(all_links[at], network.stations, hop.a, hop.b) }
}
