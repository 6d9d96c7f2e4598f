// Counts the roofs and the homes that depend on a link. A `partner:` line that isn't named back may
// be a route that's half set up, or only left over. So they're counted both with those lines and
// without them.
part counting_rules, proofs/counting

import ./links { Link }
import ./meshes
import ./outages { Routing, are_roofs_in_order, relies_on, with_hop }
import ./reach { has_route, is_among_fewest_repairs, is_mesh_of, mesh_has_same_routes }
import ./roofs { Roof }
import ./routes
import ./valley { Valley }

// The routes of one valley, worked out once for all of its links.
pub type Counter {
  as_written: Routing,  // Over all the links.
  tidied: Routing?,     // Over just those that are named back. It's none if they all are.
}

fn routing_of(network: Valley, some_links: [Link]) -> Routing {
  claim is_routing_of(result, network, some_links)

  Routing(meshes.mesh_of(network, some_links), some_links.map(link => link.works()))
}

pub fn Counter.new(network: Valley, all_links: [Link]) -> Counter {
  claim result.is_for(network, all_links)

  named_back = all_links.filter(link => link.is_named_back())
  has_leftovers = named_back.size < all_links.size
  Counter {
    as_written: routing_of(network, all_links),
    tidied: if has_leftovers { routing_of(network, named_back) } else { none },
  }
}

// Where the link at this position is among those that are named back, if it's one of them.
fn position_once_tidied(at: Size, all_links: [Link]) -> Size? {
  if not all_links[at].is_named_back() { return none }
  all_links[..at].count(link => link.is_named_back())
}

// The roofs that would be cut off without the link at this position, counted either way.
pub fn Counter.roofs_against(self, at: Size, network: Valley, all_links: [Link]) -> List<Size> {
  require at < all_links.size
  proved require @is_for(network, all_links)
  claim are_roofs_in_order(result, network.roofs.size)
  claim every roof in 0..network.roofs.size {
    result.has(roof) == counts_against(roof, at, all_links, network)
  }

  proof mesh_has_same_dependents(@as_written, network, all_links, at)
  cut_off = @as_written.cut_off_by(at)

  // Tidying can add nobody if it would delete no link at all, or this one.
  tidied = @tidied else return cut_off
  tidied_at = position_once_tidied(at, all_links) else return cut_off
  proof mesh_has_same_dependents(tidied, network, without_leftovers(all_links), tidied_at)
  outages.in_either(network.roofs.size, cut_off, tidied.cut_off_by(tidied_at))
}

// The roofs that have no working route today.
pub fn Counter.offline(self, network: Valley, all_links: [Link]) -> List<Size> {
  proved require @is_for(network, all_links)
  claim are_roofs_in_order(result, network.roofs.size)
  claim every roof in 0..network.roofs.size {
    result.has(roof) == not has_route(network, all_links, :today, roof)
  }

  proof mesh_has_same_routes(@as_written.mesh, @as_written.works, network, all_links, :today)
  @as_written.offline()
}

pub fn count_homes(all_roofs: [Roof], chosen: [Size]) -> Int {
  claim result == homes_under(chosen, all_roofs)

  chosen.sum(roof => Int(all_roofs[roof].homes))
}
