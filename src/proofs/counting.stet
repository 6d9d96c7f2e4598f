// Lemmas for the claims on counting homes. A reader of the rules can skip them.
part of counting

// The mesh and the list of the hops that work are true to the valley.
spec fn is_routing_of(routing: Routing, network: Valley, all_links: [Link]) -> Bool {
  is_mesh_of(routing.mesh, network, all_links)
    and reach.is_situation(routing.works, all_links, :today)
}

pub spec fn Counter.is_for(self, network: Valley, all_links: [Link]) -> Bool {
  opaque
  is_routing_of(@as_written, network, all_links) and match @tidied {
    some(tidied) => is_routing_of(tidied, network, without_leftovers(all_links))
    none => without_leftovers(all_links).size == all_links.size
  }
}

proof fn mesh_has_same_dependents(routing: Routing, network: Valley, all_links: [Link], at: Size) {
  require is_routing_of(routing, network, all_links)

  spec mesh = routing.mesh
  spec works = routing.works
  claim every roof in 0..network.roofs.size {
    depends_on(roof, at, all_links, network)
      == (relies_on(mesh, works, at, roof)
        or relies_on(mesh, List.filled(works.size, true), at, roof)
        or mesh.is_among_fewest_repairs(works, at, roof))
  }

  repairs = routing.repairs
  mended = List.filled(works.size, true)
  reach.mesh_has_same_repairs(mesh, works, network, all_links, at)
  mesh_has_same_routes(mesh, with_hop(works, at, true), network, all_links, :today_with(at))
  mesh_has_same_routes(mesh, with_hop(works, at, false), network, all_links, :today_without(at))
  mesh_has_same_routes(mesh, with_hop(mended, at, true), network, all_links, :all_mended)
  mesh_has_same_routes(
    mesh,
    with_hop(mended, at, false),
    network,
    all_links,
    :all_mended_without(at),
  )
  routes.more_hops_lose_no_route(mesh, with_hop(works, at, false), with_hop(mended, at, false))
  prove every roof in 0..network.roofs.size {
    if mesh.is_among_fewest_repairs(works, at, roof) {
      not mesh.has_route(with_hop(works, at, false), roof)
    }
  } by {
    routes.roof_with_repairs_is_offline(mesh, works, repairs, with_hop(works, at, false), at, roof)
  }
}

// A roof that repairs could bring back depends on some broken link.
pub proof fn offline_roof_depends_on_a_link(
  counter: Counter,
  network: Valley,
  all_links: [Link],
  roof: Int,
) {
  require counter.is_for(network, all_links)
  require 0 <= roof < network.roofs.size
  require has_route(network, all_links, :all_mended, roof),
    not has_route(network, all_links, :today, roof)
  claim any at, link in all_links {
    not link.works() and depends_on(roof, at, all_links, network)
  }

  Routing { mesh, works, repairs } = counter.as_written
  mended = works.map(_ => true)
  mesh_has_same_routes(mesh, works, network, all_links, :today)
  mesh_has_same_routes(mesh, mended, network, all_links, :all_mended)
  routes.best_route_has_a_lost_hop(mesh, works, repairs, mended, works, roof)
  prove every at in 0..works.size {
    if not works[at] and mesh.is_among_fewest_repairs(works, at, roof) {
      depends_on(roof, at, all_links, network)
    }
  } by {
    mesh_has_same_routes(mesh, works, network, all_links, :today_without(at))
    reach.mesh_has_same_repairs(mesh, works, network, all_links, at)
  }
}

// Every working link is named back, so deleting the other lines loses no working route.
pub proof fn counted_roof_has_no_other_route(network: Valley, all_links: [Link], at: Size) {
  require at < all_links.size
  claim every roof in 0..network.roofs.size {
    if counts_against(roof, at, all_links, network) {
      not has_route(network, all_links, :today_without(at), roof)
    }
  }

  if all_links[at].is_named_back() {
    kept = without_leftovers(all_links)
    situation = reach.Situation.today_without(kept_position(all_links, at))
    reach.same_links_keep_routes(network, all_links, :today_without(at), kept, situation)
  }
}
