// Lemmas that a mesh has just the routes that its valley has. A reader of the rules can skip them.
part of reach

pub spec fn is_situation(is_up: [Bool], all_links: [Link], situation: Situation) -> Bool {
  is_up.size == all_links.size
    and every at, link in all_links { is_up[at] == situation.has_up(at, link) }
}

pub proof fn mesh_has_same_routes(
  mesh: Mesh,
  is_up: [Bool],
  network: Valley,
  all_links: [Link],
  situation: Situation,
) {
  require is_mesh_of(mesh, network, all_links), is_situation(is_up, all_links, situation)
  claim every roof in 0..network.roofs.size {
    mesh.has_route(is_up, roof) == has_route(network, all_links, situation, roof)
  }

  prove every steps: Steps {
    every roof in 0..network.roofs.size {
      mesh.is_within(is_up, roof, steps.count)
        == is_within(network, all_links, situation, roof, steps.count)
    }
  } by {
    mesh_has_same_chains(mesh, is_up, network, all_links, situation, steps.count)
  }
}

proof fn mesh_has_same_chains(
  mesh: Mesh,
  is_up: [Bool],
  network: Valley,
  all_links: [Link],
  situation: Situation,
  steps: Int,
) {
  require is_mesh_of(mesh, network, all_links), is_situation(is_up, all_links, situation)
  claim every roof in 0..network.roofs.size {
    mesh.is_within(is_up, roof, steps) == is_within(network, all_links, situation, roof, steps)
  }

  if steps > 0 {
    mesh_has_same_chains(mesh, is_up, network, all_links, situation, steps - 1)
  }
}

// The mesh has a hop for each link, all of them up, and this roof is its only gateway.
pub spec fn is_mesh_around(
  mesh: Mesh,
  is_up: [Bool],
  network: Valley,
  all_links: [Link],
  center: Int,
) -> Bool {
  mesh.is_gateway.size == network.roofs.size
    and mesh.hops.size == all_links.size
    and is_situation(is_up, all_links, :all_mended)
    and (every roof, is_gateway in mesh.is_gateway { is_gateway == (roof == center) })
    and every at, hop in mesh.hops { leads(all_links[at], network.stations, hop.a, hop.b) }
}

pub proof fn mesh_has_same_joins(
  mesh: Mesh,
  is_up: [Bool],
  network: Valley,
  all_links: [Link],
  center: Int,
) {
  require is_mesh_around(mesh, is_up, network, all_links, center)
  claim every roof in 0..network.roofs.size {
    mesh.has_route(is_up, roof) == are_joined(network, all_links, roof, center)
  }

  prove every steps: Steps {
    every roof in 0..network.roofs.size {
      mesh.is_within(is_up, roof, steps.count)
        == is_joined_within(network, all_links, roof, center, steps.count)
    }
  } by {
    mesh_has_same_joins_within(mesh, is_up, network, all_links, center, steps.count)
  }
}

proof fn mesh_has_same_joins_within(
  mesh: Mesh,
  is_up: [Bool],
  network: Valley,
  all_links: [Link],
  center: Int,
  steps: Int,
) {
  require is_mesh_around(mesh, is_up, network, all_links, center)
  claim every roof in 0..network.roofs.size {
    mesh.is_within(is_up, roof, steps) == is_joined_within(network, all_links, roof, center, steps)
  }

  if steps > 0 {
    mesh_has_same_joins_within(mesh, is_up, network, all_links, center, steps - 1)
  }
}

pub proof fn mesh_has_same_repairs(
  mesh: Mesh,
  works: [Bool],
  network: Valley,
  all_links: [Link],
  link: Int,
) {
  require is_mesh_of(mesh, network, all_links), is_situation(works, all_links, :today)
  claim every roof in 0..network.roofs.size {
    mesh.is_among_fewest_repairs(works, link, roof)
      == is_among_fewest_repairs(network, all_links, link, roof)
  } by {
    prove every route: Route {
      mesh.is_route_to(route.crossed, roof) == is_route_to(network, all_links, route.crossed, roof)
        and routes.broken_on(works, route.crossed) == broken_on(all_links, route.crossed)
    } by {
      mesh_has_same_plans(mesh, works, network, all_links, route.crossed)
    }
  }
}

proof fn mesh_has_same_plans(
  mesh: Mesh,
  works: [Bool],
  network: Valley,
  all_links: [Link],
  crossed: [Int],
) {
  require is_mesh_of(mesh, network, all_links), is_situation(works, all_links, :today)
  claim every roof in 0..network.roofs.size {
    mesh.is_route_to(crossed, roof) == is_route_to(network, all_links, crossed, roof)
  }

  claim routes.broken_on(works, crossed) == broken_on(all_links, crossed)

  if crossed.size > 0 {
    mesh_has_same_plans(mesh, works, network, all_links, crossed[..crossed.size - 1])
  }
}

// Each link that carries traffic among the first links does so among the others too.
pub spec fn stay_up(first: [Link], before: Situation, others: [Link], after: Situation) -> Bool {
  every at, link in first {
    if before.has_up(at, link) {
      any i, same in others { identical(same, link) and after.has_up(i, same) }
    }
  }
}

pub proof fn same_links_keep_routes(
  network: Valley,
  first: [Link],
  before: Situation,
  others: [Link],
  after: Situation,
) {
  require stay_up(first, before, others, after)
  claim every roof in 0..network.roofs.size {
    if has_route(network, first, before, roof) { has_route(network, others, after, roof) }
  }

  prove every steps: Steps {
    every roof in 0..network.roofs.size {
      if is_within(network, first, before, roof, steps.count) {
        is_within(network, others, after, roof, steps.count)
      }
    }
  } by {
    same_links_keep_chains(network, first, before, others, after, steps.count)
  }
}

proof fn same_links_keep_chains(
  network: Valley,
  first: [Link],
  before: Situation,
  others: [Link],
  after: Situation,
  steps: Int,
) {
  require stay_up(first, before, others, after)
  claim every roof in 0..network.roofs.size {
    if is_within(network, first, before, roof, steps) {
      is_within(network, others, after, roof, steps)
    }
  }

  if steps > 0 {
    same_links_keep_chains(network, first, before, others, after, steps - 1)
  }
}
