// Lemmas for the audit's claims. A reader of the rules can skip them.
part of audit

// The mesh and the list of the hops that work are true to the valley.
spec fn is_model_of(mesh: Mesh, works: [Bool], network: Valley, all_links: [Link]) -> Bool {
  is_mesh_of(mesh, network, all_links) and reach.is_situation(works, all_links, :today)
}

proof fn mesh_has_same_dependents(
  mesh: Mesh,
  works: [Bool],
  network: Valley,
  all_links: [Link],
  at: Size,
) {
  require is_model_of(mesh, works, network, all_links)
  claim every roof in 0..network.roofs.size {
    depends_on(roof, at, all_links, network)
      == (needs(mesh, works, at, roof) or needs(mesh, List.filled(works.size, true), at, roof))
  }

  mended = List.filled(works.size, true)
  mesh_has_same_routes(mesh, with_hop(works, at, true), network, all_links, :today_with(at))
  mesh_has_same_routes(mesh, with_hop(works, at, false), network, all_links, :today_without(at))
  mesh_has_same_routes(mesh, with_hop(mended, at, true), network, all_links, :all_mended)
  mesh_has_same_routes(
    mesh,
    with_hop(mended, at, false),
    network,
    all_links,
    :all_mended_without(at),
  )
  routes.more_hops_lose_no_route(mesh, with_hop(works, at, false), with_hop(mended, at, false))
}

// All that's claimed of each fault by itself.
spec fn Fault.is_accurate(self, all_links: [Link], network: Valley, formula: Formula) -> Bool {
  opaque
  @blames_fairly(all_links, network.stations)
    and @blames_exactly(all_links, network.stations, formula)
    and @counts_fairly(all_links, network)
    and @counts_exactly(all_links, network)
}

proof fn order_changes_no_fault(
  ranked: [Fault],
  unranked: [Fault],
  all_links: [Link],
  network: Valley,
  formula: Formula,
) {
  require is_permutation(ranked, unranked)
  require every fault in unranked { fault.is_accurate(all_links, network, formula) }
  claim every fault in ranked { fault.is_accurate(all_links, network, formula) } by {
    if unranked.find(fault) is some(at) {
      equal_faults_are_alike(fault, unranked[at], all_links, network, formula)
    }
  }
}

// The prover doesn't find this by itself in the middle of a larger proof.
proof fn equal_faults_are_alike(
  a: Fault,
  b: Fault,
  all_links: [Link],
  network: Valley,
  formula: Formula,
) {
  require identical(a, b), b.is_accurate(all_links, network, formula)
  claim a.is_accurate(all_links, network, formula)
}
