// Lemmas for the audit's claims. A reader of the rules can skip them.
part of audit

// All that's claimed of each fault by itself.
spec fn Fault.is_accurate(self, all_links: [Link], network: Valley, formula: Formula) -> Bool {
  opaque
  @blames_fairly(all_links, network.stations)
    and @blames_exactly(all_links, network.stations, formula)
    and @counts_fairly(all_links, network)
    and @counts_exactly(all_links, network)
}

proof fn order_changes_no_fault(
  ranked: [Fault],
  unranked: [Fault],
  all_links: [Link],
  network: Valley,
  formula: Formula,
) {
  require is_permutation(ranked, unranked)
  require every fault in unranked { fault.is_accurate(all_links, network, formula) }
  claim every fault in ranked { fault.is_accurate(all_links, network, formula) } by {
    if unranked.find(fault) is some(at) {
      equal_faults_are_alike(fault, unranked[at], all_links, network, formula)
    }
  }
}

// The prover doesn't find this by itself in the middle of a larger proof.
proof fn equal_faults_are_alike(
  a: Fault,
  b: Fault,
  all_links: [Link],
  network: Valley,
  formula: Formula,
) {
  require identical(a, b), b.is_accurate(all_links, network, formula)
  claim a.is_accurate(all_links, network, formula)
}
