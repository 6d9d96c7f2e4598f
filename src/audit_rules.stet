// The terms in which `run` claims the rules of NOTES.md. None of this runs.
part of audit

// The link is broken, or some transmitter interferes with one end or the other.
spec fn is_faulty(link: Link, stations: [Station], formula: Formula) -> Bool {
  opaque
  if not link.works() { return true }
  link.far is :station(id)
    and stations.get(link.near) is some(near)
    and stations.get(id) is some(far)
    and any station in stations {
      interferes(station, near, far, formula) or interferes(station, far, near, formula)
    }
}

// Each transmitter that's blamed overlaps the channel of the end that hears it.
spec fn Fault.blames_fairly(self, all_links: [Link], stations: [Station]) -> Bool {
  link = all_links.get(@link) else return false
  :station(id) = link.far else return @heard_at_near.is_empty() and @heard_at_far.is_empty()
  stations.get(link.near) is some(near)
    and stations.get(id) is some(far)
    and all_overlap(@heard_at_near, stations, near.radio.channel)
    and all_overlap(@heard_at_far, stations, far.radio.channel)
}

// Both ends are searched, and each one's list is exactly what interferes with it.
spec fn Fault.blames_exactly(
  self,
  all_links: [Link],
  stations: [Station],
  formula: Formula,
) -> Bool {
  opaque
  link = all_links.get(@link) else return false
  :station(id) = link.far else return @heard_at_near.is_empty() and @heard_at_far.is_empty()
  stations.get(link.near) is some(near)
    and stations.get(id) is some(far)
    and is_all_that_interferes(@heard_at_near, near, far, stations, formula)
    and is_all_that_interferes(@heard_at_far, far, near, stations, formula)
}

// No roof that's called cut off has a working route around the link.
spec fn Fault.counts_fairly(self, all_links: [Link], network: Valley) -> Bool {
  every roof in @cut_off {
    not has_route(network, all_links, :today_without(@link), roof)
  }
}

// The roof has no working route without the link, and that link would give it one, or is among the
// fewest repairs that would, or every planned route needs it.
spec fn depends_on(roof: Int, link: Int, all_links: [Link], network: Valley) -> Bool {
  not has_route(network, all_links, :today_without(link), roof)
    and (has_route(network, all_links, :today_with(link), roof)
      or is_among_fewest_repairs(network, all_links, link, roof)
      or (has_route(network, all_links, :all_mended, roof)
        and not has_route(network, all_links, :all_mended_without(link), roof)))
}

// The links that would be left if every `partner:` line that isn't named back were deleted.
spec fn without_leftovers(all_links: [Link]) -> [Link] {
  all_links.filter(link => link.is_named_back())
}

// Where the link at this position would then be.
spec fn kept_position(all_links: [Link], at: Int) -> Int {
  without_leftovers(all_links.first_items(max(at, 0))).size
}

// The roof depends on the link as the files stand, or would if those lines were deleted.
spec fn counts_against(roof: Int, at: Int, all_links: [Link], network: Valley) -> Bool {
  link = all_links.get(at) else return false
  kept_at = kept_position(all_links, at)
  depends_on(roof, at, all_links, network)
    or (link.is_named_back() and depends_on(roof, kept_at, without_leftovers(all_links), network))
}

// These are roofs of the valley, in its order, and none is there twice.
spec fn are_roofs_of(chosen: [Size], network: Valley) -> Bool {
  (every roof in chosen { roof < network.roofs.size })
    and every at in 1..chosen.size { chosen[at - 1] < chosen[at] }
}

spec fn homes_under(chosen: [Size], all_roofs: [Roof]) -> Int {
  chosen.sum(at => if all_roofs.get(at) is some(roof) { Int(roof.homes) } else { 0 })
}

// Just the roofs that count against the link are listed, and each one's homes are counted once.
spec fn Fault.counts_exactly(self, all_links: [Link], network: Valley) -> Bool {
  opaque
  are_roofs_of(@cut_off, network)
    and @homes == homes_under(@cut_off, network.roofs)
    and every roof in 0..network.roofs.size {
      @cut_off.has(roof) == counts_against(roof, @link, all_links, network)
    }
}

// Faults go by most homes, then broken before interference, then by name.
spec fn Fault.may_precede(self, next: Fault, all_links: [Link], network: Valley) -> Bool {
  link = all_links.get(@link) else return false
  next_link = all_links.get(next.link) else return false
  if @homes != next.homes { return @homes > next.homes }
  if link.works() != next_link.works() { return next_link.works() }
  link.name_keys(network) <= next_link.name_keys(network)
}
