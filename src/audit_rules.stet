// The terms in which `run` claims the rules of NOTES.md. None of this runs.
part of audit

// The link is broken, or some transmitter interferes with one end or the other.
spec fn is_faulty(link: Link, stations: [Station], formula: Formula) -> Bool {
  opaque
  if not link.works() { return true }
  link.far is :station(id)
    and stations.get(link.near) is some(near)
    and stations.get(id) is some(far)
    and any station in stations {
      interferes(station, near, far, formula) or interferes(station, far, near, formula)
    }
}

// Each transmitter that's blamed overlaps the channel of the end that hears it.
spec fn Fault.blames_fairly(self, all_links: [Link], stations: [Station]) -> Bool {
  link = all_links.get(@link) else return false
  :station(id) = link.far else return @heard_at_near.is_empty() and @heard_at_far.is_empty()
  stations.get(link.near) is some(near)
    and stations.get(id) is some(far)
    and all_overlap(@heard_at_near, stations, near.radio.channel)
    and all_overlap(@heard_at_far, stations, far.radio.channel)
}

// Both ends are searched, and each one's list is exactly what interferes with it.
spec fn Fault.blames_exactly(
  self,
  all_links: [Link],
  stations: [Station],
  formula: Formula,
) -> Bool {
  opaque
  link = all_links.get(@link) else return false
  :station(id) = link.far else return @heard_at_near.is_empty() and @heard_at_far.is_empty()
  stations.get(link.near) is some(near)
    and stations.get(id) is some(far)
    and is_all_that_interferes(@heard_at_near, near, far, stations, formula)
    and is_all_that_interferes(@heard_at_far, far, near, stations, formula)
}

// No roof that's called cut off has a working route around the link.
spec fn Fault.counts_fairly(self, all_links: [Link], network: Valley) -> Bool {
  every roof in @cut_off {
    not has_route(network, all_links, :today_without(@link), roof)
  }
}

// Just the roofs that count against the link are listed, and each one's homes are counted once.
spec fn Fault.counts_exactly(self, all_links: [Link], network: Valley) -> Bool {
  opaque
  are_roofs_in_order(@cut_off, network.roofs.size)
    and @homes == homes_under(@cut_off, network.roofs)
    and every roof in 0..network.roofs.size {
      @cut_off.has(roof) == counts_against(roof, @link, all_links, network)
    }
}

// Faults go by most homes, then broken before interference, then by name.
spec fn Fault.may_precede(self, next: Fault, all_links: [Link], network: Valley) -> Bool {
  link = all_links.get(@link) else return false
  next_link = all_links.get(next.link) else return false
  if @homes != next.homes { return @homes > next.homes }
  if link.works() != next_link.works() { return next_link.works() }
  link.name_keys(network) <= next_link.name_keys(network)
}
