// Puts the checks together, and ranks the faults.
import ./interference { Heard, all_overlap, interferes, is_all_that_interferes }
import ./links { Link }
import ./outages { needs, with_hop }
import ./reach { has_route, is_mesh_of, mesh_has_same_routes }
import ./roofs { Roof }
import ./routes { Hop, Mesh }
import ./signal { Formula }
import ./valley { Station, Valley }

// A link that doesn't work, or suffers interference.
pub data Fault {
  link: Size,  // Its position in the audit's links.
  heard_at_near: List<Heard>,
  heard_at_far: List<Heard>,
  cut_off: List<Size>,  // The roofs that would be cut off without it.
  homes: Int,           // The homes under those roofs.
}

pub data Audit { links: List<Link>, faults: List<Fault>, offline: List<Size> }

pub fn count_homes(all_roofs: [Roof], chosen: [Size]) -> Int {
  claim result == homes_under(chosen, all_roofs)

  chosen.sum(roof => Int(all_roofs[roof].homes))
}

// A link to an unknown roof leads nowhere, so its hop comes back to where it began.
fn hop_of(link: Link, stations: [Station]) -> Hop {
  a = stations[link.near].roof
  match link.far {
    :station(far) => Hop { a, b: stations[far].roof }
    :no_such_radio(roof, _) => Hop { a, b: roof }
    :no_such_roof(_) => Hop { a, b: a }
  }
}

fn mesh_of(network: Valley, all_links: [Link]) -> Mesh {
  claim is_mesh_of(result, network, all_links)

  Mesh(
    network.roofs.map(roof => roof.is_gateway),
    all_links.map(link => hop_of(link, network.stations)),
  )
}

// The mesh and the list of the hops that work are true to the valley.
spec fn is_model_of(mesh: Mesh, works: [Bool], network: Valley, all_links: [Link]) -> Bool {
  is_mesh_of(mesh, network, all_links) and reach.is_situation(works, all_links, :today)
}

// The link is broken, or some transmitter interferes with one end or the other.
spec fn is_faulty(link: Link, stations: [Station], formula: Formula) -> Bool {
  opaque
  if not link.works() { return true }
  link.far is :station(id)
    and stations.get(link.near) is some(near)
    and stations.get(id) is some(far)
    and any station in stations {
      interferes(station, near, far, formula) or interferes(station, far, near, formula)
    }
}

// Each transmitter that's blamed overlaps the channel of the end that hears it.
spec fn Fault.blames_fairly(self, all_links: [Link], stations: [Station]) -> Bool {
  link = all_links.get(@link) else return false
  :station(id) = link.far else return @heard_at_near.is_empty() and @heard_at_far.is_empty()
  stations.get(link.near) is some(near)
    and stations.get(id) is some(far)
    and all_overlap(@heard_at_near, stations, near.radio.channel)
    and all_overlap(@heard_at_far, stations, far.radio.channel)
}

// Both ends are searched, and each one's list is exactly what interferes with it.
spec fn Fault.blames_exactly(
  self,
  all_links: [Link],
  stations: [Station],
  formula: Formula,
) -> Bool {
  opaque
  link = all_links.get(@link) else return false
  :station(id) = link.far else return @heard_at_near.is_empty() and @heard_at_far.is_empty()
  stations.get(link.near) is some(near)
    and stations.get(id) is some(far)
    and is_all_that_interferes(@heard_at_near, near, far, stations, formula)
    and is_all_that_interferes(@heard_at_far, far, near, stations, formula)
}

// No roof that's called cut off has a working route around the link.
spec fn Fault.counts_fairly(self, all_links: [Link], network: Valley) -> Bool {
  every roof in @cut_off {
    not has_route(network, all_links, :today_without(@link), roof)
  }
}

// The roof has no working route without the link, and either that link would give it one, or every
// planned route needs it.
spec fn depends_on(roof: Int, link: Int, all_links: [Link], network: Valley) -> Bool {
  not has_route(network, all_links, :today_without(link), roof)
    and (has_route(network, all_links, :today_with(link), roof)
      or (has_route(network, all_links, :all_mended, roof)
        and not has_route(network, all_links, :all_mended_without(link), roof)))
}

proof fn mesh_has_same_dependents(
  mesh: Mesh,
  works: [Bool],
  network: Valley,
  all_links: [Link],
  at: Size,
) {
  require is_model_of(mesh, works, network, all_links)
  claim every roof in 0..network.roofs.size {
    depends_on(roof, at, all_links, network)
      == (needs(mesh, works, at, roof) or needs(mesh, List.filled(works.size, true), at, roof))
  }

  mended = List.filled(works.size, true)
  mesh_has_same_routes(mesh, with_hop(works, at, true), network, all_links, :today_with(at))
  mesh_has_same_routes(mesh, with_hop(works, at, false), network, all_links, :today_without(at))
  mesh_has_same_routes(mesh, with_hop(mended, at, true), network, all_links, :all_mended)
  mesh_has_same_routes(
    mesh,
    with_hop(mended, at, false),
    network,
    all_links,
    :all_mended_without(at),
  )
  routes.more_hops_lose_no_route(mesh, with_hop(works, at, false), with_hop(mended, at, false))
}

// These are roofs of the valley, in its order, and none is there twice.
spec fn are_roofs_of(chosen: [Size], network: Valley) -> Bool {
  (every roof in chosen { roof < network.roofs.size })
    and every at in 1..chosen.size { chosen[at - 1] < chosen[at] }
}

spec fn homes_under(chosen: [Size], all_roofs: [Roof]) -> Int {
  chosen.sum(at => if all_roofs.get(at) is some(roof) { Int(roof.homes) } else { 0 })
}

// Just the roofs that depend on the link are listed, and each one's homes are counted once.
spec fn Fault.counts_exactly(self, all_links: [Link], network: Valley) -> Bool {
  opaque
  are_roofs_of(@cut_off, network)
    and @homes == homes_under(@cut_off, network.roofs)
    and every roof in 0..network.roofs.size {
      @cut_off.has(roof) == depends_on(roof, @link, all_links, network)
    }
}

// All that's claimed of each fault by itself.
spec fn Fault.is_accurate(self, all_links: [Link], network: Valley, formula: Formula) -> Bool {
  opaque
  @blames_fairly(all_links, network.stations)
    and @blames_exactly(all_links, network.stations, formula)
    and @counts_fairly(all_links, network)
    and @counts_exactly(all_links, network)
}

proof fn order_changes_no_fault(
  ranked: [Fault],
  unranked: [Fault],
  all_links: [Link],
  network: Valley,
  formula: Formula,
) {
  require is_permutation(ranked, unranked)
  require every fault in unranked { fault.is_accurate(all_links, network, formula) }
  claim every fault in ranked { fault.is_accurate(all_links, network, formula) } by {
    if unranked.find(fault) is some(at) {
      equal_faults_are_alike(fault, unranked[at], all_links, network, formula)
    }
  }
}

proof fn equal_faults_are_alike(
  a: Fault,
  b: Fault,
  all_links: [Link],
  network: Valley,
  formula: Formula,
) {
  require identical(a, b), b.is_accurate(all_links, network, formula)
  claim a.is_accurate(all_links, network, formula)
}

// Faults go by most homes, then broken before interference, then by name.
spec fn Fault.may_precede(self, next: Fault, all_links: [Link], network: Valley) -> Bool {
  link = all_links.get(@link) else return false
  next_link = all_links.get(next.link) else return false
  if @homes != next.homes { return @homes > next.homes }
  if link.works() != next_link.works() { return next_link.works() }
  link.name_keys(network) <= next_link.name_keys(network)
}

// What the near end hears, and what the far end does.
fn heard_on(link: Link, stations: [Station], formula: Formula) -> (List<Heard>, List<Heard>) {
  claim (link.works() and result.0.is_empty() and result.1.is_empty())
    == not is_faulty(link, stations, formula)

  :station(id) = link.far else return ([], [])
  near = stations[link.near]
  far = stations[id]
  (
    interference.heard_by(near, far, stations, formula),
    interference.heard_by(far, near, stations, formula),
  )
}

// Returns none if the link at this position is good.
fn fault_of(
  at: Size,
  network: Valley,
  all_links: [Link],
  mesh: Mesh,
  works: [Bool],
  formula: Formula,
) -> Fault? {
  require at < all_links.size
  proved require is_model_of(mesh, works, network, all_links)
  claim (result is not none) == is_faulty(all_links[at], network.stations, formula)
  claim if result is some(fault) {
    fault.link == at and fault.is_accurate(all_links, network, formula)
  }

  link = all_links[at]
  (heard_at_near, heard_at_far) = heard_on(link, network.stations, formula)
  if link.works() and heard_at_near.is_empty() and heard_at_far.is_empty() { return none }

  proof mesh_has_same_dependents(mesh, works, network, all_links, at)
  cut_off = outages.cut_off_by(mesh, works, at)
  homes = count_homes(network.roofs, cut_off)
  Fault { link: at, heard_at_near, heard_at_far, cut_off, homes }
}

fn find_faults(
  network: Valley,
  all_links: [Link],
  mesh: Mesh,
  works: [Bool],
  formula: Formula,
) -> List<Fault> {
  proved require is_model_of(mesh, works, network, all_links)
  claim every at, link in all_links {
    is_faulty(link, network.stations, formula) == any fault in result { fault.link == at }
  }

  claim result.all_distinct(fault => fault.link)
  claim every fault in result { fault.is_accurate(all_links, network, formula) }

  var faults = List<Fault>()
  for at in 0..all_links.size {
    invariant every fault in faults { fault.link < at }
    invariant every fault in faults { fault.is_accurate(all_links, network, formula) }
    invariant every i in 0..at {
      is_faulty(all_links[i], network.stations, formula) == any fault in faults { fault.link == i }
    }

    if fault_of(at, network, all_links, mesh, works, formula) is some(fault) { faults.push(fault) }
  }

  faults
}

// Among equals, a broken link comes first, and the rest go by name.
fn rank(edit faults: List<Fault>, all_links: [Link], network: Valley) {
  claim is_permutation(faults, old faults)
  claim every at in 1..faults.size { faults[at - 1].homes >= faults[at].homes }
  claim every at in 1..faults.size { faults[at - 1].may_precede(faults[at], all_links, network) }

  faults.sort_by(fault => {
    link = all_links[fault.link]
    (-fault.homes, link.works(), link.name_keys(network))
  })
}

pub fn run(network: Valley, formula: Formula) -> Audit {
  claim links.has_one_link_per_partner(result.links, network.stations)

  // A link that isn't among the faults has passed.
  claim every at, link in result.links {
    link.is_sound(network.stations) or any fault in result.faults { fault.link == at }
  }

  // A link is a fault, once, exactly when it's broken or has interference.
  claim every link in result.links { link.works() == link.should_work(network.stations, formula) }
  claim every at, link in result.links {
    is_faulty(link, network.stations, formula) == any fault in result.faults { fault.link == at }
  }

  claim result.faults.all_distinct(fault => fault.link)

  claim every fault in result.faults { fault.blames_fairly(result.links, network.stations) }
  claim every fault in result.faults {
    fault.blames_exactly(result.links, network.stations, formula)
  }

  claim every fault in result.faults { fault.counts_fairly(result.links, network) }
  claim every fault in result.faults { fault.counts_exactly(result.links, network) }

  // A roof is listed as cut off now exactly when it has no working route.
  claim are_roofs_of(result.offline, network)
  claim every roof in 0..network.roofs.size {
    result.offline.has(roof) == not has_route(network, result.links, :today, roof)
  }

  claim every at in 1..result.faults.size { result.faults[at - 1].homes >= result.faults[at].homes }
  claim every at in 1..result.faults.size {
    result.faults[at - 1].may_precede(result.faults[at], result.links, network)
  }

  // The good links are listed in this order.
  claim every at in 1..result.links.size {
    result.links[at - 1].name_keys(network) <= result.links[at].name_keys(network)
  }

  all_links = links.find(network, formula)
  works = all_links.map(link => link.works())
  mesh = mesh_of(network, all_links)
  var faults = find_faults(network, all_links, mesh, works, formula)
  spec unranked = faults
  rank(edit faults, all_links, network)
  proof order_changes_no_fault(faults, unranked, all_links, network, formula)
  proof mesh_has_same_routes(mesh, works, network, all_links, :today)
  Audit { links: all_links, faults, offline: outages.offline(mesh, works) }
}
