// Puts the checks together, and ranks the faults.
part audit_rules, proofs/audit

import ./counting { Counter, counts_against, homes_under }
import ./interference { Heard, all_overlap, interferes, is_all_that_interferes }
import ./links { Link }
import ./outages { are_roofs_in_order }
import ./reach { has_route }
import ./signal { Formula }
import ./valley { Station, Valley }

// A link that doesn't work, or suffers interference.
pub data Fault {
  link: Size,  // Its position in the audit's links.
  heard_at_near: List<Heard>,
  heard_at_far: List<Heard>,
  cut_off: List<Size>,  // The roofs that would be cut off without it.
  homes: Int,           // The homes under those roofs.
}

pub data Audit { links: List<Link>, faults: List<Fault>, offline: List<Size> }

// The positions of the links that aren't among the faults.
pub fn Audit.good_links(self) -> List<Size> {
  faulty = Set.of(@faults.map(fault => fault.link))
  var good = List<Size>()
  for at in 0..@links.size {
    if not faulty.has(at) { good.push(at) }
  }

  good
}

// What the near end hears, and what the far end does.
fn heard_on(link: Link, stations: [Station], formula: Formula) -> (List<Heard>, List<Heard>) {
  claim (link.works() and result.0.is_empty() and result.1.is_empty())
    == not is_faulty(link, stations, formula)

  :station(id) = link.far else return ([], [])
  near = stations[link.near]
  far = stations[id]
  (
    interference.heard_by(near, far, stations, formula),
    interference.heard_by(far, near, stations, formula),
  )
}

// Returns none if the link at this position is good.
fn fault_of(
  at: Size,
  network: Valley,
  all_links: [Link],
  counter: Counter,
  formula: Formula,
) -> Fault? {
  require at < all_links.size
  proved require counter.is_for(network, all_links)
  claim (result is not none) == is_faulty(all_links[at], network.stations, formula)
  claim if result is some(fault) {
    fault.link == at and fault.is_accurate(all_links, network, formula)
  }

  link = all_links[at]
  (heard_at_near, heard_at_far) = heard_on(link, network.stations, formula)
  if link.works() and heard_at_near.is_empty() and heard_at_far.is_empty() { return none }

  cut_off = counter.roofs_against(at, network, all_links)
  proof counting.counted_roof_has_no_other_route(network, all_links, at)
  homes = counting.count_homes(network.roofs, cut_off)
  Fault { link: at, heard_at_near, heard_at_far, cut_off, homes }
}

fn find_faults(
  network: Valley,
  all_links: [Link],
  counter: Counter,
  formula: Formula,
) -> List<Fault> {
  proved require counter.is_for(network, all_links)
  claim every at, link in all_links {
    is_faulty(link, network.stations, formula) == any fault in result { fault.link == at }
  }

  claim result.all_distinct(fault => fault.link)
  claim every fault in result { fault.is_accurate(all_links, network, formula) }

  var faults = List<Fault>()
  for at in 0..all_links.size {
    invariant every fault in faults { fault.link < at }
    invariant every fault in faults { fault.is_accurate(all_links, network, formula) }
    invariant every i in 0..at {
      is_faulty(all_links[i], network.stations, formula) == any fault in faults { fault.link == i }
    }

    if fault_of(at, network, all_links, counter, formula) is some(fault) { faults.push(fault) }
  }

  faults
}

// Among equals, a broken link comes first, and the rest go by name.
fn rank(edit faults: List<Fault>, all_links: [Link], network: Valley) {
  claim is_permutation(faults, old faults)
  claim every at in 1..faults.size { faults[at - 1].may_precede(faults[at], all_links, network) }

  faults.sort_by(fault => {
    link = all_links[fault.link]
    (-fault.homes, link.works(), link.name_keys(network))
  })
}

pub fn run(network: Valley, formula: Formula) -> Audit {
  claim links.has_one_link_per_partner(result.links, network.stations)

  // A link that isn't among the faults has passed.
  claim every at, link in result.links {
    link.is_sound(network.stations) or any fault in result.faults { fault.link == at }
  }

  // A link is a fault, once, exactly when it's broken or has interference.
  claim every link in result.links { link.works() == link.should_work(network.stations, formula) }
  claim every at, link in result.links {
    is_faulty(link, network.stations, formula) == any fault in result.faults { fault.link == at }
  }

  claim result.faults.all_distinct(fault => fault.link)

  claim every fault in result.faults { fault.blames_fairly(result.links, network.stations) }
  claim every fault in result.faults {
    fault.blames_exactly(result.links, network.stations, formula)
  }

  claim every link in result.links { link.is_named_back() == link.is_mutual(network.stations) }
  claim every fault in result.faults { fault.counts_fairly(result.links, network) }
  claim every fault in result.faults { fault.counts_exactly(result.links, network) }

  // Whatever the rule for counting, a roof that repairs could bring back is counted somewhere.
  claim every roof in result.offline {
    if has_route(network, result.links, :all_mended, roof) {
      any fault in result.faults {
        not result.links[fault.link].works() and fault.cut_off.has(roof)
      }
    }
  }

  // A roof is listed as cut off now exactly when it has no working route.
  claim are_roofs_in_order(result.offline, network.roofs.size)
  claim every roof in 0..network.roofs.size {
    result.offline.has(roof) == not has_route(network, result.links, :today, roof)
  }

  // Faults go by most homes, then broken before interference, then by name.
  claim every at in 1..result.faults.size {
    result.faults[at - 1].may_precede(result.faults[at], result.links, network)
  }

  // The good links are listed in this order.
  claim every at in 1..result.links.size {
    result.links[at - 1].name_keys(network) <= result.links[at].name_keys(network)
  }

  all_links = links.find(network, formula)
  counter = Counter(network, all_links)
  var faults = find_faults(network, all_links, counter, formula)
  spec unranked = faults
  rank(edit faults, all_links, network)
  proof order_changes_no_fault(faults, unranked, all_links, network, formula)
  prove every roof in 0..network.roofs.size {
    if has_route(network, all_links, :all_mended, roof)
        and not has_route(network, all_links, :today, roof) {
      any fault in faults {
        not all_links[fault.link].works() and fault.cut_off.has(roof)
      }
    }
  } by {
    counting.offline_roof_depends_on_a_link(counter, network, all_links, roof)
  }

  offline = counter.offline(network, all_links)
  Audit { links: all_links, faults, offline }
}
