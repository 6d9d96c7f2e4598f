// Puts the checks together, and ranks the faults.
import ./interference { Heard }
import ./links { Link }
import ./outages
import ./roofs { Roof }
import ./routes { Hop, Mesh }
import ./signal { Formula }
import ./valley { Station, Valley }

// A link that doesn't work, or suffers interference.
pub data Fault {
  link: Size,  // Its position in the audit's links.
  heard_at_near: List<Heard>,
  heard_at_far: List<Heard>,
  cut_off: List<Size>,  // The roofs that would be cut off without it.
  homes: Int,           // The homes under those roofs.
}

pub data Audit { links: List<Link>, faults: List<Fault>, offline: List<Size> }

pub fn count_homes(all_roofs: [Roof], chosen: [Size]) -> Int {
  chosen.sum(roof => Int(all_roofs[roof].homes))
}

// A link to an unknown roof leads nowhere, so its hop comes back to where it began.
fn hop_of(link: Link, stations: [Station]) -> Hop {
  a = stations[link.near].roof
  match link.far {
    :station(far) => Hop { a, b: stations[far].roof }
    :no_such_radio(roof, _) => Hop { a, b: roof }
    :no_such_roof(_) => Hop { a, b: a }
  }
}

// What the near end hears, and what the far end does.
fn heard_on(link: Link, stations: [Station], formula: Formula) -> (List<Heard>, List<Heard>) {
  :station(id) = link.far else return ([], [])
  near = stations[link.near]
  far = stations[id]
  (
    interference.heard_by(near, far, stations, formula),
    interference.heard_by(far, near, stations, formula),
  )
}

fn find_faults(
  network: Valley,
  all_links: [Link],
  mesh: Mesh,
  works: [Bool],
  formula: Formula,
) -> List<Fault> {
  claim every at, link in all_links {
    link.works() or any fault in result { fault.link == at }
  }

  var faults = List<Fault>()
  for at, link in all_links {
    invariant every i in 0..at {
      all_links[i].works() or any fault in faults { fault.link == i }
    }

    (heard_at_near, heard_at_far) = heard_on(link, network.stations, formula)
    if link.works() and heard_at_near.is_empty() and heard_at_far.is_empty() { continue }

    cut_off = outages.cut_off_by(mesh, works, at)
    homes = count_homes(network.roofs, cut_off)
    faults.push(Fault { link: at, heard_at_near, heard_at_far, cut_off, homes })
  }

  faults
}

pub fn run(network: Valley, formula: Formula) -> Audit {
  // A link that isn't among the faults has passed.
  claim every at, link in result.links {
    link.is_sound(network.stations) or any fault in result.faults { fault.link == at }
  }

  claim every at in 1..result.faults.size { result.faults[at - 1].homes >= result.faults[at].homes }

  all_links = links.find(network, formula)
  works = all_links.map(link => link.works())
  mesh = Mesh(
    network.roofs.map(roof => roof.is_gateway),
    all_links.map(link => hop_of(link, network.stations)),
  )

  // Among equals, a broken link comes first. The sort is stable, so the rest go by name.
  var faults = find_faults(network, all_links, mesh, works, formula)
  faults.sort_by(fault => (-fault.homes, works[fault.link]))
  Audit { links: all_links, faults, offline: outages.offline(mesh, works) }
}
