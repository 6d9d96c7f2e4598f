// Pairs radios into links, and finds what keeps a link from working.
import ./beams { Direction }
import ./levels { Decibels }
import ./names { SortKey }
import ./signal { Formula }
import ./valley { Station, Target, Valley }

// What's wrong between two ends that both exist.
pub type Defect =
  | not_named_back
  | channels_differ
  | same_position
  | too_far  // An antenna points away, but good aim wouldn't give enough signal either.
  | points_away(station: Size, bearing: Direction)  // The bearing is where it should point.
  | too_weak(receiver: Size, strength: Decibels)

// The station `near` names `far` as its partner. If that's missing, `far` says so, and the link is
// broken without any defects.
pub data Link { near: Size, far: Target, defects: List<Defect> }

pub fn Link.works(self) -> Bool { @far is :station(_) and @defects.is_empty() }

pub fn Link.is_named_back(self) -> Bool {
  @far is :station(_) and not @defects.has(:not_named_back)
}

// Links go by the names in their headings, and a partner that doesn't exist by what was typed.
pub fn Link.name_keys(self, network: Valley) -> (SortKey, SortKey, SortKey, SortKey) {
  (near_roof, near_radio) = network.name_keys(@near)
  (far_roof, far_radio) = match @far {
    :station(id) => network.name_keys(id)
    :no_such_radio(_, partner) | :no_such_roof(partner) =>
      (partner.roof.sort_key(), partner.radio.sort_key())
  }

  (near_roof, near_radio, far_roof, far_radio)
}

pub spec fn has_in_beam(station: Station, other: Station) -> Bool {
  station.position.bearing_to(other.position) is some(bearing) and station.radio.beam.holds(bearing)
}

fn aim_defect(station: Station, other: Station) -> Defect? {
  claim (result is none) == has_in_beam(station, other)

  bearing = station.position.bearing_to(other.position) else return :same_position
  if station.radio.beam.covers(bearing) { none } else { :points_away(station.id, bearing) }
}

fn signal_defect(receiver: Station, transmitter: Station, formula: Formula) -> Defect? {
  strength = formula.strength(transmitter, receiver)
  if formula.is_audible(strength) { none } else { :too_weak(receiver.id, strength) }
}

fn are_in_reach(near: Station, far: Station, formula: Formula) -> Bool {
  formula.is_audible(formula.strength_if_aimed(near, far))
    and formula.is_audible(formula.strength_if_aimed(far, near))
}

// All that a link asks of its ends, given that the near one names the far one.
spec fn can_talk(near: Station, far: Station, formula: Formula) -> Bool {
  opaque
  far.targets.has(:station(near.id))
    and near.radio.channel == far.radio.channel
    and has_in_beam(near, far)
    and has_in_beam(far, near)
    and formula.strength(near, far) >= formula.sensitivity
    and formula.strength(far, near) >= formula.sensitivity
}

fn find_defects(near: Station, far: Station, formula: Formula) -> List<Defect> {
  claim result.is_empty() == can_talk(near, far, formula)
  claim result.has(:not_named_back) == not far.targets.has(:station(near.id))

  var defects = List<Defect>()
  if not far.names(near) { defects.push(:not_named_back) }
  if near.radio.channel != far.radio.channel { defects.push(:channels_differ) }

  near_aim = aim_defect(near, far)
  far_aim = aim_defect(far, near)
  points_away = near_aim is some(:points_away(_, _)) or far_aim is some(:points_away(_, _))
  if points_away and not are_in_reach(near, far, formula) { defects.push(:too_far) }
  if near_aim is some(defect) { defects.push(defect) }

  // If the roofs are at one position, both ends say so, and once is enough.
  if far_aim is some(defect) { defects.push_unique(defect) }

  // A weak signal is only news once both antennas point the right way.
  if near_aim is none and far_aim is none {
    if signal_defect(near, far, formula) is some(defect) { defects.push(defect) }
    if signal_defect(far, near, formula) is some(defect) { defects.push(defect) }
  }

  defects
}

// Both ends exist, agree on the channel, and lie within each other's beam.
pub spec fn Link.is_sound(self, stations: [Station]) -> Bool {
  @far is :station(id)
    and stations.get(@near) is some(near)
    and stations.get(id) is some(far)
    and near.radio.channel == far.radio.channel
    and has_in_beam(near, far)
    and has_in_beam(far, near)
}

// The ends exist, name each other, agree on the channel, face each other and hear each other.
pub spec fn Link.should_work(self, stations: [Station], formula: Formula) -> Bool {
  @far is :station(id)
    and stations.get(@near) is some(near)
    and stations.get(id) is some(far)
    and near.targets.has(@far)
    and can_talk(near, far, formula)
}

// The partner exists, and names the near end too.
pub spec fn Link.is_mutual(self, stations: [Station]) -> Bool {
  @far is :station(id) and stations.get(id) is some(far) and far.targets.has(:station(@near))
}

// The link is the one that a station asks for by naming the target, seen from either end.
spec fn Link.answers(self, station: Size, target: Target) -> Bool {
  (@near == station and @far == target) or (target == :station(@near) and @far == :station(station))
}

// Every partner that a station names has a link, no link is made up, and none is there twice.
pub spec fn has_one_link_per_partner(links: [Link], stations: [Station]) -> Bool {
  (every station in stations {
    every target in station.targets {
      any link in links { link.answers(station.id, target) }
    }
  })
    and (every link in links {
      stations.get(link.near) is some(near) and near.targets.has(link.far)
    })
    and every at, link in links {
      every other in 0..links.size { other == at or not links[other].answers(link.near, link.far) }
    }
}

// The near end names the far one, and the link isn't listed from there instead.
spec fn is_listed(near: Int, far: Target, stations: [Station]) -> Bool {
  stations.get(near) is some(station)
    and station.targets.has(far)
    and not (far is :station(id) and id < near and stations[id].targets.has(:station(station.id)))
}

// Each of these targets that's listed from the near end has its link.
spec fn covers(links: [Link], near: Int, targets: [Target], stations: [Station]) -> Bool {
  every far in targets {
    not is_listed(near, far, stations)
      or any link in links { link.near == near and link.far == far }
  }
}

// Two radios that name each other make one link, which is listed from the earlier of them.
fn pair_up(network: Valley, formula: Formula) -> List<Link> {
  claim has_one_link_per_partner(result, network.stations)
  claim every link in result { link.works() == link.should_work(network.stations, formula) }
  claim every link in result { link.is_named_back() == link.is_mutual(network.stations) }

  stations = network.stations
  var links = List<Link>()
  for at, near in stations {
    invariant every link in links { link.near < at and is_listed(link.near, link.far, stations) }
    invariant links.all_distinct(link => (link.near, link.far))

    // A radio names no partner twice, so each of its lines has a link of its own.
    prove near.targets.all_distinct(target => target)
    for done, target in near.targets {
      invariant every link in links { link.near < at or near.targets[..done].has(link.far) }

      // No partner that has been passed, of this radio or an earlier one, is left without its link.
      invariant every id in 0..at { covers(links, id, stations[id].targets, stations) }
      invariant covers(links, at, near.targets[..done], stations)
      invariant every link in links { link.works() == link.should_work(stations, formula) }

      if target is :station(id) {
        far = stations[id]
        if far.id < near.id and far.names(near) { continue }
        links.push(Link { near: near.id, far: target, defects: find_defects(near, far, formula) })
      } else {
        links.push(Link { near: near.id, far: target, defects: [] })
      }
    }
  }

  links
}

// The links come in order of their names.
pub fn find(network: Valley, formula: Formula) -> List<Link> {
  claim has_one_link_per_partner(result, network.stations)
  claim every link in result {
    if link.works() { link.is_sound(network.stations) }
  }

  claim every link in result { link.works() == link.should_work(network.stations, formula) }
  claim every link in result { link.is_named_back() == link.is_mutual(network.stations) }
  claim every at in 1..result.size {
    result[at - 1].name_keys(network) <= result[at].name_keys(network)
  }

  var links = pair_up(network, formula)
  links.sort_by(link => link.name_keys(network))
  links
}
