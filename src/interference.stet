// Finds the outside transmitters that one end of a link would hear.
import ./channels { Channel, share_a_frequency }
import ./levels { Decibels }
import ./signal { Formula }
import ./valley { Station, Target }

pub data Heard { transmitter: Size, strength: Decibels }

// One end of a link. A sector may have many partners, and every station is looked for among them.
data End { station: read Station, partners: Set<Target> }

fn End.of(station: Station) -> End { End { station, partners: Set.of(station.targets) } }

// Partners on one channel take turns to transmit, as a sector and its clients do.
fn End.is_or_takes_turns_with(self, other: Station) -> Bool {
  other.id == @station.id
    or (other.radio.channel == @station.radio.channel
      and other.names(@station)
      and @partners.has(:station(other.id)))
}

// The claims' own word on who's inside a link: an end, and any radio that's on its channel, names
// it and is named by it. It calls nothing that the search does, so that a slip there can't change
// it.
spec fn belongs_with(station: Station, end: Station) -> Bool {
  station.id == end.id
    or (station.radio.channel == end.radio.channel
      and station.targets.has(:station(end.id))
      and end.targets.has(:station(station.id)))
}

pub spec fn interferes(
  transmitter: Station,
  receiver: Station,
  partner: Station,
  formula: Formula,
) -> Bool {
  share_a_frequency(transmitter.radio.channel, receiver.radio.channel)
    and not belongs_with(transmitter, receiver)
    and not belongs_with(transmitter, partner)
    and formula.strength(transmitter, receiver) >= formula.sensitivity
}

// The list has every transmitter that interferes and no other, once each, at its own strength, and
// loudest first.
pub spec fn is_all_that_interferes(
  heard: [Heard],
  receiver: Station,
  partner: Station,
  stations: [Station],
  formula: Formula,
) -> Bool {
  opaque
  (every at, station in stations {
    if interferes(station, receiver, partner, formula) {
      any one in heard { one.transmitter == at }
    }
  })
    and (every one in heard {
      stations.get(one.transmitter) is some(blamed)
        and interferes(blamed, receiver, partner, formula)
        and one.strength == formula.strength(blamed, receiver)
    })
    and every at, one in heard {
      every earlier in 0..at {
        heard[earlier].transmitter != one.transmitter and heard[earlier].strength >= one.strength
      }
    }
}

pub spec fn all_overlap(heard: [Heard], stations: [Station], channel: Channel) -> Bool {
  every one in heard {
    stations.get(one.transmitter) is some(blamed)
      and share_a_frequency(blamed.radio.channel, channel)
  }
}

// What the receiver hears apart from its partner, loudest first.
pub fn heard_by(
  receiver: Station,
  partner: Station,
  stations: [Station],
  formula: Formula,
) -> List<Heard> {
  claim all_overlap(result, stations, receiver.radio.channel)
  claim is_all_that_interferes(result, receiver, partner, stations, formula)

  near = End.of(receiver)
  far = End.of(partner)
  var heard = List<Heard>()
  for at, station in stations {
    invariant every i in 0..at {
      if interferes(stations[i], receiver, partner, formula) {
        any one in heard { one.transmitter == i }
      }
    }

    invariant every one in heard {
      one.transmitter < at
        and interferes(stations[one.transmitter], receiver, partner, formula)
        and one.strength == formula.strength(stations[one.transmitter], receiver)
    }

    invariant every i, one in heard {
      every earlier in 0..i { heard[earlier].transmitter != one.transmitter }
    }

    if not station.radio.channel.overlaps(receiver.radio.channel) { continue }
    if near.is_or_takes_turns_with(station) or far.is_or_takes_turns_with(station) { continue }
    strength = formula.strength(station, receiver)
    if formula.is_audible(strength) { heard.push(Heard { transmitter: at, strength }) }
  }

  heard.sort_by(one => -one.strength)
  heard
}
