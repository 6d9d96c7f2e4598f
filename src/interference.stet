// Finds the outside transmitters that one end of a link would hear.
import ./channels { Channel, share_a_frequency }
import ./roofs { Decibels }
import ./signal { Formula }
import ./valley { Station }

pub data Heard { transmitter: Size, strength: Decibels }

// Partners on one channel take turns to transmit, as a sector and its clients do.
fn takes_turns_with(station: Station, other: Station) -> Bool {
  station.radio.channel == other.radio.channel and station.names(other) and other.names(station)
}

// Whether a station is neither an end of the link, nor takes turns with one.
fn is_outsider(station: Station, near: Station, far: Station) -> Bool {
  station.id != near.id
    and station.id != far.id
    and not takes_turns_with(station, near)
    and not takes_turns_with(station, far)
}

spec fn interferes(
  transmitter: Station,
  receiver: Station,
  partner: Station,
  formula: Formula,
) -> Bool {
  share_a_frequency(transmitter.radio.channel, receiver.radio.channel)
    and is_outsider(transmitter, receiver, partner)
    and formula.strength(transmitter, receiver) >= formula.sensitivity
}

pub spec fn all_overlap(heard: [Heard], stations: [Station], channel: Channel) -> Bool {
  every one in heard {
    stations.get(one.transmitter) is some(blamed)
      and share_a_frequency(blamed.radio.channel, channel)
  }
}

// What the receiver hears apart from its partner, loudest first.
pub fn heard_by(
  receiver: Station,
  partner: Station,
  stations: [Station],
  formula: Formula,
) -> List<Heard> {
  claim all_overlap(result, stations, receiver.radio.channel)
  claim every at, station in stations {
    if interferes(station, receiver, partner, formula) {
      any one in result { one.transmitter == at }
    }
  }

  var heard = List<Heard>()
  for at, station in stations {
    invariant every i in 0..at {
      if interferes(stations[i], receiver, partner, formula) {
        any one in heard { one.transmitter == i }
      }
    }

    if not station.radio.channel.overlaps(receiver.radio.channel) { continue }
    if not is_outsider(station, receiver, partner) { continue }
    strength = formula.strength(station, receiver)
    if formula.is_audible(strength) { heard.push(Heard { transmitter: at, strength }) }
  }

  heard.sort_by(one => -one.strength)
  heard
}
