// Decides whether a group of radios may move to a channel.
import ./channels { Channel, Usable }
import ./groups { Groups }
import ./interference
import ./signal { Formula }
import ./valley { Station }

pub data Move { group: Size, channel: Usable }

pub type Obstacle =
  | unsuited                       // The group can't use the channel, whatever its neighbors do.
  | clash(station: Size, Channel)  // An outside radio on that channel would hear it, or be heard.

// Whether it's still in the way of a group that hasn't moved since.
pub fn Obstacle.stands(self, stations: [Station]) -> Bool {
  match self {
    :unsuited => true
    :clash(id, channel) => stations[id].radio.channel == channel
  }
}

// The radio can use the band, and every partner that it names can be retuned with it.
fn can_move(station: Station, channel: Channel) -> Bool {
  station.radio.channel.shares_band_with(channel)
    and station.targets.all(target => target is :station(_))
}

fn hears(receiver: Station, transmitter: Station, formula: Formula) -> Bool {
  formula.is_audible(formula.strength(transmitter, receiver))
}

// `tuned` is a group on its new channel. Each end of its links hears no other member out of turn,
// and still hears its partner if it did before.
fn keeps_links_clear(tuned: [Station], stations: [Station], formula: Formula) -> Bool {
  for receiver in tuned {
    for partner in tuned {
      if not receiver.names(partner) and not partner.names(receiver) { continue }
      was_heard = hears(stations[receiver.id], stations[partner.id], formula)
      if was_heard and not hears(receiver, partner, formula) { return false }
      if not interference.heard_by(receiver, partner, tuned, formula).is_empty() { return false }
    }
  }

  true
}

// Returns none if the move is allowed. The search for a clash goes round all the stations,
// beginning with `first`.
pub fn Move.obstacle(
  self,
  stations: [Station],
  groups: Groups,
  formula: Formula,
  first: Size = 0,
) -> Obstacle? {
  members = groups.members[@group]
  if not members.all(id => can_move(stations[id], @channel)) { return :unsuited }
  if not members.any(id => stations[id].radio.channel.width == @channel.width) { return :unsuited }

  tuned = members.map(id => stations[id].tuned_to(@channel))
  for part in [stations[first..], stations[..first]] {
    for other in part {
      if not other.radio.channel.overlaps(@channel) or groups.group_of[other.id] == @group {
        continue
      }

      if tuned.any(member => hears(member, other, formula) or hears(other, member, formula)) {
        return :clash(other.id, other.radio.channel)
      }
    }
  }

  if keeps_links_clear(tuned, stations, formula) { none } else { :unsuited }
}
