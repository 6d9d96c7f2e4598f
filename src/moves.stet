// Decides whether a group of radios may move to a channel.
part move_rules

import ./channels { Channel, share_a_frequency }
import ./groups { Groups }
import ./interference { interferes }
import ./links { Link }
import ./signal { Formula }
import ./valley { Station, is_retuned }

pub data Move { group: Size, channel: Channel }

pub type Obstacle =
  | unsuited                       // The group can't use the channel, whatever its neighbors do.
  | clash(station: Size, Channel)  // An outside radio on that channel would hear it, or be heard.

// Whether it's still in the way of a group that hasn't moved since.
pub fn Obstacle.stands(self, stations: [Station]) -> Bool {
  match self {
    :unsuited => true
    :clash(id, channel) => stations[id].radio.channel == channel
  }
}

// The radio can use the band, and every partner that it names can be retuned with it.
fn can_move(station: Station, channel: Channel) -> Bool {
  station.radio.channel.shares_band_with(channel)
    and station.targets.all(target => target is :station(_))
}

// The signal is loud enough to be heard, whether or not the channels overlap.
fn is_in_range(receiver: Station, transmitter: Station, formula: Formula) -> Bool {
  formula.is_audible(formula.strength(transmitter, receiver))
}

// `tuned` is a group on its new channel. Each end of its links hears no other member out of turn,
// and still hears its partner if it did before.
fn keeps_links_clear(tuned: [Station], stations: [Station], formula: Formula) -> Bool {
  claim if result {
    every receiver in tuned {
      every partner in tuned { stays_clear(receiver, partner, tuned, stations, formula) }
    }
  }

  for receiver in tuned {
    for done, partner in tuned {
      invariant every earlier in tuned[..done] {
        stays_clear(receiver, earlier, tuned, stations, formula)
      }

      if not receiver.names(partner) and not partner.names(receiver) { continue }
      was_heard = is_in_range(stations[receiver.id], stations[partner.id], formula)
      if was_heard and not is_in_range(receiver, partner, formula) { return false }
      if not interference.heard_by(receiver, partner, tuned, formula).is_empty() { return false }
    }
  }

  true
}

// The first of the others that's outside the group, and would hear it or be heard by it.
fn Move.find_clash(
  self,
  tuned: [Station],
  others: [Station],
  groups: Groups,
  formula: Formula,
) -> Obstacle? {
  claim if result is none {
    every other in others { @is_apart(tuned, other, groups, formula) }
  }

  for done, other in others {
    invariant every earlier in others[..done] { @is_apart(tuned, earlier, groups, formula) }

    if not other.radio.channel.overlaps(@channel) or groups.group_of[other.id] == @group {
      continue
    }

    if tuned.any(
      member => is_in_range(member, other, formula) or is_in_range(other, member, formula)
    ) {
      return :clash(other.id, other.radio.channel)
    }
  }

  none
}

// Returns none if the move is allowed. The search for a clash goes round all the stations,
// beginning with `first`.
pub fn Move.obstacle(
  self,
  stations: [Station],
  groups: Groups,
  formula: Formula,
  first: Size = 0,
) -> Obstacle? {
  proved require groups.fit(stations)
  claim if result is none { @is_safe(stations, groups, formula) }

  members = groups.members[@group]
  if not members.all(id => can_move(stations[id], @channel)) { return :unsuited }
  if not members.any(id => stations[id].radio.channel.width == @channel.width) { return :unsuited }

  tuned = members.map(id => stations[id].tuned_to(@channel))
  clash = @find_clash(tuned, stations[first..], groups, formula)
    else @find_clash(tuned, stations[..first], groups, formula)
  if clash is not none { return clash }
  if keeps_links_clear(tuned, stations, formula) { none } else { :unsuited }
}
