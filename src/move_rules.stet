// The terms in which a move is claimed to do no harm. None of this runs.
part of moves

pub spec fn are_partners(one: Station, other: Station) -> Bool {
  one.targets.has(:station(other.id)) or other.targets.has(:station(one.id))
}

// No link that worked is broken, and no link's end hears an outside transmitter that it didn't.
pub spec fn does_no_harm(before: [Station], after: [Station], formula: Formula) -> Bool {
  opaque
  after.size == before.size
    and (every link: Link {
      if link.should_work(before, formula) { link.should_work(after, formula) }
    })
    and every end in 0..before.size {
      every partner in 0..before.size {
        every other in 0..before.size {
          if are_partners(before[end], before[partner])
              and interferes(after[other], after[end], after[partner], formula) {
            interferes(before[other], before[end], before[partner], formula)
          }
        }
      }
    }
}

// If the other radio is outside the group and on an overlapping channel, neither hears the other.
spec fn Move.is_apart(
  self,
  tuned: [Station],
  other: Station,
  groups: Groups,
  formula: Formula,
) -> Bool {
  groups.group_of.get(other.id) == @group
    or not share_a_frequency(other.radio.channel, @channel)
    or every member in tuned {
      formula.strength(member, other) < formula.sensitivity
        and formula.strength(other, member) < formula.sensitivity
    }
}

// If they're partners, the receiver keeps the signal that it had, and no member interferes with it.
spec fn stays_clear(
  receiver: Station,
  partner: Station,
  tuned: [Station],
  stations: [Station],
  formula: Formula,
) -> Bool {
  not are_partners(receiver, partner)
    or (stations.get(receiver.id) is some(old_receiver)
      and stations.get(partner.id) is some(old_partner)
      and (formula.strength(old_partner, old_receiver) < formula.sensitivity
        or formula.strength(partner, receiver) >= formula.sensitivity)
      and every member in tuned { not interferes(member, receiver, partner, formula) })
}

// `tuned` has every member of the group, on the new channel.
spec fn Move.is_in(self, tuned: [Station], stations: [Station], groups: Groups) -> Bool {
  every id, station in stations {
    if groups.group_of.get(id) == @group {
      any member in tuned { identical(member, station.tuned_to(@channel)) }
    }
  }
}

pub spec fn Move.is_safe(self, stations: [Station], groups: Groups, formula: Formula) -> Bool {
  opaque
  any tuned: List<Station> {
    @is_in(tuned, stations, groups)
      and (every other in stations { @is_apart(tuned, other, groups, formula) })
      and every receiver in tuned {
        every partner in tuned { stays_clear(receiver, partner, tuned, stations, formula) }
      }
  }
}

pub proof fn safe_move_does_no_harm(
  move: Move,
  before: [Station],
  after: [Station],
  groups: Groups,
  formula: Formula,
) {
  require groups.fit(before), move.is_safe(before, groups, formula)
  require after.size == before.size,
    every id, station in before {
      identical(
        after[id],
        if groups.group_of[id] == move.group { station.tuned_to(move.channel) } else { station },
      )
    }

  claim does_no_harm(before, after, formula)

  // Taking this half by itself keeps the search short.
  prove every link: Link {
    if link.should_work(before, formula) { link.should_work(after, formula) }
  }
}
