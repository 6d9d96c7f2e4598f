// Finds the earlier steps that some of a plan's steps can't do without. A step may take a channel
// that's only free because an earlier one has moved a neighbor off it.
import ./planner { Step }
import ./signal { Formula }
import ./valley { Station }

// The radios that name a partner that exists, or are named as one.
fn link_ends(stations: [Station]) -> Set<Size> {
  var ends = Set<Size>()
  for station in stations {
    for target in station.targets {
      if target is :station(partner) { ends.extend([station.id, partner]) }
    }
  }

  ends
}

fn hears(receiver: Station, transmitter: Station, formula: Formula) -> Bool {
  transmitter.radio.channel.overlaps(receiver.radio.channel)
    and formula.is_audible(formula.strength(transmitter, receiver))
}

// A radio before a step, and after it.
data Change { today: Station, tuned: Station }

// While the other radio stays as it is, one of the two is a link's end and begins to hear the
// other.
fn Change.clashes_with(self, other: Station, ends: Set<Size>, formula: Formula) -> Bool {
  (hears(@tuned, other, formula) and not hears(@today, other, formula) and ends.has(@today.id))
    or (hears(other, @tuned, formula) and not hears(other, @today, formula) and ends.has(other.id))
}

// Chooses each step that a chosen one would do harm without. `stations` are today's.
pub fn add_to(edit is_chosen: List<Bool>, steps: [Step], stations: [Station], formula: Formula) {
  require is_chosen.size == steps.size

  ends = link_ends(stations)

  // Going backward, a step that's added is reached later, and gets what it needs in its turn.
  for at, step in reverse steps {
    if not is_chosen[at] { continue }
    changes = step.radios.map(id => Change {
      today: stations[id],
      tuned: stations[id].tuned_to(step.channel),
    })

    for earlier in 0..at {
      if is_chosen[earlier] { continue }
      is_chosen[earlier] = steps[earlier].radios.any(id => {
        changes.any(change => change.clashes_with(stations[id], ends, formula))
      })
    }
  }
}
