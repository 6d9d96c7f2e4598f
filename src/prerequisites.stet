// Finds the earlier steps that some of a plan's steps can't do without. A step may take a channel
// that's only free because an earlier one has moved a neighbor off it.
part proofs/prerequisites

import ./channels { Channel, share_a_frequency }
import ./groups { Groups }
import ./interference { interferes }
import ./links { Link }
import ./moves { are_partners, does_no_harm }
import ./planner { Step, follow_on, is_plan_for, move_each_group_once }
import ./signal { Formula }
import ./valley { Station, Target, is_retuned }

// The network once just the chosen ones are made, of the first so many steps.
spec fn after_chosen(count: Int, is_chosen: [Bool], steps: [Step], today: [Station]) -> [Station] {
  decreases count
  claim result.size == today.size

  step = steps.get(count - 1) else return today
  before = after_chosen(count - 1, is_chosen, steps, today)
  if is_chosen.get(count - 1) != true { return before }
  before.map(one => if step.radios.has(one.id) { one.tuned_to(step.channel) } else { one })
}

// If only the chosen steps are made, in their order, we may stop after any of them.
pub spec fn are_safe(is_chosen: [Bool], steps: [Step], today: [Station], formula: Formula) -> Bool {
  is_chosen.size == steps.size and every at in 0..steps.size {
    if is_chosen[at] {
      does_no_harm(
        after_chosen(at, is_chosen, steps, today),
        after_chosen(at + 1, is_chosen, steps, today),
        formula,
      )
    }
  }
}

// The radios that name a partner that exists, or are named as one.
fn link_ends(stations: [Station]) -> Set<Size> {
  claim every station in stations {
    every target in station.targets { has_ends(result, station, target) }
  }

  var ends = Set<Size>()
  for at, station in stations {
    for done, target in station.targets {
      invariant every earlier in stations[..at] {
        every named in earlier.targets { has_ends(ends, earlier, named) }
      }

      invariant every named in station.targets[..done] { has_ends(ends, station, named) }

      if target is :station(partner) { ends.extend([station.id, partner]) }
    }
  }

  ends
}

fn hears_on_its_channel(receiver: Station, transmitter: Station, formula: Formula) -> Bool {
  transmitter.radio.channel.overlaps(receiver.radio.channel)
    and formula.is_audible(formula.strength(transmitter, receiver))
}

// A radio before a step, and after it.
data Change { today: Station, tuned: Station }

// While the other radio stays as it is, one of the two is a link's end and begins to hear the
// other.
fn Change.clashes_with(self, other: Station, ends: Set<Size>, formula: Formula) -> Bool {
  (hears_on_its_channel(@tuned, other, formula)
      and not hears_on_its_channel(@today, other, formula)
      and ends.has(@today.id))
    or (hears_on_its_channel(other, @tuned, formula)
      and not hears_on_its_channel(other, @today, formula)
      and ends.has(other.id))
}

// Whether the step would do harm with the earlier one left undone.
fn would_clash_without(
  changes: [Change],
  earlier: Step,
  stations: [Station],
  ends: Set<Size>,
  formula: Formula,
) -> Bool {
  earlier.radios.any(id => changes.any(change => change.clashes_with(stations[id], ends, formula)))
}

// Chooses each step that a chosen one would do harm without. `stations` are today's.
pub fn add_to(edit is_chosen: List<Bool>, steps: [Step], stations: [Station], formula: Formula) {
  require is_chosen.size == steps.size
  proved require is_plan_for(steps, stations, formula)
  claim are_safe(is_chosen, steps, stations, formula)
  claim every at in 0..steps.size {
    if (old is_chosen)[at] { is_chosen[at] }
  }

  ends = link_ends(stations)
  prove every id in 0..stations.size {
    if is_link_end(id, stations) { ends.has(id) }
  }

  // Going backward, a step that's added is reached later, and gets what it needs in its turn.
  for at, step in reverse steps {
    invariant every later in at..steps.size {
      if is_chosen[later] {
        has_what_it_needs(later, later, is_chosen, steps, stations, formula)
      }
    }

    if not is_chosen[at] { continue }
    changes = step.radios.map(id => Change {
      today: stations[id],
      tuned: stations[id].tuned_to(step.channel),
    })

    for earlier in 0..at {
      invariant is_chosen[at]
        and has_what_it_needs(at, earlier, is_chosen, steps, stations, formula)

      if not is_chosen[earlier]
          and would_clash_without(changes, steps[earlier], stations, ends, formula) {
        is_chosen[earlier] = true
      }
    }
  }

  proof closed_choice_is_safe(is_chosen, steps, stations, formula)
}
