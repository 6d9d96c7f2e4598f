// Lemmas for the claim that the chosen steps do no harm. A reader of the rules can skip them.
part of prerequisites

spec fn is_link_end(id: Int, stations: [Station]) -> Bool {
  stations.get(id) is some(end) and any partner in stations { are_partners(end, partner) }
}

spec fn has_ends(ends: Set<Size>, station: Station, target: Target) -> Bool {
  if target is :station(partner) { ends.has(station.id) and ends.has(partner) } else { true }
}

spec fn is_heard(receiver: Station, transmitter: Station, formula: Formula) -> Bool {
  share_a_frequency(transmitter.radio.channel, receiver.radio.channel)
    and formula.strength(transmitter, receiver) >= formula.sensitivity
}

// Putting the one radio on the channel does no harm while the other stays as it is today.
spec fn is_clear_of(
  id: Size,
  channel: Channel,
  other: Size,
  today: [Station],
  formula: Formula,
) -> Bool {
  opaque
  before = today.get(id) else return false
  neighbor = today.get(other) else return false
  tuned = before.tuned_to(channel)
  (if is_link_end(id, today) and is_heard(tuned, neighbor, formula) {
    is_heard(before, neighbor, formula)
  })
    and if is_link_end(other, today) and is_heard(neighbor, tuned, formula) {
      is_heard(neighbor, before, formula)
    }
}

spec fn can_do_without(step: Step, earlier: Step, today: [Station], formula: Formula) -> Bool {
  every other in earlier.radios {
    every id in step.radios { is_clear_of(id, step.channel, other, today, formula) }
  }
}

// Of the first so many steps, each is chosen or else the step at `at` can do without it.
spec fn has_what_it_needs(
  at: Int,
  count: Int,
  is_chosen: [Bool],
  steps: [Step],
  today: [Station],
  formula: Formula,
) -> Bool {
  require 0 <= count <= at < steps.size, is_chosen.size == steps.size

  every earlier in 0..count {
    is_chosen[earlier] or can_do_without(steps[at], steps[earlier], today, formula)
  }
}

// The stations are today's, but for their channels.
spec fn has_same_links(stage: [Station], today: [Station]) -> Bool {
  stage.size == today.size and every id in 0..today.size {
    stage[id].id == today[id].id and stage[id].targets == today[id].targets
  }
}

// The network as the whole plan has it, after so many steps.
spec fn planned(count: Int, steps: [Step], today: [Station]) -> [Station] {
  if steps.get(count - 1) is some(step) { step.after } else { today }
}

// Each radio is where the whole plan has it, unless its step was skipped and it's still as today.
proof fn compare_with_whole_plan(
  count: Int,
  is_chosen: [Bool],
  steps: [Step],
  today: [Station],
  groups: Groups,
) {
  require 0 <= count <= steps.size, is_chosen.size == steps.size
  require follow_on(steps, today), groups.fit(today), move_each_group_once(steps, groups)
  decreases count

  spec whole = planned(count, steps, today)
  spec partial = after_chosen(count, is_chosen, steps, today)
  claim has_same_links(whole, today) and has_same_links(partial, today)
  claim every id in 0..today.size {
    if every at in 0..count { not steps[at].radios.has(id) } {
      identical(whole[id], today[id]) and identical(partial[id], today[id])
    }
  }

  claim every id in 0..today.size {
    identical(partial[id], whole[id])
      or (identical(partial[id], today[id])
        and any at in 0..count { not is_chosen[at] and steps[at].radios.has(id) })
  }

  if count > 0 {
    compare_with_whole_plan(count - 1, is_chosen, steps, today, groups)
  }
}

// The step leads from `before` to `after`. Its own group is still as today, and each radio that
// isn't where the whole plan has it is clear of the step.
spec fn is_made_safely(
  step: Step,
  before: [Station],
  after: [Station],
  today: [Station],
  groups: Groups,
) -> Bool {
  groups.fit(today)
    and has_same_links(before, today)
    and has_same_links(step.before, today)
    and is_retuned(after, before, step.radios, step.channel)
    and (every id in step.radios { groups.group_of.get(id) == step.group })
    and (every id in 0..today.size {
      if groups.group_of[id] == step.group {
        identical(before[id], today[id]) and identical(step.before[id], today[id])
      }
    })
    and every other in 0..today.size {
      identical(before[other], step.before[other])
        or (identical(before[other], today[other])
          and every id in step.radios { is_clear_of(id, step.channel, other, today, step.formula) })
    }
}

// Both ends of a link are in one group, so it's either untouched or just as in the whole plan.
proof fn link_is_kept(
  link: Link,
  step: Step,
  before: [Station],
  after: [Station],
  today: [Station],
  groups: Groups,
) {
  require is_made_safely(step, before, after, today, groups), link.should_work(before, step.formula)
  claim link.should_work(after, step.formula)

  if link.far is :station(far) {
    prove groups.group_of[far] == groups.group_of[link.near]
    if groups.group_of[far] == step.group {
      prove identical(after[far], step.after[far])
        and identical(after[link.near], step.after[link.near])
      prove link.should_work(step.after, step.formula)
    }
  }
}

// A radio of another group is always outside a link, so then it only matters whether it's heard.
proof fn outsider_interferes_if_heard(
  other: Int,
  end: Int,
  partner: Int,
  stage: [Station],
  today: [Station],
  groups: Groups,
  formula: Formula,
) {
  require groups.fit(today), has_same_links(stage, today)
  require 0 <= other < today.size, 0 <= end < today.size, 0 <= partner < today.size
  require groups.group_of[end] == groups.group_of[partner],
    groups.group_of[other] != groups.group_of[end]
  claim interferes(stage[other], stage[end], stage[partner], formula)
    == is_heard(stage[end], stage[other], formula)
}

proof fn nothing_new_is_heard(
  other: Int,
  end: Int,
  partner: Int,
  step: Step,
  before: [Station],
  after: [Station],
  today: [Station],
  groups: Groups,
) {
  require is_made_safely(step, before, after, today, groups)
  require 0 <= other < today.size, 0 <= end < today.size, 0 <= partner < today.size
  require are_partners(before[end], before[partner])
  require interferes(after[other], after[end], after[partner], step.formula)
  claim interferes(before[other], before[end], before[partner], step.formula)

  spec formula = step.formula
  prove are_partners(today[end], today[partner])
    and are_partners(step.before[end], step.before[partner])
  prove groups.group_of[end] == groups.group_of[partner]
  prove is_link_end(end, today)
  prove if interferes(step.after[other], step.after[end], step.after[partner], formula) {
    interferes(step.before[other], step.before[end], step.before[partner], formula)
  } by {
    unfold does_no_harm(step.before, step.after, formula)
  }

  if groups.group_of[other] == groups.group_of[end] {
    if groups.group_of[end] == step.group {
      prove identical(after[other], step.after[other])
        and identical(after[end], step.after[end])
        and identical(after[partner], step.after[partner])
    } else {
      prove identical(after[other], before[other])
        and identical(after[end], before[end])
        and identical(after[partner], before[partner])
    }

    return
  }

  outsider_interferes_if_heard(other, end, partner, before, today, groups, formula)
  outsider_interferes_if_heard(other, end, partner, after, today, groups, formula)
  outsider_interferes_if_heard(other, end, partner, step.before, today, groups, formula)
  outsider_interferes_if_heard(other, end, partner, step.after, today, groups, formula)
  if identical(before[end], step.before[end]) and identical(before[other], step.before[other]) {
    prove identical(after[end], step.after[end]) and identical(after[other], step.after[other])
  } else if step.radios.has(end) {
    prove identical(after[other], today[other])
      and identical(after[end], today[end].tuned_to(step.channel))
    prove is_clear_of(end, step.channel, other, today, formula)
    unfold is_clear_of(end, step.channel, other, today, formula)
  } else if step.radios.has(other) {
    prove identical(after[end], today[end])
      and identical(after[other], today[other].tuned_to(step.channel))
    prove is_clear_of(other, step.channel, end, today, formula)
    unfold is_clear_of(other, step.channel, end, today, formula)
  } else {
    prove identical(after[end], before[end]) and identical(after[other], before[other])
  }
}

proof fn step_does_no_harm(
  step: Step,
  before: [Station],
  after: [Station],
  today: [Station],
  groups: Groups,
) {
  require is_made_safely(step, before, after, today, groups)
  claim does_no_harm(before, after, step.formula)

  prove every link: Link {
    if link.should_work(before, step.formula) { link.should_work(after, step.formula) }
  } by {
    link_is_kept(link, step, before, after, today, groups)
  }

  prove every end in 0..before.size {
    every partner in 0..before.size {
      every other in 0..before.size {
        if are_partners(before[end], before[partner])
            and interferes(after[other], after[end], after[partner], step.formula) {
          interferes(before[other], before[end], before[partner], step.formula)
        }
      }
    }
  } by {
    nothing_new_is_heard(other, end, partner, step, before, after, today, groups)
  }
}

proof fn chosen_step_does_no_harm(
  at: Int,
  is_chosen: [Bool],
  steps: [Step],
  today: [Station],
  groups: Groups,
  formula: Formula,
) {
  require 0 <= at < steps.size, is_chosen.size == steps.size, is_chosen[at]
  require follow_on(steps, today), groups.fit(today), move_each_group_once(steps, groups)
  require steps[at].formula == formula, has_what_it_needs(at, at, is_chosen, steps, today, formula)

  spec before = after_chosen(at, is_chosen, steps, today)
  spec after = after_chosen(at + 1, is_chosen, steps, today)
  claim does_no_harm(before, after, formula)

  spec step = steps[at]
  compare_with_whole_plan(at, is_chosen, steps, today, groups)
  prove identical(step.before, planned(at, steps, today))
  prove is_retuned(after, before, step.radios, step.channel)
  prove every id in 0..today.size {
    if groups.group_of[id] == step.group {
      every earlier in 0..at { not steps[earlier].radios.has(id) }
    }
  }

  prove every other in 0..today.size {
    identical(before[other], step.before[other])
      or every id in step.radios { is_clear_of(id, step.channel, other, today, formula) }
  }

  step_does_no_harm(step, before, after, today, groups)
}

proof fn closed_choice_is_safe(
  is_chosen: [Bool],
  steps: [Step],
  today: [Station],
  formula: Formula,
) {
  require is_chosen.size == steps.size, is_plan_for(steps, today, formula)
  require every at in 0..steps.size {
    if is_chosen[at] { has_what_it_needs(at, at, is_chosen, steps, today, formula) }
  }

  claim are_safe(is_chosen, steps, today, formula)

  prove every groups: Groups {
    every at in 0..steps.size {
      if groups.fit(today) and move_each_group_once(steps, groups) and is_chosen[at] {
        does_no_harm(
          after_chosen(at, is_chosen, steps, today),
          after_chosen(at + 1, is_chosen, steps, today),
          formula,
        )
      }
    }
  } by {
    chosen_step_does_no_harm(at, is_chosen, steps, today, groups, formula)
  }
}
