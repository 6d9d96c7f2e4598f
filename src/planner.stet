// Plans which radios to retune, one group at a time.
import ./audit { Audit, Fault }
import ./channels { Channel }
import ./groups { Groups }
import ./links { Link }
import ./moves { Move, Obstacle, does_no_harm }
import ./signal { Formula }
import ./valley { Station, Valley, is_retuned }

// A link is known by its position in the audit's links, and a radio by its station's.
pub type Step {
  pub readonly link: Size,  // The link that it's for.
  pub readonly channel: Channel,
  pub readonly radios: List<Size>,  // Those that change, by name.
  pub readonly group: ProofOnly<Size>,
  pub readonly before: ProofOnly<List<Station>>,
  pub readonly after: ProofOnly<List<Station>>,
  pub readonly formula: ProofOnly<Formula>,
}
  // Made just as it's listed, the step leads from `before` to `after`, and does no harm.
  claim is_retuned(@after, @before, @radios, @channel)
  claim does_no_harm(@before, @after, @formula)

// Each step begins where the one before it ended.
pub spec fn follow_on(steps: [Step], first: [Station]) -> Bool {
  every at, step in steps {
    identical(step.before, if at == 0 { first } else { steps[at - 1].after })
  }
}

spec fn lead_to(steps: [Step], first: [Station], last: [Station]) -> Bool {
  identical(last, if steps.last() is some(step) { step.after } else { first })
    and follow_on(steps, first)
}

// Each step retunes radios of one group, and no group has two steps.
pub spec fn move_each_group_once(steps: [Step], groups: Groups) -> Bool {
  every at, step in steps {
    (every id in step.radios { groups.group_of.get(id) == step.group })
      and every earlier in 0..at { steps[earlier].group != step.group }
  }
}

pub spec fn is_plan_for(steps: [Step], today: [Station], formula: Formula) -> Bool {
  follow_on(steps, today)
    and (every step in steps { step.formula == formula })
    and any groups: Groups { groups.fit(today) and move_each_group_once(steps, groups) }
}

pub data Plan {
  steps: List<Step>,
  uncleared: List<Size>,  // The links that are left with channel trouble.
  retuned: Valley,        // The network once every step is made.
}

// A link whose ends disagree on the channel, or hear an outside transmitter.
data Trouble { link: Size, group: Size, is_mismatched: Bool, groups_heard: Set<Size> }

// Returns none if an end of the link doesn't exist.
fn Trouble.of(fault: Fault, all_links: [Link], groups: Groups) -> Trouble? {
  link = all_links[fault.link]
  if link.far is not :station(_) { return none }

  heard = fault.heard_at_near + fault.heard_at_far
  Trouble {
    link: fault.link,
    group: groups.group_of[link.near],
    is_mismatched: link.defects.has(:channels_differ),
    groups_heard: Set.of(heard.map(one => groups.group_of[one.transmitter])),
  }
}

fn Trouble.remains(self) -> Bool { @is_mismatched or not @groups_heard.is_empty() }

spec fn Trouble.involves(self, group: Size) -> Bool { @group == group or @groups_heard.has(group) }

// After an allowed move, the group's own links are clear, and no other link hears it.
fn Trouble.note_move(edit self, group: Size) {
  if group == @group {
    @is_mismatched = false
    @groups_heard.clear()
  } else {
    @groups_heard.swap_remove(group)
  }
}

// The groups whose move would clear it. A neighbor's does if it's the only cause, and comes first.
fn Trouble.cures(self) -> List<Size> {
  if @is_mismatched or @groups_heard.size != 1 or @groups_heard.has(@group) { return [@group] }
  [@groups_heard.key_at(0), @group]
}

type Planner {
  network: Valley,
  groups: Groups,
  listed: List<Channel>,
  formula: Formula,

  // Every step starts again from the top, so this keeps what last stopped each move. A group that
  // has moved is never asked to again, since it's in no trouble and causes none.
  obstacles: Map<Move, Obstacle> = Map(),
}
  claim @groups.fit(@network.stations)

spec fn Planner.is_safe(self, move: Move) -> Bool {
  move.is_safe(@network.stations, @groups, @formula)
}

fn Planner.changed_by(self, move: Move) -> List<Size> {
  @groups.members[move.group].filter(id => @network.stations[id].radio.channel != move.channel)
}

fn Planner.is_still_refused(self, move: Move) -> Bool {
  @obstacles.get(move) is some(obstacle) and obstacle.stands(@network.stations)
}

fn Planner.allows(edit self, move: Move) -> Bool {
  claim if result { @is_safe(move) }

  // The stations before the last clash were clear, so the next one is likelier to come after it.
  first = if @obstacles.get(move) is some(:clash(id, _)) { id } else { 0 }
  obstacle = move.obstacle(@network.stations, @groups, @formula, first) else return true
  @obstacles[move] = obstacle
  false
}

fn Planner.best_move(edit self, trouble: Trouble) -> Move? {
  claim if result is some(move) { @is_safe(move) }
  claim if result is some(move) { trouble.involves(move.group) }

  var choices = trouble.cures().flat_map(group => @listed.map(channel => Move { group, channel }))
  choices.retain(move => not @is_still_refused(move))

  // The sort is stable, so a tie goes to the neighbor, and then to the channel that's listed first.
  choices.sort_by_int(move => @changed_by(move).size)
  for move in choices {
    if @allows(move) { return move }
  }

  none
}

// The first link that a move can clear, and that move.
fn Planner.next_move(edit self, troubles: [Trouble]) -> (Size, Move)? {
  claim if result is some((_, move)) { @is_safe(move) }
  claim if result is some((_, move)) {
    any trouble in troubles { trouble.involves(move.group) }
  }

  for trouble in troubles {
    if @best_move(trouble) is some(move) { return (trouble.link, move) }
  }

  none
}

fn Planner.make_step(edit self, link: Size, move: Move) -> Step {
  proved require @is_safe(move)
  claim result.formula == @formula
  claim result.group == move.group
  claim every id in result.radios { @groups.group_of.get(id) == move.group }
  claim identical(result.before, old @network.stations)
    and identical(result.after, @network.stations)

  radios = @changed_by(move).sorted()
  for done, id in radios {
    invariant is_retuned(@network.stations, old @network.stations, radios[..done], move.channel)

    @network.retune(id, move.channel)
  }

  proof moves.safe_move_does_no_harm(
    move,
    old @network.stations,
    @network.stations,
    @groups,
    @formula,
  )
  Step {
    link,
    channel: move.channel,
    radios,
    group: proof_only(move.group),
    before: proof_only(old @network.stations),
    after: proof_only(@network.stations),
    formula: proof_only(@formula),
  }
}

// Each step clears a link and troubles none, so the plan ends.
pub fn plan(network: Valley, findings: Audit, listed: [Channel], formula: Formula) -> Plan {
  // With the claims on Step, these say that we may stop after any step. The second also has what it
  // takes to leave some steps out safely.
  claim lead_to(result.steps, network.stations, result.retuned.stations)
  claim is_plan_for(result.steps, network.stations, formula)

  groups = Groups(network.stations)
  var troubles = findings.faults.filter_map(fault => Trouble.of(fault, findings.links, groups))
  troubles.retain(trouble => trouble.remains())

  var planner = Planner { network, groups, listed, formula }, steps = List<Step>()
  while planner.next_move(troubles) is some((link, move)) {
    // Only the steps so far have changed the network.
    invariant lead_to(steps, network.stations, planner.network.stations)

    // A group that has moved is in no trouble and causes none, so it's never asked to again.
    invariant every step in steps {
      every trouble in troubles { not trouble.involves(step.group) }
    }

    invariant move_each_group_once(steps, planner.groups)

    steps.push(planner.make_step(link, move))
    for done, edit trouble in troubles {
      invariant every step in steps[..steps.size - 1] {
        every one in troubles { not one.involves(step.group) }
      }

      invariant every one in troubles[..done] { not (one.remains() and one.involves(move.group)) }

      trouble.note_move(move.group)
    }

    troubles.retain(trouble => trouble.remains())
  }

  Plan { steps, uncleared: troubles.map(trouble => trouble.link), retuned: planner.network }
}
