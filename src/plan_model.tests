// Compares the printed plan with a slow and obvious model, on small drawn valleys. The model tries
// every group on every channel at each step, and judges the whole valley afresh each time.
import random
import ./checked { check }
import ./drawn { Antenna, Band, Drawing, LinkCount, RoofCount }
import ./model { Model, Pair, channel_of, counted, draw_numbers, overlap }

fn are_partners(a: Antenna, b: Antenna) -> Bool { a.names.has(b.label) or b.names.has(a.label) }

// Each group's antennas are in order of their names.
fn groups_in(antennas: [Antenna]) -> List<List<Antenna>> {
  var groups = List<List<Antenna>>()
  for first in antennas {
    if groups.any(group => group.has(first)) { continue }
    var group: List<Antenna> = [first]
    for _ in antennas {
      group =
        antennas.filter(one => group.any(member => member == one or are_partners(member, one)))
    }

    groups.push(group)
  }

  groups
}

fn is_in(group: [Antenna], one: Antenna) -> Bool { group.any(member => member.label == one.label) }

fn moved(model: Model, group: [Antenna], band: Band) -> Model {
  antennas =
    model.drawing.antennas.map(one => if is_in(group, one) { Antenna { ..one, band } } else { one })
  Model { ..model, drawing: Drawing { ..model.drawing, antennas } }
}

fn hears(model: Model, receiver: Antenna, sender: Antenna) -> Bool {
  model.numbers.signal(receiver, sender) >= model.numbers.sensitivity
}

fn troubled(model: Model) -> List<Pair> {
  model.pairs().filter(pair => {
    far = pair.far else return false
    channel_of(pair.near) != channel_of(far)
      or model.culprits(pair.near, far).size + model.culprits(far, pair.near).size > 0
  })
}

fn is_troubled(pairs: [Pair], title: Str) -> Bool { pairs.any(pair => pair.title() == title) }

// Every drawn center is in the 2.4 GHz band, or in the one above it.
fn is_low(band: Band) -> Bool { band.center <= 2500 }

// A group on a channel, the valley that it leaves, and the links with channel trouble there.
data Choice { group: List<Antenna>, band: Band, after: Model, troubled: List<Pair> }

fn Choice.changed(self) -> List<Antenna> {
  @group.filter(one => (one.band.center, one.band.width) != (@band.center, @band.width))
}

// Returns none if the step isn't allowed.
fn try_step(model: Model, group: [Antenna], band: Band) -> Choice? {
  labels = model.drawing.antennas.map(one => one.label)
  if group.any(one => one.names.any(name => not labels.has(name))) { return none }
  if group.any(one => is_low(one.band) != is_low(band)) { return none }
  if group.all(one => one.band.width != band.width) { return none }

  for one in group {
    tuned = Antenna { ..one, band }
    for other in model.drawing.antennas {
      is_near = hears(model, tuned, other) or hears(model, other, tuned)
      if not is_in(group, other) and is_near and overlap(band, other.band) { return none }
      if are_partners(one, other) and hears(model, other, one) and not hears(model, other, tuned) {
        return none
      }
    }
  }

  after = moved(model, group, band)
  left = troubled(after)
  if left.any(pair => is_in(group, pair.near)) { return none }
  Choice { group, band, after, troubled: left }
}

// The title of the first fault that a step clears, and the best such step.
fn next_step(model: Model, faults: [Text], listed: [Band]) -> (Text, Choice)? {
  groups = groups_in(model.drawing.antennas)
  allowed = listed.flat_map(band => groups.filter_map(group => try_step(model, group, band)))
  now = troubled(model)
  for title in faults {
    pair = now.first_where(pair => pair.title() == title) else continue
    best = allowed
      .filter(choice => not is_troubled(choice.troubled, title))
      .sorted_by(choice => (choice.changed().size, is_in(choice.group, pair.near)))
    if best.first() is some(choice) { return (title, choice) }
  }

  none
}

// The titles of a report's faults, in its order.
fn faults_in(text: Str) -> List<Text> {
  text.split_text("\n\n")[1..].map(fault => Text(fault.words().list()[1..4].join(" ")))
}

fn last_line(model: Model) -> Text {
  (_, some(verdicts)) = model.report().lines()[0].cut(':') else panic("a report has its counts")
  homes = model.offline(model.pairs().filter(pair => pair.works())).sum(site => site.homes)
  "After the plan:{verdicts.trim_suffix(".")}, {counted(homes, "home")} cut off.\n"
}

fn expected_plan(today: Model, listed: [Band]) -> Text {
  faults = faults_in(today.report())
  var model = today, steps = List<(Text, Choice)>()
  while next_step(model, faults, listed) is some((title, choice)) {
    steps.push((title, choice))
    model = choice.after
  }

  broken = model.pairs().filter(pair => not pair.works())
  var text = "\nChannel plan:\n"
  for at, (title, choice) in steps {
    text.add(
      "   {at + 1}. For {title}, move to {choice.band.center} MHz ({choice.band.width} wide):\n"
    )
    for one in choice.changed() { text.add("      {one.label}\n") }
    if broken.any(pair => pair.title() == title) {
      text.add("   Step {at + 1} leaves its link broken, so mend that first and plan again.\n")
    }
  }

  left = troubled(model)
  for title in faults {
    if is_troubled(left, title) { text.add("   No step clears {title}.\n") }
  }

  if troubled(today).is_empty() { text.add("   No channel needs changing.\n") }
  text + last_line(model)
}

// Few channels make for more clashes, and a far one for signals that fade.
const crowded = [
  Band { center: 5180, number: 36 },
  Band { center: 5200, number: 40 },
  Band { center: 5190, width: 40 },
]

const spare = [
  Band { center: 2462, number: 11 },
  Band { center: 5220, number: 44 },
  Band { center: 5660, number: 132 },
  Band { center: 5590, width: 40 },
  Band { center: 7125 },
]

// A drawn valley with some hotspots added, and a list of channels for it.
pub fn draw_case(seed: u64, roof_count: RoofCount, link_count: LinkCount) -> (Model, List<Band>) {
  var rng = random.new(seed +% 1), drawing = drawn.draw(seed, roof_count, link_count)
  for site in drawing.sites {
    if not rng.chance(0.3) { continue }
    drawing.antennas.push(Antenna {
      label: "{site.name}/wifi",
      site,
      direction: 0,
      beam: 360_00,
      band: drawn.bands[rng.below(drawn.bands.size)],
      power: rng.between(-100, 200),
      gain: none,
    })
  }

  drawing.antennas.sort_by(one => one.label[..])
  var model = Model { drawing, numbers: draw_numbers(seed), shows_all: false }
  for group in groups_in(model.drawing.antennas) {
    if rng.chance(0.4) {
      model = moved(model, group, crowded[rng.below(crowded.size)])
    }
  }

  choices = drawn.bands[..] + spare + spare
  (model, List.filled_by(rng.between(1, 6), _ => choices[rng.below(choices.size)]))
}

fn printed_plan(files: [Text], model: Model, listed: [Band]) -> Text {
  items = listed.map(band => match band.number {
    some(number) if band.width == 20 => "{number}"
    else => "{band.center}/{band.width}"
  })

  today = check(files, model.numbers.formula())
  today.plan_text(today.plan(items.join(",")))
}

// Returns the plan that both agree on.
fn compare(seed: u64, roof_count: RoofCount, link_count: LinkCount) -> Text {
  (model, listed) = draw_case(seed, roof_count, link_count)
  text = printed_plan(model.drawing.files(), model, listed)
  expect text == expected_plan(model, listed)
  text
}

test "the plan agrees with the model" (seed: u64, roof_count: RoofCount, link_count: LinkCount) {
  _ = compare(seed, roof_count, link_count)
}

test "it agrees on busy valleys, which have long plans and short ones between them" {
  set_time_limit(120s)
  plans = List.filled_by(300, at => compare(u64(at), 4 + at % 5, 5 + at % 8))
  for phrase in [
    "   4. For", "/wifi\n", "/omni\n", "(40 wide):", "No step clears", "No channel needs",
    "Step 2 leaves",
  ] {
    expect (phrase, plans.any(text => text.contains(phrase))) == (phrase, true)
  }
}

// The valley as it is today, and after each printed step has been typed into its files.
pub fn stages(today: Model, plan: Str) -> List<Model> {
  var models: List<Model> = [today], band = Band { center: 0 }
  for line in plan.lines() {
    if line.words().list() is [_, "For", _, _, _, "move", "to", center, "MHz", width, "wide):"] {
      band = Band {
        center: center.to_int() else panic("a center"),
        width: width.trim_prefix("(").to_int() else panic("a width"),
      }

      models.push(models[models.size - 1])
    }

    for edit one in models[models.size - 1].drawing.antennas {
      if line == "      {one.label}" { one.band = band }
    }
  }

  models
}

// Each link that's broken, and each outside transmitter that an end of a link hears.
pub fn harms(model: Model) -> Set<Text> {
  var found = Set<Text>()
  for pair in model.pairs() {
    if not pair.works() { found.add("{pair.title()} is broken") }
    far = pair.far else continue
    for (end, partner) in [(pair.near, far), (far, pair.near)] {
      for one in model.culprits(end, partner) {
        found.add("{pair.title()}: {end.label} hears {one.label}")
      }
    }
  }

  found
}

test "no printed step does harm, and the last leaves the counts given and no more steps" (
  seed: u64,
) {
  (today, listed) = draw_case(seed, 4 + Int(seed % 5), 5 + Int(seed % 8))
  plan = printed_plan(today.drawing.files(), today, listed)
  models = stages(today, plan)
  for at in 1..models.size { expect harms(models[at - 1]).has_all(harms(models[at])) }

  after = models[models.size - 1]
  expect plan.ends_with(last_line(after))
  again = printed_plan(after.drawing.files(), after, listed)
  expect not again.contains(". For ") and again.ends_with(last_line(after))
}

test "the order of files, radios and partners doesn't change the plan" (seed: u64) {
  (model, listed) = draw_case(seed, 4 + Int(seed % 5), 5 + Int(seed % 8))
  var rng = random.new(seed), mixed = copy model.drawing
  rng.shuffle(edit mixed.sites)
  rng.shuffle(edit mixed.antennas)
  for edit one in mixed.antennas { rng.shuffle(edit one.names) }
  expect printed_plan(mixed.files(), model, listed)
    == printed_plan(model.drawing.files(), model, listed)
}
