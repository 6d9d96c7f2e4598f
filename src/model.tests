// Compares the printed report with a slow and obvious model, on small generated valleys. The model
// uses flat geometry, and none of the program's rules.
import ./audit
import ./report { Report }
import ./samples
import ./signal

// In order of their names. Distances are in kilometers, and Hub is the gateway.
table Place | title: Str | east: F64 | north: F64 | homes: Int {
  a         | "A"        | 1.0       | 0.0        | 1
  b         | "B"        | 1.0       | 1.0        | 2
  c         | "C"        | 0.0       | 2.0        | 4
  d         | "D"        | -1.0      | 1.0        | 8
  hub       | "Hub"      | 0.0       | 0.0        | 16
}

type Number = Int where 0 <= it <= 5
type Flaw = unnoticed_turn | wrong_way | wrong_channel | one_sided

// A dish at `from`, and at `to` either another dish or that roof's one omnidirectional radio.
data Plan { from: Place, to: Place, number: Number, uses_omni: Bool, flaw: Flaw? }
type Plans = List<Plan> where it.size <= 9

data Antenna {
  label: Text,
  place: Place,
  direction: Int,
  beam: Int,
  channel: Int,
  names: List<Text> = [],
}

fn bearing(from: Place, to: Place) -> F64 {
  (to.east - from.east).atan2(to.north - from.north).to_degrees()
}

fn dish(name: Str, from: Place, to: Place, turn: Int, channel: Int) -> Antenna {
  aim = bearing(from, to).round().to_int() else panic("a bearing is finite")
  Antenna {
    label: "{from.title}/{name}",
    place: from,
    direction: (aim + turn).floor_mod(360),
    beam: 30,
    channel,
  }
}

fn build(plans: [Plan]) -> List<Antenna> {
  var antennas = Map<Text, Antenna>()
  for at, plan in plans {
    if plan.from == plan.to { continue }
    channel = if plan.uses_omni { 36 } else { [36, 38, 40, 44, 100, 104][plan.number] }
    turn = match plan.flaw {
      some(:unnoticed_turn) => 10
      some(:wrong_way) => 90
      else => 0
    }

    var near = dish(
      "r{at}",
      plan.from,
      plan.to,
      turn,
      if plan.flaw == :wrong_channel { channel + 1 } else { channel },
    )
    far = if plan.uses_omni {
      Antenna { label: "{plan.to.title}/omni", place: plan.to, direction: 0, beam: 360, channel }
    } else {
      dish("r{at}", plan.to, plan.from, 0, channel)
    }

    near.names.push(far.label)
    edit stored = antennas.get_or_insert(far.label, far)
    if plan.flaw != :one_sided { stored.names.push(near.label) }
    antennas[near.label] = near
  }

  antennas.values().sorted_by(antenna => antenna.label[..])
}

fn file_of(place: Place, antennas: [Antenna]) -> Text {
  var text = samples.roof(place.title, place.east, place.north, place.homes)
  for one in antennas.filter(antenna => antenna.place == place) {
    text.add("radio: {one.label.trim_prefix("{place.title}/")}\ndirection: {one.direction}\n")
    text.add("beam: {one.beam}\nchannel: {one.channel}\ngain: 15\n")
    for name in one.names { text.add("partner: {name}\n") }
  }

  text
}

fn sees(one: Antenna, other: Antenna) -> Bool {
  if one.beam == 360 { return true }
  off_axis = (bearing(one.place, other.place) - F64(one.direction)).to_radians()
  one.place != other.place and off_axis.cos() >= (15.0).to_radians().cos()
}

fn hears(receiver: Antenna, sender: Antenna) -> Bool {
  km = (receiver.place.east - sender.place.east).hypot(receiver.place.north - sender.place.north)
  loss = 32.45 + 20.0 * max(km, 0.003).log10() + 20.0 * F64(5000 + 5 * sender.channel).log10()
  gains = [sees(receiver, sender), sees(sender, receiver)].sum(does => if does { 15 } else { -10 })
  F64(20 + gains) - loss >= -85.0
}

fn agree(a: Antenna, b: Antenna) -> Bool {
  a.channel == b.channel and a.names.has(b.label) and b.names.has(a.label)
}

data Pair { near: Antenna, far: Antenna }

fn Pair.works(self) -> Bool {
  agree(@near, @far)
    and sees(@near, @far)
    and sees(@far, @near)
    and hears(@near, @far)
    and hears(@far, @near)
}

fn Pair.culprits(self, antennas: [Antenna]) -> List<Text> {
  outsiders = antennas.filter(
    one => one != @near and one != @far and not agree(one, @near) and not agree(one, @far)
  )
  [@near, @far].flat_map(end => {
    outsiders
      .filter(one => (one.channel - end.channel).abs() < 4 and hears(end, one))
      .map(one => one.label)
  })
}

fn reaches_hub(place: Place, pairs: [Pair], visited: [Place] = []) -> Bool {
  if place is :hub { return true }
  not visited.has(place) and pairs.any(pair => {
    (pair.near.place == place and reaches_hub(pair.far.place, pairs, visited + [place]))
      or (pair.far.place == place and reaches_hub(pair.near.place, pairs, visited + [place]))
  })
}

fn homes_text(places: [Place]) -> Text {
  homes = places.sum(place => place.homes)
  "{homes} {if homes == 1 { "home" } else { "homes" }} ({places.map(place => place.title).join(", ")})."
}

data Expected { homes: Int, works: Bool, heading: Text, stakes: Text, culprits: List<Text> }

fn expected_fault(pair: Pair, pairs: [Pair], antennas: [Antenna]) -> Expected? {
  culprits = pair.culprits(antennas)
  if pair.works() and culprits.is_empty() { return none }

  others = pairs.filter(other => other != pair)
  working = others.filter(other => other.works())
  lost = Place.all.filter(place => {
    not reaches_hub(place, working)
      and (reaches_hub(place, working + [pair])
        or (reaches_hub(place, pairs) and not reaches_hub(place, others)))
  })

  verdict = if pair.works() { "has interference" } else { "is broken" }
  Expected {
    homes: lost.sum(place => place.homes),
    works: pair.works(),
    heading: "{pair.near.label} <-> {pair.far.label} {verdict}.",
    stakes: if lost.is_empty() {
      "No home is known to depend on it."
    } else {
      "Cut off without it: {homes_text(lost)}"
    },
    culprits: culprits.sorted(),
  }
}

test "the report agrees with the model" (plans: Plans) {
  antennas = build(plans)
  var pairs = List<Pair>()
  for near in antennas {
    for name in near.names {
      far = antennas.first_where(one => one.label == name) else panic("every partner was built")
      if not pairs.has(Pair { near: far, far: near }) { pairs.push(Pair { near, far }) }
    }
  }

  network = samples.valley_of(Place.all.map(place => file_of(place, antennas)))
  findings = audit.run(network, signal.free_space)
  text = Report { network, findings, formula: signal.free_space, shows_all: true }.text()
  blocks = text.split_text("\n\n").filter(block => not block.starts_with("Good links:"))

  offline = Place.all.filter(place => not reaches_hub(place, pairs.filter(pair => pair.works())))
  expect blocks[0].lines()[1]
    == if offline.is_empty() {
      "Every home has a working route to the internet."
    } else {
      "Cut off from the internet now: {homes_text(offline)}"
    }

  faults = pairs
    .sorted_by(pair => (pair.near.label[..], pair.far.label[..]))
    .filter_map(pair => expected_fault(pair, pairs, antennas))
    .sorted_by(fault => (-fault.homes, fault.works))
  expect blocks.size == 1 + faults.size
  for at, fault in faults {
    lines = blocks[at + 1].lines()
    expect lines[0] == "{at + 1}. {fault.heading}"
    expect lines[1].trim() == fault.stakes
    blamed =
      lines.filter(line => line.starts_with("     ")).map(line => Text(line.trim().cut(' ').0))
    expect blamed.sorted() == fault.culprits
  }
}
