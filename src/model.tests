// Compares the whole printed report with a slow and obvious model, on small drawn valleys. The
// model has its own geometry, and uses none of the program's rules.
import random
import ./checked { check }
import ./drawn { Antenna, Band, Drawing, LinkCount, RoofCount, Site, decibels, degrees, nearest }
import ./levels { Decibels }
import ./signal { Coefficient, Formula }

// The formula's coefficients are in hundredths, and the rest in tenths of a decibel.
pub data Numbers { base: Int, distance: Int, frequency: Int, off_beam: Int, sensitivity: Int }

pub fn draw_numbers(seed: u64) -> Numbers {
  var rng = random.new(~seed)
  if rng.chance(0.3) {
    return Numbers {
      base: 32_45,
      distance: 20_00,
      frequency: 20_00,
      off_beam: 250,
      sensitivity: -850,
    }
  }

  Numbers {
    base: rng.between(20_00, 45_00),
    distance: rng.between(15_00, 35_00),
    frequency: rng.between(17_00, 23_00),
    off_beam: rng.between(0, 400),
    sensitivity: rng.between(-1000, -700),
  }
}

pub fn Numbers.formula(self) -> Formula {
  Formula {
    base: Coefficient.units(@base),
    distance: Coefficient.units(@distance),
    frequency: Coefficient.units(@frequency),
    off_beam: Decibels.units(@off_beam),
    sensitivity: Decibels.units(@sensitivity),
  }
}

fn off_center(one: Antenna, bearing: Int) -> Int {
  min((bearing - one.direction).floor_mod(360_00), (one.direction - bearing).floor_mod(360_00))
}

fn sees(one: Antenna, other: Antenna) -> Bool {
  bearing = one.site.bearing_to(other.site) else return one.beam == 360_00
  off_center(one, bearing) * 2 <= one.beam
}

fn Numbers.gain(self, one: Antenna, other: Antenna) -> Int {
  beam = F64(one.beam) / 100.0
  full = one.gain else nearest(100.0 * (27000.0 / beam / min(beam, 30.0)).log10())
  if sees(one, other) { full } else { full - @off_beam }
}

pub fn Numbers.signal(self, receiver: Antenna, sender: Antenna) -> Int {
  kilometers = max(sender.site.kilometers_to(receiver.site), 0.003)
  loss = F64(@base)
    + F64(@distance) * kilometers.log10()
    + F64(@frequency) * F64(sender.band.center).log10()
  (sender.power else 200) + @gain(sender, receiver) + @gain(receiver, sender) - nearest(loss / 10.0)
}

pub fn channel_of(one: Antenna) -> Text { "{one.band.center} MHz ({one.band.width} wide)" }

// The half megahertz that a band fills, each by its lower edge.
fn halves_of(band: Band) -> List<Int> {
  List.filled_by(2 * band.width, at => 2 * band.center - band.width + at)
}

pub fn overlap(a: Band, b: Band) -> Bool { Set.of(halves_of(a)).has_any(Set.of(halves_of(b))) }

fn agree(a: Antenna, b: Antenna) -> Bool {
  channel_of(a) == channel_of(b) and a.names.has(b.label) and b.names.has(a.label)
}

// The near end names a partner, which may not exist.
pub data Pair { near: Antenna, name: Text, far: Antenna?, defects: List<Text> }

pub fn Pair.works(self) -> Bool { @defects.is_empty() }

pub fn Pair.title(self) -> Text { "{@near.label} <-> {@name}" }

fn Pair.far_roof(self) -> Str { @name.cut('/').0 }

pub data Model { drawing: Drawing, numbers: Numbers, shows_all: Bool }

fn turned_to(one: Antenna, other: Antenna) -> Antenna {
  Antenna { ..one, direction: one.site.bearing_to(other.site) else one.direction }
}

// Turns both antennas as the report says to, and then listens at each end.
fn Model.would_hear_if_turned(self, near: Antenna, far: Antenna) -> Bool {
  (a, b) = (turned_to(near, far), turned_to(far, near))
  min(@numbers.signal(a, b), @numbers.signal(b, a)) >= @numbers.sensitivity
}

fn Model.defects(self, near: Antenna, far: Antenna) -> List<Text> {
  var lines = List<Text>()
  if not far.names.has(near.label) {
    lines.push("{far.label} doesn't name {near.label} as a partner.")
  }

  if channel_of(near) != channel_of(far) {
    lines.push("{near.label} is on {channel_of(near)}, but {far.label} is on {channel_of(far)}.")
  }

  for (one, other) in [(near, far), (far, near)] {
    bearing = one.site.bearing_to(other.site)
      else return lines + ["Both roofs have the same position, so neither can be aimed at."]
    strength = @numbers.signal(one, other)
    if not sees(one, other) {
      lines.push(
        "{one.label} points at {degrees(one.direction)}°, but its partner is at {degrees(bearing)}°: "
          + "{degrees(off_center(one, bearing))}° off the center of its {degrees(one.beam)}° beam."
      )
    } else if sees(other, one) and strength < @numbers.sensitivity {
      needed = decibels(@numbers.sensitivity)
      lines.push(
        "{one.label} gets its partner at {decibels(strength)} dBm, but needs {needed} dBm."
      )
    }
  }

  if lines.find_where(line => line.contains(" points at ")) is some(first)
      and not @would_hear_if_turned(near, far) {
    apart = near.site.kilometers_to(far.site).to_fixed(2)
    lines.insert(
      first,
      "The roofs are {apart} km apart: too far even if aimed right, so check their positions.",
    )
  }

  lines
}

fn Model.missing(self, name: Str) -> Text {
  (roof, some(radio)) = name.cut('/') else panic("a partner is ROOF/RADIO")
  if @drawing.sites.any(site => site.name == roof) {
    "{roof} has no radio named {radio}."
  } else {
    "No file describes a roof named {roof}."
  }
}

// In order of their titles.
pub fn Model.pairs(self) -> List<Pair> {
  var pairs = List<Pair>()
  for near in @drawing.antennas {
    for name in near.names.sorted() {
      if pairs.any(pair => pair.title() == "{name} <-> {near.label}") { continue }
      pairs.push(match @drawing.antennas.first_where(one => one.label == name) {
        some(far) => Pair { near, name, far, defects: @defects(near, far) }
        none => Pair { near, name, far: none, defects: [@missing(name)] }
      })
    }
  }

  pairs
}

fn Model.shown(self, count: Int) -> Int {
  if @shows_all or count <= 5 { count } else { 5 }
}

pub fn Model.culprits(self, end: Antenna, partner: Antenna) -> List<Antenna> {
  @drawing.antennas
    .filter(
      one => one != end and one != partner and not agree(one, end) and not agree(one, partner)
    )
    .filter(
      one => overlap(one.band, end.band) and @numbers.signal(end, one) >= @numbers.sensitivity
    )
    .sorted_by(one => -@numbers.signal(end, one))
}

fn Model.noise_at(self, end: Antenna, partner: Antenna) -> List<Text> {
  culprits = @culprits(end, partner)
  if culprits.is_empty() { return [] }

  wanted = decibels(@numbers.signal(end, partner))
  var lines: List<Text> = [
    "{end.label}, on {channel_of(end)}, gets its partner at {wanted} dBm, and also hears:",
  ]
  shown = @shown(culprits.size)
  for one in culprits[..shown] {
    lines.push("  {one.label} at {decibels(@numbers.signal(end, one))} dBm, on {channel_of(one)}")
  }

  if shown < culprits.size { lines.push("  and {culprits.size - shown} more") }
  lines
}

// Spreads from the gateways over the pairs, for as many rounds as there are roofs.
pub fn Model.offline(self, pairs: [Pair]) -> List<Site> {
  var online = Set.of(@drawing.sites.filter(site => site.is_gateway).map(site => site.name))
  for _ in @drawing.sites {
    for pair in pairs {
      if not @drawing.sites.any(site => site.name == pair.far_roof()) { continue }
      if online.has(pair.near.site.name) { online.add(pair.far_roof()) }
      if online.has(pair.far_roof()) { online.add(pair.near.site.name) }
    }
  }

  @drawing.sites.filter(site => not online.has(site.name))
}

// The titles of the broken links on each planned route from the roof to a gateway. No route comes
// back to a roof that it has passed.
fn Model.repair_lists(self, roof: Str, pairs: [Pair], passed: [Text]) -> List<List<Text>> {
  site = @drawing.sites.first_where(site => site.name == roof) else return []
  if passed.has(site.name) { return [] }
  if site.is_gateway { return [[]] }

  var lists = List<List<Text>>()
  for pair in pairs {
    if pair.near.site.name != roof and pair.far_roof() != roof { continue }
    next = if pair.near.site.name == roof { pair.far_roof() } else { pair.near.site.name[..] }
    for rest in @repair_lists(next, pairs, passed + [site.name]) {
      lists.push(if pair.works() { rest } else { rest + [pair.title()] })
    }
  }

  lists
}

fn Model.is_among_fewest_repairs(self, pair: Pair, site: Site, pairs: [Pair]) -> Bool {
  lists = @repair_lists(site.name, pairs, [])
  fewest = lists.map(list => list.size).min() else return false
  lists.any(list => list.size == fewest and list.has(pair.title()))
}

fn Model.lost_without(self, pair: Pair, pairs: [Pair]) -> List<Site> {
  others = pairs.filter(other => other.title() != pair.title())
  working = others.filter(other => other.works())
  @offline(working).filter(site => {
    not @offline(working + [pair]).has(site)
      or @is_among_fewest_repairs(pair, site, pairs)
      or (@offline(others).has(site) and not @offline(pairs).has(site))
  })
}

// The valley once every `partner:` line that isn't named back is deleted.
fn Model.without_leftovers(self) -> Model {
  var tidied = copy self
  for edit one in tidied.drawing.antennas {
    named_by = @drawing.antennas.filter(other => other.names.has(one.label))
    one.names.retain(name => named_by.any(other => other.label == name))
  }

  tidied
}

fn Model.counted_against(self, pair: Pair, pairs: [Pair]) -> List<Site> {
  var lost = @lost_without(pair, pairs)
  kept = @without_leftovers().pairs()
  if kept.first_where(one => one.title() == pair.title()) is some(same) {
    lost += @lost_without(same, kept)
  }

  @drawing.sites.filter(site => lost.has(site))
}

pub fn counted(count: Int, noun: Str) -> Text {
  "{count} {noun}{if count == 1 { "" } else { "s" }}"
}

fn Model.homes_at(self, sites: [Site]) -> Text {
  shown = @shown(sites.size)
  names = sites[..shown].map(site => site.name).join(", ")
  rest = if shown < sites.size { " and {sites.size - shown} more" } else { "" }
  "{counted(sites.sum(site => site.homes), "home")} ({names}{rest})."
}

data Finding { homes: Int, works: Bool, lines: List<Text> }

fn Model.finding(self, pair: Pair, pairs: [Pair]) -> Finding? {
  var details = copy pair.defects
  if pair.far is some(far) {
    details += @noise_at(pair.near, far) + @noise_at(far, pair.near)
  }

  if details.is_empty() { return none }

  lost = @counted_against(pair, pairs)
  var lines: List<Text> = [
    "{pair.title()} {if pair.works() { "has interference" } else { "is broken" }}.",
    if lost.is_empty() {
      "No home is known to depend on it."
    } else {
      "Cut off without it: {@homes_at(lost)}"
    },
  ]
  Finding { homes: lost.sum(site => site.homes), works: pair.works(), lines: lines + details }
}

fn Model.good_line(self, pair: Pair) -> Text {
  near = pair.near
  far = pair.far else panic("a good link has two ends")
  "   {pair.title()}: {near.site.kilometers_to(far.site).to_fixed(2)} km on {channel_of(near)}, "
    + "received at {decibels(@numbers.signal(near, far))} and {decibels(@numbers.signal(far, near))} dBm\n"
}

pub fn Model.report(self) -> Text {
  pairs = @pairs()
  faults = pairs.filter_map(pair => @finding(pair, pairs)).sorted_by(it => (-it.homes, it.works))
  good = pairs.filter(pair => @finding(pair, pairs) is none)
  offline = @offline(pairs.filter(pair => pair.works()))

  var text = "{counted(@drawing.sites.size, "roof")}, {counted(@drawing.antennas.size, "radio")}, "
  text.add(
    "{counted(pairs.size, "link")}: {good.size} good, {faults.count(it => not it.works)} broken, "
  )
  text.add("{faults.count(it => it.works)} with interference.\n")
  text.add(
    if offline.size == @drawing.sites.size {
      "No roof is a gateway, so no home has a route to the internet.\n"
    } else if offline.is_empty() {
      "Every home has a working route to the internet.\n"
    } else {
      "Cut off from the internet now: {@homes_at(offline)}\n"
    }
  )

  for at, fault in faults { text.add("\n{at + 1}. {fault.lines.join("\n   ")}\n") }
  if @shows_all and not good.is_empty() {
    text.add("\nGood links:\n" + good.map(pair => @good_line(pair)).join(""))
  }

  text
}

// The program's own report on the model's valley.
fn printed_report(model: Model) -> Text {
  check(model.drawing.files(), model.numbers.formula()).text(model.shows_all)
}

// Returns the report that both agree on.
fn compare(seed: u64, roof_count: RoofCount, link_count: LinkCount, shows_all: Bool) -> Text {
  model = Model {
    drawing: drawn.draw(seed, roof_count, link_count),
    numbers: draw_numbers(seed),
    shows_all,
  }

  text = printed_report(model)
  expect text == model.report()
  text
}

test "the report agrees with the model" (
  seed: u64,
  roof_count: RoofCount,
  link_count: LinkCount,
  shows_all: Bool,
) {
  _ = compare(seed, roof_count, link_count, shows_all)
}

// Generated counts lean toward small valleys, in which little can go wrong.
test "it agrees on busy valleys, which have every kind of finding between them" {
  reports = List.filled_by(120, at => compare(u64(at), 4 + at % 5, 7 + at % 6, at % 4 == 0))
  for phrase in [
    "doesn't name",
    "wide), but",
    "have the same position",
    "off the center",
    "but needs",
    "too far even if",
    "has no radio named",
    "No file describes",
    "has interference",
    "Cut off without it",
    "No home is known",
    " more\n",
    " more).",
    "No roof is a gateway",
    "Every home has",
    "Good links:",
  ] {
    expect (phrase, reports.any(text => text.contains(phrase))) == (phrase, true)
  }
}

test "it agrees when a roof's position has slipped, by a little or a lot" (seed: u64) {
  var rng = random.new(seed +% 2), drawing = drawn.draw(seed, 4, 6)
  slip = rng.between(1, 9) * [1, 10, 100, 1000][rng.below(4)]
  drawing.sites[0].latitude = F64(nearest(drawing.sites[0].latitude * 1000.0) + slip) / 1000.0
  for edit one in drawing.antennas {
    if one.site.name == drawing.sites[0].name { one.site = drawing.sites[0] }
  }

  model = Model { drawing, numbers: draw_numbers(seed), shows_all: false }
  expect printed_report(model) == model.report()
}

// Each fault's heading, without its number, and the roofs that are counted against it.
fn counts_in(text: Str) -> Map<Text, Set<Text>> {
  faults = text.cut_text("\nGood links:").0.split_text("\n\n")[1..].map(fault => fault.lines())
  Map.of(faults, lines => {
    names = lines[1].cut('(').1.map(list => list.trim_suffix(").").split_text(", ")) else []
    (Text(lines[0].cut(' ').1 else ""), Set.of(names.map(name => Text(name))))
  })
}

test "no line that isn't named back takes a roof off a link's count" (seed: u64) {
  drawing = drawn.draw(seed, 4 + Int(seed % 4), 4 + Int(seed % 6))
  var littered = Model { drawing, numbers: draw_numbers(seed), shows_all: true }
  var rng = random.new(seed +% 2)
  for edit one in littered.drawing.antennas {
    other = drawing.antennas[rng.below(drawing.antennas.size)]
    if other.site == one.site or rng.chance(0.7) { continue }
    names: List<Text> = [other.label, "{other.site.name}/gone", "Gone/x"]
    one.names.push_unique(names[rng.below(names.size)])
  }

  text = printed_report(littered)
  counts = counts_in(text)
  for heading, needed in counts_in(printed_report(littered.without_leftovers())) {
    expect counts.get(heading) is some(listed) and listed.has_all(needed)
  }

  expect text == littered.report()
}
