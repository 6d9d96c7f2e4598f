// Draws small valleys from a seed, and writes the files that their volunteers would. It uses none
// of the program. Angles are in hundredths of a degree, and power and gain in tenths of a decibel.
import random { Rng }

pub type RoofCount = Int where 1 <= it <= 8
pub type LinkCount = Int where 0 <= it <= 12

pub data Site { name: Text, latitude: F64, longitude: F64, homes: Int, is_gateway: Bool }

// A channel that has a number is written by it, and any other in MHz.
pub data Band { center: Int, width: Int = 20, number: Int? = none }

// A power or a gain of none is left out of the file.
pub data Antenna {
  label: Text,
  site: Site,
  direction: Int,
  beam: Int,
  band: Band,
  power: Int?,
  gain: Int?,
  names: List<Text> = [],
}

// Both lists are in order of their names.
pub data Drawing { sites: List<Site>, antennas: List<Antenna> }

// Some of these overlap, some only touch, and some are far apart.
pub const bands = [
  Band { center: 2412, number: 1 },
  Band { center: 2427, number: 4 },
  Band { center: 5180, number: 36 },
  Band { center: 5190, number: 38 },
  Band { center: 5200, number: 40 },
  Band { center: 5192, width: 5 },
  Band { center: 5190, width: 40 },
  Band { center: 5500, number: 100 },
  Band { center: 5530, width: 80 },
  Band { center: 5575, width: 10, number: 115 },
]

type Flaw =
  | turned_to_edge
  | turned_past_edge
  | wrong_way
  | wrong_center
  | wrong_width
  | one_sided
  | wrong_radio_name
  | wrong_roof_name

// The geometry goes by straight lines in space, and not by the program's formulas for a sphere.
data Vector { x: F64, y: F64, z: F64 }

fn Vector.dot(self, other: Vector) -> F64 { @x * other.x + @y * other.y + @z * other.z }

// From the center of an Earth whose radius is 1.
fn toward(latitude: F64, longitude: F64) -> Vector {
  (up, round) = (latitude.to_radians(), longitude.to_radians())
  Vector { x: up.cos() * round.cos(), y: up.cos() * round.sin(), z: up.sin() }
}

fn Site.line_to(self, other: Site) -> Vector {
  (from, to) = (toward(@latitude, @longitude), toward(other.latitude, other.longitude))
  Vector { x: to.x - from.x, y: to.y - from.y, z: to.z - from.z }
}

pub fn nearest(number: F64) -> Int { number.round().to_int() else panic("a finite number") }

pub fn Site.kilometers_to(self, other: Site) -> F64 {
  line = @line_to(other)
  2.0 * 6371.0088 * (line.dot(line).sqrt() / 2.0).asin()
}

pub fn Site.bearing_to(self, other: Site) -> Int? {
  if @latitude == other.latitude and @longitude == other.longitude { return none }
  east = @line_to(other).dot(toward(0.0, @longitude + 90.0))
  north = @line_to(other).dot(toward(@latitude + 90.0, @longitude))
  nearest(east.atan2(north).to_degrees() * 100.0).floor_mod(360_00)
}

fn pick<T: Copy>(edit rng: Rng, choices: [T]) -> T { rng.choice(choices) else panic("a choice") }

// A valley is a few hundred meters across, or some kilometers. Now and then two roofs coincide.
fn draw_sites(edit rng: Rng, count: RoofCount) -> List<Site> {
  (latitude, longitude) = pick(edit rng, [(42_100, 2_300), (0, 0), (-54_800, -68_300)])
  step = pick(edit rng, [1, 7, 20])
  List.filled_by(count, at => Site {
    name: "ABCDEFGH"[at..at + 1],
    latitude: F64(latitude + step * rng.between(-3, 3)) / 1000.0,
    longitude: F64(longitude + step * rng.between(-3, 3)) / 1000.0,
    homes: rng.below(5),
    is_gateway: rng.chance(0.3),
  })
}

// A radio of its own that faces the other site, or else the roof's one omnidirectional radio.
fn draw_end(edit rng: Rng, name: Str, site: Site, other: Site, band: Band) -> Antenna {
  is_omni = rng.chance(0.25)
  Antenna {
    label: "{site.name}/{if is_omni { "omni" } else { name }}",
    site,
    direction: site.bearing_to(other) else 0,
    beam: if is_omni { 360_00 } else { pick(edit rng, [7_50, 30_00, 120_00]) },
    band,
    power: if rng.chance(0.5) { rng.between(-30, 270) } else { none },
    gain: if rng.chance(0.5) { rng.between(20, 250) } else { none },
  }
}

fn Antenna.spoil(edit self, flaw: Flaw, side: Int) {
  match flaw {
    :turned_to_edge => @direction += side * @beam / 2
    :turned_past_edge => @direction += side * (@beam / 2 + 1)
    :wrong_way => @direction += side * 100_00
    :wrong_center => @band = Band { center: @band.center + side * 5, width: @band.width }
    :wrong_width => @band = Band { center: @band.center, width: @band.width * 2 }
    :one_sided => @names = []
    :wrong_radio_name => @names = @names.map(name => name + "x")
    :wrong_roof_name => @names = @names.map(name => name.replace("/", "x/"))
  }

  @direction = @direction.floor_mod(360_00)
}

pub fn draw(seed: u64, roof_count: RoofCount, link_count: LinkCount) -> Drawing {
  var rng = random.new(seed), antennas = Map<Text, Antenna>()
  sites = draw_sites(edit rng, roof_count)
  for at in 0..link_count {
    [from, to] = rng.sample(sites, min(2, sites.size)) else break
    shared_band = antennas.get("{to.name}/omni")?.band else pick(edit rng, bands)
    var near = draw_end(edit rng, "r{at}", from, to, shared_band)
    var far = draw_end(edit rng, "r{at}", to, from, shared_band)
    near.names = [far.label]
    far.names = [near.label]
    if rng.chance(0.4) {
      near.spoil(pick(edit rng, Flaw.all), pick(edit rng, [-1, 1]))
    }

    // An omnidirectional radio that's there already only gains a partner.
    for end in [near, far] {
      edit stored = antennas.get_or_insert(end.label, end)
      for name in end.names { stored.names.push_unique(name) }
    }
  }

  Drawing { sites, antennas: antennas.values().sorted_by(antenna => antenna.label[..]) }
}

pub fn decibels(tenths: Int) -> Text { (F64(tenths) / 10.0).to_fixed(1) }

pub fn degrees(hundredths: Int) -> Text { "{F64(hundredths) / 100.0}" }

fn Antenna.lines(self) -> List<Text> {
  var lines: List<Text> = [
    "radio: {@label.trim_prefix("{@site.name}/")}",
    "direction: {degrees(@direction)}",
    "beam: {degrees(@beam)}",
    if @band.number is some(number) { "channel: {number}" } else { "channel: {@band.center} MHz" },
  ]
  if @band.width != 20 { lines.push("width: {@band.width}") }
  if @power is some(power) { lines.push("power: {decibels(power)}") }
  if @gain is some(gain) { lines.push("gain: {decibels(gain)}") }
  lines + @names.map(name => "partner: {name}")
}

// A file for each site, in order.
pub fn Drawing.files(self) -> List<Text> {
  @sites.map(site => {
    top: List<Text> = [
      "roof: {site.name}",
      "latitude: {site.latitude}",
      "longitude: {site.longitude}",
      "homes: {site.homes}",
      "gateway: {if site.is_gateway { "yes" } else { "no" }}",
    ]
    own = @antennas.filter(antenna => antenna.site == site)
    (top + own.flat_map(antenna => antenna.lines())).join("\n")
  })
}
