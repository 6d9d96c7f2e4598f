// What a volunteer's file says about their roof and its radios.
import ./beams { Beam, BeamWidth, Degrees, Direction }
import ./channels { Channel, Megahertz, parse_megahertz }
import ./earth { Latitude, Longitude, Position }
import ./levels { Decibels }
import ./names { Name }
import ./sections { Entry, Section }

pub type Rating = Decibels where -60 <= it <= 60  // An antenna's gain, or a radio's power.

const default_power: Rating = 20

// What a `partner:` line names.
pub data Partner { roof: Name, radio: Name }

pub type Radio {
  pub readonly name: Name,
  pub readonly beam: Beam,
  pub readonly channel: Channel,
  pub readonly power: Rating,  // dBm
  pub readonly gain: Rating,   // dBi
  pub readonly partners: List<Partner>,
}
  claim has_no_repeats(@partners)

pub type Roof {
  pub readonly name: Name,
  pub readonly position: Position,
  pub readonly homes: u32,
  pub readonly is_gateway: Bool,
  pub readonly radios: List<Radio>,
}
  claim @radios.all_distinct(radio => radio.name.key)

pub fn Radio.tuned_to(self, channel: Channel) -> Radio { Radio { ..self, channel } }

pub fn Roof.retune(edit self, radio: Name, channel: Channel) {
  at = @radios.find_where(one => one.name.key == radio.key) else panic("the radio is on this roof")
  @radios[at].channel = channel
}

pub spec fn has_no_repeats(partners: [Partner]) -> Bool {
  every at, partner in partners {
    every earlier in 0..at {
      partners[earlier].roof.key != partner.roof.key
        or partners[earlier].radio.key != partner.radio.key
    }
  }
}

fn parse_partner(text: Str) -> Partner? {
  (roof, radio) = text.cut('/')
  Partner { roof: try names.parse_name(roof), radio: try names.parse_name(try radio) }
}

// Catalan is written with a decimal comma.
fn with_point(number: Str) -> Text { number.replace(",", ".") }

fn parse_degrees(text: Str) -> Degrees? { Degrees.read(with_point(text)) }

fn parse_rating(text: Str) -> Rating? { Rating.of(try Decibels.read(with_point(text))) }

fn parse_yes_or_no(text: Str) -> Bool? {
  match text.lower_ascii() {
    "yes" => true
    "no" => false
    else => none
  }
}

fn read_center(entry: Entry) -> Megahertz {
  claim succeeds == (parse_megahertz(entry.value) is some(center) and channels.is_in_a_band(center))
  claim if succeeds { parse_megahertz(entry.value) == result }

  problem = match parse_megahertz(entry.value) {
    some(center) if channels.is_allowed(center) => return center
    some(center) if center <= channels.highest_number =>
      "{center} MHz is too low for a center, so leave out MHz if it's a channel's number"
    some(center) => "{center} MHz isn't in any of the network's bands"
    none => entry.bad_value().message
  }

  fail entry.mistake("{problem}. The bands are {channels.bands_text()}")
}

fn read_channel(section: Section) -> Channel {
  width = section.optional(:width, parse_megahertz) else channels.default_width
  if section.find(:channel) is some(entry) and entry.value.lower_ascii().ends_with("mhz") {
    // The center is in a band by now, so only the width can be refused.
    channel = Channel.of(read_center(entry), width) else {
      culprit = section.find(:width) else panic("the default width fits any center")
      fail culprit.mistake("a channel that's {width} MHz wide would reach below 0 MHz")
    }

    return channel
  }

  center = section.required(:channel, text => channels.center_of_number(try text.to_int()))

  // Some routers number a wide channel by its center, and others by one 20 MHz part of it. A wrong
  // guess would blame a neighbor that it doesn't overlap.
  if width > 20 and section.find(:channel) is some(entry) {
    fail entry.mistake("give a channel that's wider than 20 MHz by its center, such as 5190 MHz")
  }

  Channel { center, width }
}

// The rule of thumb for an antenna's gain is 27,000 divided by its two beam widths. A dish's beam
// is as tall as it's wide, and a sector's is taken to be 30 degrees tall.
fn typical_gain(width: BeamWidth) -> Rating {
  gain = 10.0 * (27_000.0 / (F64(width) * F64(min(width, 30)))).log10()

  // The rule only passes 60 dBi for a beam that's narrower than any rooftop dish makes.
  Decibels.from_float(min(gain, 60.0), :half_even) else panic("a beam has a width")
}

// Each of the section's `partner:` lines gives one partner, and nothing else does.
spec fn are_partners_in(partners: [Partner], section: Section) -> Bool {
  opaque
  lines = section.entries.filter(entry => entry.key is :partner)
  partners.size == lines.size
    and every at, line in lines { parse_partner(line.value) == partners[at] }
}

fn read_partners(section: Section, own_roof: Name) -> List<Partner> {
  claim if succeeds { are_partners_in(result, section) }
  claim if succeeds { has_no_repeats(result) }

  var partners = List<Partner>(), seen = Set<(Text, Text)>()
  for entry in section.entries {
    invariant every partner in partners { seen.has((partner.roof.key, partner.radio.key)) }

    if entry.key is not :partner { continue }
    partner = parse_partner(entry.value) else fail entry.bad_value()
    if partner.roof.key == own_roof.key {
      fail entry.mistake("a partner has to be on another roof")
    }

    if not seen.add((partner.roof.key, partner.radio.key)) {
      fail entry.mistake("this partner was already named")
    }

    partners.push(partner)
  }

  partners
}

fn read_radio(section: Section, own_roof: Name) -> Radio {
  claim if succeeds { are_partners_in(result.partners, section) }

  name = section.required(:radio, names.parse_name)
  direction = section.required(:direction, text => Direction.of(try parse_degrees(text)))
  width = section.required(:beam, text => BeamWidth.of(try parse_degrees(text)))
  Radio {
    name,
    beam: Beam { direction, width },
    channel: read_channel(section),
    power: section.optional(:power, parse_rating) else default_power,
    gain: section.optional(:gain, parse_rating) else typical_gain(width),
    partners: read_partners(section, own_roof),
  }
}

// Fails with the first mistake that it finds.
pub fn parse(file: [u8]) -> Roof {
  // Each `radio:` section gives one radio, which has that section's partners.
  claim if succeeds {
    sections.split(file) returns given
      and result.radios.size == given.radios.size
      and every at, radio in result.radios { are_partners_in(radio.partners, given.radios[at]) }
  }

  parts = sections.split(file)
  top = parts.roof
  name = top.required(:roof, names.parse_name)
  latitude = top.required(:latitude, text => Latitude.of(try with_point(text).to_float()))
  longitude = top.required(:longitude, text => Longitude.of(try with_point(text).to_float()))
  homes = top.required(:homes, text => u32.of(try text.to_int()))
  is_gateway = top.optional(:gateway, parse_yes_or_no) else false

  var radios = List<Radio>(), seen = Set<Text>()
  for section in parts.radios {
    invariant every radio in radios { seen.has(radio.name.key) }

    radio = read_radio(section, name)
    if not seen.add(radio.name.key) {
      message = "this roof already has a radio named {radio.name.text}"
      fail sections.Mistake { line: section.line, message }
    }

    radios.push(radio)
  }

  Roof { name, position: Position { latitude, longitude }, homes, is_gateway, radios }
}
