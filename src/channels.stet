// Channels, as stretches of the spectrum.

// Radio waves end at 3 THz.
pub type Megahertz = Int where 1 <= it <= 3_000_000

pub const default_width: Megahertz = 20

// The unit can be left out.
pub fn parse_megahertz(text: Str) -> Megahertz? {
  Megahertz.of(try text.lower_ascii().trim_suffix("mhz").trim().to_int())
}

// Two ends agree on a channel when both its center and its width are equal.
pub data Channel { center: Megahertz, width: Megahertz } where is_possible(center, width)

// It's centered in a band, and doesn't reach below 0 MHz.
fn is_possible(center: Megahertz, width: Megahertz) -> Bool {
  is_allowed(center) and width <= 2 * center
}

pub fn Channel.of(center: Megahertz, width: Megahertz) -> Channel? {
  if is_possible(center, width) { Channel { center, width } } else { none }
}

pub Channel is Shown {
  fn text(self) -> Text { "{@center} MHz ({@width} wide)" }
}

// The edges aren't part of a channel, so neighbors that only touch share nothing.
spec fn Channel.uses(self, kilohertz: Int) -> Bool {
  1000 * @center - 500 * @width < kilohertz < 1000 * @center + 500 * @width
}

// The network uses these bands and no others.
pub spec fn is_in_a_band(center: Int) -> Bool {
  2400 <= center <= 2500
    or 4900 <= center <= 7125
    or 24_000 <= center <= 24_250
    or 57_000 <= center <= 71_000
}

// The channel takes up only frequencies that exist, and its center is one that the network uses.
spec fn Channel.is_plausible(self) -> Bool { not @uses(0) and is_in_a_band(@center) }

// That goes for every radio's channel, and every one that's listed for a plan.
claim every channel: Channel { channel.is_plausible() }

pub spec fn share_a_frequency(a: Channel, b: Channel) -> Bool {
  any kilohertz: Int { a.uses(kilohertz) and b.uses(kilohertz) }
}

pub fn Channel.overlaps(self, other: Channel) -> Bool {
  claim result == share_a_frequency(self, other)

  is_close = 2 * (@center - other.center).abs() < @width + other.width
  spec lowest = max(1000 * @center - 500 * @width, 1000 * other.center - 500 * other.width) + 1
  prove if is_close { @uses(lowest) and other.uses(lowest) }
  is_close
}

// The lowest and the highest center of each band.
const bands = [(2400, 2500), (4900, 7125), (24_000, 24_250), (57_000, 71_000)]

pub fn is_allowed(center: Megahertz) -> Bool {
  claim result == is_in_a_band(center)

  bands.any(((low, high)) => low <= center <= high)
}

pub fn Channel.shares_band_with(self, other: Channel) -> Bool {
  bands.any(((low, high)) => low <= @center <= high and low <= other.center <= high)
}

pub fn bands_text() -> Text {
  bands.map(((low, high)) => "{low} to {high}").join(", ") + " MHz"
}

pub const highest_number = 177

// The numbers that center_of_number knows, for messages.
pub const numbers_text = "from 1 to 14 or 32 to {highest_number}"

// The center of a numbered Wi-Fi channel in the 2.4 GHz or the 5 GHz band.
pub fn center_of_number(number: Int) -> Megahertz? {
  if 1 <= number <= 13 { return 2407 + 5 * number }
  if number == 14 { return 2484 }
  if 32 <= number <= highest_number { return 5000 + 5 * number }
  none
}
