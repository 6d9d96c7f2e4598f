// Estimates how strongly one radio hears another.
import ./channels { Channel }
import ./levels { Decibels }
import ./valley { Station }

pub type Coefficient = Decimal(2) where -1000 <= it <= 1000
pub type Loss = Decibels where 0 <= it <= 1000
pub type Threshold = Decibels where -1000 <= it <= 1000

// The loss on a path is base + distance * log10(km) + frequency * log10(MHz).
pub data Formula {
  base: Coefficient,
  distance: Coefficient,
  frequency: Coefficient,
  off_beam: Loss,          // How much gain an antenna loses outside its beam.
  sensitivity: Threshold,  // The weakest signal that a receiver hears.
}

pub const free_space = Formula {
  base: 32.45,
  distance: 20,
  frequency: 20,
  off_beam: 25,
  sensitivity: -85,
}

// Radios on one roof share a position, but the formula has no answer for a distance of 0.
const closest_meters = 3.0

fn Formula.path_loss(self, meters: F64, channel: Channel) -> Decibels {
  kilometers = max(meters, closest_meters) / 1000.0
  loss =
    F64(@base) + F64(@distance) * kilometers.log10() + F64(@frequency) * F64(channel.center).log10()
  Decibels.from_float(loss, :half_even) else panic("a path's loss is finite")
}

// Directional antennas on one roof are taken not to face each other.
fn Formula.gain_toward(self, station: Station, other: Station) -> Decibels {
  beam = station.radio.beam
  is_in_beam = match station.position.bearing_to(other.position) {
    some(bearing) => beam.covers(bearing)
    none => beam.width == 360
  }

  if is_in_beam { station.radio.gain } else { station.radio.gain - @off_beam }
}

fn Formula.strength_with(
  self,
  gains: Decibels,
  transmitter: Station,
  receiver: Station,
) -> Decibels {
  meters = transmitter.position.meters_to(receiver.position)
  transmitter.radio.power + gains - @path_loss(meters, transmitter.radio.channel)
}

// The strength of the transmitter's signal at the receiver, in dBm.
pub fn Formula.strength(self, transmitter: Station, receiver: Station) -> Decibels {
  gains = @gain_toward(transmitter, receiver) + @gain_toward(receiver, transmitter)
  @strength_with(gains, transmitter, receiver)
}

// What it would be with each inside the other's beam.
pub fn Formula.strength_if_aimed(self, transmitter: Station, receiver: Station) -> Decibels {
  @strength_with(transmitter.radio.gain + receiver.radio.gain, transmitter, receiver)
}

pub fn Formula.is_audible(self, strength: Decibels) -> Bool { strength >= @sensitivity }
