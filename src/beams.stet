// Compass directions, and the beam of an antenna. Angles are exact, so a beam has a sharp edge.

pub type Degrees = Decimal(2)

// Clockwise from true north, which is both 0 and 360.
pub type Direction = Degrees where 0 <= it <= 360
pub type BeamWidth = Degrees where 0 < it <= 360

// The beam reaches half its width to each side of its direction.
pub data Beam { direction: Direction, width: BeamWidth }

// A beam that crosses north holds a bearing on the previous or the next turn of the compass.
pub spec fn Beam.holds(self, bearing: Direction) -> Bool {
  @spans(bearing - 360) or @spans(bearing) or @spans(bearing + 360)
}

spec fn Beam.spans(self, angle: Degrees) -> Bool {
  @direction * 2 - @width <= angle * 2 <= @direction * 2 + @width
}

// How far the antenna would have to turn to point at the bearing, going the shorter way round.
pub fn Beam.angle_to(self, bearing: Direction) -> Degrees {
  claim 0 <= result <= 180

  apart = (@direction - bearing).abs()
  min(apart, 360 - apart)
}

pub fn Beam.covers(self, bearing: Direction) -> Bool {
  claim result == @holds(bearing)

  @angle_to(bearing) * 2 <= @width
}
