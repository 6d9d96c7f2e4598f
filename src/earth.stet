// Distances and bearings between places, on a sphere the size of the Earth.
import ./beams { Degrees, Direction }

const radius_in_meters = 6_371_008.8

pub type Latitude = F64 where -90.0 <= it <= 90.0
pub type Longitude = F64 where -180.0 <= it <= 180.0
pub data Position { latitude: Latitude, longitude: Longitude }

// The distance along a great circle, by the haversine formula.
pub fn Position.meters_to(self, other: Position) -> F64 {
  north = ((other.latitude - @latitude).to_radians() / 2.0).sin()
  east = ((other.longitude - @longitude).to_radians() / 2.0).sin()
  narrowing = @latitude.to_radians().cos() * other.latitude.to_radians().cos()
  haversine = north * north + narrowing * east * east

  // Rounding can take the haversine just past 1 on the far side of the Earth.
  2.0 * radius_in_meters * min(haversine, 1.0).sqrt().asin()
}

// All longitudes meet at a pole, and 180 degrees east is 180 degrees west.
fn Position.is_same_place(self, other: Position) -> Bool {
  @latitude == other.latitude
    and (@longitude == other.longitude
      or @latitude.abs() == 90.0
      or (@longitude.abs() == 180.0 and other.longitude.abs() == 180.0))
}

// The direction in which the other place lies, to the nearest hundredth of a degree. There is none
// if both are the same place.
pub fn Position.bearing_to(self, other: Position) -> Direction? {
  if @is_same_place(other) { return none }

  here = @latitude.to_radians()
  there = other.latitude.to_radians()
  across = (other.longitude - @longitude).to_radians()
  east = across.sin() * there.cos()
  north = here.cos() * there.sin() - here.sin() * there.cos() * across.cos()
  hundredths = (east.atan2(north).to_degrees() * 100.0).round().to_int()
    else panic("an angle between two positions is finite")
  Degrees.units(hundredths.floor_mod(36_000))
}
