fn at(latitude: Latitude, longitude: Longitude) -> Position { Position { latitude, longitude } }

test "the points of the compass" {
  expect at(0.0, 0.0).bearing_to(at(1.0, 0.0)) == 0
  expect at(0.0, 0.0).bearing_to(at(0.0, 1.0)) == 90
  expect at(0.0, 0.0).bearing_to(at(-1.0, 0.0)) == 180
  expect at(0.0, 0.0).bearing_to(at(0.0, -1.0)) == 270
  expect at(0.0, 179.9).bearing_to(at(0.0, -179.9)) == 90
}

test "in Catalonia, a degree of longitude is shorter than one of latitude" {
  here = at(42.0, 2.0)
  expect here.meters_to(at(42.01, 2.0)).is_near(1111.95, 0.01)
  expect here.meters_to(at(42.0, 2.01)).is_near(826.34, 0.01)
  expect here.bearing_to(at(42.01, 2.01)) == 36.61
}

test "a place has no bearing from itself" (place: Position) {
  expect place.bearing_to(place) is none
  expect place.meters_to(place) == 0.0
}

test "any two places are a finite distance apart, and have a bearing" (a: Position, b: Position) {
  expect 0.0 <= a.meters_to(b) <= 20_015_115.0

  // Only a place on the edge of the map can be written in two ways.
  is_on_edge = a.latitude.abs() == 90.0 or a.longitude.abs() == 180.0
  if a == b or not is_on_edge { expect (a.bearing_to(b) is none) == (a == b) }
  if a.bearing_to(b) is none { expect a.meters_to(b) < 0.000001 }
}

test "on a grid that has the poles and both edges of the map, just what's apart has a bearing" {
  var places = List<Position>()
  for latitude in [-90.0, -89.999, 0.0, 42.0, 89.999, 90.0] {
    for longitude in [-180.0, -179.999, -2.0, 0.0, 2.0, 179.999, 180.0] {
      places.push(at(latitude, longitude))
    }
  }

  for a in places {
    for b in places {
      expect (a, b, a.bearing_to(b) is none) == (a, b, a.meters_to(b) < 0.000001)
    }
  }
}

test "opposite sides of the Earth" {
  expect at(42.0, 2.0).meters_to(at(-42.0, -178.0)).is_near(20_015_114.0, 1.0)
}
