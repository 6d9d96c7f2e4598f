import ./samples { radio, roof, valley_of }

test "partners are looked up by name, whatever the order of the files" {
  a = roof("A", 0.0, 0.0) + radio("x", 0, 36, "b/Y B/nope C/x")
  b = roof("B", 0.0, 1.0) + radio("z", 0, 36) + radio("y", 0, 36)
  stations = valley_of([b, a]).stations
  expect stations == valley_of([a, b]).stations
  expect stations.map(station => station.label) == ["A/x", "B/y", "B/z"]
  expect stations[0].targets is [:station(1), :no_such_radio(1, _), :no_such_roof(_)]
  expect stations[0].names(stations[1]) and not stations[1].names(stations[0])
}

test "every bad file is named" {
  expect valley_of([roof("A", 0.0, 0.0), "roof: B", roof("a", 1.0, 0.0)]) fails BadFiles {
    messages: [
      "1.roof:1: this roof has no `latitude:` line",
      "2.roof: the roof a is also described in 0.roof",
    ],
  }
}
