// Helpers that write small networks for the tests.
import ./valley { Valley }

// A roof that's so many kilometers east and north of where the equator meets the prime meridian.
// The roof named Hub is a gateway.
pub fn roof(name: Str, east: F64, north: F64, homes: Int = 1) -> Text {
  gateway = if name == "Hub" { "yes" } else { "no" }
  position = "latitude: {north / 111.195}\nlongitude: {east / 111.195}"
  "roof: {name}\n{position}\nhomes: {homes}\ngateway: {gateway}\n"
}

// A radio with a 30 degree beam. Its partners are separated by spaces.
pub fn radio(name: Str, direction: Int, channel: Int, partners: Str = "") -> Text {
  var text = "radio: {name}\ndirection: {direction}\nbeam: 30\nchannel: {channel}\n"
  for partner in partners.words() { text.add("partner: {partner}\n") }
  text
}

// The files are named 0.roof, 1.roof and so on.
pub fn valley_of(texts: [Text]) -> Valley {
  valley.load(List.filled_by(texts.size, at => valley.File {
    name: "{at}.roof",
    contents: :bytes(copy texts[at].bytes),
  }))
}
