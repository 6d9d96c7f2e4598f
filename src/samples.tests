// Helpers that write small networks for the tests.
import ./valley { Valley }

// The top of a roof's file. Add its radios to it.
pub fn roof_at(
  name: Str,
  latitude: F64,
  longitude: F64,
  homes: Int = 1,
  gateway: Str = "no",
) -> Text {
  "roof: {name}\nlatitude: {latitude}\nlongitude: {longitude}\nhomes: {homes}\ngateway: {gateway}\n"
}

// A roof that's so many kilometers east and north of where the equator meets the prime meridian.
// The roof named Hub is a gateway.
pub fn roof(name: Str, east: F64, north: F64, homes: Int = 1) -> Text {
  roof_at(name, north / 111.195, east / 111.195, homes, if name == "Hub" { "yes" } else { "no" })
}

// The channel is given as in a file, such as 36 or "5180 MHz".
pub fn radio<C: Shown>(
  name: Str,
  direction: Int,
  channel: C,
  partners: [Text] = [],
  beam: Int = 30,
) -> Text {
  "radio: {name}\ndirection: {direction}\nbeam: {beam}\nchannel: {channel}\n"
    + partners.map(partner => "partner: {partner}\n").join("")
}

// The files are named 0.roof, 1.roof and so on.
pub fn valley_of(texts: [Text]) -> Valley {
  valley.load(List.filled_by(texts.size, at => valley.File {
    name: "{at}.roof",
    contents: :bytes(copy texts[at].bytes),
  }))
}
