// The sample roofs and valleys that the tests of several subjects share.
import ../samples { radio, roof_at }

// A radio that's named after the roof that it faces. Its partner there is named after its own roof.
pub fn dish(own_roof: Str, far_roof: Str, direction: Int, megahertz: Int) -> Text {
  radio(
    far_roof.lower_ascii(),
    direction,
    "{megahertz} MHz",
    ["{far_roof}/{own_roof.lower_ascii()}"],
    beam: 20,
  )
}

pub const ajuntament = roof_at("Ajuntament", 42.1, 2.3, homes: 0, gateway: "yes")

// A gateway whose sector faces north, on 5500 MHz.
pub fn ermita(partners: [Text]) -> Text {
  roof_at("Ermita", 42.1, 2.3, gateway: "yes") + radio("nord", 0, "5500 MHz", partners, beam: 120)
}

pub fn dish_to_ermita(direction: Int, megahertz: Int) -> Text {
  radio("ermita", direction, "{megahertz} MHz", ["Ermita/nord"], beam: 20)
}

// A hotspot that Ermita's sector hears.
pub const bar =
  roof_at("Bar", 42.105, 2.3, gateway: "yes") + radio("wifi", 0, "5500 MHz", beam: 360)

// Ermita and Vila, with a link on this channel. Bar's hotspot is between them.
pub fn linked_on(channel: Str) -> List<Text> {
  pair: List<Text> = [
    ermita(["Vila/ermita"]),
    roof_at("Vila", 42.11, 2.3) + dish_to_ermita(180, 5500),
  ]
  pair.map(file => file.replace("5500 MHz", channel)) + [bar]
}

pub const the_bands = "The bands are 2400 to 2500, 4900 to 7125, 24000 to 24250, 57000 to 71000 MHz"

pub const example_files = embed "../../example/"

// The files of example/, with each of these texts replaced in the one file that has it.
pub fn example_with(changes: [(Str, Str)]) -> List<Text> {
  var files = example_files.map(((_, bytes)) => Text(bytes.utf8_lossy()))
  for (before, after) in changes {
    expect files.count(text => text.contains(before)) == 1
    files = files.map(text => text.replace(before, after))
  }

  files
}
