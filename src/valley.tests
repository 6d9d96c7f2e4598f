import ./channel_list
import ./drawn { LinkCount, RoofCount, Site }
import ./samples { radio, roof, valley_of }

test "partners are looked up by name, whatever the order of the files" {
  a = roof("A", 0.0, 0.0) + radio("x", 0, 36, ["b/Y", "B/nope", "C/x"])
  b = roof("B", 0.0, 1.0) + radio("z", 0, 36) + radio("y", 0, 36)
  stations = valley_of([b, a]).stations
  expect stations == valley_of([a, b]).stations
  expect stations.map(station => station.label) == ["A/x", "B/y", "B/z"]
  expect stations[0].targets is [:station(1), :no_such_radio(1, _), :no_such_roof(_)]
  expect stations[0].names(stations[1]) and not stations[1].names(stations[0])
}

test "a roof is found by any spelling that a partner's could have, and by no other" {
  network = valley_of([
    roof("Molí", 0.0, 0.0) + radio("x", 0, 36, ["Font/x"]),
    roof("La Cel·la", 1.0, 0.0),
    roof("Ca l'Andreu", 2.0, 0.0),
  ])
  expect network.find_roof(" CA  L’andreu ") == 0
  expect network.find_roof("la\u{a0}ceŀla") == 1
  expect network.find_roof("moli\u{301}") == 2
  expect network.find_roof(each("Moli", "La Cella", "Ca", "Font", "Molí/x", "", " ")) is none
}

test "a retuned valley is the one that the edited files describe" {
  a = roof("A", 0.0, 0.0) + radio("x", 0, 36, ["B/y"])
  b = roof("B", 0.0, 1.0) + radio("z", 0, 40) + radio("y", 0, 44, ["A/x"])
  var network = valley_of([a, b])
  network.retune(1, channel_list.parse("5590/40")[0])
  expect network == valley_of([a, b.replace("channel: 44", "channel: 5590 MHz\nwidth: 40")])
}

test "every bad file is named" {
  expect valley_of([roof("A", 0.0, 0.0), "roof: B", roof("a", 1.0, 0.0)]) fails BadFiles {
    messages: [
      "1.roof:1: this roof has no `latitude:` line",
      "2.roof: the roof a is also described in 0.roof",
    ],
  }
}

test "two roofs, or two radios of a roof, are duplicates if they only differ in ´ or ŀ" {
  (one, other) =
    each(("Ca l'Andreu", "Ca l´Andreu"), ("La Cel·la", "La Ceŀla"), ("CEĿLA", "cel·la"))
  expect valley_of([roof(one, 0.0, 0.0), roof(other, 1.0, 0.0)]) fails BadFiles(bad)
    and bad.messages == ["1.roof: the roof {other} is also described in 0.roof"]
  expect valley_of([roof("A", 0.0, 0.0) + radio(one, 0, 36) + radio(other, 0, 40)]) fails BadFiles(
    twice
  ) and twice.messages == ["0.roof:10: this roof already has a radio named {other}"]
}

test "a drawn valley reads back as it was written, with points or with commas" (
  seed: u64,
  roof_count: RoofCount,
  link_count: LinkCount,
) {
  drawing = drawn.draw(seed, roof_count, link_count)
  network = valley_of(drawing.files())
  expect drawing.sites == network.roofs.map(it => Site {
    name: it.name.text,
    latitude: it.position.latitude,
    longitude: it.position.longitude,
    homes: it.homes,
    is_gateway: it.is_gateway,
  })

  expect network.stations.map(it => it.label) == drawing.antennas.map(it => it.label)
  for at, antenna in drawing.antennas {
    found = network.stations[at].radio
    expect found.beam.direction.units == antenna.direction
      and found.beam.width.units == antenna.beam
    expect found.channel.center == antenna.band.center and found.channel.width == antenna.band.width
    expect found.power.units == (antenna.power else 200)
    if antenna.gain is some(gain) { expect found.gain.units == gain }
    expect found.partners.map(it => "{it.roof.text}/{it.radio.text}") == antenna.names
  }

  expect valley_of(drawing.files().map(file => file.replace(".", ","))) == network
}

type Slip = no_value | bad_value | misspelled_key | no_colon | doubled | dropped

// Returns none if the file would still be right.
fn spoiled(line: Str, slip: Slip) -> Text? {
  key = line.cut(':').0
  match slip {
    :no_value => "{key}:"
    :bad_value => "{line} x/y/z"
    :misspelled_key => "x{line}"
    :no_colon => line.replace(":", "")
    :doubled => "{line}\n{line}"
    :dropped => if key is "gateway" | "width" | "power" | "gain" | "partner" { none } else { "" }
  }
}

test "a slip on any line of any file refuses the valley, and is pointed out" {
  files = drawn.draw(u64(each(0..4)), 3, 4).files()
  slip = each(Slip.all)
  for file_number, file in files {
    for at, line in file.lines() {
      var texts = copy files, lines = file.lines().map(it => Text(it))
      lines[at] = spoiled(line, slip) else continue
      texts[file_number] = lines.join("\n")
      place = match slip {
        :dropped => "{file_number}.roof:"  // What's missing has no line of its own.
        :doubled if not line.starts_with("radio:") => "{file_number}.roof:{at + 2}: "
        else => "{file_number}.roof:{at + 1}: "
      }

      expect valley_of(texts) fails BadFiles(bad)
        and bad.messages is [only]
        and only.starts_with(place)
    }
  }
}

// All that Unicode counts as the end of a line.
const line_ends: List<Text> = [
  "\n",
  "\r\n",
  "\r",
  "\u{b}",
  "\u{c}",
  "\u{85}",
  "\u{2028}",
  "\u{2029}",
]

test "however a line ends, the next one is read or its file is refused, and is never lost" {
  files = drawn.draw(u64(each(0..3)), 3, 4).files()
  network = valley_of(files)
  line_end = each(line_ends)
  comment = each("", " # a note")
  for file_number, file in files {
    lines = file.lines()
    for at in 1..lines.size {
      var texts = copy files
      texts[file_number] = lines[..at].join("\n") + comment + line_end + lines[at..].join("\n")
      if line_end.ends_with("\n") {
        expect valley_of(texts) == network
      } else {
        expect valley_of(texts) fails BadFiles(bad)
          and bad.messages is [only]
          and only.starts_with("{file_number}.roof:{at}: ")
      }
    }
  }
}
