const top = "roof: Can Puig\nlatitude: 41,93\nlongitude: 2.25\nhomes: 3\n"
const dish = "radio: nord\ndirection: 12.5\nbeam: 10\n"

fn mistake_in(file: Str) -> Text {
  _ = parse(file) catch e { return "{e.line}: {e.message}" }
  "no mistake"
}

test "a roof with every key" {
  rest = "channel: 5510 MHz\nwidth: 40\npower: -3,5\ngain: 23\npartner: Església / Sud\n"
  roof = parse(top + "gateway: Yes\n" + dish + rest)
  expect roof.name.text == "Can Puig" and roof.homes == 3 and roof.is_gateway
  expect roof.position == Position { latitude: 41.93, longitude: 2.25 }

  radio = roof.radios[0]
  expect radio.beam == Beam { direction: 12.5, width: 10 }
  expect radio.channel == Channel { center: 5510, width: 40 }
  expect radio.power == -3.5 and radio.gain == 23
  expect radio.partners.map(it => "{it.roof.key}|{it.radio.key}") == ["església|sud"]
}

test "what a file leaves out" {
  roof = parse(top + dish + "channel: 36")
  radio = roof.radios[0]
  expect not roof.is_gateway and radio.partners.is_empty()
  expect radio.channel == Channel { center: 5180, width: 20 }
  expect radio.power == 20 and radio.gain == 24.3
  expect typical_gain(90) == 10 and typical_gain(360) == 4 and typical_gain(0.01) == 60
}

test "a value that's out of range is refused on its own line" {
  (good, bad, line) = each(
    ("latitude: 41,93", "latitude: 90.1", 2),
    ("latitude: 41,93", "latitude: nan", 2),
    ("longitude: 2.25", "longitude: inf", 3),
    ("homes: 3", "homes: -1", 4),
    ("direction: 12.5", "direction: 360.01", 6),
    ("beam: 10", "beam: 0", 7),
    ("channel: 36", "channel: 5180", 8),
    ("channel: 36", "channel: 0 MHz", 8),
    ("power: 20", "power: 200", 9),
    ("partner: B/x", "partner: B", 10),
    ("partner: B/x", "partner: B/", 10),
  )
  file = (top + dish + "channel: 36\npower: 20\npartner: B/x").replace(good, bad)
  expect mistake_in(file).starts_with("{line}: {good.cut(':').0} should be ")
}

test "a file that's incomplete, ambiguous or repeats itself is refused" {
  radio = dish + "channel: 36\n"
  expect mistake_in("") == "1: this roof has no `roof:` line"
  expect mistake_in(top + dish) == "5: this radio has no `channel:` line"
  expect mistake_in(top + radio + "width: 40").starts_with("8: give a channel that's wider than")
  expect mistake_in(top + radio + radio) == "9: this roof already has a radio named nord"
  expect mistake_in(top + radio + "partner: can puig/x") == "9: a partner has to be on another roof"
  expect mistake_in(top + radio + "partner: B/x\npartner: b/X")
    == "10: this partner was already named"
}

test "any channel of a band that's used on roofs is read as it was given" {
  center = each(2412, 5180, 6115, 24_100, 60_480)
  width = each(1, 20, 40, 320)
  radio = parse(top + dish + "channel: {center} MHz\nwidth: {width}").radios[0]
  expect radio.channel == Channel { center, width }
}

test "a center outside the bands is refused on its own line, with the bands" {
  center = each(
    "433",
    "868",
    "3650",
    "2399",
    "2501",
    "4899",
    "7126",
    "23999",
    "24251",
    "56999",
    "71001",
    "36",
    "0",
    "-5180",
    "5,18",
    "5180000",
    "99999999999999999999",
  )
  mistake = mistake_in(top + dish + "width: 40\nchannel: {center} MHz")
  expect mistake.starts_with("9: ")
  expect mistake.ends_with(" 2400 to 2500, 4900 to 7125, 24000 to 24250, 57000 to 71000 MHz")
  expect mistake.contains("leave out MHz") == (center == "36")
}
