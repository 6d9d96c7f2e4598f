fn mistake_in(file: [u8]) -> Text {
  _ = split(file) catch e { return "{e.line}: {e.message}" }
  "no mistake"
}

test "each radio line begins a section" {
  sections = split("roof: A\n\nradio: one\n  partner: B/x\n  partner: C/y\nradio: two\n")
  expect sections.roof.entries == [Entry { line: 1, key: :roof, value: "A" }]
  expect sections.radios.map(radio => (radio.line, radio.entries.size)) == [(3, 3), (6, 1)]
}

test "comments, capitals, a byte-order mark and CR LF are accepted" {
  sections = split("\u{feff}# Marta: 600 000 000\r\nRoof : Can Puig  # the barn\r\n")
  expect sections.roof.entries == [Entry { line: 2, key: :roof, value: "Can Puig" }]
}

test "a comment needn't be UTF-8, and a stray break is harmless if nothing follows it" {
  sections = split(concat(["homes: 1 # Pla", [0xe7, 0x85], "a\r\r\n\u{c}\n"]))
  expect sections.roof.entries == [Entry { line: 1, key: :homes, value: "1" }]
}

test "a line that's out of place is a mistake" {
  expect mistake_in("\nroof A") == "2: expected `key: value`, not \"roof A\""
  expect mistake_in("homes: 1\nhomes: 2") == "2: homes was already given on line 1"
  expect mistake_in("beam: 30") == "1: beam belongs after a `radio:` line"
  expect mistake_in("radio: a\nhomes: 2") == "2: homes belongs before the first `radio:` line"
  expect mistake_in("gatewya: yes").starts_with("1: \"gatewya\" isn't one of roof, latitude,")
}

test "a mistake never echoes what a terminal would act on" {
  expect mistake_in("\u{1b}[2J") == "1: expected `key: value`, not \"\u{fffd}[2J\""
  expect mistake_in(concat(["\nroof: Pla", [0xe7], "a"])) == "2: this line isn't UTF-8"
}

test "a value can be left out, but can't be wrong" {
  roof = split("homes: many").roof
  expect roof.optional(:latitude, text => text.to_int()) is none
  expect roof.optional(:homes, text => text.to_int()) fails Mistake { line: 1, .. }
  expect roof.required(:latitude, text => text.to_int()) fails Mistake {
    message: "this roof has no `latitude:` line",
    ..,
  }
}
