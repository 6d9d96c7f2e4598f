import random

test "names match whatever their case, and however accents and apostrophes were typed" {
  expect parse_name("Ca l’Àngel")?.key == parse_name("CA L'A\u{300}NGEL")?.key
  expect parse_name("Àngel")?.key != parse_name("Angel")?.key
  expect parse_name(each("", " ", "a/b", "a\u{1b}b")) is none
  expect parse_name(each("a\tb", "a\u{200e}b", "\u{200f}a", "a\u{202e}b")) is none
}

// Every character of a kind, apart from those that no name may hold.
fn chars_where(is_wanted: fn(Char) -> Bool) -> List<Text> {
  var found = List<Text>()
  for code in 0..=0x10ffff {
    if Char.of(u32(code)) is some(c) and is_wanted(c) and not c.is_unsafe_to_print() {
      found.push("{c}")
    }
  }

  found
}

// Unicode takes the last for ´.
const apostrophes: List<Text> = ["'", "‘", "’", "ʼ", "´", "\u{1ffd}"]

fn key_of(typed: Str) -> Text { parse_name(typed)?.key else panic("a name") }

test "no kind of space or invisible character makes another name, or is a name" {
  for space in chars_where(c => c.is_space()) {
    expect key_of("Can{space}Puig") == "can puig" and key_of("Can {space}Puig") == "can puig"
  }

  for unseen in chars_where(unicode.is_default_ignorable) {
    expect key_of("{unseen} Moli{unseen}\u{301} {unseen} Nou{unseen}") == "molí nou"
    expect parse_name("{unseen} {unseen}") is none
  }
}

// These all read differently, though some are close.
const plain_names: List<Text> = [
  "Ca l'Àngel",
  "Ca l'Angel",
  "Ca lÀngel",
  "Cal'Àngel",
  "Ca l' Àngel",
  "Mas d'en Pla",
  "Mas d'en Pla 2",
  "Mas d'en Plaç",
  "La Cel·la",
  "La Cella",
  "La Cel·a",
  "La Cel.la",
]

// The name as some editor, keyboard or web page might give it.
fn retyped(name: Str, edit rng: random.Rng) -> Text {
  var text = ""
  for c in name.replace("l·", "ŀ").chars {
    ways: List<Text> = match c {
      ' ' => [" ", "  ", "\u{a0}", "\u{202f} "]
      '\'' => copy apostrophes
      'ŀ' => ["l·", "L·", "ŀ", "Ŀ"]
      else => ["{c}", unicode.upper("{c}"), unicode.nfd("{c}"), "{c}\u{ad}", "\u{feff}{c}"]
    }

    text.add(ways[rng.below(ways.size)])
  }

  text
}

test "two names match exactly when they read the same, however each was typed" (seed: u64) {
  var rng = random.new(seed)
  for one in plain_names {
    for other in plain_names {
      expect (key_of(retyped(one, edit rng)) == key_of(retyped(other, edit rng))) == (one == other)
    }
  }
}

test "a name keeps its place in the order however it was typed, and prints as typed" (seed: u64) {
  var rng = random.new(seed)
  for plain in plain_names {
    typed = retyped(plain, edit rng)
    (some(name), some(usual)) = (parse_name(typed), parse_name(plain)) else panic("two names")
    expect name.sort_key() == usual.sort_key() and name.text == typed
  }
}
