// The layout of a roof's file: lines of `key: value`, where each `radio` line begins a section.
import printf
import unicode
import ./channels

pub data Mistake { line: Int, message: Text }

pub type Part = roof | radio

pub table Key | part: Part | expected: Str {
  roof        | :roof      | "a name without a /"
  latitude    | :roof      | "degrees north, from -90 to 90"
  longitude   | :roof      | "degrees east, from -180 to 180"
  homes       | :roof      | "a whole number from 0 to 4294967295"
  gateway     | :roof      | "yes or no"
  radio       | :radio     | "a name without a /"
  direction   | :radio     | "degrees from 0 to 360, with up to two decimals"
  beam        | :radio     | "degrees above 0 and up to 360, with up to two decimals"
  channel     | :radio     | "a number {channels.numbers_text}, or a center such as 5500 MHz"
  width       | :radio     | "a whole number of MHz, from 1 to 3000000"
  power       | :radio     | "dBm from -60 to 60, with up to one decimal"
  gain        | :radio     | "dBi from -60 to 60, with up to one decimal"
  partner     | :radio     | "ROOF/RADIO"
}

pub data Entry { line: Int, key: Key, value: Text }
pub data Section { part: Part, line: Int, entries: List<Entry> = [] }
pub data Sections { roof: Section, radios: List<Section> = [] }

pub fn Entry.mistake(self, message: Str) -> Mistake { Mistake { line: @line, message } }

pub fn Entry.bad_value(self) -> Mistake {
  @mistake("{@key.name} should be {@key.expected}, not {quoted(@value)}")
}

pub fn Section.find(self, key: Key) -> read Entry? {
  @entries.first_where(entry => entry.key == key)
}

// Returns none if the key is left out. A value that `parse` refuses is a mistake.
pub fn Section.optional<T: Owned>(self, key: Key, parse: fn(Str) -> T?) -> T? {
  entry = try @find(key)
  value = parse(entry.value) else fail entry.bad_value()
  value
}

pub fn Section.required<T: Owned>(self, key: Key, parse: fn(Str) -> T?) -> T {
  @optional(key, parse)
    else fail Mistake { line: @line, message: "this {@part.name} has no `{key.name}:` line" }
}

fn Section.add(edit self, take entry: Entry) {
  if entry.key.part != @part {
    place = if @part is :roof { "after a" } else { "before the first" }
    fail entry.mistake("{entry.key.name} belongs {place} `radio:` line")
  }

  if entry.key is not :partner and @find(entry.key) is some(earlier) {
    fail entry.mistake("{entry.key.name} was already given on line {earlier.line}")
  }

  @entries.push(entry)
}

pub fn quoted(text: Str) -> Text { "\"{printf.replace_control_chars(text)}\"" }

fn breaks_line(c: Char) -> Bool {
  c is '\r' | '\u{b}' | '\u{c}' | '\u{85}' | '\u{2028}' | '\u{2029}'
}

// Returns none for a line that's blank, or only has a comment.
fn parse_line(line: Int, bytes: [u8]) -> Entry? {
  // Editors disagree on whether these begin a new line, and so on whether they end a comment.
  if unicode.trim(bytes.utf8_lossy()).char_list().any(breaks_line) {
    fail Mistake { line, message: "each line has to end with LF or CR LF" }
  }

  text = bytes.cut('#').0.utf8() else fail Mistake { line, message: "this line isn't UTF-8" }
  content = unicode.trim(text)
  if content.is_empty() { return none }

  (word, some(value)) = content.cut(':')
    else fail Mistake { line, message: "expected `key: value`, not {quoted(content)}" }
  key = Key.from_name(unicode.trim(word).lower_ascii()) else {
    known = Key.all.map(key => key.name).join(", ")
    fail Mistake { line, message: "{quoted(word)} isn't one of {known}" }
  }

  Entry { line, key, value: unicode.trim(value) }
}

pub fn split(file: [u8]) -> Sections {
  byte_order_mark: [u8; 3] = [0xef, 0xbb, 0xbf]
  var sections = Sections { roof: Section { part: :roof, line: 1 } }, line = 0
  for bytes in (file.strip_prefix(byte_order_mark) else file).split('\n') {
    line += 1
    entry = parse_line(line, bytes) else continue
    if entry.key is :radio { sections.radios.push(Section { part: :radio, line }) }
    edit section = sections.radios.last() else sections.roof
    section.add(entry)
  }

  sections
}
