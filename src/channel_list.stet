// Reads the list of channels that `--plan` is given.
import unicode
import ./channels { Channel, parse_megahertz }
import ./sections

// A channel in one word: a Wi-Fi number, or CENTER/WIDTH. Each part is read as a file's would be.
fn parse_item(item: Str) -> Channel? {
  (first, rest) = item.cut('/')
  center = unicode.trim(first)
  match rest {
    some(width) => Channel.of(try parse_megahertz(center), try parse_megahertz(unicode.trim(width)))
    none => Channel.of(try channels.center_of_number(try center.to_int()), channels.default_width)
  }
}

pub data BadChannel { item: Text }

pub fn BadChannel.message(self) -> Text {
  "{sections.quoted(@item)} isn't a Wi-Fi number {channels.numbers_text}, or a CENTER/WIDTH such "
    + "as 5590/40 that's centered in a band and doesn't reach below 0 MHz. "
    + "The bands are {channels.bands_text()}"
}

// Reads a list such as 100,104,5590/40.
pub fn parse(list: Str) -> List<Channel> {
  list.split(',').map(item => parse_item(item) else fail BadChannel { item })
}
