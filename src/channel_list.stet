// Reads the list of channels that `--plan` is given.
import unicode
import ./channels { Channel, Usable }
import ./sections

// A channel in one word: a Wi-Fi number, or CENTER/WIDTH. Each part is read as a file's would be.
fn parse_item(item: Str) -> Usable? {
  (first, rest) = item.cut('/')
  center = unicode.trim(first)
  Usable.of(match rest {
    some(width) => Channel {
      center: try channels.parse_megahertz(center),
      width: try channels.parse_megahertz(unicode.trim(width)),
    }
    none => Channel {
      center: try channels.center_of_number(try center.to_int()),
      width: channels.default_width,
    }
  })
}

pub data BadChannel { item: Text }

pub fn BadChannel.message(self) -> Text {
  "{sections.quoted(@item)} isn't a Wi-Fi number from 1 to 14 or 32 to 177, or a CENTER/WIDTH such "
    + "as 5590/40 that's centered in a band and doesn't reach below 0 MHz. "
    + "The bands are {channels.bands_text()}"
}

// Reads a list such as 100,104,5590/40.
pub fn parse(list: Str) -> List<Usable> {
  list.split(',').map(item => parse_item(item) else fail BadChannel { item })
}
