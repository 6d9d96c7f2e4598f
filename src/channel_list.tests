import ./roofs
import ./samples

test "a list of channels has Wi-Fi numbers and centers with widths, and may repeat them" {
  expect parse("100, 14,5590/40 ,100").map(channel => "{channel}")
    == ["5500 MHz (20 wide)", "2484 MHz (20 wide)", "5590 MHz (40 wide)", "5500 MHz (20 wide)"]
}

test "a list is refused at its first item that's empty or isn't a channel" {
  item = each("", " ", "x", "5180", "5180 MHz", "36/20", "5180/", "/20", "5180/20/20", "36 40")
  expect parse("100,{item},0") fails BadChannel(bad) and bad.item == item
  expect parse(each("", "100,", ",100")) fails BadChannel { item: "" }
}

// What a roof's file makes of these lines, or none if it refuses them.
fn channel_in_file(lines: Str) -> Channel? {
  dish = samples.roof("A", 0.0, 0.0) + "radio: nord\ndirection: 12.5\nbeam: 10\n"
  roof = roofs.parse(dish + lines) catch _ { return none }
  roof.radios[0].channel
}

test "a listed channel is refused exactly when a file would refuse it" {
  for number in -1..=200 {
    expect parse_item("{number}") == channel_in_file("channel: {number}")
  }

  for center in [
    0, 36, 518, 2399, 2400, 2500, 2501, 4899, 4900, 7125, 7126, 24_100, 71_000, 71_001,
  ] {
    for width in [-20, 0, 1, 20, 40, 2 * center, 2 * center + 1, 3_000_001] {
      expect parse_item("{center}/{width}")
        == channel_in_file("channel: {center} MHz\nwidth: {width}")
    }
  }
}
