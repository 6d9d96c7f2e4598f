import ./channel_list
import ./samples { radio, roof, valley_of }

// What keeps the group of the first radio, by name, from moving to the channel.
fn obstacle_to(item: Str, files: [Text]) -> Obstacle? {
  stations = valley_of(files).stations
  groups = Groups(stations)
  Move { group: groups.group_of[0], channel: channel_list.parse(item)[0] }.obstacle(
    stations, groups, signal.free_space,
  )
}

const a = roof("A", 0.0, 0.0) + radio("x", 90, 36, ["B/x"])
const b = roof("B", 1.0, 0.0) + radio("x", 270, 36, ["A/x"])

test "a group that names a partner that doesn't exist stays where it is" {
  expect obstacle_to("100", [a, b]) is none
  expect obstacle_to("100", [a, b + each("partner: C/x", "partner: A/typo")]) == :unsuited
}

test "the channel has to be in every radio's band, and have the width of one" {
  expect obstacle_to(each("4900/20", "7125/20"), [a, b]) is none
  expect obstacle_to(each("6", "24100/20", "5590/40", "5500/10"), [a, b]) == :unsuited
  expect obstacle_to(each("6", "100"), [a, b.replace("channel: 36", "channel: 6")]) == :unsuited
  expect obstacle_to(each("100", "5500/10"), [a, b + "width: 10"]) is none
}

test "a hotspot on an overlapping channel is in the way, whether it hears or is heard" {
  hotspot = roof("C", 2.0, 0.0) + radio("x", 270, 100)
  files = each([a, b, hotspot + "power: -60"], [a + "power: -10", b + "power: -10", hotspot])
  expect obstacle_to(each("100", "103"), files) == :clash(2, Channel { center: 5500, width: 20 })
  expect obstacle_to("104", files) is none
  expect obstacle_to("100", [a + "power: -10", b + "power: -10", hotspot + "power: -60"]) is none
}

test "a member that wouldn't take turns keeps the group from sharing a channel" {
  client = roof("C", 2.0, 0.0) + radio("x", 270, 44, ["A/x"])
  expect obstacle_to("100", [a + "partner: C/x", b, client]) is none
  expect obstacle_to("100", [a, b, client]) == :unsuited
}

test "a partner's signal can't fall below the sensitivity, unless it was below already" {
  // Either end is heard at -85.0 dBm, and at 5500 MHz loses 0.5 dB more.
  expect obstacle_to("100", each([a + "power: -7.9", b], [a, b + "power: -7.9"])) == :unsuited
  expect obstacle_to("100", [a + each("power: -7.3", "power: -8"), b]) is none

  // That goes for a radio that's named, too, though it doesn't name its partner back.
  silent = roof("B", 1.0, 0.0) + radio("x", 270, 36)
  expect obstacle_to("100", [a, silent + "power: -7.9"]) == :unsuited
}

test "a clash is found wherever the search begins, and stands until that radio moves" {
  var network = valley_of([a, b, roof("C", 2.0, 0.0) + radio("x", 270, 100) + radio("y", 0, 1)])
  groups = Groups(network.stations)
  [taken, free] = channel_list.parse("100,104") else panic("two channels")
  move = Move { group: groups.group_of[0], channel: taken }
  clash =
    move.obstacle(network.stations, groups, signal.free_space, each(0..4)) else panic("a clash")
  network.retune(3, free)
  expect clash.stands(network.stations)
  network.retune(2, free)
  expect not clash.stands(network.stations)
}
