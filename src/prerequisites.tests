import ./checked { check }
import ./samples { radio, roof }

// The radios of each step that has to be made for the plan's last one.
fn needed_for_last(list: Str, files: [Text]) -> List<Text> {
  today = check(files)
  steps = today.plan(list).plan.steps
  var is_chosen = List.filled_by(steps.size, at => at == steps.size - 1)
  add_to(edit is_chosen, steps, today.network.stations, today.formula)
  List.filled_by(steps.size, at => {
    labels = steps[at].radios.map(id => today.network.stations[id].label).join(" ")
    if is_chosen[at] { labels } else { "not {labels}" }
  })
}

// A link that runs 1 km east, and has the channels given at its ends.
fn link(name: Str, north: F64, near: Int, far: Int, power: Int = 20) -> List<Text> {
  [
    roof("{name}1", 0.0, north) + radio("x", 90, near, ["{name}2/x"]) + "power: {power}\n",
    roof("{name}2", 1.0, north) + radio("x", 270, far, ["{name}1/x"]) + "power: {power}\n",
  ]
}

test "a step needs the one that frees its channel, and whatever that one needs" {
  // B takes the channel that A leaves, and C the one that B does.
  files = link("A", 0.0, 100, 102) + link("B", 0.2, 108, 110) + link("C", 0.1, 36, 40)
  expect needed_for_last("120,101,109", files) == ["A1/x A2/x", "B1/x B2/x", "C1/x C2/x"]
}

test "it doesn't need one that's out of range, or leaves another channel" {
  expect needed_for_last("120,101", link("A", 0.0, 100, 102) + link("B", 50.0, 36, 40))
    == ["not A1/x A2/x", "B1/x B2/x"]
  expect needed_for_last("120,124", link("A", 0.0, 100, 102) + link("B", 0.2, 36, 40))
    == ["not A1/x A2/x", "B1/x B2/x"]
}

test "it's enough for either link to hear the other" {
  (first, second) = each((20, -20), (-20, 20))
  files = link("A", 0.0, 100, 102, power: first) + link("B", 0.2, 36, 40, power: second)
  expect needed_for_last("120,101", files) == ["A1/x A2/x", "B1/x B2/x"]
}

// The steps are for a hotspot on channel 100, and then for B, which moves there. Link A is what
// hears the hotspot, and can't move. It and B are out of each other's range.
fn with_hotspot(power: Int) -> List<Text> {
  link("B", 0.0, 36, 40) + [
    roof("Bar", 0.5, 0.0) + radio("wifi", 0, 100) + "width: 10\npower: {power}\n",
    roof("A1", 0.5, 1.0) + radio("x", 180, 100, ["A2/x", "Nowhere/x"]) + "power: -30\ngain: 30\n",
    roof("A2", 0.5, 0.99) + radio("x", 0, 100, ["A1/x"]) + "power: -30\n",
  ]
}

test "a hotspot's step is needed if a link would hear it, but not if it would only hear the link" {
  expect needed_for_last("5600/10,100", with_hotspot(20)) == ["Bar/wifi", "B1/x B2/x"]
  expect needed_for_last("5600/10,100", with_hotspot(0)) == ["not Bar/wifi", "B1/x B2/x"]
}
