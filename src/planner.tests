import ./checked { check }
import ./samples { radio, roof }

// Each step's center and radios, and then the near end of each link that's left with trouble.
fn plan_for(list: Str, files: [Text]) -> List<Text> {
  today = check(files)
  found = today.plan(list).plan
  labels = today.network.stations.map(station => station.label)
  found.steps.map(step => "{step.channel.center}: {step.radios.map(id => labels[id]).join(" ")}")
    + found.uncleared.map(link => "left: {labels[today.findings.links[link].near]}")
}

// A link from Hub to a roof that's so many kilometers east.
fn link_to(name: Str, east: F64, channel: Int, homes: Int = 1) -> Text {
  roof(name, east, 0.0, homes) + radio("w", 270, channel, ["Hub/{name}"])
}

fn hub(name: Str, channel: Int) -> Text {
  roof("Hub", 0.0, 0.0) + radio(name, 90, channel, ["{name}/w"])
}

fn hotspot(name: Str, channel: Int) -> Text { roof(name, 0.5, 0.0) + radio("wifi", 270, channel) }

test "a fault that isn't about channels gets no step" {
  expect plan_for("100", []).is_empty()
  expect plan_for("100", [hub("A", 36), hotspot("Bar", 36)]).is_empty()
  expect plan_for("100", [hub("A", 36), link_to("A", -1.0, 36)]).is_empty()
}

test "the fewest radios change, and only then does the list's order count" {
  files: List<Text> = [hub("A", 36), link_to("A", 1.0, 40)]
  expect plan_for("100,104", files) == ["5500: A/w Hub/A"]
  expect plan_for("100,40,36,40", files) == ["5200: Hub/A"]
}

test "a neighbor moves before the link's own group, unless that changes more radios" {
  files: List<Text> = [hub("A", 36) + radio("B", 90, 36, ["B/w"]), link_to("A", 1.0, 36, homes: 5)]
  expect plan_for("100", files + [link_to("B", 2.0, 36)]) == ["5500: B/w Hub/B"]

  second_client = link_to("C", 3.0, 36).replace("Hub/C", "Hub/B")
  sector = [files[0] + "partner: C/w", files[1], link_to("B", 2.0, 36), second_client]
  expect plan_for("100", sector) == ["5500: A/w Hub/A"]
}

test "a neighbor isn't moved if that would only clear part of the trouble" {
  files: List<Text> = [hub("A", 36), hotspot("Bar", 36)]
  expect plan_for("100", files + [link_to("A", 1.0, 36)]) == ["5500: Bar/wifi"]
  expect plan_for("100", files + [link_to("A", 1.0, 40)]) == ["5500: A/w Hub/A"]
  expect plan_for("100", files + [link_to("A", 1.0, 36), hotspot("Cafe", 36)])
    == ["5500: A/w Hub/A"]
}

test "a cure that needs two groups to move at once isn't found" {
  stuck = link_to("A", 1.0, 36) + "partner: Nowhere/x"
  expect plan_for("100,104", [hub("A", 36), stuck, hotspot("Bar", 36), hotspot("Cafe", 36)])
    == ["left: A/w"]
}
