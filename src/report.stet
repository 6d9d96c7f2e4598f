// Words a page for the volunteers. pages.stet decides what's on it.
import ./audit { Audit, Fault }
import ./beams { Degrees, Direction }
import ./counting
import ./interference { Heard }
import ./links { Defect, Link }
import ./pages { Page }
import ./planner { Plan }
import ./signal { Formula }
import ./valley { Station, Valley }

const short_list = 5

pub data Report {
  network: read Valley,
  findings: read Audit,
  formula: Formula,
  page: Page,
  shows_all: Bool,  // Whether good links are listed, and long lists are given in full.
}

pub fn Report.text(self) -> Text {
  var lines = @summary()
  if @page.roof is some(roof) {
    share = "{@page.faults.size.with_commas()} of {@findings.faults.size.with_commas()}"
    lines.push("Faults that concern {roof.name}: {share}.")
    if roof.is_cut_off { lines.push("{roof.name} is cut off from the internet now.") }
  }

  for at in @page.faults {
    fault = @findings.faults[at]
    lines.push("")
    lines.push("{at + 1}. {@heading(fault)}")
    for detail in @details(fault) { lines.push("   {detail}") }
  }

  if @shows_all and not @page.good_links.is_empty() {
    lines.append(["", "Good links:"])
    for at in @page.good_links { lines.push("   {@describe_good(@findings.links[at])}") }
  }

  lines.join("\n") + "\n"
}

// What follows the report if the page was made with a plan. `after` is the audit of the retuned
// network.
pub fn Report.plan_text(self, plan: Plan, after: Audit) -> Text {
  var lines = List<Text>()
  for at, step in plan.steps {
    if not @page.is_step_shown[at] { continue }
    lines.push("   {at + 1}. For {@title(@findings.links[step.link])}, move to {step.channel}:")
    for id in step.radios { lines.push("      {@network.stations[id].label}") }

    // Links go by name, so retuning leaves each at the same position.
    if not after.links[step.link].works() {
      lines.push("   Step {at + 1} leaves its link broken, so mend that first and plan again.")
    }
  }

  for link in @page.uncleared {
    lines.push("   No step clears {@title(@findings.links[link])}.")
  }

  if plan.steps.is_empty() and plan.uncleared.is_empty() {
    lines.push("   No channel needs changing.")
  } else if lines.is_empty() and @page.roof is some(roof) {
    lines.push("   No step concerns {roof.name}.")
  }

  homes = counting.count_homes(plan.retuned.roofs, after.offline).with_noun("home", "homes")
  whole = if @page.roof is none { "" } else { "whole " }
  lines.push("After the {whole}plan: {verdicts(after)}, {homes} cut off.")
  "\nChannel plan:\n" + lines.join("\n") + "\n"
}

fn Report.summary(self) -> List<Text> {
  sizes = [
    @network.roofs.size.with_noun("roof", "roofs"),
    @network.stations.size.with_noun("radio", "radios"),
    @findings.links.size.with_noun("link", "links"),
  ]
  ["{sizes.join(", ")}: {verdicts(@findings)}.", @who_is_offline()]
}

fn verdicts(findings: Audit) -> Text {
  broken = findings.links.count(link => not link.works())
  faulty = findings.faults.size
  counts = [
    "{(findings.links.size - faulty).with_commas()} good",
    "{broken.with_commas()} broken",
    "{(faulty - broken).with_commas()} with interference",
  ]
  counts.join(", ")
}

fn Report.who_is_offline(self) -> Text {
  if not @network.roofs.any(roof => roof.is_gateway) {
    "No roof is a gateway, so no home has a route to the internet."
  } else if @findings.offline.is_empty() {
    "Every home has a working route to the internet."
  } else {
    homes = counting.count_homes(@network.roofs, @findings.offline)
    "Cut off from the internet now: {@homes_at(homes, @findings.offline)}."
  }
}

fn Report.heading(self, fault: Fault) -> Text {
  link = @findings.links[fault.link]
  "{@title(link)} {if link.works() { "has interference" } else { "is broken" }}."
}

fn Report.details(self, fault: Fault) -> List<Text> {
  link = @findings.links[fault.link]
  var lines: List<Text> = [@stakes(fault)]
  match link.far {
    :no_such_roof(partner) => lines.push("No file describes a roof named {partner.roof.text}.")
    :no_such_radio(roof, partner) =>
      lines.push("{@network.roofs[roof].name.text} has no radio named {partner.radio.text}.")
    :station(id) => {
      near = @network.stations[link.near]
      far = @network.stations[id]
      for defect in link.defects { lines.push(@describe(defect, near, far)) }
      lines.append(@interference_at(near, far, fault.heard_at_near))
      lines.append(@interference_at(far, near, fault.heard_at_far))
    }
  }

  lines
}

fn Report.stakes(self, fault: Fault) -> Text {
  if fault.cut_off.is_empty() { return "No home is known to depend on it." }
  "Cut off without it: {@homes_at(fault.homes, fault.cut_off)}."
}

fn Report.describe(self, defect: Defect, near: Station, far: Station) -> Text {
  match defect {
    :not_named_back => "{far.label} doesn't name {near.label} as a partner."
    :channels_differ =>
      "{near.label} is on {near.radio.channel}, but {far.label} is on {far.radio.channel}."
    :same_position => "Both roofs have the same position, so neither can be aimed at."
    :too_far => "The roofs are {distance(near, far)} apart: too far even if aimed right, so check their positions."
    :points_away(id, bearing) => describe_aim(@network.stations[id], bearing)
    :too_weak(id, strength) => {
      receiver = @network.stations[id]
      "{receiver.label} gets its partner at {strength} dBm, but needs {@formula.sensitivity} dBm."
    }
  }
}

fn describe_aim(station: Station, bearing: Direction) -> Text {
  beam = station.radio.beam
  "{station.label} points at {degrees(beam.direction)}, but its partner is at {degrees(bearing)}: "
    + "{degrees(beam.angle_to(bearing))} off the center of its {degrees(beam.width)} beam."
}

fn distance(near: Station, far: Station) -> Text {
  "{(near.position.meters_to(far.position) / 1000.0).to_fixed(2)} km"
}

fn degrees(angle: Degrees) -> Text { "{angle.text().without_trailing_zeros()}°" }

fn Report.interference_at(self, receiver: Station, partner: Station, heard: [Heard]) -> List<Text> {
  if heard.is_empty() { return [] }

  wanted = @formula.strength(partner, receiver)
  var lines: List<Text> = [
    "{receiver.label}, on {receiver.radio.channel}, gets its partner at {wanted} dBm, and also hears:",
  ]
  shown = heard.first_items(@shown_of(heard.size))
  for one in shown {
    transmitter = @network.stations[one.transmitter]
    lines.push("  {transmitter.label} at {one.strength} dBm, on {transmitter.radio.channel}")
  }

  if shown.size < heard.size {
    lines.push("  and {(heard.size - shown.size).with_commas()} more")
  }

  lines
}

fn Report.describe_good(self, link: Link) -> Text {
  :station(id) = link.far else panic("a good link has two ends")
  near = @network.stations[link.near]
  far = @network.stations[id]
  strengths = "{@formula.strength(far, near)} and {@formula.strength(near, far)} dBm"
  "{@title(link)}: {distance(near, far)} on {near.radio.channel}, received at {strengths}"
}

fn Report.title(self, link: Link) -> Text {
  far = match link.far {
    :station(id) => @network.stations[id].label
    :no_such_radio(_, partner) | :no_such_roof(partner) =>
      "{partner.roof.text}/{partner.radio.text}"
  }

  "{@network.stations[link.near].label} <-> {far}"
}

fn Report.homes_at(self, homes: Int, chosen: [Size]) -> Text {
  shown = chosen.first_items(@shown_of(chosen.size))
  names = shown.map(roof => @network.roofs[roof].name.text).join(", ")
  rest = if shown.size < chosen.size {
    " and {(chosen.size - shown.size).with_commas()} more"
  } else {
    ""
  }

  "{homes.with_noun("home", "homes")} ({names}{rest})"
}

fn Report.shown_of(self, count: Size) -> Size {
  if @shows_all { count } else { min(count, short_list) }
}
