// Compares each roof's page with what a volunteer would cut out of the whole printed report and
// plan, on small drawn valleys. The model of the valley judges what harm a page's steps would do.
import random
import ./checked { check }
import ./drawn { Antenna, Band, Drawing, LinkCount, RoofCount, Site }
import ./model { Model, Pair, draw_numbers }
import ./plan_model { draw_case, harms, stages }

// A printed report and plan, in the pieces that a page keeps or drops.
data Pieces {
  summary: Text,
  faults: List<Text>,
  good_links: List<Text>,
  steps: List<Text> = [],
  remarks: List<Text> = [],  // The plan's other indented lines.
  last_line: Text = "",
}

fn Pieces.of(text: Str) -> Pieces {
  (report, some(plan)) = text.cut_text("\n\nChannel plan:\n") else panic("there's a plan")
  (top, good_links) = report.cut_text("\n\nGood links:\n")
  blocks = top.split_text("\n\n").map(block => "{block}\n")
  var pieces = Pieces {
    summary: blocks[0],
    faults: copy blocks[1..],
    good_links: (good_links else "").lines().map(line => "{line}\n"),
  }

  for line in plan.lines() {
    if line.starts_with("After") {
      pieces.last_line = "{line}\n"
    } else if line.starts_with("   No ") {
      pieces.remarks.push("{line}\n")
    } else if line.contains(". For ") {
      pieces.steps.push("{line}\n")
    } else {
      pieces.steps[pieces.steps.size - 1].add("{line}\n")
    }
  }

  pieces
}

// Each ROOF/RADIO in the text.
fn radios_in(text: Str) -> List<Text> {
  text.words().filter(word => word.has('/')).map(word => Text(word.trim_chars(ascii_set(",.:"))))
}

fn has_radio_of(roof: Str, text: Str) -> Bool {
  radios_in(text).any(radio => radio.starts_with("{roof}/"))
}

fn lacks_route(today: Model, roof: Str, pairs: [Pair]) -> Bool {
  today.offline(pairs).any(site => site.name == roof)
}

// The roof has no planned route, but would have one if the other were a gateway.
fn is_stranded_with(today: Model, roof: Str, other: Str) -> Bool {
  var with_gateway = copy today
  for edit site in with_gateway.drawing.sites { site.is_gateway = site.name == other }
  pairs = today.pairs()
  lacks_route(today, roof, pairs) and not lacks_route(with_gateway, roof, pairs)
}

// A fault that's printed in full has no radios but its ends and those that they hear.
fn concerns(roof: Str, fault: Str, today: Model) -> Bool {
  cut_off = fault.lines()[1].cut('(').1 else ""
  has_radio_of(roof, fault)
    or cut_off.trim_suffix(").").split_text(", ").has(roof)
    or (fault.contains("No file describes")
      and is_stranded_with(today, roof, radios_in(fault)[0].cut('/').0))
}

fn retuned_by(step: Str) -> List<Text> { radios_in(step.cut('\n').1 else "") }

// The radios in the first harm that the steps do, or none if we may stop after any of them.
fn first_harm(today: Model, steps: [Text]) -> List<Text>? {
  stage_harms = stages(today, steps.join("")).map(harms)
  for at in 1..stage_harms.size {
    for harm in stage_harms[at] {
      if not stage_harms[at - 1].has(harm) { return radios_in(harm.cut(':').1 else harm) }
    }
  }

  none
}

// Tries the steps out, and while they do harm, adds the step that retunes a radio in that harm.
fn made_safe(today: Model, take chosen: List<Text>, steps: [Text]) -> List<Text> {
  while first_harm(today, chosen) is some(radios) {
    missing = steps.first_where(
      step => not chosen.has(step) and retuned_by(step).any(one => radios.has(one))
    ) else panic("the whole plan does no harm")
    chosen = steps.filter(step => step == missing or chosen.has(step))
  }

  chosen
}

data Page { text: Text, added_steps: Int }

// `in_full` is `whole` with no list shortened.
fn expected_page(roof: Str, today: Model, whole: Pieces, in_full: Pieces) -> Page {
  var faults = List<Text>(), radios = List<Text>(), titles = List<Text>()
  for at, fault in in_full.faults {
    if not concerns(roof, fault, today) { continue }
    faults.push("\n{whole.faults[at]}")
    radios += radios_in(fault)
    titles.push(radios_in(fault)[..2].join(" <-> "))
  }

  var text = "{whole.summary}Faults that concern {roof}: {faults.size} of {whole.faults.size}.\n"
  if lacks_route(today, roof, today.pairs().filter(pair => pair.works())) {
    text.add("{roof} is cut off from the internet now.\n")
  }

  text.add(faults.join(""))
  good_links = whole.good_links.filter(line => has_radio_of(roof, line))
  if not good_links.is_empty() { text.add("\nGood links:\n{good_links.join("")}") }

  own_steps = whole.steps.filter(
    step => retuned_by(step).any(one => has_radio_of(roof, one) or radios.has(one))
  )
  steps = made_safe(today, own_steps, whole.steps)
  remarks = whole.remarks.filter(line => {
    line.contains("No channel needs") or titles.any(title => line.ends_with(" {title}.\n"))
  })

  indented = (steps + remarks).join("")
  text.add("\nChannel plan:\n")
  text.add(if indented.is_empty() { "   No step concerns {roof}.\n" } else { indented })
  text.add(whole.last_line.replace("the plan", "the whole plan"))
  Page { text, added_steps: steps.size - own_steps.size }
}

// Returns the pages that both agree on, one for each roof.
fn compare(today: Model, bands: [Band], shows_all: Bool) -> List<Page> {
  printed = check(today.drawing.files(), today.numbers.formula())
  planned = printed.plan(bands.map(band => "{band.center}/{band.width}").join(","))
  plan_text = printed.plan_text(planned)
  whole = Pieces.of(printed.text(shows_all) + plan_text)
  in_full = Pieces.of(printed.text(shows_all: true) + plan_text)
  today.drawing.sites.map(site => {
    page = printed.text(shows_all, site.name) + printed.plan_text(planned, site.name)
    expected = expected_page(site.name, today, whole, in_full)
    expect page == expected.text
    expected
  })
}

test "each roof's page is cut from the whole, and its steps alone do no harm" (
  seed: u64,
  roof_count: RoofCount,
  link_count: LinkCount,
  shows_all: Bool,
) {
  (today, bands) = draw_case(seed, roof_count, link_count)
  _ = compare(today, bands, shows_all)
}

test "that holds on busy valleys, which have every kind of page between them" {
  set_time_limit(120s)
  var pages = List<Page>()
  for at in 0..150 {
    (today, bands) = draw_case(u64(at), 4 + at % 5, 5 + at % 8)
    pages += compare(today, bands, at % 3 == 0)
  }

  for phrase in [
    ": 0 of ", " more\n", " more).", "Good links:", "plan:\n   2. For", "No step clears",
    "No step concerns", "No channel needs", " is cut off from", "No file describes",
    "leaves its link",
  ] {
    expect (phrase, pages.any(page => page.text.contains(phrase))) == (phrase, true)
  }
}

test "a roof that loses its way out to a misspelled roof is told so, and shown that line" (
  seed: u64,
) {
  (today, _) = draw_case(seed, 4 + Int(seed % 5), 5 + Int(seed % 8))
  for slipped in today.drawing.sites {
    // Each line that names this roof gets it wrong, and the roof's own file names nobody.
    var after = copy today
    for edit one in after.drawing.antennas {
      one.names = one.names.map(name => name.replace("{slipped.name}/", "Slip/"))
      if one.site == slipped { one.names = [] }
    }

    printed = check(after.drawing.files(), after.numbers.formula())
    working = today.pairs().filter(pair => pair.works())
    for site in after.offline(after.pairs()) {
      if site == slipped or lacks_route(today, site.name, working) { continue }
      page = printed.text(page_for: site.name)
      expect page.lines().get(3) == "{site.name} is cut off from the internet now."
      expect page.contains("No file describes a roof named Slip.")
    }
  }
}

// Six links and some hotspots, close together on the listed channels, so that a step often takes a
// channel that another has freed. No roof is on two links, so most steps don't concern it.
fn draw_crowd(seed: u64, bands: [Band]) -> Model {
  var rng = random.new(seed), antennas = List<Antenna>()
  sites = List.filled_by(12, at => Site {
    name: "ABCDEFGHIJKL"[at..at + 1],
    latitude: F64(rng.below(20)) / 1000.0,
    longitude: F64(rng.below(20)) / 1000.0,
    homes: rng.below(5),
    is_gateway: at % 2 == 0,
  })

  for at, site in sites {
    partner = sites[at ^ 1]
    for name in ["wifi", "x"] {
      if name == "wifi" and not rng.chance(0.2) { continue }
      antennas.push(Antenna {
        label: "{site.name}/{name}",
        site,
        direction: site.bearing_to(partner) else 0,
        beam: 120_00,
        band: bands[rng.below(bands.size)],
        power: rng.between(50, 300),
        gain: none,
        names: if name == "x" { ["{partner.name}/x"] } else { [] },
      })
    }
  }

  Model { drawing: Drawing { sites, antennas }, numbers: draw_numbers(seed), shows_all: false }
}

test "in a crowd, a page gains just the steps that its own would do harm without" {
  set_time_limit(120s)
  bands = List.filled_by(10, at => Band { center: 5500 + 15 * at })
  pages = List.filled_by(100, at => compare(draw_crowd(u64(at), bands), bands, false)).join([])
  expect pages.count(page => page.added_steps > 0) >= 50
  expect pages.any(page => page.added_steps > 1)
}
