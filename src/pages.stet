// Decides what's on a page, for the whole network or for one roof. report.stet only words it.
import ./audit { Audit }
import ./concerns
import ./planner { Plan, is_plan_for }
import ./prerequisites { are_safe }
import ./signal { Formula }
import ./valley { Valley }

// The roof that a page is for.
pub data OwnRoof { name: Text, is_cut_off: Bool }

// A fault or a link is known by its position in the audit's, and each list keeps the audit's order.
pub data Page {
  roof: OwnRoof?,  // The whole network's page has none.
  faults: List<Size>,
  good_links: List<Size>,  // These are only printed on request.

  // Without a plan, these are empty.
  is_step_shown: List<Bool> = [],
  uncleared: List<Size> = [],  // The links that no step clears.
}

// The roof is known by its position in the valley's roofs.
pub fn Page.new(
  roof: Size?,
  network: Valley,
  findings: Audit,
  plan: Plan?,
  formula: Formula,
) -> Page {
  proved require if plan is some(given) { is_plan_for(given.steps, network.stations, formula) }

  // A volunteer will get just their page's steps made, so those have to be safe without the rest.
  claim if roof is not none and plan is some(given) {
    are_safe(result.is_step_shown, given.steps, network.stations, formula)
  }

  match roof {
    some(own) => Page.for_roof(own, network, findings, plan, formula)
    none => Page.whole(findings, plan)
  }
}

fn Page.whole(findings: Audit, plan: Plan?) -> Page {
  var page = Page {
    roof: none,
    faults: List.filled_by(findings.faults.size, at => at),
    good_links: findings.good_links(),
  }

  if plan is some(given) {
    page.is_step_shown = List.filled(given.steps.size, true)
    page.uncleared = given.uncleared
  }

  page
}

fn Page.for_roof(
  roof: Size,
  network: Valley,
  findings: Audit,
  plan: Plan?,
  formula: Formula,
) -> Page {
  proved require if plan is some(given) { is_plan_for(given.steps, network.stations, formula) }

  stations = network.stations
  var page = Page {
    roof: OwnRoof { name: network.roofs[roof].name.text, is_cut_off: findings.offline.has(roof) },
    faults: concerns.faults_for(roof, findings, network),
    good_links: findings.good_links()
      .filter(at => concerns.is_named_by(roof, findings.links[at], stations)),
  }

  if plan is some(given) {
    page.is_step_shown = concerns.steps_for(roof, page.faults, given.steps, findings, network)
    prerequisites.add_to(edit page.is_step_shown, given.steps, stations, formula)

    faulty_links = Set.of(page.faults.map(at => findings.faults[at].link))
    page.uncleared = given.uncleared.filter(link => faulty_links.has(link))
  }

  page
}
