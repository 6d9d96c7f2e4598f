// Picks what concerns one roof, which is known by its position in the valley's roofs.
import ./audit { Audit, Fault }
import ./links { Link }
import ./planner { Step }
import ./valley { Station }

// A partner's roof is named even if it has no such radio.
pub fn is_named_by(roof: Size, link: Link, stations: [Station]) -> Bool {
  stations[link.near].roof == roof or match link.far {
    :station(id) => stations[id].roof == roof
    :no_such_radio(named, _) => named == roof
    :no_such_roof(_) => false
  }
}

fn is_concerned(roof: Size, fault: Fault, link: Link, stations: [Station]) -> Bool {
  is_named_by(roof, link, stations)
    or fault.heard_at_near.any(one => stations[one.transmitter].roof == roof)
    or fault.heard_at_far.any(one => stations[one.transmitter].roof == roof)
    or fault.cut_off.has(roof)
}

// The positions, in the audit's faults, of those that concern the roof.
pub fn faults_for(roof: Size, findings: Audit, stations: [Station]) -> List<Size> {
  var chosen = List<Size>()
  for at, fault in findings.faults {
    if is_concerned(roof, fault, findings.links[fault.link], stations) { chosen.push(at) }
  }

  chosen
}

// The radios that are an end of one of these faults, or are heard in one.
fn radios_in(chosen: [Size], findings: Audit) -> Set<Size> {
  var radios = Set<Size>()
  for at in chosen {
    fault = findings.faults[at]
    link = findings.links[fault.link]
    radios.add(link.near)
    if link.far is :station(id) { radios.add(id) }
    for one in fault.heard_at_near { radios.add(one.transmitter) }
    for one in fault.heard_at_far { radios.add(one.transmitter) }
  }

  radios
}

// For each step, whether it retunes a radio of the roof, or one that's in a fault of the roof's.
pub fn steps_for(roof: Size, steps: [Step], findings: Audit, stations: [Station]) -> List<Bool> {
  in_faults = radios_in(faults_for(roof, findings, stations), findings)
  steps.map(step => step.radios.any(id => stations[id].roof == roof or in_faults.has(id)))
}
