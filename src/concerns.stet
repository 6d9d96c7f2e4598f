// Picks what concerns one roof, which is known by its position in the valley's roofs.
import ./audit { Audit, Fault }
import ./links { Link }
import ./valley { Station }

// A partner's roof is named even if it has no such radio.
pub fn is_named_by(roof: Size, link: Link, stations: [Station]) -> Bool {
  stations[link.near].roof == roof or match link.far {
    :station(id) => stations[id].roof == roof
    :no_such_radio(named, _) => named == roof
    :no_such_roof(_) => false
  }
}

fn is_concerned(roof: Size, fault: Fault, link: Link, stations: [Station]) -> Bool {
  is_named_by(roof, link, stations)
    or fault.heard_at_near.any(one => stations[one.transmitter].roof == roof)
    or fault.heard_at_far.any(one => stations[one.transmitter].roof == roof)
    or fault.cut_off.has(roof)
}

// The positions, in the audit's faults, of those that concern the roof.
pub fn faults_for(roof: Size, findings: Audit, stations: [Station]) -> List<Size> {
  var chosen = List<Size>()
  for at, fault in findings.faults {
    if is_concerned(roof, fault, findings.links[fault.link], stations) { chosen.push(at) }
  }

  chosen
}
