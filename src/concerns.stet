// Picks what concerns one roof, which is known by its position in the valley's roofs.
import ./audit { Audit, Fault }
import ./links { Link }
import ./meshes
import ./planner { Step }
import ./reach { are_joined, has_route }
import ./routes { Mesh }
import ./valley { Station, Valley }

// A partner's roof is named even if it has no such radio.
pub fn is_named_by(roof: Size, link: Link, stations: [Station]) -> Bool {
  stations[link.near].roof == roof or match link.far {
    :station(id) => stations[id].roof == roof
    :no_such_radio(named, _) => named == roof
    :no_such_roof(_) => false
  }
}

// For each roof, whether a chain of links joins it to this one, and leads to no gateway.
fn stranded_with(roof: Size, network: Valley, all_links: [Link]) -> List<Bool> {
  claim result.size == network.roofs.size
  claim every other in 0..result.size {
    result[other]
      == (not has_route(network, all_links, :all_mended, roof)
        and are_joined(network, all_links, other, roof))
  }

  mesh = meshes.mesh_of(network, all_links)
  mended = List.filled(all_links.size, true)
  proof reach.mesh_has_same_routes(mesh, mended, network, all_links, :all_mended)
  if mesh.online(mended)[roof] { return List.filled(network.roofs.size, false) }

  // The roofs that are joined to it are those that would have a route if it were the gateway.
  around = Mesh(List.filled_by(network.roofs.size, at => at == roof), mesh.hops)
  proof reach.mesh_has_same_joins(around, mended, network, all_links, roof)
  around.online(mended)
}

fn is_concerned(
  roof: Size,
  fault: Fault,
  link: Link,
  stations: [Station],
  is_stranded: [Bool],
) -> Bool {
  is_named_by(roof, link, stations)
    or fault.heard_at_near.any(one => stations[one.transmitter].roof == roof)
    or fault.heard_at_far.any(one => stations[one.transmitter].roof == roof)
    or fault.cut_off.has(roof)
    or (link.far is :no_such_roof(_) and is_stranded[stations[link.near].roof])
}

spec fn stands_on(id: Int, roof: Size, stations: [Station]) -> Bool {
  stations.get(id)?.roof == roof
}

// The radio is an end of the fault's link, or either end hears it.
spec fn is_in_fault(id: Size, fault: Fault, findings: Audit) -> Bool {
  findings.links.get(fault.link) is some(link)
    and (link.near == id
      or link.far == :station(id)
      or (any one in fault.heard_at_near { one.transmitter == id })
      or any one in fault.heard_at_far { one.transmitter == id })
}

// The roof has no planned route, and this link to an unknown roof may have been meant as one.
spec fn may_be_way_out(link: Link, roof: Size, all_links: [Link], network: Valley) -> Bool {
  link.far is :no_such_roof(_)
    and not has_route(network, all_links, :all_mended, roof)
    and network.stations.get(link.near) is some(near)
    and are_joined(network, all_links, near.roof, roof)
}

// The claims' own word on what concerns a roof. It goes by the fault's whole lists.
spec fn concerns(fault: Fault, roof: Size, findings: Audit, network: Valley) -> Bool {
  (any id: Size {
    stands_on(id, roof, network.stations) and is_in_fault(id, fault, findings)
  })
    or (findings.links.get(fault.link)?.far is some(:no_such_radio(named, _)) and named == roof)
    or fault.cut_off.has(roof)
    or (findings.links.get(fault.link) is some(link)
      and may_be_way_out(link, roof, findings.links, network))
}

// These are the positions, in the audit's faults, of those that concern the roof. None is left out,
// no other is added, and they keep their order.
pub spec fn are_faults_for(chosen: [Size], roof: Size, findings: Audit, network: Valley) -> Bool {
  (every at, fault in findings.faults {
    chosen.has(at) == concerns(fault, roof, findings, network)
  })
    and (every at in chosen { at < findings.faults.size })
    and every i in 1..chosen.size { chosen[i - 1] < chosen[i] }
}

pub fn faults_for(roof: Size, findings: Audit, network: Valley) -> List<Size> {
  claim are_faults_for(result, roof, findings, network)

  is_stranded = stranded_with(roof, network, findings.links)
  var chosen = List<Size>()
  for at, fault in findings.faults {
    link = findings.links[fault.link]
    if is_concerned(roof, fault, link, network.stations, is_stranded) { chosen.push(at) }
  }

  chosen
}

// The radios that are an end of one of these faults, or are heard in one.
fn radios_in(chosen: [Size], findings: Audit) -> Set<Size> {
  claim every id: Size {
    result.has(id) == any at in chosen {
      findings.faults.get(at) is some(fault) and is_in_fault(id, fault, findings)
    }
  }

  var radios = Set<Size>()
  for done, at in chosen {
    invariant every id: Size {
      radios.has(id) == any i in chosen[..done] {
        findings.faults.get(i) is some(fault) and is_in_fault(id, fault, findings)
      }
    }

    fault = findings.faults[at]
    link = findings.links[fault.link]
    radios.add(link.near)
    if link.far is :station(id) { radios.add(id) }
    radios.extend(fault.heard_at_near.map(one => one.transmitter))
    radios.extend(fault.heard_at_far.map(one => one.transmitter))
  }

  radios
}

// For each step, whether it retunes a radio of the roof, or one that's in a fault of the roof's.
pub fn steps_for(
  roof: Size,
  own_faults: [Size],
  steps: [Step],
  findings: Audit,
  network: Valley,
) -> List<Bool> {
  proved require are_faults_for(own_faults, roof, findings, network)
  claim result.size == steps.size
  claim every at, step in steps {
    result[at] == any id in step.radios {
      stands_on(id, roof, network.stations) or any fault in findings.faults {
        concerns(fault, roof, findings, network) and is_in_fault(id, fault, findings)
      }
    }
  }

  in_faults = radios_in(own_faults, findings)
  steps.map(step => step.radios.any(id => network.stations[id].roof == roof or in_faults.has(id)))
}
