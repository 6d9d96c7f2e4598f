// Which roofs a link's failure would cut off.
import ./routes { Mesh }

// A mesh as it is today.
pub type Routing {
  pub readonly mesh: Mesh,
  pub readonly works: List<Bool>,     // For each hop.
  pub readonly repairs: List<Size?>,  // The fewest that each roof needs.
}
  claim @mesh.are_fewest_repairs(@works, @repairs)

pub fn Routing.new(take mesh: Mesh, take works: List<Bool>) -> Routing {
  claim identical(result.mesh, old mesh) and result.works == old works

  repairs = mesh.fewest_repairs(works)
  Routing { mesh, works, repairs }
}

pub fn with_hop(is_up: [Bool], hop: Size, is_hop_up: Bool) -> List<Bool> {
  claim result.size == is_up.size
  claim every at in 0..is_up.size {
    result[at] == if at == hop { is_hop_up } else { is_up[at] }
  }

  List.filled_by(is_up.size, at => if at == hop { is_hop_up } else { is_up[at] })
}

// The roof has a route while the hop is up, and none while it's down.
pub spec fn relies_on(mesh: Mesh, is_up: [Bool], hop: Size, roof: Int) -> Bool {
  mesh.has_route(with_hop(is_up, hop, true), roof)
    and not mesh.has_route(with_hop(is_up, hop, false), roof)
}

// Each is one of so many roofs. They're in order, and none is there twice.
pub spec fn are_roofs_in_order(chosen: [Size], roof_count: Int) -> Bool {
  (every roof in chosen { roof < roof_count })
    and every at in 1..chosen.size { chosen[at - 1] < chosen[at] }
}

// A roof counts if it needs the hop as things are, or would need it with every link mended, or the
// hop is among its fewest repairs.
pub fn Routing.cut_off_by(self, hop: Size) -> List<Size> {
  claim every roof in result { not @mesh.has_route(with_hop(@works, hop, false), roof) }
  claim every roof in 0..@mesh.is_gateway.size {
    result.has(roof)
      == (relies_on(@mesh, @works, hop, roof)
        or relies_on(@mesh, List.filled(@works.size, true), hop, roof)
        or @mesh.is_among_fewest_repairs(@works, hop, roof))
  }

  claim are_roofs_in_order(result, @mesh.is_gateway.size)

  // For a broken hop, the last case takes in the other two, and holds if mending it saves a repair.
  if not @works[hop] {
    repairs_left = @mesh.fewest_repairs(with_hop(@works, hop, true))
    proof saved_repairs_tell_all(@mesh, @works, @repairs, hop, repairs_left)
    return roofs_where(@mesh.is_gateway.size, roof => repairs_left[roof] != @repairs[roof])
  }

  mended = List.filled(@works.size, true)
  now_up = @mesh.online(with_hop(@works, hop, true))
  now_down = @mesh.online(with_hop(@works, hop, false))
  mended_up = @mesh.online(with_hop(mended, hop, true))
  mended_down = @mesh.online(with_hop(mended, hop, false))
  proof routes.more_hops_lose_no_route(
    @mesh,
    with_hop(@works, hop, false),
    with_hop(mended, hop, false),
  )

  roofs_where(
    @mesh.is_gateway.size,
    roof => (now_up[roof] and not now_down[roof]) or (mended_up[roof] and not mended_down[roof]),
  )
}

// The roofs that have no working route today.
pub fn Routing.offline(self) -> List<Size> {
  claim every roof in 0..@mesh.is_gateway.size {
    result.has(roof) == not @mesh.has_route(@works, roof)
  }

  claim are_roofs_in_order(result, @mesh.is_gateway.size)

  is_online = @mesh.online(@works)
  roofs_where(@mesh.is_gateway.size, roof => not is_online[roof])
}

// The roofs that are in one list or both, once each and in order.
pub fn in_either(roof_count: Size, first: [Size], second: [Size]) -> List<Size> {
  claim every roof in 0..roof_count { result.has(roof) == (first.has(roof) or second.has(roof)) }

  claim are_roofs_in_order(result, roof_count)

  var is_listed = List.filled(roof_count, false)
  listed = first + second
  for done, roof in listed {
    invariant every r in 0..is_listed.size { is_listed[r] == listed[..done].has(r) }

    is_listed[roof] = true
  }

  roofs_where(roof_count, roof => is_listed[roof])
}

inline fn roofs_where(roof_count: Size, is_chosen: fn(Size) -> Bool) -> List<Size> {
  var chosen = List<Size>()
  for roof in 0..roof_count {
    if is_chosen(roof) { chosen.push(roof) }
  }

  chosen
}

// Mending a broken hop saves a roof a repair just if it's among the roof's fewest. Such a roof is
// offline, and no other roof needs the hop.
proof fn saved_repairs_tell_all(
  mesh: Mesh,
  works: [Bool],
  repairs: [Size?],
  hop: Size,
  repairs_left: [Size?],
) {
  require hop < works.size, not works[hop], works.size == mesh.hops.size
  require repairs.size == mesh.is_gateway.size, repairs_left.size == repairs.size
  require mesh.are_fewest_repairs(works, repairs)
  require mesh.are_fewest_repairs(with_hop(works, hop, true), repairs_left)
  claim every roof in 0..repairs.size {
    is_saved = repairs_left[roof] != repairs[roof]
    is_saved == mesh.is_among_fewest_repairs(works, hop, roof)
      and if is_saved {
        not mesh.has_route(with_hop(works, hop, false), roof)
      } else {
        not relies_on(mesh, works, hop, roof)
          and not relies_on(mesh, List.filled(works.size, true), hop, roof)
      }
  } by {
    up = with_hop(works, hop, true)
    down = with_hop(works, hop, false)
    mended = List.filled(works.size, true)
    routes.mending_saves_a_repair(mesh, works, repairs, hop, up, repairs_left, roof)
    routes.roof_with_repairs_is_offline(mesh, works, repairs, down, hop, roof)
    routes.online_roof_needs_no_repairs(mesh, up, repairs_left, up, roof)
    if relies_on(mesh, mended, hop, roof) {
      routes.best_route_has_a_lost_hop(
        mesh,
        works,
        repairs,
        with_hop(mended, hop, true),
        with_hop(mended, hop, false),
        roof,
      )
    }
  }
}
