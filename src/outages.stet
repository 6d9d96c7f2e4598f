// Which roofs a link's failure would cut off. `works` says which of a mesh's hops work today.
import ./routes { Mesh }

pub fn with_hop(is_up: [Bool], hop: Size, is_hop_up: Bool) -> List<Bool> {
  claim result.size == is_up.size
  claim every at in 0..is_up.size {
    result[at] == if at == hop { is_hop_up } else { is_up[at] }
  }

  List.filled_by(is_up.size, at => if at == hop { is_hop_up } else { is_up[at] })
}

// The roof has a route while the hop is up, and none while it's down.
pub spec fn needs(mesh: Mesh, is_up: [Bool], hop: Size, roof: Int) -> Bool {
  mesh.has_route(with_hop(is_up, hop, true), roof)
    and not mesh.has_route(with_hop(is_up, hop, false), roof)
}

// `repairs` has each roof's fewest repairs today, which are the same for every hop.
pub fn cut_off_by(mesh: Mesh, works: [Bool], repairs: [Size?], hop: Size) -> List<Size> {
  claim every roof in result { not mesh.has_route(with_hop(works, hop, false), roof) }
  claim every roof in 0..mesh.is_gateway.size {
    result.has(roof)
      == (needs(mesh, works, hop, roof) or needs(mesh, List.filled(works.size, true), hop, roof))
  }

  claim every roof in result { roof < mesh.is_gateway.size }
  claim every at in 1..result.size { result[at - 1] < result[at] }

  if works[hop] { relying_on(mesh, works, hop) } else { waiting_for(mesh, works, repairs, hop) }
}

// A roof counts against a working hop if it needs it as things are, or would need it with every
// link mended.
fn relying_on(mesh: Mesh, works: [Bool], hop: Size) -> List<Size> {
  mended = List.filled(works.size, true)
  now_up = mesh.online(with_hop(works, hop, true))
  now_down = mesh.online(with_hop(works, hop, false))
  mended_up = mesh.online(with_hop(mended, hop, true))
  mended_down = mesh.online(with_hop(mended, hop, false))
  proof routes.more_hops_lose_no_route(
    mesh,
    with_hop(works, hop, false),
    with_hop(mended, hop, false),
  )

  roofs_where(
    mesh,
    roof => (now_up[roof] and not now_down[roof]) or (mended_up[roof] and not mended_down[roof]),
  )
}

// A broken hop is on one of a roof's routes with the fewest repairs just if mending it saves one.
fn waiting_for(mesh: Mesh, works: [Bool], repairs: [Size?], hop: Size) -> List<Size> {
  once_mended = mesh.fewest_repairs(with_hop(works, hop, true))
  roofs_where(mesh, roof => once_mended[roof] != repairs[roof])
}

// The roofs that have no working route today.
pub fn offline(mesh: Mesh, works: [Bool]) -> List<Size> {
  claim every roof in 0..mesh.is_gateway.size {
    result.has(roof) == not mesh.has_route(works, roof)
  }

  claim every roof in result { roof < mesh.is_gateway.size }
  claim every at in 1..result.size { result[at - 1] < result[at] }

  is_online = mesh.online(works)
  roofs_where(mesh, roof => not is_online[roof])
}

inline fn roofs_where(mesh: Mesh, is_chosen: fn(Size) -> Bool) -> List<Size> {
  var chosen = List<Size>()
  for roof in 0..mesh.is_gateway.size {
    if is_chosen(roof) { chosen.push(roof) }
  }

  chosen
}
