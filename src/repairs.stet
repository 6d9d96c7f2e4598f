// How many repairs each roof is from the internet.
part of routes

// For each roof, the fewest broken hops on any planned route to it, or none if it has no such
// route.
pub fn Mesh.fewest_repairs(self, works: [Bool]) -> List<Size?> {
  require works.size == @hops.size

  var fewest = List<Size?>(), waiting = Deque<Size>()
  for roof, is_gateway in @is_gateway {
    fewest.push(if is_gateway { 0 } else { none })
    if is_gateway { waiting.push_back(roof) }
  }

  while waiting.pop_front() is some(roof) {
    so_far = fewest[roof] else panic("a roof only waits once it has been reached")
    for at in @hops_at[roof] {
      hop = @hops[at]
      neighbor = if hop.a == roof { hop.b } else { hop.a }
      repairs = if works[at] { so_far } else { so_far + 1 }
      if fewest[neighbor] is some(known) and known <= repairs { continue }
      fewest[neighbor] = repairs

      // The roofs with the fewest repairs go first, so that none has to wait more than twice.
      if works[at] { waiting.push_front(neighbor) } else { waiting.push_back(neighbor) }
    }
  }

  fewest
}
