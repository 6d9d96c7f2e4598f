// Sorts the radios into groups that have to share a channel, such as a sector and its clients.
import ./valley { Station }

// Radios that `partner:` lines join, either way and through any number of others, are one group.
// A group is known by its position in `members`, where some positions are left empty.
pub type Groups {
  pub readonly group_of: List<Size>,       // For each station.
  pub readonly members: List<List<Size>>,  // The stations of each group, in no special order.
}

pub fn Groups.new(stations: [Station]) -> Groups {
  var groups = Groups {
    group_of: List.filled_by(stations.size, id => id),
    members: List.filled_by(stations.size, id => [id]),
  }

  for id, station in stations {
    for target in station.targets {
      if target is :station(partner) { groups.join(id, partner) }
    }
  }

  groups
}

// The smaller group goes into the larger, so that no radio is relabeled many times.
fn Groups.join(edit self, one: Size, other: Size) {
  (a, b) = (@group_of[one], @group_of[other])
  if a == b { return }

  (smaller, larger) = if @members[a].size < @members[b].size { (a, b) } else { (b, a) }
  joining = replace(edit @members[smaller], [])
  for id in joining { @group_of[id] = larger }
  @members[larger].append(joining)
}
