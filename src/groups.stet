// Sorts the radios into groups that have to share a channel, such as a sector and its clients.
import ./valley { Station, Target }

// Radios that `partner:` lines join, either way and through any number of others, are one group.
// A group is known by its position in `members`, where some positions are left empty.
pub type Groups {
  pub readonly group_of: List<Size>,       // For each station.
  pub readonly members: List<List<Size>>,  // The stations of each group, in no special order.
}
  claim @members.size == @group_of.size
  claim every id, group in @group_of { group < @members.size and @members[group].has(id) }
  claim every group, ids in @members {
    every id in ids { id < @group_of.size and @group_of[id] == group }
  }

// No `partner:` line leads out of its group.
pub spec fn Groups.fit(self, stations: [Station]) -> Bool {
  @group_of.size == stations.size and every id, station in stations {
    station.id == id and every target in station.targets { @holds(id, target) }
  }
}

spec fn Groups.holds(self, id: Int, target: Target) -> Bool {
  if target is :station(partner) { @are_joined(id, partner) } else { true }
}

spec fn Groups.are_joined(self, one: Int, other: Int) -> Bool {
  0 <= one < @group_of.size and 0 <= other < @group_of.size and @group_of[one] == @group_of[other]
}

pub fn Groups.new(stations: [Station]) -> Groups {
  proved require every id, station in stations { station.id == id }
  claim result.fit(stations)

  var groups = Groups {
    group_of: List.filled_by(stations.size, id => id),
    members: List.filled_by(stations.size, id => [id]),
  }

  for id, station in stations {
    for done, target in station.targets {
      invariant every i in 0..id {
        every named in stations[i].targets { groups.holds(i, named) }
      }

      invariant every named in station.targets[..done] { groups.holds(id, named) }

      if target is :station(partner) { groups.join(id, partner) }
    }
  }

  groups
}

// The smaller group goes into the larger, so that no radio is relabeled many times.
fn Groups.join(edit self, one: Size, other: Size) {
  claim @group_of.size == old @group_of.size and @are_joined(one, other)
  claim every a in 0..@group_of.size {
    every b in 0..@group_of.size {
      if (old self).are_joined(a, b) { @are_joined(a, b) }
    }
  }

  (a, b) = (@group_of[one], @group_of[other])
  if a == b { return }

  (smaller, larger) = if @members[a].size < @members[b].size { (a, b) } else { (b, a) }
  joining = replace(edit @members[smaller], [])
  for done, id in joining {
    invariant every i in 0..@group_of.size {
      @group_of[i] == if joining[..done].has(i) { larger } else { (old @group_of)[i] }
    }

    @group_of[id] = larger
  }

  @members[larger].append(joining)
}
