// The whole network: every volunteer's roof, with the names of partners looked up.
import ./channels { Channel }
import ./earth { Position }
import ./names { SortKey }
import ./roofs { Partner, Radio, Roof }

pub type Contents = bytes(List<u8>) | unreadable(reason: Text)
pub data File { name: Text, contents: Contents }

// One line for each file that can't be used.
pub data BadFiles { messages: List<Text> }

// What a partner's name led to. A number is a position in the valley's stations or roofs.
pub type Target = station(Size) | no_such_radio(roof: Size, Partner) | no_such_roof(Partner)

// A radio in its place in the network.
pub data Station {
  id: Size,  // Its position in the valley's stations.
  label: Text,
  roof: Size,
  position: Position,
  radio: Radio,
  targets: List<Target>,
}

pub type Valley { pub readonly roofs: List<Roof>, pub readonly stations: List<Station> }
  claim @roofs.all_distinct(roof => roof.name.key)
  claim are_radios_of(@stations, @roofs)
  claim every station in @stations { station.has_right_targets(@stations, @roofs) }

// Each radio is one station, which stands on that radio's roof, and there are no other stations.
pub spec fn are_radios_of(stations: [Station], all_roofs: [Roof]) -> Bool {
  (every at, station in stations {
    station.id == at
      and all_roofs.get(station.roof) is some(roof)
      and identical(station.position, roof.position)
      and roof.radios.has(station.radio)
  })
    and stations.all_distinct(station => (station.roof, station.radio.name.key))
    and every at, roof in all_roofs {
      every radio in roof.radios {
        any station in stations { station.roof == at and station.radio == radio }
      }
    }
}

// The target is the radio that the partner names. It's only called missing if there's none.
pub spec fn leads_to(
  partner: Partner,
  target: Target,
  stations: [Station],
  all_roofs: [Roof],
) -> Bool {
  match target {
    :station(id) => stations.get(id) is some(station)
      and all_roofs.get(station.roof) is some(roof)
      and roof.name.key == partner.roof.key
      and station.radio.name.key == partner.radio.key
    :no_such_radio(at, typed) => typed == partner
      and all_roofs.get(at) is some(roof)
      and roof.name.key == partner.roof.key
      and every radio in roof.radios { radio.name.key != partner.radio.key }
    :no_such_roof(typed) => typed == partner
      and every roof in all_roofs { roof.name.key != partner.roof.key }
  }
}

// Each of the radio's partners has one target.
pub spec fn Station.has_right_targets(self, stations: [Station], all_roofs: [Roof]) -> Bool {
  @targets.size == @radio.partners.size
    and every at, target in @targets { leads_to(@radio.partners[at], target, stations, all_roofs) }
}

pub fn Station.names(self, other: Station) -> Bool { @targets.has(:station(other.id)) }

pub fn Station.tuned_to(self, channel: Channel) -> Station {
  Station { ..self, radio: @radio.tuned_to(channel) }
}

// The stations at these positions are put on the channel, and nothing else changes.
pub spec fn is_retuned(
  after: [Station],
  before: [Station],
  chosen: [Size],
  channel: Channel,
) -> Bool {
  after.size == before.size and every id, station in before {
    identical(
      after[id],
      if chosen.any(one => one == id) { station.tuned_to(channel) } else { station },
    )
  }
}

// The sort keys of the names of a station's roof and its radio.
pub fn Valley.name_keys(self, id: Size) -> (SortKey, SortKey) {
  station = @stations[id]
  (@roofs[station.roof].name.sort_key(), station.radio.name.sort_key())
}

// The position of the roof that a `partner:` line would mean by this name.
pub fn Valley.find_roof(self, typed: Str) -> Size? {
  claim if result is some(at) {
    at < @roofs.size and names.parse_name(typed)?.key == @roofs[at].name.key
  }

  claim if result is none {
    every roof in @roofs { names.parse_name(typed)?.key != roof.name.key }
  }

  name = try names.parse_name(typed)
  @roofs.find_where(roof => roof.name.key == name.key)
}

// Changes a radio's channel, as its volunteer would in their file.
pub fn Valley.retune(edit self, id: Size, channel: Channel) {
  claim is_retuned(@stations, old @stations, [id], channel)

  @roofs[@stations[id].roof].retune(@stations[id].radio.name, channel)
  @stations[id] = @stations[id].tuned_to(channel)
}

// Roofs and radios are put in order of their names, so that the order of the files doesn't matter.
fn Valley.of(take all_roofs: List<Roof>) -> Valley {
  proved require all_roofs.all_distinct(roof => roof.name.key)
  claim is_permutation(result.roofs, old all_roofs)

  all_roofs.sort_by(roof => roof.name.sort_key())
  var stations = place_radios(all_roofs)
  all_targets = look_up_all(stations, all_roofs)
  for at, targets in take all_targets { stations[at].targets = targets }

  Valley { roofs: all_roofs, stations }
}

// The stations have no targets yet.
fn place_radios(all_roofs: [Roof]) -> List<Station> {
  claim are_radios_of(result, all_roofs)

  var stations = List<Station>()
  for roof_id, roof in all_roofs {
    invariant are_radios_of(stations, all_roofs[..roof_id])

    radios = roof.radios.sorted_by(radio => radio.name.sort_key())
    spec earlier = stations
    for done, radio in radios {
      invariant stations.size == earlier.size + done
      invariant every at in 0..earlier.size { identical(stations[at], earlier[at]) }
      invariant every at in earlier.size..stations.size {
        stations[at].id == at
          and stations[at].roof == roof_id
          and identical(stations[at].position, roof.position)
          and stations[at].radio == radios[at - earlier.size]
      }

      stations.push(Station {
        id: stations.size,
        label: "{roof.name.text}/{radio.name.text}",
        roof: roof_id,
        position: roof.position,
        radio,
        targets: [],
      })
    }
  }

  stations
}

// For each station, where each of its partners leads.
fn look_up_all(stations: [Station], all_roofs: [Roof]) -> List<List<Target>> {
  proved require are_radios_of(stations, all_roofs)
  claim result.size == stations.size
  claim every at, station in stations {
    result[at].size == station.radio.partners.size and every i, target in result[at] {
      leads_to(station.radio.partners[i], target, stations, all_roofs)
    }
  }

  var roof_ids = Map<Text, Size>(), station_ids = Map<(Text, Text), Size>()
  for at, roof in all_roofs {
    invariant every key, id in roof_ids { id < at and all_roofs[id].name.key == key }
    invariant every i in 0..at { roof_ids.has(all_roofs[i].name.key) }

    roof_ids[roof.name.key] = at
  }

  for at, station in stations {
    invariant every key, id in station_ids {
      id < at and key == (all_roofs[stations[id].roof].name.key, stations[id].radio.name.key)
    }

    invariant every i in 0..at {
      station_ids.has((all_roofs[stations[i].roof].name.key, stations[i].radio.name.key))
    }

    station_ids[(all_roofs[station.roof].name.key, station.radio.name.key)] = at
  }

  prove every partner: Partner {
    leads_to(partner, look_up(partner, roof_ids, station_ids), stations, all_roofs)
  }

  stations.map(
    station => station.radio.partners.map(partner => look_up(partner, roof_ids, station_ids))
  )
}

fn look_up(
  partner: Partner,
  roof_ids: Map<Text, Size>,
  station_ids: Map<(Text, Text), Size>,
) -> Target {
  roof = roof_ids.get(partner.roof.key) else return :no_such_roof(partner)
  id = station_ids.get((partner.roof.key, partner.radio.key))
    else return :no_such_radio(roof, partner)
  :station(id)
}

// For the claims: the roof that a file describes, or none if it's unreadable or has a mistake.
fn roof_in(file: File) -> Roof? {
  :bytes(bytes) = file.contents else return none
  roofs.parse(bytes) catch _ { return none }
}

// The file has no mistake, and no earlier file describes the same roof.
spec fn describes_a_new_roof(files: [File], at: Int) -> Bool {
  files.get(at) is some(file)
    and roof_in(file) is some(roof)
    and every i in 0..at { roof_in(files[i])?.name.key != roof.name.key }
}

spec fn is_named_in(messages: [Text], file: File) -> Bool {
  any message in messages { message.starts_with(file.name) }
}

// One bad file refuses them all, since its roof could be the route that keeps others online.
pub fn load(files: [File]) -> Valley {
  claim succeeds == every at in 0..files.size { describes_a_new_roof(files, at) }
  claim if fails BadFiles(bad) {
    every at, file in files {
      describes_a_new_roof(files, at) or is_named_in(bad.messages, file)
    }
  }

  // The valley has each file's roof, and no others.
  claim if succeeds { result.roofs.size == files.size }
  claim if succeeds {
    every file in files {
      any roof in result.roofs { identical(roof_in(file), some(roof)) }
    }
  }

  var all_roofs = List<Roof>(), messages = List<Text>(), file_of_roof = Map<Text, Text>()
  for at, file in files {
    invariant all_roofs.size + messages.size == at
    invariant every roof in all_roofs { file_of_roof.has(roof.name.key) }
    invariant all_roofs.all_distinct(roof => roof.name.key)
    invariant messages.is_empty() == every i in 0..at { describes_a_new_roof(files, i) }
    invariant every i in 0..at {
      describes_a_new_roof(files, i) or is_named_in(messages, files[i])
    }

    invariant every key, _ in file_of_roof {
      any i in 0..at { roof_in(files[i])?.name.key == key }
    }

    invariant every i in 0..at {
      if roof_in(files[i]) is some(roof) { file_of_roof.has(roof.name.key) }
    }

    invariant if messages.is_empty() {
      every i in 0..at { identical(roof_in(files[i]), some(all_roofs[i])) }
    }

    bytes = match file.contents {
      :bytes(given) => given
      :unreadable(reason) => {
        messages.push("{file.name}: {reason}")
        continue
      }
    }

    roof = roofs.parse(bytes) catch mistake {
      messages.push("{file.name}:{mistake.line}: {mistake.message}")
      continue
    }

    if file_of_roof.get(roof.name.key) is some(earlier) {
      messages.push("{file.name}: the roof {roof.name.text} is also described in {earlier}")
      continue
    }

    file_of_roof[roof.name.key] = file.name
    all_roofs.push(roof)
  }

  if not messages.is_empty() { fail BadFiles { messages } }
  Valley.of(all_roofs)
}
