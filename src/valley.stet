// The whole network: every volunteer's roof, with the names of partners looked up.
import ./earth { Position }
import ./roofs { Partner, Radio, Roof }

pub data File { name: Text, bytes: List<u8> }

// One line for each file that can't be used.
pub data BadFiles { messages: List<Text> }

// What a partner's name led to. A number is a position in the valley's stations or roofs.
pub type Target = station(Size) | no_such_radio(roof: Size, Partner) | no_such_roof(Partner)

// A radio in its place in the network.
pub data Station {
  id: Size,  // Its position in the valley's stations.
  label: Text,
  roof: Size,
  position: Position,
  radio: Radio,
  targets: List<Target>,
}

pub data Valley { roofs: List<Roof>, stations: List<Station> }
  where every at, station in stations { station.id == at }

pub fn Station.names(self, other: Station) -> Bool { @targets.has(:station(other.id)) }

// The keys of the names of a station's roof and its radio.
pub fn Valley.name_keys(self, id: Size) -> (Str, Str) {
  station = @stations[id]
  (@roofs[station.roof].name.key, station.radio.name.key)
}

// Roofs and radios are put in order of their names, so that the order of the files doesn't matter.
fn Valley.of(take all_roofs: List<Roof>) -> Valley {
  all_roofs.sort_by(roof => roof.name.key[..])
  var stations = List<Station>()
  var roof_ids = Map<Text, Size>(), station_ids = Map<(Text, Text), Size>()
  for roof_id, roof in all_roofs {
    roof_ids[roof.name.key] = roof_id
    for radio in roof.radios.sorted_by(radio => radio.name.key[..]) {
      id = stations.size
      station_ids[(roof.name.key, radio.name.key)] = id
      label = "{roof.name.text}/{radio.name.text}"
      stations.push(Station {
        id,
        label,
        roof: roof_id,
        position: roof.position,
        radio,
        targets: [],
      })
    }
  }

  for edit station in stations {
    station.targets = station.radio.partners.map(partner => look_up(partner, roof_ids, station_ids))
  }

  Valley { roofs: all_roofs, stations }
}

fn look_up(
  partner: Partner,
  roof_ids: Map<Text, Size>,
  station_ids: Map<(Text, Text), Size>,
) -> Target {
  roof = roof_ids.get(partner.roof.key) else return :no_such_roof(partner)
  id = station_ids.get((partner.roof.key, partner.radio.key))
    else return :no_such_radio(roof, partner)
  :station(id)
}

// One bad file refuses them all, since its roof could be the route that keeps others online.
pub fn load(files: [File]) -> Valley {
  claim if succeeds { result.roofs.size == files.size }

  var all_roofs = List<Roof>(), messages = List<Text>(), file_of_roof = Map<Text, Text>()
  for file in files {
    roof = roofs.parse(file.bytes) catch mistake {
      messages.push("{file.name}:{mistake.line}: {mistake.message}")
      continue
    }

    if file_of_roof.get(roof.name.key) is some(earlier) {
      messages.push("{file.name}: the roof {roof.name.text} is also described in {earlier}")
      continue
    }

    file_of_roof[roof.name.key] = file.name
    all_roofs.push(roof)
  }

  if not messages.is_empty() { fail BadFiles { messages } }
  Valley.of(all_roofs)
}
