// Turns the valley's roofs and links into a mesh, on which routes can be found.
import ./links { Link }
import ./reach { is_mesh_of }
import ./routes { Hop, Mesh }
import ./valley { Station, Valley }

// A link to an unknown roof leads nowhere, so its hop comes back to where it began.
fn hop_of(link: Link, stations: [Station]) -> Hop {
  a = stations[link.near].roof
  match link.far {
    :station(far) => Hop { a, b: stations[far].roof }
    :no_such_radio(roof, _) => Hop { a, b: roof }
    :no_such_roof(_) => Hop { a, b: a }
  }
}

pub fn mesh_of(network: Valley, all_links: [Link]) -> Mesh {
  claim is_mesh_of(result, network, all_links)

  Mesh(
    network.roofs.map(roof => roof.is_gateway),
    all_links.map(link => hop_of(link, network.stations)),
  )
}
