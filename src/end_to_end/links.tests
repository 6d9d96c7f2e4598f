// Why a link is broken: its aim, its distance and its signal.
import server/scenarios { CommandResult }
import ../main { run_on }
import ../samples { radio, roof_at }
import ./valleys { dish, example_with }

test "a slip in a position is pointed out before the antennas are blamed" with scenarios {
  stdout = """
    6 roofs, 10 radios, 5 links: 0 good, 4 broken, 1 with interference.
    Cut off from the internet now: 6 homes (Ca l'Andreu, Can Puig, Ermita, La Granja).

    1. Ajuntament/riu <-> El Molí/poble has interference.
       Cut off without it: 7 homes (El Molí, La Granja).
       Ajuntament/riu, on 5180 MHz (20 wide), gets its partner at -56.8 dBm, and also hears:
         La Granja/era at -78.5 dBm, on 5180 MHz (20 wide)

    2. Ajuntament/nord <-> Ermita/poble is broken.
       Cut off without it: 5 homes (Ca l'Andreu, Can Puig, Ermita).
       The roofs are 1999.29 km apart: too far even if aimed right, so check their positions.
       Ajuntament/nord points at 0°, but its partner is at 180°: 180° off the center of its 10° beam.
       Ermita/poble points at 180°, but its partner is at 0°: 180° off the center of its 10° beam.

    3. Can Puig/ermita <-> Ermita/masies is broken.
       Cut off without it: 3 homes (Can Puig).
       The roofs are 2002.07 km apart: too far even if aimed right, so check their positions.
       Can Puig/ermita points at 251°, but its partner is at 180.06°: 70.94° off the center of its 20° beam.
       Ermita/masies points at 90°, but its partner is at 0.05°: 89.95° off the center of its 90° beam.

    4. Ca l'Andreu/ermita <-> Ermita/masies is broken.
       Cut off without it: 2 homes (Ca l'Andreu).
       The roofs are 2000.96 km apart: too far even if aimed right, so check their positions.
       Ca l'Andreu/ermita points at 255°, but its partner is at 180.07°: 74.93° off the center of its 20° beam.
       Ermita/masies points at 90°, but its partner is at 0.06°: 89.94° off the center of its 90° beam.

    5. El Molí/granja <-> La Granja/molí is broken.
       Cut off without it: 1 home (La Granja).
       El Molí/granja is on 5220 MHz (20 wide), but La Granja/molí is on 5240 MHz (20 wide).

    """
  expect run_on(example_with([("latitude: 42.1200", "latitude: 24.1200")]))
    == CommandResult { exit_code: 1, stdout }
}

test "roofs aren't too far apart if good aim would give just the sensitivity" with scenarios {
  files = [
    roof_at("Vila", 42.0, 2.0, homes: 0, gateway: "yes")
      + dish("Vila", "Coll", 40, 5180)
      + dish("Vila", "Puig", 130, 5500).replace("130", "129.96"),
    roof_at("Coll", 42.09, 2.0, homes: 2) + dish("Coll", "Vila", 180, 5180) + "power: 5.1\n",
    roof_at("Puig", 42.0, 2.12) + dish("Puig", "Vila", 270, 5500) + "power: 5.5\n",
  ]
  stdout = """
    3 roofs, 4 radios, 2 links: 0 good, 2 broken, 0 with interference.
    Cut off from the internet now: 3 homes (Coll, Puig).

    1. Coll/vila <-> Vila/coll is broken.
       Cut off without it: 2 homes (Coll).
       Vila/coll points at 40°, but its partner is at 0°: 40° off the center of its 20° beam.

    2. Puig/vila <-> Vila/puig is broken.
       Cut off without it: 1 home (Puig).
       The roofs are 9.92 km apart: too far even if aimed right, so check their positions.
       Vila/puig points at 129.96°, but its partner is at 89.96°: 40° off the center of its 20° beam.

    """
  expect run_on(files) == CommandResult { exit_code: 1, stdout }
}

test "a link needs just the sensitivity, and roofs that aren't at one position" with scenarios {
  files = [
    roof_at("Vila", 42.0, 2.0, homes: 0, gateway: "yes")
      + dish("Vila", "Coll", 0, 5180)
      + dish("Vila", "Puig", 180, 5500)
      + radio("annex", 90, 120, ["Annex/vila"], beam: 360),
    roof_at("Coll", 42.09, 2.0, homes: 2) + dish("Coll", "Vila", 180, 5180) + "power: 5.1\n",
    roof_at("Puig", 41.91, 2.0, homes: 3) + dish("Puig", "Vila", 0, 5500) + "power: 5.6\n",
    roof_at("Annex", 42.0, 2.0) + radio("vila", 270, 120, ["Vila/annex"], beam: 360),
  ]
  stdout = """
    4 roofs, 6 radios, 3 links: 1 good, 2 broken, 0 with interference.
    Cut off from the internet now: 4 homes (Annex, Puig).

    1. Puig/vila <-> Vila/puig is broken.
       Cut off without it: 3 homes (Puig).
       Vila/puig gets its partner at -85.1 dBm, but needs -85.0 dBm.

    2. Annex/vila <-> Vila/annex is broken.
       Cut off without it: 1 home (Annex).
       Both roofs have the same position, so neither can be aimed at.

    Good links:
       Coll/vila <-> Vila/coll: 10.01 km on 5180 MHz (20 wide), received at -70.1 and -85.0 dBm

    """
  expect run_on(files, "--all") == CommandResult { exit_code: 1, stdout }
}
