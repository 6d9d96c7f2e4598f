// Which homes count against a link.
import server/scenarios { CommandResult }
import ../main { run_on }
import ../samples { radio, roof_at }
import ./valleys { ajuntament, dish, example_with }

test "homes with two routes, each broken twice, count against all four links" with scenarios {
  files = [
    ajuntament
      + dish("Ajuntament", "Bosc", 323, 5180)
      + dish("Ajuntament", "Coll", 37, 5220)
      + dish("Ajuntament", "Mas", 180, 5500),
    roof_at("Bosc", 42.11, 2.29)
      + dish("Bosc", "Ajuntament", 143, 5200)
      + dish("Bosc", "Vila", 37, 5260),
    roof_at("Coll", 42.11, 2.31, homes: 2)
      + dish("Coll", "Ajuntament", 217, 5240)
      + dish("Coll", "Vila", 323, 5300),
    roof_at("Vila", 42.12, 2.3, homes: 50)
      + dish("Vila", "Bosc", 217, 5280)
      + dish("Vila", "Coll", 143, 5320),
    roof_at("Mas", 42.09, 2.3, homes: 3) + dish("Mas", "Ajuntament", 0, 5520),
  ]
  stdout = """
    5 roofs, 10 radios, 5 links: 0 good, 5 broken, 0 with interference.
    Cut off from the internet now: 56 homes (Bosc, Coll, Mas, Vila).

    1. Ajuntament/coll <-> Coll/ajuntament is broken.
       Cut off without it: 52 homes (Coll, Vila).
       Ajuntament/coll is on 5220 MHz (20 wide), but Coll/ajuntament is on 5240 MHz (20 wide).

    2. Ajuntament/bosc <-> Bosc/ajuntament is broken.
       Cut off without it: 51 homes (Bosc, Vila).
       Ajuntament/bosc is on 5180 MHz (20 wide), but Bosc/ajuntament is on 5200 MHz (20 wide).

    3. Bosc/vila <-> Vila/bosc is broken.
       Cut off without it: 50 homes (Vila).
       Bosc/vila is on 5260 MHz (20 wide), but Vila/bosc is on 5280 MHz (20 wide).

    4. Coll/vila <-> Vila/coll is broken.
       Cut off without it: 50 homes (Vila).
       Coll/vila is on 5300 MHz (20 wide), but Vila/coll is on 5320 MHz (20 wide).

    5. Ajuntament/mas <-> Mas/ajuntament is broken.
       Cut off without it: 3 homes (Mas).
       Ajuntament/mas is on 5500 MHz (20 wide), but Mas/ajuntament is on 5520 MHz (20 wide).

    """
  expect run_on(files) == CommandResult { exit_code: 1, stdout }
}

test "a misspelled radio behind a broken link doesn't hide its homes" with scenarios {
  files = [
    ajuntament + dish("Ajuntament", "Coll", 0, 5180),
    roof_at("Coll", 42.11, 2.3, homes: 0)
      + dish("Coll", "Ajuntament", 180, 5200)
      + dish("Coll", "Vila", 0, 5500),
    roof_at("Vila", 42.12, 2.3, homes: 40)
      + radio("coll", 180, "5500 MHz", ["Coll/vial"], beam: 20),
  ]
  stdout = """
    3 roofs, 4 radios, 3 links: 0 good, 3 broken, 0 with interference.
    Cut off from the internet now: 40 homes (Coll, Vila).

    1. Ajuntament/coll <-> Coll/ajuntament is broken.
       Cut off without it: 40 homes (Coll, Vila).
       Ajuntament/coll is on 5180 MHz (20 wide), but Coll/ajuntament is on 5200 MHz (20 wide).

    2. Coll/vila <-> Vila/coll is broken.
       Cut off without it: 40 homes (Vila).
       Vila/coll doesn't name Coll/vila as a partner.

    3. Vila/coll <-> Coll/vial is broken.
       Cut off without it: 40 homes (Vila).
       Coll has no radio named vial.

    """
  expect run_on(files) == CommandResult { exit_code: 1, stdout }
}

test "homes aren't added to a route with more repairs, or to a link that works" with scenarios {
  files = [
    ajuntament + dish("Ajuntament", "Bosc", 323, 5180) + dish("Ajuntament", "Coll", 37, 5300),
    roof_at("Bosc", 42.11, 2.29, homes: 0)
      + dish("Bosc", "Ajuntament", 143, 5180)
      + dish("Bosc", "Pont", 0, 5220)
      + radio("wifi", 0, "5180 MHz", beam: 360),
    roof_at("Coll", 42.11, 2.31, homes: 0)
      + dish("Coll", "Ajuntament", 217, 5320)
      + dish("Coll", "Torre", 0, 5500),
    roof_at("Pont", 42.12, 2.29, homes: 0)
      + dish("Pont", "Bosc", 180, 5240)
      + dish("Pont", "Vila", 37, 5260),
    roof_at("Torre", 42.12, 2.31, homes: 0)
      + dish("Torre", "Coll", 180, 5520)
      + dish("Torre", "Vila", 323, 5540),
    roof_at("Vila", 42.13, 2.3, homes: 50)
      + dish("Vila", "Pont", 217, 5280)
      + dish("Vila", "Torre", 143, 5560),
  ]
  stdout = """
    6 roofs, 13 radios, 6 links: 0 good, 5 broken, 1 with interference.
    Cut off from the internet now: 50 homes (Coll, Pont, Torre, Vila).

    1. Bosc/pont <-> Pont/bosc is broken.
       Cut off without it: 50 homes (Pont, Vila).
       Bosc/pont is on 5220 MHz (20 wide), but Pont/bosc is on 5240 MHz (20 wide).

    2. Pont/vila <-> Vila/pont is broken.
       Cut off without it: 50 homes (Vila).
       Pont/vila is on 5260 MHz (20 wide), but Vila/pont is on 5280 MHz (20 wide).

    3. Ajuntament/coll <-> Coll/ajuntament is broken.
       Cut off without it: 0 homes (Coll, Torre).
       Ajuntament/coll is on 5300 MHz (20 wide), but Coll/ajuntament is on 5320 MHz (20 wide).

    4. Coll/torre <-> Torre/coll is broken.
       Cut off without it: 0 homes (Torre).
       Coll/torre is on 5500 MHz (20 wide), but Torre/coll is on 5520 MHz (20 wide).

    5. Torre/vila <-> Vila/torre is broken.
       No home is known to depend on it.
       Torre/vila is on 5540 MHz (20 wide), but Vila/torre is on 5560 MHz (20 wide).

    6. Ajuntament/bosc <-> Bosc/ajuntament has interference.
       Cut off without it: 0 homes (Bosc).
       Ajuntament/bosc, on 5180 MHz (20 wide), gets its partner at -53.0 dBm, and also hears:
         Bosc/wifi at -67.3 dBm, on 5180 MHz (20 wide)
       Bosc/ajuntament, on 5180 MHz (20 wide), gets its partner at -53.0 dBm, and also hears:
         Bosc/wifi at -39.0 dBm, on 5180 MHz (20 wide)

    """
  expect run_on(files) == CommandResult { exit_code: 1, stdout }
}

test "a leftover line to a radio that's gone doesn't hide the real repairs" with scenarios {
  files = example_with([
    ("direction: 90\n  beam: 40", "direction: 150\n  beam: 40"),
    ("partner: El Molí/granja", "partner: El Molí/granja\npartner: Ajuntament/vell"),
  ])
  stdout = """
    6 roofs, 10 radios, 6 links: 2 good, 4 broken, 0 with interference.
    Cut off from the internet now: 9 homes (Ca l'Andreu, El Molí, La Granja).
    Faults that concern La Granja: 3 of 4.
    La Granja is cut off from the internet now.

    1. Ajuntament/riu <-> El Molí/poble is broken.
       Cut off without it: 7 homes (El Molí, La Granja).
       Ajuntament/riu points at 150°, but its partner is at 89.99°: 60.01° off the center of its 40° beam.

    3. El Molí/granja <-> La Granja/molí is broken.
       Cut off without it: 1 home (La Granja).
       El Molí/granja is on 5220 MHz (20 wide), but La Granja/molí is on 5240 MHz (20 wide).

    4. La Granja/molí <-> Ajuntament/vell is broken.
       Cut off without it: 1 home (La Granja).
       Ajuntament has no radio named vell.

    """
  expect run_on(files, "--roof 'La Granja'") == CommandResult { exit_code: 1, stdout }
}

test "a neighbor's leftover line takes no home off a link with interference" with scenarios {
  files =
    example_with([("partner: Ermita/poble", "partner: Ermita/poble\npartner: La Granja/molí")])
  stdout = """
    6 roofs, 10 radios, 6 links: 2 good, 3 broken, 1 with interference.
    Cut off from the internet now: 3 homes (Ca l'Andreu, La Granja).

    1. Ajuntament/riu <-> El Molí/poble has interference.
       Cut off without it: 7 homes (El Molí, La Granja).
       Ajuntament/riu, on 5180 MHz (20 wide), gets its partner at -56.8 dBm, and also hears:
         La Granja/era at -78.5 dBm, on 5180 MHz (20 wide)

    2. Ca l'Andreu/ermita <-> Ermita/masies is broken.
       Cut off without it: 2 homes (Ca l'Andreu).
       Ca l'Andreu/ermita points at 255°, but its partner is at 285.1°: 30.1° off the center of its 20° beam.

    3. Ajuntament/nord <-> La Granja/molí is broken.
       Cut off without it: 1 home (La Granja).
       La Granja/molí doesn't name Ajuntament/nord as a partner.
       Ajuntament/nord is on 5510 MHz (40 wide), but La Granja/molí is on 5240 MHz (20 wide).
       Ajuntament/nord points at 0°, but its partner is at 105.68°: 105.68° off the center of its 10° beam.
       La Granja/molí points at 307°, but its partner is at 285.69°: 21.31° off the center of its 20° beam.

    4. El Molí/granja <-> La Granja/molí is broken.
       Cut off without it: 1 home (La Granja).
       El Molí/granja is on 5220 MHz (20 wide), but La Granja/molí is on 5240 MHz (20 wide).

    """
  expect run_on(files) == CommandResult { exit_code: 1, stdout }
}
