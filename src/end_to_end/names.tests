// Which spellings are one name, and the order of names.
import server/scenarios { CommandResult }
import ../main { all_is_well, run_on }
import ../samples { radio, roof_at }
import ./valleys { dish_to_ermita, ermita }

test "a partner is found when its name only looks the same" with scenarios {
  typed = each("Ca l‘Andreu", "Ca\u{a0}l'Andreu", "Ca  l'Andreu", "Ca l'An\u{ad}dreu\u{200b}")
  files = [
    ermita(["{typed}/ermita"]),
    roof_at("Ca l'Andreu", 42.11, 2.3) + dish_to_ermita(180, 5500),
  ]
  expect run_on(files) == CommandResult { stdout: all_is_well }
}

test "a partner is found when it's typed with ´ or ŀ" with scenarios {
  files = [
    ermita(["Ca l´Andreu/ermita", "La Ceŀla/ermita"]),
    roof_at("Ca l'Andreu", 42.11, 2.3, homes: 2) + dish_to_ermita(180, 5500),
    roof_at("La Cel·la", 42.11, 2.304, homes: 2) + dish_to_ermita(197, 5500),
  ]
  stdout = """
    3 roofs, 3 radios, 2 links: 2 good, 0 broken, 0 with interference.
    Every home has a working route to the internet.

    Good links:
       Ca l'Andreu/ermita <-> Ermita/nord: 1.11 km on 5500 MHz (20 wide), received at -61.1 and -61.1 dBm
       Ermita/nord <-> La Cel·la/ermita: 1.16 km on 5500 MHz (20 wide), received at -61.4 and -61.4 dBm

    """
  expect run_on(files, "--all") == CommandResult { stdout }
}

test "names go by their letters, and accents only settle a tie" with scenarios {
  files = [
    ermita([
      "Vila/ermita", "Àngel/ermita", "Bosc/ermita", "Moli Nou/ermita", "Molí/dalt", "Moli/ermita",
      "Pucs/ermita", "Puça/ermita",
    ]),
    roof_at("Vila", 42.11, 2.288) + dish_to_ermita(138, 5520),
    roof_at("Àngel", 42.11, 2.291) + dish_to_ermita(146, 5520),
    roof_at("Bosc", 42.11, 2.294) + dish_to_ermita(156, 5520),
    roof_at("Moli Nou", 42.11, 2.297) + dish_to_ermita(167, 5500),
    roof_at("Molí", 42.11, 2.3) + radio("dalt", 180, "5500 MHz", ["Ermita/nord"], beam: 20),
    roof_at("Moli", 42.11, 2.303) + dish_to_ermita(193, 5500),
    roof_at("Pucs", 42.11, 2.306) + dish_to_ermita(204, 5500),
    roof_at("Puça", 42.11, 2.309) + dish_to_ermita(214, 5500),
  ]
  stdout = """
    9 roofs, 9 radios, 8 links: 5 good, 3 broken, 0 with interference.
    Cut off from the internet now: 3 homes (Àngel, Bosc, Vila).

    1. Àngel/ermita <-> Ermita/nord is broken.
       Cut off without it: 1 home (Àngel).
       Àngel/ermita is on 5520 MHz (20 wide), but Ermita/nord is on 5500 MHz (20 wide).

    2. Bosc/ermita <-> Ermita/nord is broken.
       Cut off without it: 1 home (Bosc).
       Bosc/ermita is on 5520 MHz (20 wide), but Ermita/nord is on 5500 MHz (20 wide).

    3. Ermita/nord <-> Vila/ermita is broken.
       Cut off without it: 1 home (Vila).
       Ermita/nord is on 5500 MHz (20 wide), but Vila/ermita is on 5520 MHz (20 wide).

    Good links:
       Ermita/nord <-> Moli/ermita: 1.14 km on 5500 MHz (20 wide), received at -61.3 and -61.3 dBm
       Ermita/nord <-> Molí/dalt: 1.11 km on 5500 MHz (20 wide), received at -61.1 and -61.1 dBm
       Ermita/nord <-> Moli Nou/ermita: 1.14 km on 5500 MHz (20 wide), received at -61.3 and -61.3 dBm
       Ermita/nord <-> Puça/ermita: 1.34 km on 5500 MHz (20 wide), received at -62.7 and -62.7 dBm
       Ermita/nord <-> Pucs/ermita: 1.22 km on 5500 MHz (20 wide), received at -61.9 and -61.9 dBm

    """
  expect run_on(files, "--all") == CommandResult { exit_code: 1, stdout }
}

test "Cel·la goes between Cella and Celler, and a good network needs no step" with scenarios {
  files = [
    roof_at("Vila", 42.1, 2.3, gateway: "yes")
      + radio("r0", 90, "5500 MHz", ["Celler/vila"], beam: 20)
      + radio("r1", 0, "5520 MHz", ["Cel·la/vila"], beam: 20)
      + radio("r2", 180, "5540 MHz", ["Cella/vila"], beam: 20),
    roof_at("Celler", 42.1, 2.324242) + radio("vila", 270, "5500 MHz", ["Vila/r0"], beam: 20),
    roof_at("Cel·la", 42.117986, 2.3) + radio("vila", 180, "5520 MHz", ["Vila/r1"], beam: 20),
    roof_at("Cella", 42.082014, 2.3) + radio("vila", 0, "5540 MHz", ["Vila/r2"], beam: 20),
  ]
  stdout = """
    4 roofs, 6 radios, 3 links: 3 good, 0 broken, 0 with interference.
    Every home has a working route to the internet.

    Good links:
       Cella/vila <-> Vila/r2: 2.00 km on 5540 MHz (20 wide), received at -56.7 and -56.7 dBm
       Cel·la/vila <-> Vila/r1: 2.00 km on 5520 MHz (20 wide), received at -56.7 and -56.7 dBm
       Celler/vila <-> Vila/r0: 2.00 km on 5500 MHz (20 wide), received at -56.7 and -56.7 dBm

    Channel plan:
       No channel needs changing.
    After the plan: 3 good, 0 broken, 0 with interference, 0 homes cut off.

    """
  expect run_on(files, "--all --plan 36") == CommandResult { stdout }
}
