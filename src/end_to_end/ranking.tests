// The order of the faults and of the good links.
import server/scenarios { CommandResult }
import ../main { run_on }
import ../samples { radio, roof_at }
import ./valleys { bar, dish_to_ermita, ermita }

test "faults go by homes, then broken before interference, and only then by name" with scenarios {
  files = [
    ermita(["Vila/ermita", "Bosc/ermita", "Torre/ermita", "Mas/ermita"]),
    roof_at("Vila", 42.11, 2.3) + dish_to_ermita(180, 5520),
    roof_at("Bosc", 42.11, 2.304) + dish_to_ermita(197, 5500),
    roof_at("Torre", 42.11, 2.308, homes: 4) + dish_to_ermita(211, 5500),
    roof_at("Mas", 42.11, 2.312) + dish_to_ermita(222, 5540),
    bar,
  ]
  stdout = """
    6 roofs, 6 radios, 4 links: 0 good, 2 broken, 2 with interference.
    Cut off from the internet now: 2 homes (Mas, Vila).

    1. Ermita/nord <-> Torre/ermita has interference.
       Cut off without it: 4 homes (Torre).
       Ermita/nord, on 5500 MHz (20 wide), gets its partner at -62.4 dBm, and also hears:
         Bar/wifi at -69.4 dBm, on 5500 MHz (20 wide)

    2. Ermita/nord <-> Mas/ermita is broken.
       Cut off without it: 1 home (Mas).
       Ermita/nord is on 5500 MHz (20 wide), but Mas/ermita is on 5540 MHz (20 wide).
       Ermita/nord, on 5500 MHz (20 wide), gets its partner at -63.7 dBm, and also hears:
         Bar/wifi at -69.4 dBm, on 5500 MHz (20 wide)

    3. Ermita/nord <-> Vila/ermita is broken.
       Cut off without it: 1 home (Vila).
       Ermita/nord is on 5500 MHz (20 wide), but Vila/ermita is on 5520 MHz (20 wide).
       Ermita/nord, on 5500 MHz (20 wide), gets its partner at -61.1 dBm, and also hears:
         Bar/wifi at -69.4 dBm, on 5500 MHz (20 wide)

    4. Bosc/ermita <-> Ermita/nord has interference.
       Cut off without it: 1 home (Bosc).
       Ermita/nord, on 5500 MHz (20 wide), gets its partner at -61.4 dBm, and also hears:
         Bar/wifi at -69.4 dBm, on 5500 MHz (20 wide)

    """
  expect run_on(files) == CommandResult { exit_code: 1, stdout }
}

test "a sector's tied broken links go by name" with scenarios {
  files = [
    ermita(["Vila/ermita", "Mas/ermita"]),
    roof_at("Vila", 42.11, 2.3) + dish_to_ermita(180, 5520),
    roof_at("Mas", 42.11, 2.304) + dish_to_ermita(197, 5540),
  ]
  stdout = """
    3 roofs, 3 radios, 2 links: 0 good, 2 broken, 0 with interference.
    Cut off from the internet now: 2 homes (Mas, Vila).

    1. Ermita/nord <-> Mas/ermita is broken.
       Cut off without it: 1 home (Mas).
       Ermita/nord is on 5500 MHz (20 wide), but Mas/ermita is on 5540 MHz (20 wide).

    2. Ermita/nord <-> Vila/ermita is broken.
       Cut off without it: 1 home (Vila).
       Ermita/nord is on 5500 MHz (20 wide), but Vila/ermita is on 5520 MHz (20 wide).

    """
  expect run_on(files) == CommandResult { exit_code: 1, stdout }
}

test "tied links with interference go by name, whatever its case" with scenarios {
  files = [
    ermita(["Vila/ermita", "bosc/ermita", "Mas/ermita"]),
    roof_at("Vila", 42.11, 2.3) + dish_to_ermita(180, 5500),
    roof_at("bosc", 42.11, 2.304) + dish_to_ermita(197, 5500),
    roof_at("Mas", 42.11, 2.308) + dish_to_ermita(211, 5500),
    bar,
  ]
  stdout = """
    5 roofs, 5 radios, 3 links: 0 good, 0 broken, 3 with interference.
    Every home has a working route to the internet.

    1. bosc/ermita <-> Ermita/nord has interference.
       Cut off without it: 1 home (bosc).
       Ermita/nord, on 5500 MHz (20 wide), gets its partner at -61.4 dBm, and also hears:
         Bar/wifi at -69.4 dBm, on 5500 MHz (20 wide)

    2. Ermita/nord <-> Mas/ermita has interference.
       Cut off without it: 1 home (Mas).
       Ermita/nord, on 5500 MHz (20 wide), gets its partner at -62.4 dBm, and also hears:
         Bar/wifi at -69.4 dBm, on 5500 MHz (20 wide)

    3. Ermita/nord <-> Vila/ermita has interference.
       Cut off without it: 1 home (Vila).
       Ermita/nord, on 5500 MHz (20 wide), gets its partner at -61.1 dBm, and also hears:
         Bar/wifi at -69.4 dBm, on 5500 MHz (20 wide)
       Vila/ermita, on 5500 MHz (20 wide), gets its partner at -61.1 dBm, and also hears:
         Bar/wifi at -59.9 dBm, on 5500 MHz (20 wide)

    """
  expect run_on(files) == CommandResult { exit_code: 1, stdout }
}

test "a link goes by the end that's shown first" with scenarios {
  files = [
    ermita(["Bosc/ermita"]) + radio("est", 90, "5600 MHz", ["Vila/ermita"], beam: 20),
    roof_at("Bosc", 42.11, 2.3) + dish_to_ermita(180, 5520),
    roof_at("Vila", 42.1, 2.32) + radio("ermita", 270, "5620 MHz", ["Ermita/est"], beam: 20),
  ]
  stdout = """
    3 roofs, 4 radios, 2 links: 0 good, 2 broken, 0 with interference.
    Cut off from the internet now: 2 homes (Bosc, Vila).

    1. Bosc/ermita <-> Ermita/nord is broken.
       Cut off without it: 1 home (Bosc).
       Bosc/ermita is on 5520 MHz (20 wide), but Ermita/nord is on 5500 MHz (20 wide).

    2. Ermita/est <-> Vila/ermita is broken.
       Cut off without it: 1 home (Vila).
       Ermita/est is on 5600 MHz (20 wide), but Vila/ermita is on 5620 MHz (20 wide).

    """
  expect run_on(files) == CommandResult { exit_code: 1, stdout }
}

test "a partner that doesn't exist goes by the name that was typed" with scenarios {
  files = [
    ermita(["Vila/ermita", "Bosc/ermita", "Mas/sud", "Mas/est"]),
    roof_at("Vila", 42.11, 2.3, gateway: "yes") + dish_to_ermita(180, 5520),
    roof_at("Bosc", 42.11, 2.304, gateway: "yes") + dish_to_ermita(197, 5540),
  ]
  stdout = """
    3 roofs, 3 radios, 4 links: 0 good, 4 broken, 0 with interference.
    Every home has a working route to the internet.

    1. Bosc/ermita <-> Ermita/nord is broken.
       No home is known to depend on it.
       Bosc/ermita is on 5540 MHz (20 wide), but Ermita/nord is on 5500 MHz (20 wide).

    2. Ermita/nord <-> Mas/est is broken.
       No home is known to depend on it.
       No file describes a roof named Mas.

    3. Ermita/nord <-> Mas/sud is broken.
       No home is known to depend on it.
       No file describes a roof named Mas.

    4. Ermita/nord <-> Vila/ermita is broken.
       No home is known to depend on it.
       Ermita/nord is on 5500 MHz (20 wide), but Vila/ermita is on 5520 MHz (20 wide).

    """
  expect run_on(files) == CommandResult { exit_code: 1, stdout }
}

test "good links go by name, with Mas before Mas Nou" with scenarios {
  files = [
    ermita(["Vila/ermita", "Mas Nou/ermita", "Mas/ermita"]),
    roof_at("Vila", 42.11, 2.3) + dish_to_ermita(180, 5500),
    roof_at("Mas Nou", 42.11, 2.304, homes: 3) + dish_to_ermita(197, 5500),
    roof_at("Mas", 42.11, 2.308, homes: 2) + dish_to_ermita(211, 5500),
  ]
  stdout = """
    4 roofs, 4 radios, 3 links: 3 good, 0 broken, 0 with interference.
    Every home has a working route to the internet.

    Good links:
       Ermita/nord <-> Mas/ermita: 1.29 km on 5500 MHz (20 wide), received at -62.4 and -62.4 dBm
       Ermita/nord <-> Mas Nou/ermita: 1.16 km on 5500 MHz (20 wide), received at -61.4 and -61.4 dBm
       Ermita/nord <-> Vila/ermita: 1.11 km on 5500 MHz (20 wide), received at -61.1 and -61.1 dBm

    """
  expect run_on(files, "--all") == CommandResult { stdout }
}
