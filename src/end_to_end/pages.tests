// The page that `--roof` prints.
import server/scenarios { CommandResult, run_command }
import ../main { all_is_well, refusal, run_on, with_tool }
import ../samples { radio, roof_at }
import ./valleys { dish }

const small_valley: List<Text> = [
  roof_at("Vila", 42.1, 2.3, homes: 0, gateway: "yes")
    + dish("Vila", "Moli", 90, 5180)
    + dish("Vila", "Ermita", 0, 5300),
  roof_at("Moli", 42.1, 2.315, homes: 6)
    + dish("Moli", "Vila", 270, 5180)
    + radio("granja", 127, "5220 MHz", ["La Granja/moli"], beam: 20),
  roof_at("La Granja", 42.095, 2.324)
    + radio("moli", 307, "5240 MHz", ["Moli/granja"], beam: 20)
    + radio("era", 0, "5180 MHz", beam: 360)
    + "gain: 8\n",
  roof_at("Ermita", 42.12, 2.3, homes: 0)
    + dish("Ermita", "Vila", 180, 5300)
    + radio("puig", 71, "5660 MHz", ["Can Puig/ermita"], beam: 20)
    + radio("l'andreu", 105, "5700 MHz", ["Ca l'Andreu/ermita"], beam: 20),
  roof_at("Can Puig", 42.125, 2.32, homes: 3)
    + radio("ermita", 251, "5660 MHz", ["Ermita/puig"], beam: 20),
  roof_at("Ca l'Andreu", 42.115, 2.325, homes: 2)
    + radio("ermita", 255, "5700 MHz", ["Ermita/l'andreu"], beam: 20),
]

// A gateway with a sector for Alzina and Bosc, and a link to Obaga.
const nord = roof_at("Nord", 42.14, 2.3, homes: 0, gateway: "yes")
  + radio("sector", 180, "5500 MHz", ["Alzina/nord", "Bosc/nord"], beam: 120)
  + "power: 14\ngain: 16\n"
  + dish("Nord", "Obaga", 270, 2412)

fn client_of(sector: Str, direction: Int) -> Text {
  radio(sector.lower_ascii(), direction, "5500 MHz", ["{sector}/sector"], beam: 20) + "power: 10\n"
}

// A gateway whose radio faces Alzina, and names no partner.
const silent_vila =
  roof_at("Vila", 42.0, 2.0, homes: 0, gateway: "yes") + radio("alzina", 0, "5180 MHz", beam: 20)

const slip_for_vila = radio("vila", 180, "5180 MHz", ["Vial/alzina"], beam: 20)

test "a roof's page has just its faults, with their numbers" with scenarios {
  stdout = """
    6 roofs, 11 radios, 5 links: 2 good, 2 broken, 1 with interference.
    Cut off from the internet now: 3 homes (Ca l'Andreu, La Granja).
    Faults that concern La Granja: 2 of 3.
    La Granja is cut off from the internet now.

    1. Moli/vila <-> Vila/moli has interference.
       Cut off without it: 7 homes (La Granja, Moli).
       Moli/vila, on 5180 MHz (20 wide), gets its partner at -52.0 dBm, and also hears:
         La Granja/era at -84.8 dBm, on 5180 MHz (20 wide)

    3. La Granja/moli <-> Moli/granja is broken.
       Cut off without it: 1 home (La Granja).
       La Granja/moli is on 5240 MHz (20 wide), but Moli/granja is on 5220 MHz (20 wide).

    """
  expect run_on(small_valley, "--roof 'la  GRANJA'") == CommandResult { exit_code: 1, stdout }
}

test "a roof with no fault gets its good links, and the network's exit code" with scenarios {
  stdout = """
    6 roofs, 11 radios, 5 links: 2 good, 2 broken, 1 with interference.
    Cut off from the internet now: 3 homes (Ca l'Andreu, La Granja).
    Faults that concern Can Puig: 0 of 3.

    Good links:
       Can Puig/ermita <-> Ermita/puig: 1.74 km on 5660 MHz (20 wide), received at -55.7 and -55.7 dBm

    """
  expect run_on(small_valley, "--all --roof 'Can Puig'") == CommandResult { exit_code: 1, stdout }
}

test "a name that no roof has gets no report, and is quoted" with scenarios {
  name = each("Molí", "", "Moli/vila")
  expect run_on(small_valley, "--roof '{name}'")
    == refusal("linkcheck: --roof: no file describes a roof named \"{name}\"\n")
}

test "a mistake in a roof's file is pointed out, and the roof isn't called unknown" with scenarios {
  expect run_on(["roof: Mas"], "--roof Mas")
    == refusal("linkcheck: valley/0.roof:1: this roof has no `latitude:` line\n")
}

test "a fault concerns a roof that its shortened list leaves out" with scenarios {
  var files: List<Text> = [
    roof_at("Vila", 42.1, 2.3, gateway: "yes")
      + dish("Vila", "Alzina", 40, 5500)
      + dish("Vila", "Obaga", 90, 5180),
    roof_at("Obaga", 42.1, 2.32, homes: 2) + dish("Obaga", "Vila", 270, 5200),
  ]
  chain = ["Vila", "Alzina", "Bosc", "Coll", "Deu", "Era", "Font", "Torre"]
  for at in 1..chain.size {
    var file = roof_at(chain[at], 42.1 + 0.01 * F64(at), 2.3)
    file.add(dish(chain[at], chain[at - 1], 180, 5480 + 20 * at))
    if chain.get(at + 1) is some(next) { file.add(dish(chain[at], next, 0, 5500 + 20 * at)) }
    files.push(file)
  }

  stdout = """
    9 roofs, 16 radios, 8 links: 6 good, 2 broken, 0 with interference.
    Cut off from the internet now: 9 homes (Alzina, Bosc, Coll, Deu, Era and 3 more).
    Faults that concern Torre: 1 of 2.
    Torre is cut off from the internet now.

    1. Alzina/vila <-> Vila/alzina is broken.
       Cut off without it: 7 homes (Alzina, Bosc, Coll, Deu, Era and 2 more).
       Vila/alzina points at 40°, but its partner is at 0°: 40° off the center of its 20° beam.

    """
  expect run_on(files, "--roof Torre") == CommandResult { exit_code: 1, stdout }
}

test "a fault concerns a roof that's only heard, or that lacks the radio named" with scenarios {
  files = [
    roof_at("Vila", 42.1, 2.3, homes: 0, gateway: "yes")
      + dish("Vila", "Moli", 90, 5180)
      + dish("Vila", "Serra", 180, 5600),
    roof_at("Moli", 42.1, 2.315, homes: 6) + dish("Moli", "Vila", 270, 5180),
    roof_at("Escola", 42.1, 2.32, gateway: "yes")
      + radio("pati", 0, "5180 MHz", beam: 360)
      + "power: 17\n",
    roof_at("Puig", 42.12, 2.3, homes: 3) + dish("Puig", "Escola", 143, 5500),
    roof_at("Serra", 42.08, 2.3, homes: 2) + dish("Serra", "Vila", 0, 5620),
  ]
  stdout = """
    5 roofs, 6 radios, 3 links: 0 good, 2 broken, 1 with interference.
    Cut off from the internet now: 5 homes (Puig, Serra).
    Faults that concern Escola: 2 of 3.

    1. Moli/vila <-> Vila/moli has interference.
       Cut off without it: 6 homes (Moli).
       Moli/vila, on 5180 MHz (20 wide), gets its partner at -52.0 dBm, and also hears:
         Escola/pati at -84.7 dBm, on 5180 MHz (20 wide)
       Vila/moli, on 5180 MHz (20 wide), gets its partner at -52.0 dBm, and also hears:
         Escola/pati at -71.8 dBm, on 5180 MHz (20 wide)

    2. Puig/escola <-> Escola/puig is broken.
       Cut off without it: 3 homes (Puig).
       Escola has no radio named puig.

    """
  expect run_on(files, "--roof Escola") == CommandResult { exit_code: 1, stdout }
}

test "a page says that its roof is cut off, and shows the misspelled roof on its way out"
    with scenarios {
  clients = [
    ("Bosc", 1.99, 143),
    ("Coll", 1.994, 156),
    ("Deu", 1.998, 172),
    ("Era", 2.002, 188),
    ("Font", 2.006, 204),
    ("Torre", 2.01, 217),
  ]
  partners = clients.map(client => "{client.0}/alzina")
  sector = radio("nord", 0, "5500 MHz", partners, beam: 120) + "gain: 16\n"
  var files: List<Text> = [silent_vila, roof_at("Alzina", 42.01, 2.0) + slip_for_vila + sector]
  for (name, longitude, direction) in clients {
    files.push(
      roof_at(name, 42.02, longitude)
        + radio("alzina", direction, "5500 MHz", ["Alzina/nord"], beam: 20)
    )
  }

  stdout = """
    8 roofs, 9 radios, 7 links: 6 good, 1 broken, 0 with interference.
    Cut off from the internet now: 7 homes (Alzina, Bosc, Coll, Deu, Era and 2 more).
    Faults that concern Torre: 1 of 1.
    Torre is cut off from the internet now.

    1. Alzina/vila <-> Vial/alzina is broken.
       No home is known to depend on it.
       No file describes a roof named Vial.

    """
  expect run_on(files, "--roof Torre") == CommandResult { exit_code: 1, stdout }
}

test "a link to an unknown roof concerns a roof behind a broken link, and not one apart from it"
    with scenarios {
  files = [
    silent_vila,
    roof_at("Alzina", 42.01, 2.0, homes: 2) + slip_for_vila + dish("Alzina", "Bosc", 0, 5500),
    roof_at("Bosc", 42.02, 2.0, homes: 3)
      + dish("Bosc", "Alzina", 180, 5520)
      + dish("Bosc", "Torre", 0, 5560)
      + dish("Bosc", "Mas", 90, 5600),
    roof_at("Torre", 42.03, 2.0, homes: 0) + dish("Torre", "Bosc", 180, 5560),
    roof_at("Illa", 42.0, 2.03, homes: 4) + radio("vila", 270, "5660 MHz", ["Pont/illa"], beam: 20),
    roof_at("Mas", 42.02, 2.02) + dish("Mas", "Bosc", 270, 5620),
  ]
  stdout = """
    6 roofs, 9 radios, 5 links: 1 good, 4 broken, 0 with interference.
    Cut off from the internet now: 10 homes (Alzina, Bosc, Illa, Mas, Torre).
    Faults that concern Torre: 1 of 4.
    Torre is cut off from the internet now.

    2. Alzina/vila <-> Vial/alzina is broken.
       No home is known to depend on it.
       No file describes a roof named Vial.

    """
  expect run_on(files, "--roof Torre") == CommandResult { exit_code: 1, stdout }
}

test "a step that retunes my radio is shown, though it's for another roof's fault" with scenarios {
  files = [
    nord,
    roof_at("Alzina", 42.135, 2.306, homes: 4)
      + client_of("Nord", 318)
      + radio("vell", 130, "5500 MHz", ["Castell/alzina"], beam: 20)
      + "power: 0\ngain: 5\n",
    roof_at("Bosc", 42.13, 2.288) + client_of("Nord", 42),
    roof_at("Obaga", 42.14, 2.28, homes: 9) + dish("Obaga", "Nord", 90, 2437),
  ]
  stdout = """
    4 roofs, 6 radios, 4 links: 1 good, 2 broken, 1 with interference.
    Cut off from the internet now: 9 homes (Obaga).
    Faults that concern Bosc: 0 of 3.

    Channel plan:
       2. For Alzina/nord <-> Nord/sector, move to 5600 MHz (20 wide):
          Alzina/nord
          Bosc/nord
          Nord/sector
    After the whole plan: 3 good, 1 broken, 0 with interference, 0 homes cut off.

    """
  expect run_on(files, "--roof Bosc --plan 1,120") == CommandResult { exit_code: 1, stdout }
}

test "a step for a radio that my fault hears is shown, as is my trouble that's left"
    with scenarios {
  files = [
    nord,
    roof_at("Sud", 42.1, 2.3, homes: 0, gateway: "yes")
      + radio("sector", 0, "5500 MHz", ["Coll/sud", "Deu/sud", "Era/sud"], beam: 120)
      + "power: 14\ngain: 16\n"
      + dish("Sud", "Torre", 270, 2462),
    roof_at("Alzina", 42.135, 2.306, homes: 4) + client_of("Nord", 318),
    roof_at("Bosc", 42.135, 2.294) + client_of("Nord", 42),
    roof_at("Coll", 42.105, 2.306, homes: 3) + client_of("Sud", 222),
    roof_at("Deu", 42.105, 2.294, homes: 2) + client_of("Sud", 138),
    roof_at("Era", 42.104, 2.293)
      + client_of("Sud", 128)
      + radio("font", 270, "24100 MHz", ["Font/era"], beam: 5),
    roof_at("Obaga", 42.14, 2.28, homes: 2) + dish("Obaga", "Nord", 90, 2437),
    roof_at("Torre", 42.1, 2.28, homes: 9) + dish("Torre", "Sud", 90, 2437),
    roof_at("Font", 42.104, 2.289) + radio("era", 90, "24150 MHz", ["Era/font"], beam: 5),
  ]
  stdout = """
    10 roofs, 13 radios, 8 links: 0 good, 3 broken, 5 with interference.
    Cut off from the internet now: 12 homes (Font, Obaga, Torre).
    Faults that concern Era: 2 of 8.

    6. Era/sud <-> Sud/sector has interference.
       Cut off without it: 2 homes (Era, Font).
       Sud/sector, on 5500 MHz (20 wide), gets its partner at -60.2 dBm, and also hears:
         Nord/sector at -74.2 dBm, on 5500 MHz (20 wide)

    7. Era/font <-> Font/era is broken.
       Cut off without it: 1 home (Font).
       Era/font is on 24100 MHz (20 wide), but Font/era is on 24150 MHz (20 wide).

    Channel plan:
       1. For Alzina/nord <-> Nord/sector, move to 5600 MHz (20 wide):
          Alzina/nord
          Bosc/nord
          Nord/sector
       No step clears Era/font <-> Font/era.
    After the whole plan: 5 good, 3 broken, 0 with interference, 12 homes cut off.

    """
  expect run_on(files, "--roof Era --plan 120") == CommandResult { exit_code: 1, stdout }
}

test "a page also has the step that frees the channel for one of its own" with scenarios {
  files = [
    roof_at("Vila", 42.1, 2.3, gateway: "yes")
      + dish("Vila", "Moli", 90, 5180)
      + dish("Vila", "Puig", 0, 5510)
      + "width: 40\n",
    roof_at("Moli", 42.1, 2.324242, homes: 9) + dish("Moli", "Vila", 270, 5200),
    roof_at("Puig", 42.117986, 2.3, homes: 2) + dish("Puig", "Vila", 180, 5530) + "width: 40\n",
  ]

  // Step 2 alone would put Vila/moli beside Vila/puig, on the same roof and an overlapping channel.
  stdout = """
    3 roofs, 4 radios, 2 links: 0 good, 2 broken, 0 with interference.
    Cut off from the internet now: 11 homes (Moli, Puig).
    Faults that concern Moli: 1 of 2.
    Moli is cut off from the internet now.

    1. Moli/vila <-> Vila/moli is broken.
       Cut off without it: 9 homes (Moli).
       Moli/vila is on 5200 MHz (20 wide), but Vila/moli is on 5180 MHz (20 wide).

    Channel plan:
       1. For Puig/vila <-> Vila/puig, move to 5590 MHz (40 wide):
          Puig/vila
          Vila/puig
       2. For Moli/vila <-> Vila/moli, move to 5500 MHz (20 wide):
          Moli/vila
          Vila/moli
    After the whole plan: 2 good, 0 broken, 0 with interference, 0 homes cut off.

    """
  expect run_on(files, "--roof Moli --plan 100,5590/40") == CommandResult { exit_code: 1, stdout }
  expect not run_on(files, "--roof Puig --plan 100,5590/40").stdout.contains("   2. For")
}

test "a page says so if no step concerns its roof" with scenarios {
  stdout = """
    6 roofs, 11 radios, 5 links: 2 good, 2 broken, 1 with interference.
    Cut off from the internet now: 3 homes (Ca l'Andreu, La Granja).
    Faults that concern Ca l'Andreu: 1 of 3.
    Ca l'Andreu is cut off from the internet now.

    2. Ca l'Andreu/ermita <-> Ermita/l'andreu is broken.
       Cut off without it: 2 homes (Ca l'Andreu).
       Ca l'Andreu/ermita points at 255°, but its partner is at 285.1°: 30.1° off the center of its 20° beam.

    Channel plan:
       No step concerns Ca l'Andreu.
    After the whole plan: 4 good, 1 broken, 0 with interference, 2 homes cut off.

    """
  expect run_on(small_valley, "--roof 'Ca l’Andreu' --plan 100,104")
    == CommandResult { exit_code: 1, stdout }
}

test "a good network's page says that no channel needs changing, and exits with 0" with scenarios {
  stdout = all_is_well + """
    Faults that concern Mas: 0 of 0.

    Channel plan:
       No channel needs changing.
    After the whole plan: 1 good, 0 broken, 0 with interference, 0 homes cut off.

    """
  with_tool(() => {
    expect run_command("net --roof mas --plan 100") == CommandResult { stdout }
  })
}

test "with no gateway, a page says that its roof is cut off, though its links are good"
    with scenarios {
  files = [
    roof_at("Vila", 42.0, 2.0, homes: 4) + dish("Vila", "Mas", 0, 5180),
    roof_at("Mas", 42.01, 2.0) + dish("Mas", "Vila", 180, 5180),
  ]
  stdout = """
    2 roofs, 2 radios, 1 link: 1 good, 0 broken, 0 with interference.
    No roof is a gateway, so no home has a route to the internet.
    Faults that concern Mas: 0 of 0.
    Mas is cut off from the internet now.

    Good links:
       Mas/vila <-> Vila/mas: 1.11 km on 5180 MHz (20 wide), received at -51.1 and -51.1 dBm

    """
  expect run_on(files, "--all --roof mas") == CommandResult { exit_code: 1, stdout }
}

test "a fault concerns a roof whose radio is heard, but is past the end of the list"
    with scenarios {
  var files: List<Text> = [
    roof_at("Vila", 42.0, 2.0, homes: 0, gateway: "yes") + dish("Vila", "Mas", 0, 5500),
    roof_at("Mas", 42.01, 2.0, homes: 2) + dish("Mas", "Vila", 180, 5500) + "gain: 10\n",

    // Bar's channel only touches the link's, and each tower's overlaps it by 1 MHz.
    roof_at("Bar", 42.005, 2.0, gateway: "yes") + radio("wifi", 0, 104, beam: 360),
  ]
  for at, latitude in [42.015, 42.02, 42.025, 42.03, 42.035, 42.04, 42.045] {
    tower = roof_at("Torre {at + 1}", latitude, 2.0, gateway: "yes")
    files.push(tower + radio("wifi", 0, "5519 MHz", beam: 360))
  }

  stdout = """
    10 roofs, 10 radios, 1 link: 0 good, 0 broken, 1 with interference.
    Every home has a working route to the internet.
    Faults that concern Torre 7: 1 of 1.

    1. Mas/vila <-> Vila/mas has interference.
       Cut off without it: 2 homes (Mas).
       Vila/mas, on 5500 MHz (20 wide), gets its partner at -59.9 dBm, and also hears:
         Torre 1/wifi at -69.4 dBm, on 5519 MHz (20 wide)
         Torre 2/wifi at -71.9 dBm, on 5519 MHz (20 wide)
         Torre 3/wifi at -73.9 dBm, on 5519 MHz (20 wide)
         Torre 4/wifi at -75.5 dBm, on 5519 MHz (20 wide)
         Torre 5/wifi at -76.8 dBm, on 5519 MHz (20 wide)
         and 2 more

    """
  expect run_on(files, "--roof 'Torre 7'") == CommandResult { exit_code: 1, stdout }
}

test "a page has the steps that its step needs in turn, and not one that's out of range"
    with scenarios {
  var files = List<Text>()
  for (name, longitude, homes, lower, upper) in [
    ("Alzina", 2.0, 9, 100, 102),
    ("Bosc", 2.002, 5, 108, 110),
    ("Coll", 2.001, 2, 36, 40),
    ("Era", 2.6, 7, 44, 48),
  ] {
    files.push(
      roof_at("{name} Baix", 42.0, longitude, homes: 0, gateway: "yes")
        + radio("dalt", 0, lower, ["{name} Dalt/baix"], beam: 20)
    )
    files.push(
      roof_at("{name} Dalt", 42.009, longitude, homes)
        + radio("baix", 180, upper, ["{name} Baix/dalt"], beam: 20)
    )
  }

  stdout = """
    8 roofs, 8 radios, 4 links: 0 good, 4 broken, 0 with interference.
    Cut off from the internet now: 23 homes (Alzina Dalt, Bosc Dalt, Coll Dalt, Era Dalt).
    Faults that concern Coll Dalt: 1 of 4.
    Coll Dalt is cut off from the internet now.

    4. Coll Baix/dalt <-> Coll Dalt/baix is broken.
       Cut off without it: 2 homes (Coll Dalt).
       Coll Baix/dalt is on 5180 MHz (20 wide), but Coll Dalt/baix is on 5200 MHz (20 wide).

    Channel plan:
       1. For Alzina Baix/dalt <-> Alzina Dalt/baix, move to 5600 MHz (20 wide):
          Alzina Baix/dalt
          Alzina Dalt/baix
       3. For Bosc Baix/dalt <-> Bosc Dalt/baix, move to 5505 MHz (20 wide):
          Bosc Baix/dalt
          Bosc Dalt/baix
       4. For Coll Baix/dalt <-> Coll Dalt/baix, move to 5545 MHz (20 wide):
          Coll Baix/dalt
          Coll Dalt/baix
    After the whole plan: 4 good, 0 broken, 0 with interference, 0 homes cut off.

    """
  expect run_on(files, "--roof 'Coll Dalt' --plan 120,101,109")
    == CommandResult { exit_code: 1, stdout }
}
