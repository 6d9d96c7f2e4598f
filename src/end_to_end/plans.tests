// The channel plan that `--plan` adds.
import server/scenarios { CommandResult, run_command, write_file }
import ../main { refusal, run_on, with_tool }
import ../samples { radio, roof, roof_at }
import ./valleys { dish, dish_to_ermita, ermita, linked_on, the_bands }

test "a plan follows the report, and changes neither the exit code nor a file" with scenarios {
  with_tool(() => {
    mas = roof("Mas", 2.0, 0.0, homes: 3) + radio("west", 270, 40, ["Hub/east"])
    write_file("net/mas.ROOF", mas)
    write_file("net/alone.roof", roof("Alone", 5.0, 5.0, homes: 2026))
    plan = """

      Channel plan:
         1. For Hub/east <-> Mas/west, move to 5180 MHz (20 wide):
            Mas/west
      After the plan: 1 good, 0 broken, 0 with interference, 2,026 homes cut off.

      """
    stdout = run_command("net").stdout + plan
    expect run_command("net --plan 100,36") == CommandResult { exit_code: 1, stdout }
    expect scenarios.read_file("net/mas.ROOF") == mas
    expect run_command("net/hub.roof net/mas.ROOF --plan 36").exit_code == 1
  })
}

test "a list with a bad item gets no report, and the item is quoted" with scenarios {
  (list, item) = each(("100,518/20,104", "518/20"), ("100,,104", ""), ("-5", "-5"))
  message = "\"{item}\" isn't a Wi-Fi number from 1 to 14 or 32 to 177, or a CENTER/WIDTH such as "
    + "5590/40 that's centered in a band and doesn't reach below 0 MHz. {the_bands}"
  expect run_on(linked_on("100"), "--plan {list}") == refusal("linkcheck: --plan: {message}\n")
}

test "a hotspot is moved, and then one end of a mismatched link" with scenarios {
  files = [
    roof_at("Vila", 42.1, 2.3, homes: 4, gateway: "yes")
      + dish("Vila", "Moli", 90, 5180)
      + dish("Vila", "Puig", 0, 5660),
    roof_at("Moli", 42.1, 2.324242, homes: 6)
      + dish("Moli", "Vila", 270, 5180)
      + dish("Moli", "Granja", 90, 5220),
    roof_at("Granja", 42.1, 2.336364)
      + dish("Granja", "Moli", 270, 5240)
      + radio("era", 0, "5180 MHz", beam: 360)
      + "power: 17\n",
    roof_at("Puig", 42.126978, 2.3, homes: 2) + dish("Puig", "Vila", 210, 5660),
  ]
  stdout = """
    4 roofs, 7 radios, 3 links: 0 good, 2 broken, 1 with interference.
    Cut off from the internet now: 3 homes (Granja, Puig).

    1. Moli/vila <-> Vila/moli has interference.
       Cut off without it: 7 homes (Granja, Moli).
       Vila/moli, on 5180 MHz (20 wide), gets its partner at -56.2 dBm, and also hears:
         Granja/era at -77.0 dBm, on 5180 MHz (20 wide)

    2. Puig/vila <-> Vila/puig is broken.
       Cut off without it: 2 homes (Puig).
       Puig/vila points at 210°, but its partner is at 180°: 30° off the center of its 20° beam.

    3. Granja/moli <-> Moli/granja is broken.
       Cut off without it: 1 home (Granja).
       Granja/moli is on 5240 MHz (20 wide), but Moli/granja is on 5220 MHz (20 wide).

    Channel plan:
       1. For Moli/vila <-> Vila/moli, move to 5200 MHz (20 wide):
          Granja/era
       2. For Granja/moli <-> Moli/granja, move to 5220 MHz (20 wide):
          Granja/moli
    After the plan: 2 good, 1 broken, 0 with interference, 2 homes cut off.

    """
  expect run_on(files, "--plan 36,40,44,48") == CommandResult { exit_code: 1, stdout }
}

test "one step for a sector clears all that it clashes with" with scenarios {
  files = [
    roof_at("Alt", 42.1, 2.3, homes: 2, gateway: "yes")
      + radio(
        "est",
        90,
        "5500 MHz",
        ["Mas 1/dish", "Mas 2/dish", "Mas 3/dish", "Mas 4/dish", "Mas 5/dish"],
        beam: 120,
      )
      + "power: 14\ngain: 16\n"
      + radio("pati", 0, "5520 MHz", beam: 360),
    roof_at("Baix", 42.1, 2.372727, homes: 2, gateway: "yes")
      + radio(
        "oest",
        270,
        "5500 MHz",
        [
          "Torre 1/dish", "Torre 2/dish", "Torre 3/dish", "Torre 4/dish", "Torre 5/dish",
          "Torre 6/dish",
        ],
        beam: 120,
      )
      + "power: 14\ngain: 16\n",
    roof_at("Mas 1", 42.094604, 2.312121)
      + radio("dish", 301, "5500 MHz", ["Alt/est"], beam: 20)
      + "power: 10\n",
    roof_at("Mas 2", 42.097302, 2.312121)
      + radio("dish", 287, "5500 MHz", ["Alt/est"], beam: 20)
      + "power: 10\n",
    roof_at("Mas 3", 42.1, 2.312121)
      + radio("dish", 270, "5500 MHz", ["Alt/est"], beam: 20)
      + "power: 10\n",
    roof_at("Mas 4", 42.102698, 2.312121)
      + radio("dish", 253, "5500 MHz", ["Alt/est"], beam: 20)
      + "power: 10\n",
    roof_at("Mas 5", 42.105396, 2.312121)
      + radio("dish", 239, "5500 MHz", ["Alt/est"], beam: 20)
      + "power: 10\n",
    roof_at("Torre 1", 42.093705, 2.360606, homes: 3)
      + radio("dish", 55, "5500 MHz", ["Baix/oest"], beam: 20)
      + "power: 10\n",
    roof_at("Torre 2", 42.096403, 2.360606)
      + radio("dish", 68, "5500 MHz", ["Baix/oest"], beam: 20)
      + "power: 10\n",
    roof_at("Torre 3", 42.099101, 2.360606)
      + radio("dish", 84, "5500 MHz", ["Baix/oest"], beam: 20)
      + "power: 10\n",
    roof_at("Torre 4", 42.101799, 2.360606)
      + radio("dish", 101, "5500 MHz", ["Baix/oest"], beam: 20)
      + "power: 10\n",
    roof_at("Torre 5", 42.104496, 2.360606)
      + radio("dish", 117, "5500 MHz", ["Baix/oest"], beam: 20)
      + "power: 10\n",
    roof_at("Torre 6", 42.107194, 2.360606)
      + radio("dish", 129, "5500 MHz", ["Baix/oest"], beam: 20)
      + "power: 10\n",
  ]
  stdout = """
    13 roofs, 14 radios, 11 links: 0 good, 0 broken, 11 with interference.
    Every home has a working route to the internet.

    1. Baix/oest <-> Torre 1/dish has interference.
       Cut off without it: 3 homes (Torre 1).
       Baix/oest, on 5500 MHz (20 wide), gets its partner at -64.7 dBm, and also hears:
         Alt/est at -76.8 dBm, on 5500 MHz (20 wide)

    2. Alt/est <-> Mas 1/dish has interference.
       Cut off without it: 1 home (Mas 1).
       Alt/est, on 5500 MHz (20 wide), gets its partner at -64.3 dBm, and also hears:
         Baix/oest at -76.8 dBm, on 5500 MHz (20 wide)

    3. Alt/est <-> Mas 2/dish has interference.
       Cut off without it: 1 home (Mas 2).
       Alt/est, on 5500 MHz (20 wide), gets its partner at -63.3 dBm, and also hears:
         Baix/oest at -76.8 dBm, on 5500 MHz (20 wide)

    4. Alt/est <-> Mas 3/dish has interference.
       Cut off without it: 1 home (Mas 3).
       Alt/est, on 5500 MHz (20 wide), gets its partner at -63.0 dBm, and also hears:
         Baix/oest at -76.8 dBm, on 5500 MHz (20 wide)

    5. Alt/est <-> Mas 4/dish has interference.
       Cut off without it: 1 home (Mas 4).
       Alt/est, on 5500 MHz (20 wide), gets its partner at -63.3 dBm, and also hears:
         Baix/oest at -76.8 dBm, on 5500 MHz (20 wide)

    6. Alt/est <-> Mas 5/dish has interference.
       Cut off without it: 1 home (Mas 5).
       Alt/est, on 5500 MHz (20 wide), gets its partner at -64.3 dBm, and also hears:
         Baix/oest at -76.8 dBm, on 5500 MHz (20 wide)

    7. Baix/oest <-> Torre 2/dish has interference.
       Cut off without it: 1 home (Torre 2).
       Baix/oest, on 5500 MHz (20 wide), gets its partner at -63.6 dBm, and also hears:
         Alt/est at -76.8 dBm, on 5500 MHz (20 wide)

    8. Baix/oest <-> Torre 3/dish has interference.
       Cut off without it: 1 home (Torre 3).
       Baix/oest, on 5500 MHz (20 wide), gets its partner at -63.0 dBm, and also hears:
         Alt/est at -76.8 dBm, on 5500 MHz (20 wide)

    9. Baix/oest <-> Torre 4/dish has interference.
       Cut off without it: 1 home (Torre 4).
       Baix/oest, on 5500 MHz (20 wide), gets its partner at -63.1 dBm, and also hears:
         Alt/est at -76.8 dBm, on 5500 MHz (20 wide)

    10. Baix/oest <-> Torre 5/dish has interference.
       Cut off without it: 1 home (Torre 5).
       Baix/oest, on 5500 MHz (20 wide), gets its partner at -63.9 dBm, and also hears:
         Alt/est at -76.8 dBm, on 5500 MHz (20 wide)

    11. Baix/oest <-> Torre 6/dish has interference.
       Cut off without it: 1 home (Torre 6).
       Baix/oest, on 5500 MHz (20 wide), gets its partner at -65.1 dBm, and also hears:
         Alt/est at -76.8 dBm, on 5500 MHz (20 wide)

    Channel plan:
       1. For Baix/oest <-> Torre 1/dish, move to 5540 MHz (20 wide):
          Alt/est
          Mas 1/dish
          Mas 2/dish
          Mas 3/dish
          Mas 4/dish
          Mas 5/dish
    After the plan: 11 good, 0 broken, 0 with interference, 0 homes cut off.

    """
  expect run_on(files, "--plan 100,104,108,112") == CommandResult { exit_code: 1, stdout }
}

test "a group keeps a width that one of its radios has" with scenarios {
  files = [
    roof_at("Vila", 42.1, 2.3, gateway: "yes")
      + dish("Vila", "Moli", 90, 5510)
      + "width: 40\n"
      + dish("Vila", "Puig", 0, 5510)
      + "width: 40\n"
      + dish("Vila", "Riu", 180, 5660),
    roof_at("Moli", 42.1, 2.324242, homes: 9) + dish("Moli", "Vila", 270, 5510) + "width: 40\n",
    roof_at("Puig", 42.117986, 2.3, homes: 2) + dish("Puig", "Vila", 180, 5510) + "width: 40\n",
    roof_at("Riu", 42.082014, 2.3) + dish("Riu", "Vila", 0, 5660) + "width: 40\n",
  ]
  stdout = """
    4 roofs, 6 radios, 3 links: 0 good, 1 broken, 2 with interference.
    Cut off from the internet now: 1 home (Riu).

    1. Moli/vila <-> Vila/moli has interference.
       Cut off without it: 9 homes (Moli).
       Moli/vila, on 5510 MHz (40 wide), gets its partner at -56.7 dBm, and also hears:
         Vila/puig at -81.7 dBm, on 5510 MHz (40 wide)
       Vila/moli, on 5510 MHz (40 wide), gets its partner at -56.7 dBm, and also hears:
         Vila/puig at -50.2 dBm, on 5510 MHz (40 wide)
         Puig/vila at -81.7 dBm, on 5510 MHz (40 wide)

    2. Puig/vila <-> Vila/puig has interference.
       Cut off without it: 2 homes (Puig).
       Puig/vila, on 5510 MHz (40 wide), gets its partner at -56.7 dBm, and also hears:
         Vila/moli at -81.7 dBm, on 5510 MHz (40 wide)
       Vila/puig, on 5510 MHz (40 wide), gets its partner at -56.7 dBm, and also hears:
         Vila/moli at -50.2 dBm, on 5510 MHz (40 wide)
         Moli/vila at -81.7 dBm, on 5510 MHz (40 wide)

    3. Riu/vila <-> Vila/riu is broken.
       Cut off without it: 1 home (Riu).
       Riu/vila is on 5660 MHz (40 wide), but Vila/riu is on 5660 MHz (20 wide).

    Channel plan:
       1. For Moli/vila <-> Vila/moli, move to 5590 MHz (40 wide):
          Puig/vila
          Vila/puig
       2. For Riu/vila <-> Vila/riu, move to 5660 MHz (20 wide):
          Riu/vila
    After the plan: 3 good, 0 broken, 0 with interference, 0 homes cut off.

    """
  expect run_on(files, "--plan 36,5530/40,5590/40,5550/40,132")
    == CommandResult { exit_code: 1, stdout }
}

test "a step keeps its band and its signals, and stays clear of hotspots both ways" with scenarios {
  files = [
    roof_at("Vila", 42.1, 2.3, gateway: "yes")
      + dish("Vila", "Moli", 90, 5180)
      + "power: 10\ngain: 16\n",
    roof_at("Moli", 42.1, 2.39697, homes: 5)
      + dish("Moli", "Vila", 270, 5200)
      + "power: 10\ngain: 16\n",
    roof_at("Puig", 42.1, 2.348485, gateway: "yes")
      + radio("fluix", 0, "5240 MHz", beam: 360)
      + "power: -10\ngain: 20\n"
      + radio("fort", 0, "5260 MHz", beam: 360)
      + "power: 30\ngain: -10\n",
  ]
  stdout = """
    3 roofs, 4 radios, 1 link: 0 good, 1 broken, 0 with interference.
    Cut off from the internet now: 5 homes (Moli).

    1. Moli/vila <-> Vila/moli is broken.
       Cut off without it: 5 homes (Moli).
       Moli/vila is on 5200 MHz (20 wide), but Vila/moli is on 5180 MHz (20 wide).

    Channel plan:
       1. For Moli/vila <-> Vila/moli, move to 5280 MHz (20 wide):
          Moli/vila
          Vila/moli
    After the plan: 1 good, 0 broken, 0 with interference, 0 homes cut off.

    """
  expect run_on(files, "--plan 6,7125/20,48,52,56") == CommandResult { exit_code: 1, stdout }
}

test "a group with a missing partner isn't moved, and its trouble is listed" with scenarios {
  files = [
    roof_at("Vila", 42.1, 2.3, gateway: "yes")
      + dish("Vila", "Moli", 90, 5180)
      + dish("Vila", "Serra", 180, 5180)
      + radio("puig", 0, "5500 MHz", ["Puig/vila", "Font/vila"], beam: 20),
    roof_at("Moli", 42.1, 2.324242, homes: 5) + dish("Moli", "Vila", 270, 5180),
    roof_at("Puig", 42.117986, 2.3, homes: 2) + dish("Puig", "Vila", 180, 5520),
  ]
  stdout = """
    3 roofs, 5 radios, 4 links: 0 good, 3 broken, 1 with interference.
    Cut off from the internet now: 2 homes (Puig).

    1. Moli/vila <-> Vila/moli has interference.
       Cut off without it: 5 homes (Moli).
       Moli/vila, on 5180 MHz (20 wide), gets its partner at -56.2 dBm, and also hears:
         Vila/serra at -81.2 dBm, on 5180 MHz (20 wide)
       Vila/moli, on 5180 MHz (20 wide), gets its partner at -56.2 dBm, and also hears:
         Vila/serra at -49.7 dBm, on 5180 MHz (20 wide)

    2. Puig/vila <-> Vila/puig is broken.
       Cut off without it: 2 homes (Puig).
       Puig/vila is on 5520 MHz (20 wide), but Vila/puig is on 5500 MHz (20 wide).

    3. Vila/puig <-> Font/vila is broken.
       No home is known to depend on it.
       No file describes a roof named Font.

    4. Vila/serra <-> Serra/vila is broken.
       No home is known to depend on it.
       No file describes a roof named Serra.

    Channel plan:
       1. For Moli/vila <-> Vila/moli, move to 5200 MHz (20 wide):
          Moli/vila
          Vila/moli
       No step clears Puig/vila <-> Vila/puig.
    After the plan: 1 good, 3 broken, 0 with interference, 2 homes cut off.

    """
  expect run_on(files, "--plan 40,100,104") == CommandResult { exit_code: 1, stdout }
}

test "after each step, the plan starts again from the top" with scenarios {
  files = [
    roof_at("Vila", 42.1, 2.3, gateway: "yes")
      + dish("Vila", "Moli", 90, 5180)
      + dish("Vila", "Puig", 0, 5510)
      + "width: 40\n",
    roof_at("Moli", 42.1, 2.324242, homes: 9) + dish("Moli", "Vila", 270, 5200),
    roof_at("Puig", 42.117986, 2.3, homes: 2) + dish("Puig", "Vila", 180, 5530) + "width: 40\n",
  ]
  stdout = """
    3 roofs, 4 radios, 2 links: 0 good, 2 broken, 0 with interference.
    Cut off from the internet now: 11 homes (Moli, Puig).

    1. Moli/vila <-> Vila/moli is broken.
       Cut off without it: 9 homes (Moli).
       Moli/vila is on 5200 MHz (20 wide), but Vila/moli is on 5180 MHz (20 wide).

    2. Puig/vila <-> Vila/puig is broken.
       Cut off without it: 2 homes (Puig).
       Puig/vila is on 5530 MHz (40 wide), but Vila/puig is on 5510 MHz (40 wide).

    Channel plan:
       1. For Puig/vila <-> Vila/puig, move to 5590 MHz (40 wide):
          Puig/vila
          Vila/puig
       2. For Moli/vila <-> Vila/moli, move to 5500 MHz (20 wide):
          Moli/vila
          Vila/moli
    After the plan: 2 good, 0 broken, 0 with interference, 0 homes cut off.

    """
  expect run_on(files, "--plan 100,5590/40") == CommandResult { exit_code: 1, stdout }
}

test "steps and the counts after them go by the run's formula" with scenarios {
  // The link's ends hear each other at -61.1 dBm on 5500 MHz, and at -63.3 dBm on 7125 MHz.
  files = [ermita(["Vila/ermita"]), roof_at("Vila", 42.11, 2.3) + dish_to_ermita(180, 5520)]
  expect run_on(files, "--plan 7125/20").stdout.ends_with(
    "Vila/ermita\nAfter the plan: 1 good, 0 broken, 0 with interference, 0 homes cut off.\n"
  )

  still_broken = "After the plan: 0 good, 1 broken, 0 with interference, 1 home cut off.\n"
  expect run_on(files, "--plan 7125/20 --sensitivity -62").stdout
    .ends_with("No step clears Ermita/nord <-> Vila/ermita.\n{still_broken}")
  warning = "   Step 1 leaves its link broken, so mend that first and plan again.\n"
  expect run_on(files, "--plan 7125/20 --sensitivity -60").stdout
    .ends_with("      Vila/ermita\n{warning}{still_broken}")
}

test "a step says so if its link is still broken after the plan, on a page too" with scenarios {
  files = [
    roof_at("Vila", 42.0, 2.0, homes: 0, gateway: "yes")
      + radio("bosc", 0, "5180 MHz", ["Bosc/vila", "Deu/coll"], beam: 20)
      + dish("Vila", "Era", 270, 5220),
    roof_at("Bosc", 42.009, 2.0) + dish("Bosc", "Vila", 180, 5180),
    roof_at("Coll", 42.0, 2.048, homes: 0, gateway: "yes")
      + dish("Coll", "Deu", 0, 5200)
      + dish("Coll", "Font", 230, 5260),
    roof_at("Deu", 42.009, 2.048) + dish("Deu", "Coll", 180, 5200),
    roof_at("Era", 42.0, 1.988, homes: 3) + dish("Era", "Vila", 90, 5240),
    roof_at("Font", 41.991, 2.048, homes: 2) + dish("Font", "Coll", 0, 5280),
  ]
  stdout = """
    6 roofs, 8 radios, 5 links: 2 good, 3 broken, 0 with interference.
    Cut off from the internet now: 5 homes (Era, Font).

    1. Era/vila <-> Vila/era is broken.
       Cut off without it: 3 homes (Era).
       Era/vila is on 5240 MHz (20 wide), but Vila/era is on 5220 MHz (20 wide).

    2. Coll/font <-> Font/coll is broken.
       Cut off without it: 2 homes (Font).
       Coll/font is on 5260 MHz (20 wide), but Font/coll is on 5280 MHz (20 wide).
       Coll/font points at 230°, but its partner is at 180°: 50° off the center of its 20° beam.

    3. Vila/bosc <-> Deu/coll is broken.
       No home is known to depend on it.
       Deu/coll doesn't name Vila/bosc as a partner.
       Vila/bosc is on 5180 MHz (20 wide), but Deu/coll is on 5200 MHz (20 wide).
       Vila/bosc points at 0°, but its partner is at 75.82°: 75.82° off the center of its 20° beam.
       Deu/coll points at 180°, but its partner is at 255.85°: 75.85° off the center of its 20° beam.

    Channel plan:
       1. For Era/vila <-> Vila/era, move to 5500 MHz (20 wide):
          Era/vila
          Vila/era
       2. For Coll/font <-> Font/coll, move to 5500 MHz (20 wide):
          Coll/font
          Font/coll
       Step 2 leaves its link broken, so mend that first and plan again.
       3. For Vila/bosc <-> Deu/coll, move to 5520 MHz (20 wide):
          Bosc/vila
          Coll/deu
          Deu/coll
          Vila/bosc
       Step 3 leaves its link broken, so mend that first and plan again.
    After the plan: 3 good, 2 broken, 0 with interference, 2 homes cut off.

    """
  expect run_on(files, "--plan 100,104,108") == CommandResult { exit_code: 1, stdout }

  page = """
    Faults that concern Bosc: 0 of 3.

    Channel plan:
       3. For Vila/bosc <-> Deu/coll, move to 5520 MHz (20 wide):
          Bosc/vila
          Coll/deu
          Deu/coll
          Vila/bosc
       Step 3 leaves its link broken, so mend that first and plan again.
    After the whole plan: 3 good, 2 broken, 0 with interference, 2 homes cut off.

    """
  expect run_on(files, "--plan 100,104,108 --roof Bosc").stdout.ends_with(page)
}
