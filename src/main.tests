// Runs the real main on a simulated machine, and tests its options and exit codes. The tests of
// every other subject are in end_to_end/, and use these helpers.
import server/scenarios { CommandResult, run_command, start_command, write_file }
import ./samples { radio, roof, roof_at }

// Runs a test's commands on a machine whose folder net has two roofs with a good link.
pub fn with_tool(scene: fn()) {
  hub = roof("Hub", 0.0, 0.0) + radio("east", 90, 36, ["Mas/west"])
  mas = roof("Mas", 2.0, 0.0, homes: 3) + radio("west", 270, 36, ["Hub/east"])
  files: [(Str, [u8])] = [("net/hub.roof", hub), ("net/mas.ROOF", mas), ("docs/notes.txt", "hi")]
  scenarios.run(main, autostart: false, files: files, scene)
}

// The report on the folder net.
pub const all_is_well = "2 roofs, 2 radios, 1 link: 1 good, 0 broken, 0 with interference.\n"
  + "Every home has a working route to the internet.\n"

// Runs the tool on a folder that has these files.
pub fn run_on(files: [Text], options: Str = "") -> CommandResult {
  var result = CommandResult {}
  with_tool(() => {
    for at, text in files { write_file("valley/{at}.roof", text) }
    result = run_command("valley {options}")
  })

  result
}

pub fn refusal(stderr: Str) -> CommandResult { CommandResult { exit_code: 2, stderr } }

test "a fault, or a roof that's cut off, exits with 1" with scenarios {
  with_tool(() => {
    expect run_command("net/hub.roof").exit_code == 1

    write_file("net/alone.roof", roof("Alone", 5.0, 5.0))
    result = run_command("net --all")
    expect result.exit_code == 1
    expect result.stdout.contains("now: 1 home (Alone).") and result.stdout.contains("Good links:")
  })
}

test "options supply the formula" with scenarios {
  with_tool(() => {
    // 20 + 2 * 14.8 - (100 + 30 * log10(2) + 1 * log10(5180)) is -63.1.
    formula = "--loss-base 100 --loss-distance 30 --loss-frequency 1"
    expect run_command("net {formula} --sensitivity -63.1").exit_code == 0
    expect run_command("net {formula} --sensitivity -63").stdout
      .contains("at -63.1 dBm, but needs -63.0")

    write_file(
      "net/hub.roof",
      roof("Hub", 0.0, 0.0) + radio("east", 90, 36, ["Mas/west"]) + radio("back", 270, 36),
    )
    expect run_command("net").exit_code == 1
    expect run_command("net --off-beam 40").exit_code == 0
    expect run_command("net --off-beam -1").exit_code == 2
  })
}

test "the last of a repeated option counts" with scenarios {
  (first, last) = each(
    ("--roof Hub", "--roof Mas"),
    ("--plan 100", "--plan 104"),
    ("--sensitivity -10", "--sensitivity -85"),
  )
  with_tool(() => {
    write_file("net/mas.ROOF", roof("Mas", 2.0, 0.0) + radio("west", 270, 40, ["Hub/east"]))
    expect run_command("net {first} {last}") == run_command("net {last}")
    expect run_command("net {first}") != run_command("net {last}")
  })
}

test "a reader that goes away ends the tool with 141" with scenarios {
  with_tool(() => {
    process = start_command("net")
    process.close_output()
    expect process.wait_for_exit(1m) == 141
  })
}

test "all of the formula's numbers can be supplied at once" with scenarios {
  files = [
    roof_at("Vila", 42.0, 2.0, homes: 0, gateway: "yes")
      + radio("mas", 0, 36, ["Mas/vila"], beam: 20)
      + radio("puig", 180, 36, ["Puig/vila"], beam: 20),
    roof_at("Mas", 42.02, 2.0, homes: 2) + radio("vila", 180, 36, ["Vila/mas"], beam: 20),
    roof_at("Puig", 41.94, 2.0, homes: 3)
      + radio("vila", 0, 36, ["Vila/puig"], beam: 20)
      + "power: 17\n",
  ]
  options = "--all --loss-base 30 --loss-distance 25.5 --loss-frequency 21 --off-beam 40 "
    + "--sensitivity -60 --sensitivity -75"
  stdout = """
    3 roofs, 4 radios, 2 links: 0 good, 1 broken, 1 with interference.
    Cut off from the internet now: 3 homes (Puig).

    1. Puig/vila <-> Vila/puig is broken.
       Cut off without it: 3 homes (Puig).
       Vila/puig gets its partner at -75.4 dBm, but needs -75.0 dBm.
       Vila/puig, on 5180 MHz (20 wide), gets its partner at -75.4 dBm, and also hears:
         Vila/mas at -67.1 dBm, on 5180 MHz (20 wide)

    2. Mas/vila <-> Vila/mas has interference.
       Cut off without it: 2 homes (Mas).
       Vila/mas, on 5180 MHz (20 wide), gets its partner at -60.3 dBm, and also hears:
         Vila/puig at -67.1 dBm, on 5180 MHz (20 wide)

    """
  expect run_on(files, options) == CommandResult { exit_code: 1, stdout }
}
