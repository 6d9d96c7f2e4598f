// These tests run the real main on a simulated machine.
import server/scenarios { CommandResult, run_command, start_command, write_file }
import ./samples { radio, roof }

// Runs a test's commands on a machine whose folder net has two roofs with a good link.
fn with_tool(scene: fn()) {
  hub = roof("Hub", 0.0, 0.0) + radio("east", 90, 36, "Mas/west")
  mas = roof("Mas", 2.0, 0.0, homes: 3) + radio("west", 270, 36, "Hub/east")
  files: [(Str, [u8])] = [("net/hub.roof", hub), ("net/mas.ROOF", mas), ("docs/notes.txt", "hi")]
  scenarios.run(main, autostart: false, files: files, scene)
}

const all_is_well = "2 roofs, 2 radios, 1 link: 1 good, 0 broken, 0 with interference.\n"
  + "Every home has a working route to the internet.\n"

test "a folder is the same as its roof files, and other files in it are ignored" with scenarios {
  with_tool(() => {
    write_file("net/README", "not a roof")
    write_file("net/._hub.roof", "not a roof")
    expect run_command("net") == CommandResult { stdout: all_is_well }
    expect run_command("net/mas.ROOF net/hub.roof") == run_command("net")
  })
}

test "a fault, or a roof that's cut off, exits with 1" with scenarios {
  with_tool(() => {
    expect run_command("net/hub.roof").exit_code == 1

    write_file("net/alone.roof", roof("Alone", 5.0, 5.0))
    result = run_command("net --all")
    expect result.exit_code == 1
    expect result.stdout.contains("now: 1 home (Alone).") and result.stdout.contains("Good links:")
  })
}

const example_files = embed "../example/"
const readme: [u8] = embed "../README.md"

test "the example prints what README.md shows" with scenarios {
  with_tool(() => {
    for (name, bytes) in example_files { write_file("example/{name}", bytes) }
    result = run_command("example")
    expect result.exit_code == 1 and readme.contains("```text\n{result.stdout}```")
  })
}

test "options supply the formula" with scenarios {
  with_tool(() => {
    // 20 + 2 * 14.8 - (100 + 30 * log10(2) + 1 * log10(5180)) is -63.1.
    formula = "--loss-base 100 --loss-distance 30 --loss-frequency 1"
    expect run_command("net {formula} --sensitivity -63.1").exit_code == 0
    expect run_command("net {formula} --sensitivity -63").stdout
      .contains("at -63.1 dBm, but needs -63.0")

    write_file(
      "net/hub.roof",
      roof("Hub", 0.0, 0.0) + radio("east", 90, 36, "Mas/west") + radio("back", 270, 36),
    )
    expect run_command("net").exit_code == 1
    expect run_command("net --off-beam 40").exit_code == 0
    expect run_command("net --off-beam -1").exit_code == 2
  })
}

fn refusal(stderr: Str) -> CommandResult { CommandResult { exit_code: 2, stderr } }

test "input that can't be used gets no report" with scenarios {
  with_tool(() => {
    expect run_command("x") == refusal("linkcheck: x: no such file or folder\n")
    expect run_command("docs") == refusal("linkcheck: docs: this folder has no .roof files\n")
    expect run_command("").exit_code == 2

    write_file("net/a.roof", "roof: A\nlatitude: north")
    write_file("net/b.roof", "")
    expect run_command("net/") == refusal(
      "linkcheck: net/a.roof:2: latitude should be degrees north, from -90 to 90, not \"north\"\n"
        + "linkcheck: net/b.roof:1: this roof has no `roof:` line\n"
    )
  })
}

test "a reader that goes away ends the tool with 141" with scenarios {
  with_tool(() => {
    process = start_command("net")
    process.close_output()
    expect process.wait_for_exit(1m) == 141
  })
}
