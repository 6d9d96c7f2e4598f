// Which files are read, and what happens to those that can't be used.
import server/scenarios { CommandResult, main_host, run_command, write_file }
import ../main { all_is_well, refusal, run_on, with_tool }
import ../samples { radio, roof, roof_at }
import ./valleys { example_files, linked_on }

test "a folder is the same as its roof files, and other files in it are ignored" with scenarios {
  with_tool(() => {
    write_file("net/README", "not a roof")
    write_file("net/._hub.roof", "not a roof")
    expect run_command("net") == CommandResult { stdout: all_is_well }
    expect run_command("net/mas.ROOF net/hub.roof") == run_command("net")
  })
}

test "a subfolder isn't read, even if it's named like a roof's file" with scenarios {
  with_tool(() => {
    write_file("net/2025/hub.roof", "not a roof")
    write_file("net/old.roof/hub.roof", "not a roof")
    expect run_command("net") == CommandResult { stdout: all_is_well }

    write_file("docs/old.roof/hub.roof", "not a roof")
    expect run_command("docs") == refusal("linkcheck: docs: this folder has no .roof files\n")
  })
}

test "a file that an editor saved as .roof.txt is read, and a .roof.bak isn't" with scenarios {
  with_tool(() => {
    for (name, bytes) in example_files {
      saved_as = match name {
        "ermita.roof" => "ermita.roof.txt"
        "can-puig.roof" => "CAN-PUIG.ROOF.TXT"
        else => name
      }

      write_file("example/{name}", bytes)
      write_file("valley/{saved_as}", bytes)
      if name == "el-moli.roof" { write_file("valley/el-moli.roof.bak", bytes) }
    }

    write_file("valley/notes.txt", "Bring the long ladder.\n")
    expect run_command("valley") == run_command("example")
  })
}

// The bits of `capitals` say which of the name's characters are in upper case.
test "a folder's file is read just if it has a roof's ending, in any case" (capitals: u32)
    with scenarios {
  with_tool(() => {
    for (ending, is_read) in [
      (".roof", true),
      (".roof.txt", true),
      (".txt.roof", true),
      (".txt", false),
      ("roof.txt", false),
      (".roof.bak", false),
      (".roof.txt~", false),
      (".roof.txt.txt", false),
    ] {
      var name = ""
      for at, c in "mas{ending}".char_list() {
        name.add(if (capitals >> at) & 1 == 1 { "{c}".upper_ascii() } else { "{c}" })
      }

      // A hidden copy and a subfolder are passed over, whatever their endings.
      folder = "with{ending}"
      write_file("{folder}/hub.roof", roof("Hub", 0.0, 0.0))
      write_file("{folder}/{name}", roof("Mas", 1.0, 0.0))
      write_file("{folder}/.{name}", "not a roof")
      write_file("{folder}/old-{name}/hub.roof", "not a roof")
      count = run_command(folder).stdout.cut(',').0
      expect (name, count) == (name, if is_read { "2 roofs" } else { "1 roof" })
    }
  })
}

test "two files for one roof are duplicates, whatever their endings" with scenarios {
  with_tool(() => {
    write_file("net/hub.roof.txt", roof("Hub", 0.0, 0.0))
    expect run_command("net")
      == refusal("linkcheck: net/hub.roof.txt: the roof Hub is also described in net/hub.roof\n")
  })
}

test "input that can't be used gets no report" with scenarios {
  with_tool(() => {
    expect run_command("x") == refusal("linkcheck: x: no such file or folder\n")
    expect run_command("docs") == refusal("linkcheck: docs: this folder has no .roof files\n")
    expect run_command("").exit_code == 2

    write_file("net/a.roof", "roof: A\nlatitude: north")
    write_file("net/b.roof", "")
    expect run_command("net/") == refusal(
      "linkcheck: net/a.roof:2: latitude should be degrees north, from -90 to 90, not \"north\"\n"
        + "linkcheck: net/b.roof:1: this roof has no `roof:` line\n"
    )
  })
}

test "a file that can't be read doesn't hide what's wrong with the others" with scenarios {
  with_tool(() => {
    write_file("net/a.roof", "")
    write_file("net/z.roof", "homes")
    main_host().edit_disk(disk => { disk.denied = ["net/hub.roof"] })
    expect run_command("x docs net") == refusal(
      "linkcheck: x: no such file or folder\n"
        + "linkcheck: docs: this folder has no .roof files\n"
        + "linkcheck: net/a.roof:1: this roof has no `roof:` line\n"
        + "linkcheck: net/hub.roof: access is denied\n"
        + "linkcheck: net/z.roof:1: expected `key: value`, not \"homes\"\n"
    )
  })
}

test "a comment doesn't swallow the lines that an editor shows below it" with scenarios {
  hotspot = "# for customers\n" + radio("wifi", 0, "5500 MHz", beam: 360)
  pasted =
    roof_at("Bar", 42.105, 2.3, gateway: "yes") + hotspot.replace("\n", each("\r", "\u{2028}"))
  files = linked_on("100")[..2] + [pasted]
  expect run_on(files)
    == refusal("linkcheck: valley/2.roof:6: each line has to end with LF or CR LF\n")
}

test "a file from Notepad is read, with its capitals and its decimal commas" with scenarios {
  vila = """
    # Desat amb el bloc de notes
    Roof: Vila
    Latitude: 42,00
    Longitude: 2
    Homes: 0
    Gateway: Yes

    Radio: nord  # al campanar
      Direction: 347,5
      Beam: 25
      Channel: 5510 MHz
      Width: 40
      Power: 17,5
      Partner: MAS  NOU/vila
      Partner: Coll/vila

    """
  client = radio("vila", 180, "5510 MHz", ["Vila/nord"], beam: 20) + "width: 40\n"
  files = [
    "\u{feff}" + vila.replace("\n", "\r\n"),
    roof_at("Mas Nou", 42.01, 2.0, homes: 2) + client,
    roof_at("Coll", 42.02, 2.0, homes: 3) + client.replace("direction: 180", "direction: 190.01"),
  ]
  stdout = """
    3 roofs, 3 radios, 2 links: 1 good, 1 broken, 0 with interference.
    Cut off from the internet now: 3 homes (Coll).

    1. Coll/vila <-> Vila/nord is broken.
       Cut off without it: 3 homes (Coll).
       Coll/vila points at 190.01°, but its partner is at 180°: 10.01° off the center of its 20° beam.

    Good links:
       Mas Nou/vila <-> Vila/nord: 1.11 km on 5510 MHz (40 wide), received at -56.0 and -53.5 dBm

    """
  expect run_on(files, "--all") == CommandResult { exit_code: 1, stdout }
}

test "a second file for a roof is a duplicate, even if it differs in its case and its homes"
    with scenarios {
  with_tool(() => {
    write_file("valley/vila.roof", roof_at("Vila", 42.0, 2.0, homes: 0, gateway: "yes"))
    write_file("valley/mas.roof", roof_at("Mas", 42.01, 2.0, homes: 2))
    write_file("valley/mas.roof.txt", roof_at("MAS", 42.01, 2.0, homes: 3))
    expect run_command("valley") == refusal(
      "linkcheck: valley/mas.roof.txt: the roof MAS is also described in valley/mas.roof\n"
    )
  })
}
