import ./checked { check }
import ./samples { radio, roof }

const hub = roof("Hub", 0.0, 0.0) + radio("e", 90, 36, ["Mas/w"])

test "a good link is only listed on request" {
  mas = roof("Mas", 1.0, 0.0) + radio("w", 270, 36, ["Hub/e"]) + "power: 10"
  summary = """
    2 roofs, 2 radios, 1 link: 1 good, 0 broken, 0 with interference.
    Every home has a working route to the internet.

    """
  expect check([hub, mas]).text() == summary
  expect check([hub, mas]).text(shows_all: true)
    == summary
      + "\nGood links:\n"
      + "   Hub/e <-> Mas/w: 1.00 km on 5180 MHz (20 wide), received at -67.1 and -57.1 dBm\n"
}

test "mismatched ends" {
  expect check([hub, roof("Mas", 1.0, 0.0, homes: 3) + radio("w", 300, 40)]).text() == """
    2 roofs, 2 radios, 1 link: 0 good, 1 broken, 0 with interference.
    Cut off from the internet now: 3 homes (Mas).

    1. Hub/e <-> Mas/w is broken.
       Cut off without it: 3 homes (Mas).
       Mas/w doesn't name Hub/e as a partner.
       Hub/e is on 5180 MHz (20 wide), but Mas/w is on 5200 MHz (20 wide).
       Mas/w points at 300°, but its partner is at 270°: 30° off the center of its 30° beam.

    """
}

test "each other defect has its own words" {
  west = radio("w", 270, 36, ["Hub/e"])
  expect check([hub]).text().ends_with("depend on it.\n   No file describes a roof named Mas.\n")
  expect check([hub, roof("Mas", 1.0, 0.0)]).text().ends_with("   Mas has no radio named w.\n")
  expect check([hub, roof("Mas", 0.0, 0.0) + west]).text().contains("have the same position")
  expect check([hub, roof("Mas", 100.0, 0.0) + west])
    .text()
    .ends_with("   Mas/w gets its partner at -97.1 dBm, but needs -85.0 dBm.\n")
  expect check([roof("Mas", 1.0, 0.0)]).text().contains("No roof is a gateway")
}

test "long lists are cut short, unless all is asked for" {
  var files: List<Text> = [hub, roof("Mas", 1.0, 0.0) + radio("w", 270, 36, ["Hub/e"])]
  for n in 2..=8 { files.push(roof("N{n}", F64(n), 0.0) + radio("x", 270, 38)) }

  expect check(files).text() == """
    9 roofs, 9 radios, 1 link: 0 good, 0 broken, 1 with interference.
    Cut off from the internet now: 7 homes (N2, N3, N4, N5, N6 and 2 more).

    1. Hub/e <-> Mas/w has interference.
       Cut off without it: 1 home (Mas).
       Hub/e, on 5180 MHz (20 wide), gets its partner at -57.1 dBm, and also hears:
         N2/x at -63.2 dBm, on 5190 MHz (20 wide)
         N3/x at -66.7 dBm, on 5190 MHz (20 wide)
         N4/x at -69.2 dBm, on 5190 MHz (20 wide)
         N5/x at -71.1 dBm, on 5190 MHz (20 wide)
         N6/x at -72.7 dBm, on 5190 MHz (20 wide)
         and 2 more
       Mas/w, on 5180 MHz (20 wide), gets its partner at -57.1 dBm, and also hears:
         N2/x at -82.2 dBm, on 5190 MHz (20 wide)

    """

  in_full = check(files).text(shows_all: true)
  expect in_full.contains("N7, N8).")
    and in_full.contains("N8/x at")
    and not in_full.contains("more")
}

test "a fault concerns a roof whose radio is too far down its list to be printed" {
  var files: List<Text> = [hub, roof("Mas", 1.0, 0.0) + radio("w", 270, 36, ["Hub/e"])]
  for n in 2..=8 { files.push(roof("N{n}", F64(n), 0.0) + radio("x", 270, 38)) }

  whole = check(files).text()
  expect not whole.contains("N8")
  expect check(files).text(page_for: "N8") == whole.replace(
    "\n\n1. ",
    "\nFaults that concern N8: 1 of 1.\nN8 is cut off from the internet now.\n\n1. ",
  )
}

test "a roof with no good link gets no heading for them" {
  files: List<Text> = [
    hub,
    roof("Mas", 1.0, 0.0) + radio("w", 270, 36, ["Hub/e"]),
    roof("Bar", 5.0, 5.0),
  ]
  expect check(files)
    .text(shows_all: true, page_for: "Bar")
    .ends_with("concern Bar: 0 of 0.\nBar is cut off from the internet now.\n")
}

test "a page's counts have commas, and its faults' numbers don't" {
  missing = List.filled_by(1001, at => "Mas/x{at.zero_pad(4)}")
  files: List<Text> = [roof("Hub", 0.0, 0.0) + radio("e", 90, 36, missing), roof("Mas", 1.0, 0.0)]
  page = check(files).text(page_for: "Mas")
  expect page.lines()[2] == "Faults that concern Mas: 1,001 of 1,001."
  expect page.contains("\n1001. Hub/e <-> Mas/x1000 is broken.\n")
}
