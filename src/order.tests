// Checks the order of the printed report, on generated valleys whose names are awkward to sort.
import random
import unicode
import ./checked { check }
import ./samples { radio }

// Both lists are in order of their names.
const roof_names: List<Text> = ["Àngel", "bosc", "Hub", "Mas", "Màs", "Mas Nou"]
const radio_names: List<Text> = ["est", "Nord", "nòrd", "nord 2"]

type RoofNumber = Int where 0 <= it < 6
type RadioNumber = Int where 0 <= it < 4
data End { roof: RoofNumber, radio: RadioNumber }

// `from` names `to`. Only a radio that names another exists, and only a roof that has a radio.
data Plan { from: End, to: End, is_one_sided: Bool }
type Plans = List<Plan> where it.size <= 16

fn partners_of(end: End, plans: [Plan]) -> List<End> {
  var partners = List<End>()
  for plan in plans {
    if plan.from.roof == plan.to.roof { continue }
    if plan.from == end { partners.push_unique(plan.to) }
    if plan.to == end and not plan.is_one_sided { partners.push_unique(plan.from) }
  }

  partners
}

fn shuffled(take texts: List<Text>, edit rng: random.Rng) -> List<Text> {
  rng.shuffle(edit texts)
  texts
}

// The seed decides the order of the files, of their radios and of each radio's partners.
fn files_of(plans: [Plan], seed: u64) -> List<Text> {
  var rng = random.new(seed), files = List<Text>()
  for roof, roof_name in roof_names {
    var radios = List<Text>()
    for at, radio_name in radio_names {
      partners = partners_of(End { roof, radio: at }, plans)
        .map(end => "{roof_names[end.roof].upper_ascii()}/{radio_names[end.radio]}")
      if partners.is_empty() { continue }
      channel = [36, 100, 100, 100][at]
      radios.push(radio(radio_name, 0, channel, shuffled(partners, edit rng), beam: 360))
    }

    if radios.is_empty() { continue }
    files.push(samples.roof(roof_name, 0.1 * F64(roof), 0.0) + shuffled(radios, edit rng).join(""))
  }

  shuffled(files, edit rng)
}

fn report_on(plans: [Plan], seed: u64, shows_all: Bool) -> Text {
  check(files_of(plans, seed)).text(shows_all)
}

fn place_of(name: Str, names: [Text]) -> Int {
  names.find_where(one => unicode.lower(one) == unicode.lower(name)) else panic("a known name")
}

// The places of the four names in "ROOF/RADIO <-> ROOF/RADIO".
fn places_in(title: Str) -> List<Int> {
  [roof, radio, far_roof, far_radio] =
    title.replace(" <-> ", "/").split('/').map(it => Text(it)) else panic("a title has four names")
  [
    place_of(roof, roof_names),
    place_of(radio, radio_names),
    place_of(far_roof, roof_names),
    place_of(far_radio, radio_names),
  ]
}

// A printed fault's place in the ranking.
fn rank_of(fault: Str) -> (Int, Bool, List<Int>) {
  [heading, stakes, ..] = fault.lines() else panic("a fault has a heading and its stakes")
  homes = if stakes.contains("No home") {
    0
  } else {
    stakes.words().list()[4].to_int() else panic("a count of homes")
  }

  title = heading.split_text(". ")[1].trim_suffix(" is broken.").trim_suffix(" has interference.")
  (-homes, heading.ends_with(" has interference."), places_in(title))
}

test "faults are printed by homes, kind and name, and good links by name" (
  plans: Plans,
  seed: u64,
) {
  (rest, good_links) = report_on(plans, seed, true).cut_text("\nGood links:\n")
  expect rest.split_text("\n\n")[1..].map(rank_of).is_sorted()
  if good_links is some(listed) {
    expect listed.lines().map(line => places_in(line.cut(':').0.trim())).is_sorted()
  }
}

test "the order of files, radios and partners doesn't matter" (plans: Plans, shows_all: Bool) {
  report = report_on(plans, 0, shows_all)
  for seed in 1..=3 { expect report_on(plans, u64(seed), shows_all) == report }
}

// Each name comes before all that follow it.
const ordered_names: List<Text> = [
  "Àngel", "Anna", "Cana", "Caña", "canal", "Cella", "Cel·la", "Celler", "Ceŀlí", "Celso", "Èric",
  "Ermita", "Moli", "Molí", "Moli Nou", "Molí Vell", "Òdena", "Olot", "Puça", "Pucs", "Raïm",
  "Raix", "sé", "Següent", "Seguit", "Úrsula", "Vila",
]

// The report has both texts, in this order.
fn expect_order(files: [Text], first: Str, second: Str) {
  text = check(files).text(shows_all: true)
  expect text.find_bytes(first) is some(one)
    and text.find_bytes(second) is some(other)
    and one < other
}

test "any two names have one order, wherever the report lists them" {
  hub = samples.roof("Hub", 0.0, 0.0)
  for at, name in ordered_names {
    for later in ordered_names[at + 1..] {
      // An accent can also be typed as a character of its own.
      first = if at % 2 == 0 { unicode.nfd(name) } else { name }
      (one, other) = (samples.roof(first, 0.1, 0.0), samples.roof(later, 0.1, 0.0))

      // Roofs that are cut off, and the ends of a link.
      expect_order([hub, other, one], "({first}, ", " {later})")
      linked: List<Text> = [
        other + radio("x", 0, 36, ["{first}/x"], beam: 360),
        one + radio("x", 0, 36, ["{later}/x"], beam: 360),
      ]
      expect_order(linked, "{first}/x <->", "<-> {later}/x")

      // Links from a roof's radios, and links to roofs and to radios that don't exist.
      expect_order(
        [hub + radio(later, 0, 36, ["Z/x"], beam: 360) + radio(first, 0, 36, ["Z/x"], beam: 360)],
        "/{first} <->",
        "/{later} <->",
      )
      expect_order(
        [hub + radio("x", 0, 36, ["{later}/a", "{first}/b"], beam: 360)],
        " {first}/b",
        " {later}/a",
      )
      expect_order(
        [hub + radio("x", 0, 36, ["Z/{later}", "Z/{first}"], beam: 360)],
        "Z/{first} is",
        "Z/{later} is",
      )

      // Transmitters that are equally loud.
      link: List<Text> = [
        hub + radio("x", 0, 36, ["Z/x"], beam: 360),
        samples.roof("Z", 0.0, 0.1) + radio("x", 0, 36, ["Hub/x"], beam: 360),
      ]
      expect_order(
        link + [other + radio("x", 0, 36, beam: 360), one + radio("x", 0, 36, beam: 360)],
        " {first}/x at",
        " {later}/x at",
      )
    }
  }
}
