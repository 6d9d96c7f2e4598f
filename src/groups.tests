import ./samples { radio, roof, valley_of }

// Each roof has one radio, x, with these partners, which are separated by spaces. This gives the
// roofs of each group.
fn groups_of(partners: [Str]) -> List<Text> {
  names = "ABCDEF"
  files = List.filled_by(
    partners.size,
    at => roof(names[at..at + 1], F64(at), 0.0)
      + radio("x", 0, 36, partners[at].words().map(name => Text(name))),
  )
  Groups(valley_of(files).stations).members
    .filter(ids => not ids.is_empty())
    .map(ids => ids.sorted().map(id => names[id..id + 1]).join(""))
    .sorted()
}

test "a hotspot is a group alone, and so is a radio whose partner doesn't exist" {
  expect groups_of([]).is_empty()
  expect groups_of(["", "A/typo", "Nowhere/x"]) == ["A", "B", "C"]
}

test "a sector and its clients are one group, whichever end names the other" {
  expect groups_of(["C/x", "", "A/x B/x", "C/x", "F/x", "E/x"]) == ["ABCD", "EF"]
}

test "groups are joined through any number of others, and round a ring" {
  expect groups_of(["F/x", "E/x", "D/x", "B/x", "F/x", "C/x"]) == ["ABCDEF"]
}
