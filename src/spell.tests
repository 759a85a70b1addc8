import ./helpers { at, input_of }

const new_year = at("2027-01-01T00:00Z")

// Writes ana's turn, in minutes from the start of 2027.
fn turn(role: Str, from: Int, to: Int) -> Text {
  "{role} ana {minutes.format(new_year + from)} {minutes.format(new_year + to)}\n"
}

// Ana may be on call for 120 minutes between rests of 60.
fn spells_of(turns: Str) -> Spells {
  given = input_of("person ana Z\nhandover 2027-01-01T00:00Z 1h\nrest 2h 1h\n{turns}")
  by_person(given.people, given.calendar)[0] else panic("ana has a limit")
}

// Returns each one's start, end and length.
fn in_minutes(spells: [Spell]) -> List<(Int, Int, Int)> {
  spells.map(spell => (spell.span.from - new_year, spell.span.to - new_year, spell.length))
}

test "a break that's a minute short of a rest neither counts nor ends a spell" {
  first = turn("primary", 0, 10)
  expect in_minutes(spells_of(first + turn("backup", 69, 80)).list) == [(0, 80, 21)]
  expect in_minutes(spells_of(first + turn("backup", 70, 80)).list) == [(0, 10, 10), (70, 80, 10)]
}

test "a minute in both roles counts once" {
  expect in_minutes(spells_of(turn("primary", 0, 30) + turn("backup", 20, 50)).list)
    == [(0, 50, 50)]
}

test "new duty can join two spells, or fill a break inside one" {
  var spells = spells_of(turn("primary", 0, 10) + turn("primary", 130, 140))
  spells.add(Span { from: new_year + 69, to: new_year + 71 })
  expect in_minutes(spells.list) == [(0, 140, 22)]
  spells.add(Span { from: new_year + 20, to: new_year + 25 })
  expect in_minutes(spells.list) == [(0, 140, 27)]
}

test "a spell is listed if it's a minute over the limit, and has a minute still to run" {
  spells = spells_of(turn("primary", 0, 121) + turn("primary", 200, 320))
  expect in_minutes(spells.over_limit(new_year + 120)) == [(0, 121, 121)]
  expect spells.over_limit(new_year + 121).is_empty()
}
