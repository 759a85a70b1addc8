import random
import ./helpers { at, between, input_of }
import ./minutes { all_time, per_day }
import ./spell
import ./world { random_world, stamp }

const team = "person ana Z\nperson ben Z\nperson cho Z\nperson dev Z"

// Repairs January 6 to 8, and lists a role's turns, as in "ana 06T00:00 07T00:00".
fn turns(text: Str, role: Role) -> List<Text> {
  given = input_of(text)
  calendar = repair(given, between("2027-01-06T00:00Z", "2027-01-09T00:00Z"))
  calendar.turns(role, all_time).map(turn => {
    from = minutes.format(turn.span.from)
    to = minutes.format(turn.span.to)
    "{given.people[turn.person].name} {from[8..16]} {to[8..16]}"
  })
}

test "an empty calendar is filled a shift at a time" {
  expect turns(team, :primary)
    == ["ana 06T00:00 07T00:00", "cho 07T00:00 08T00:00", "ben 08T00:00 09T00:00"]
  expect turns(team, :backup)
    == ["ben 06T00:00 07T00:00", "dev 07T00:00 08T00:00", "dev 08T00:00 09T00:00"]
  expect turns("{team}\nhandover 2027-02-01T12:00Z 2d", :primary)
    == ["ana 06T00:00 06T12:00", "cho 06T12:00 08T12:00", "ben 08T12:00 09T00:00"]
}

test "a valid turn stays, however unfair it is" {
  unfair = "carried ana 9000\nprimary ana 2027-01-06T00:00Z 2027-01-09T00:00Z"
  expect turns("{team}\n{unfair}", :primary) == ["ana 06T00:00 09T00:00"]
}

test "a broken stretch is offered first to whoever had the easier past duty" {
  broken = """
    person ana Z
    person ben -08:00
    person cho Z
    primary ben 2027-01-04T09:00Z 2027-01-04T12:00Z
    primary cho 2027-01-05T09:00Z 2027-01-05T13:00Z
    primary ana 2027-01-06T00:00Z 2027-01-09T00:00Z
    away ana 2027-01-06
    """
  backup = "person dev Z\nbackup dev 2027-01-06T00:00Z 2027-01-07T00:00Z"
  expect turns("{broken}\n{backup}", :primary)[2..]
    == ["cho 06T00:00 07T00:00", "ana 07T00:00 09T00:00"]

  // With the backup open too, cho trades with ben, who has gone longer without being primary.
  expect turns(broken, :primary)[2..] == ["ben 06T00:00 07T00:00", "ana 07T00:00 09T00:00"]
  expect turns(broken, :backup)[0] == "cho 06T00:00 07T00:00"
}

test "what the first taker can't do is offered again" {
  expect turns("{team}\naway ana 2027-01-06T10:00Z 2027-01-06T12:00Z", :primary)[..3]
    == ["ana 06T00:00 06T10:00", "ben 06T10:00 06T12:00", "ana 06T12:00 07T00:00"]
}

test "the only free person is primary, unless they were published as the backup" {
  expect turns("person ana Z", :primary).size == 3 and turns("person ana Z", :backup).is_empty()
  alone = "person ana Z\nbackup ana 2027-01-06T00:00Z 2027-01-09T00:00Z"
  expect turns(alone, :primary).is_empty() and turns(alone, :backup) == ["ana 06T00:00 09T00:00"]
}

test "a year's burden is even to within one turn" {
  given = input_of("""
    person ana +01:00
    person ben -08:00
    person cho +09:00
    person dev +05:30
    person eve -03:00
    carried eve 500
    away ana 2027-07-01 2027-07-21
    holiday 2027-05-01
    holiday 2027-07-04 ben
    """)
  calendar = repair(given, between("2027-01-01T00:00Z", "2028-01-01T00:00Z"))
  loads = given.policy.loads(given.people, calendar).map(load => load.weighted)
  ordinary_primary_day = (15 + 9 * 2) * 2 * 60
  expect loads.all(one => loads.all(other => one - other <= ordinary_primary_day))
}

// Plans `year` from nothing for a team on one clock, and returns each person's minutes of night.
fn nights_in(year: Span, size: Int, clock: Str) -> List<Int> {
  given = input_of(List.filled_by(size, id => "person p{id} {clock}").join("\n"))
  given.policy.loads(given.people, repair(given, year)).map(load => load.nights)
}

test "three people share a year's nights, and so do six" {
  year = between("2027-01-01T00:00Z", "2028-01-01T00:00Z")
  expect nights_in(year, 3, "Z").map(nights => nights / 60).sorted() == [2187, 2187, 2196]
  expect nights_in(year, 6, "Z").map(nights => nights / 60).sorted()
    == [1089, 1089, 1098, 1098, 1098, 1098]
}

test "over any 365 days, on any one clock, nights differ by at most 18 hours" (seed: u32) {
  var rng = random.new(seed)
  from = rng.below(40_000 * per_day)
  sign = if rng.below(2) == 0 { "+" } else { "-" }
  clock = "{sign}{rng.below(24).zero_pad(2)}:{rng.below(60).zero_pad(2)}"
  nights = nights_in(Span { from, to: from + 365 * per_day }, each(3, 6), clock)
  expect nights.all(one => nights.all(other => one - other <= 18 * 60))
}

test "a leap year's nights are as even, unless six people begin it in the middle of a shift" {
  whole_shifts = between("2028-01-01T00:00Z", "2029-01-01T00:00Z")
  expect nights_in(whole_shifts, 3, "Z").map(nights => nights / 60).sorted() == [2187, 2196, 2205]
  expect nights_in(whole_shifts, 6, "Z").map(nights => nights / 60).sorted()
    == [1089, 1098, 1098, 1098, 1098, 1107]

  // The rule for trades leaves these six 23 hours apart. The owner's bound is for 365 days.
  part_shifts = between("2028-01-01T05:00Z", "2029-01-01T05:00Z")
  expect nights_in(part_shifts, 3, "Z").map(nights => nights / 60).sorted() == [2187, 2196, 2205]
  expect nights_in(part_shifts, 6, "Z").map(nights => nights / 60).sorted()
    == [1089, 1093, 1093, 1098, 1103, 1112]
}

test "holidays can leave nights further apart, since it's burden that's evened out" {
  holidays = "holiday 2027-01-01\nholiday 2027-05-01\nholiday 2027-12-25"
  given = input_of("person ana Z\nperson ben Z\nperson cho Z\n{holidays}")
  calendar = repair(given, between("2027-01-01T00:00Z", "2028-01-01T00:00Z"))
  expect given.policy.loads(given.people, calendar).map(load => load.nights / 60)
    == [2178, 2205, 2187]
}

// Cho flies from Seoul to Seattle on the morning of the 7th, and lands on the 6th again.
const flight = """
  person ana Z
  person cho +09:00
  clock cho 2027-01-07T10:00+09:00 -08:00
  primary cho 2027-01-06T00:00Z 2027-01-09T00:00Z
  """

test "someone who has gone isn't called back when their clock returns to the day before" {
  gone = each("leaves cho 2027-01-06", "away cho 2027-01-07 2027-01-20")
  expect turns("{flight}\n{gone}", :primary).filter(turn => turn.starts_with("cho"))
    == ["cho 06T00:00 06T15:00"]
}

test "an absence lasts until its last day is over for good" {
  expect turns("{flight}\naway cho 2027-01-06", :primary).filter(turn => turn.starts_with("cho"))
    == ["cho 07T08:00 09T00:00"]
}

test "a newcomer starts once their first day has begun for good" {
  expect turns("{flight}\njoins cho 2027-01-07", :primary).filter(turn => turn.starts_with("cho"))
    == ["cho 07T08:00 09T00:00"]
}

test "someone who joins during a shift has a head start from as much of it as is filled" {
  // Ana's morning as primary raises ben's head start from 20 to 35, which is more than cho's 30.
  text = "person ana Z\nperson ben Z\nperson cho Z\njoins ben 2027-01-06T08:00Z\ncarried ana 10"
  expect turns("{text}\ncarried cho 30", :primary)[0] == "ana 06T00:00 07T00:00"
  expect turns("{text}\ncarried cho 30", :backup)[0] == "cho 06T00:00 07T00:00"
  expect turns("{text}\ncarried cho 50", :backup)[1] == "ben 06T08:00 07T00:00"
}

test "time away is caught up on, but never past the limit" {
  given = input_of("{team}\nperson eve Z\nrest 48h 1d\naway ana 2027-07-01 2027-07-21")
  calendar = repair(given, between("2027-01-01T00:00Z", "2028-01-01T00:00Z"))
  expect spell.long_spells(given.people, calendar, 0).all(list => list.is_empty())
  loads = given.policy.loads(given.people, calendar).map(load => load.weighted)
  expect loads.all(one => loads.all(other => one - other <= 66 * 60))
}

const pair = "person ana Z\nperson ben Z\ncarried ana 500"

test "a trainee is primary for just the minutes that would otherwise be a gap" {
  training = "{pair}\ntrainee ben 2027-01-31"
  hours = "2027-01-06T02:00Z 2027-01-06T22:00Z"
  expect turns("{training}\n{each("away", "backup")} ana {hours}", :primary)[..3]
    == ["ana 06T00:00 06T02:00", "ben 06T02:00 06T22:00", "ana 06T22:00 07T00:00"]
}

test "the end of training doesn't divide a stretch, but what's left of one is offered afresh" {
  text = "{pair}\nperson cho Z\ncarried cho 900\ntrainee ben 2027-01-06T06:00Z"
  expect turns(text, :primary)[..2] == ["ana 06T00:00 07T00:00", "ben 07T00:00 08T00:00"]
  expect turns("{text}\naway ana 2027-01-06T18:00Z 2027-01-07T00:00Z", :primary)[..2]
    == ["ana 06T00:00 06T18:00", "ben 06T18:00 07T00:00"]
}

test "a trainee's published turn stays, even as primary" {
  text = "{pair}\ntrainee ben 2027-01-31\nprimary ben 2027-01-05T00:00Z 2027-01-09T00:00Z"
  expect turns(text, :primary) == ["ben 05T00:00 09T00:00"]
}

test "a trainee who's the only one free is primary, and the gap is the backup's" {
  alone = "person ana Z\ntrainee ana 2027-01-31"
  expect turns(alone, :primary).size == 3 and turns(alone, :backup).is_empty()
}

test "if nothing is open or broken before a handover, any now up to it gives the same turns" (
  seed: u32,
) {
  var rng = random.new(seed)
  world = random_world(edit rng)
  var given = input_of("{world.text}\nperson ana Z\nperson ben Z")
  due = given.handover.next_after(at(stamp(world.now)))
  end = due + 1 + rng.below(3 * given.handover.interval)

  // Ana and ben are first by name and never absent, and they have all of this time.
  sound = Span { from: due - 1 - rng.below(2 * given.handover.interval), to: due }
  given.calendar.assign(:primary, sound, 0)
  given.calendar.assign(:backup, sound, 1)

  on_time = repair(given, Span { from: due, to: end })
  for now in [sound.from, sound.from + rng.below(sound.length()), due - 1] {
    early = repair(given, Span { from: now, to: end })
    for role in Role.all {
      expect early.turns(role, all_time) == on_time.turns(role, all_time)
    }
  }
}

// Each run is at any time of day, and extends the calendar to less than a quarter of an interval
// before or after a handover.
test "three people take turns at being primary as their calendar is extended" (seed: u32) {
  var rng = random.new(seed)
  handover = "handover 2027-01-04T00:00Z {each("1d", "7d")}"
  var given = input_of("person ana Z\nperson ben Z\nperson cho Z\n{handover}")
  interval = given.handover.interval
  start = given.handover.anchor + rng.below(interval)
  until = given.handover.anchor + 2 * interval + rng.below(interval / 2 - 1) - (interval / 4 - 1)
  for run in 0..30 {
    ahead = Span { from: start + run * interval, to: until + run * interval }
    given.calendar = repair(given, ahead)
  }

  for run in 0..25 {
    window = Span { from: start + run * interval, to: start + (run + 4) * interval }
    expect Set.of(given.calendar.turns(:primary, window).map(turn => turn.person)).size == 3
  }
}

test "the shortest limit of any line holds a handover back, even if it applies to nobody there" {
  early = "{team}\nhandover 2027-01-06T04:00Z 1d"
  expect turns("{early}\nrest 28h 1d", :primary)[0] == "ana 06T00:00 07T04:00"
  limits = each(
    "rest 27h 1d",
    "rest 27h 1d\nrest 7d 1d ana ben cho dev",
    "rest 7d 1d\nrest 27h 1d dev\nleaves dev 2026-12-31",
  )
  expect turns("{early}\n{limits}", :primary)[0] == "ana 06T00:00 06T04:00"
}
