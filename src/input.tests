import random
import ./helpers { at, between, input_of }
import ./minutes { all_time }
import ./world { date, offset_text, stamp }

fn complaint(text: Str) -> Text {
  _ = input_of(text) catch e { return "{e.place}: {e.message}" }
  "none"
}

test "lines may come in any order" {
  given = input_of("""
    gap backup 2027-01-08T00:00Z 2027-01-09T00:00Z
    clock ben 2027-10-31T01:00Z +01:00
    clock ben 2027-03-28T01:00Z +02:00
    primary ben 2027-01-04T00:00Z 2027-01-05T00:00Z
    leaves ana 2027-01-31
    away ana 2027-02-10
    person ben +01:00
    person ana Z
    """)
  expect given.people.map(member => member.name) == ["ana", "ben"]
  expect given.people[1].offsets.at(at("2027-03-28T00:59Z")) == 60
  expect given.people[1].offsets.at(at("2027-03-28T01:00Z")) == 120
  expect given.people[1].offsets.at(at("2027-10-31T01:00Z")) == 60
  expect given.people[0].status_at(at("2027-02-10T12:00Z")) == :left
  expect given.calendar.holder(:primary, at("2027-01-04T23:59Z")) == 1
  expect given.published == between("2027-01-04T00:00Z", "2027-01-09T00:00Z")
}

test "duty that's listed twice counts once" {
  given = input_of("""
    person ana Z
    primary ana 2027-01-04T00:00Z 2027-01-06T00:00Z
    primary ana 2027-01-04T00:00Z 2027-01-05T00:00Z
    primary ana 2027-01-05T00:00Z 2027-01-07T00:00Z
    """)
  expect given.calendar.turns(:primary, all_time).sum(turn => turn.span.length()) == 3 * 1440
}

test "two people can't have the same role at once" {
  expect complaint("""
    person ana Z
    person ben Z
    backup ana 2027-01-04T00:00Z 2027-01-09T00:00Z
    backup ana 2027-01-05T00:00Z 2027-01-06T00:00Z
    backup ben 2027-01-08T23:59Z 2027-01-10T00:00Z
    """)
    == "in:5: ana is already backup at 2027-01-08T23:59Z, by in:3"
}

test "a misspelled name is refused, so that no absence is missed" {
  expect complaint("person ana Z\naway anna 2027-01-04") == "in:2: no person line names anna"
  line = each(
    "joins anna 2027-01-04",
    "leaves anna 2027-01-04",
    "trainee anna 2027-01-04",
    "clock anna 2027-01-04 Z",
    "holiday 2027-01-04 ana anna",
    "carried anna 1",
    "rest 2d 1d ana anna",
    "backup anna 2027-01-04T00:00Z 2027-01-05T00:00Z",
  )
  expect complaint("person ana Z\n{line}") == "in:2: no person line names anna"
}

// These are all of Unicode's line breaks, at which an editor may show a new line.
test "a line that follows a comment is either read or refused, whatever the line break" {
  before = each("#", "# Vacations", "holiday 2027-01-01 # New Year")
  line_break =
    each("\n", "\r\n", "\r\r\n", "\r", "\u{b}", "\u{c}", "\u{85}", "\u{2028}", "\u{2029}")
  text = "person ana Z\n{before}{line_break}away ana 2027-01-07"
  if line_break.ends_with("\n") {
    expect input_of(text).people[0].status_at(at("2027-01-07T12:00Z")) == :away
  } else {
    expect complaint(text) == "in:2: lines have to end with LF or CR LF"
  }
}

test "what can only be said once is refused the second time" {
  expect complaint("person ana Z\nperson ana +01:00") == "in:2: person ana is already given at in:1"
  expect complaint("person ana Z\nleaves ana 2027-01-04\nleaves ana 2027-01-05")
    == "in:3: when ana leaves is already given at in:2"
  expect complaint("person ana Z\njoins ana 2027-01-04\njoins ana 2027-01-04")
    == "in:3: when ana joins is already given at in:2"
  expect complaint("person ana Z\ntrainee ana 2027-01-04\ntrainee ana 2027-01-04")
    == "in:3: when ana's training ends is already given at in:2"
  expect complaint("person ana Z\nclock ana 2027-01-04T00:00Z +01:00\nclock ana 2027-01-04 Z")
    == "in:3: ana's clock change at 2027-01-04T00:00Z is already given at in:2"
}

test "a turn that's also listed in part stays whole, in either order" {
  whole = "primary ana 2027-01-06T00:00Z 2027-01-08T00:00Z"
  start = "primary ana 2027-01-06T00:00Z 2027-01-07T00:00Z"
  given = input_of("person ana Z\n{each("{whole}\n{start}", "{start}\n{whole}")}")
  expect given.calendar.turns(:primary, all_time).map(turn => turn.span)
    == [between("2027-01-06T00:00Z", "2027-01-08T00:00Z")]
}

// The clock jumps by up to 22 hours each way, so it often passes a midnight twice.
test "however a clock changes, an absence has no hole and nobody returns after leaving" (
  seed: u32,
) {
  var rng = random.new(seed)
  var text = "person ana Z\n"
  for day in 0..5 {
    offset = "{["+", "-"][rng.below(2)]}{rng.below(12).zero_pad(2)}:00"
    text.add("clock ana {stamp(48 * day + rng.below(48))} {offset}\n")
  }

  first = date(1 + rng.below(2))
  line = each("away ana {first}", "away ana {first} {date(3)}", "leaves ana {first}")
  ana = input_of(text + line).people[0]
  statuses = List.filled_by(7 * 48, tick => ana.status_at(at(stamp(tick))))
  runs = statuses.chunks_by(status => status).map(run => run[0])
  if line.starts_with("leaves") {
    expect runs == [:free, :left]
  } else {
    expect runs == [:free, :away, :free]
  }
}

test "someone is absent until their first day begins on their own clock, even if they're away" {
  joins = each("joins ana 2027-01-07", "joins ana 2027-01-06T15:00Z")
  ana = input_of("{joins}\nperson ana +09:00\naway ana 2027-01-06").people[0]
  expect ana.status_at(all_time.from) == :not_joined
  expect ana.status_at(at("2027-01-06T14:59Z")) == :not_joined
  expect ana.status_at(at("2027-01-06T15:00Z")) == :free
}

test "someone has to join before they leave, if only by a minute" {
  leaver = "person ana +01:00\nleaves ana {each("2027-01-06", "2027-01-06T23:00Z")}"
  expect complaint("joins ana {each("2027-01-06", "2027-01-06T22:59Z")}\n{leaver}") == "none"
  expect complaint("joins ana {each("2027-01-07", "2027-01-06T23:00Z", "9998-12-31")}\n{leaver}")
    == "in:1: ana has to join before they leave"
}

test "someone may join on the first or the last date there is, on any clock" {
  first = each("0001-01-01", "0001-01-01T00:00Z", "9998-12-31", "9998-12-31T23:59Z")
  expect complaint("person ana {each("-23:59", "+23:59")}\njoins ana {first}") == "none"
}

test "someone is a trainee until their last day ends on their own clock, and is free meanwhile" {
  trainee = each("trainee ana 2027-01-06", "trainee ana 2027-01-06T15:00Z")
  ana = input_of("{trainee}\nperson ana Z\nclock ana 2027-01-05 +09:00").people[0]
  expect ana.is_trainee(all_time.from) and ana.is_trainee(at("2027-01-06T14:59Z"))
  expect not ana.is_trainee(at("2027-01-06T15:00Z"))
  expect ana.status_at(at("2027-01-06T14:59Z")) == :free
}

test "training lasts until its last day is over for good, as an absence does" {
  // Cho flies from Seoul to Seattle on the morning of the 7th, and lands on the 6th again.
  flight = "person cho +09:00\nclock cho 2027-01-07T10:00+09:00 -08:00"
  cho = input_of("{flight}\ntrainee cho 2027-01-06\naway cho 2027-01-06").people[0]
  minute = at(each("2027-01-06T15:00Z", "2027-01-07T07:59Z", "2027-01-07T08:00Z"))
  expect cho.is_trainee(minute) == (minute < at("2027-01-07T08:00Z"))
  expect cho.is_trainee(minute) == (cho.status_at(minute) == :away)
}

test "training may end on the first or the last date there is, on any clock" {
  ana = "person ana {each("-23:59", "+23:59")}\njoins ana 2027-01-04\nleaves ana 2027-01-08"
  today = at("2027-01-06T00:00Z")
  first = each("0001-01-01", "0001-01-01T00:00Z")
  last = each("9998-12-31", "9998-12-31T23:59Z")
  expect not input_of("{ana}\ntrainee ana {first}").people[0].is_trainee(today)
  expect input_of("{ana}\ntrainee ana {last}").people[0].is_trainee(today)
}

// Returns each person's limit and rest, in hours.
fn limits(text: Str) -> List<(Int, Int)?> {
  people = input_of("person ana Z\nperson ben Z\nperson cho Z\n{text}").people
  people.map(member => member.limit.map(limit => (limit.on_call / 60, limit.rest / 60)))
}

test "a limit for some people replaces the general one, in either order" {
  expect limits("rest 3d 12h ana cho ana") == [(72, 12), none, (72, 12)]
  expect limits(each("rest 48h 1d\nrest 3d 12h ben", "rest 3d 12h ben\nrest 48h 1d"))
    == [(48, 24), (72, 12), (48, 24)]
}

test "a second general limit is refused, and so is a second one for a person" {
  expect complaint("rest 2d 1d\nrest 2d 1d") == "in:2: the general limit is already given at in:1"
  expect complaint("person ana Z\nperson ben Z\nrest 2d 1d ana ben\nrest 3d 1d ben")
    == "in:4: ben's limit is already given at in:3"
}

test "a limit has to be at least the handover interval, wherever that's given" {
  name = each("", "ana")
  weekly = "person ana Z\nhandover 2027-01-04T09:00Z 7d"
  expect complaint("rest 168h 1h {name}\n{weekly}") == "none"
  expect complaint("rest 167h 1h {name}\n{weekly}")
    == "in:1: the limit is shorter than the handover interval of 168h"
  expect complaint("rest 23h 1d {name}\nperson ana Z")
    == "in:1: the limit is shorter than the handover interval of 24h"
  expect complaint("rest 8h 1d {name}\nperson ana Z\nhandover 2027-01-04T09:00Z 8h") == "none"
}

// The lines fall on three days, and their offsets are far enough apart to put any two out of order.
test "clock lines are refused just if a DATE is repeated or puts two out of order" (seed: u32) {
  var rng = random.new(seed)
  var text = "person ana Z\nperson ben Z\n", changes = List<(Int, Int, Int, Bool)>()
  for _ in 0..2 + rng.below(4) {
    who = rng.below(4) / 3
    day = 1 + rng.below(3)
    offset = 4 * rng.below(23) - 44
    is_by_date = rng.below(3) == 0
    from = 48 * day - offset + if is_by_date { 0 } else { 4 * rng.below(12) }
    when = if is_by_date { date(day) } else { stamp(from, rng.below(53) - 24) }
    text.add("clock {["ana", "ben"][who]} {when} {offset_text(offset)}\n")
    changes.push((who, day, from, is_by_date))
  }

  var has_clash = false, has_repeat = false
  for index, (who, day, from, is_by_date) in changes {
    for (other, other_day, other_from, other_is_by_date) in changes[..index] {
      if who != other { continue }
      is_reversed = (day - other_day) * (from - other_from) < 0
      if (is_by_date or other_is_by_date) and is_reversed { has_clash = true }
      if is_by_date and other_is_by_date and day == other_day { has_clash = true }
      if from == other_from { has_repeat = true }
    }
  }

  expect complaint(text).contains("give a TIME") == has_clash
  expect (complaint(text) == "none") == not (has_clash or has_repeat)
}

test "a traveller's clock lines are read if both give a TIME, even across the date line" {
  east = "clock ana 2027-03-10T22:00+04:00 +04:00\nclock ana 2027-03-11T22:00+11:00 +11:00"
  west = "clock ana 2027-03-12T00:00Z +13:00\nclock ana 2027-03-12T03:00Z -10:00"
  ana = input_of("person ana Z\n{east}\n{west}").people[0]
  expect ana.offsets.at(at("2027-03-11T12:00Z")) == 11 * 60
  expect ana.offsets.at(at("2027-04-05T00:00Z")) == -10 * 60
}

test "a clash between clock lines is found past a third, and names the two" {
  expect complaint("""
    person ana Z
    clock ana 2027-03-11T00:30+11:00 +11:00
    clock ana 2027-03-10T15:00+01:00 +01:00
    clock ana 2027-03-10 -15:00
    """)
    == "in:2: this clock line takes effect before the one at in:4, which is for an earlier day,"
      + " so give a TIME for each"
  expect complaint("person ana Z\nclock ana 2027-03-11 Z\nclock ana 2027-03-11 Z")
    == "in:2: this clock line has the same DATE as the one at in:3, so give a TIME for each"
}
