import ./helpers { at, between, input_of }
import ./repair

// Ana carries 66 and was primary yesterday. Ben carries 73 and has never been, so it's his turn.
const pair = """
  person ana Z
  person ben Z
  primary ana 2027-01-05T00:00Z 2027-01-06T00:00Z
  backup ben 2027-01-05T00:00Z 2027-01-06T00:00Z
  carried ben 40
  """
const wednesday = between("2027-01-06T00:00Z", "2027-01-07T00:00Z")

// Returns the primary and the backup at noon on January 6, as in "ana ben".
fn crew(text: Str, ahead: Span = wednesday) -> Text {
  given = input_of(text)
  calendar = repair.repair(given, ahead)
  names = [calendar.primary, calendar.backup].filter_map(rota => {
    rota.at(at("2027-01-06T12:00Z")).map(id => given.people[id].name)
  })

  names.join(" ")
}

test "a traded stretch may begin at now, or end where the calendar does" {
  from = each("2027-01-06T00:00Z", "2027-01-06T09:17Z")
  to = each("2027-01-06T15:41Z", "2027-01-07T00:00Z", "2027-01-07T03:00Z")
  expect crew(pair, between(from, to)) == "ben ana"
}

test "there's no trade if either is away for a minute of the stretch" {
  minute = each("2027-01-06T00:00Z 2027-01-06T00:01Z", "2027-01-06T23:59Z 2027-01-07T00:00Z")
  expect crew("{pair}\naway {each("ana", "ben")} {minute}") == "ana ben"
}

test "there's no trade if a minute of just one role is published, even to its taker" {
  turn = each("primary ana", "backup ben")
  expect crew("{pair}\n{turn} 2027-01-06T23:59Z 2027-01-07T00:00Z") == "ana ben"
}

test "there's no trade if the two roles' stretches end at different times" {
  // Cho's turn begins just after the handover, so that role's stretch runs on to meet it.
  turn = "person cho Z\ncarried cho 500\n{each("primary", "backup")} cho"
  ahead = between("2027-01-06T00:00Z", "2027-01-08T00:00Z")
  expect crew("{pair}\n{turn} 2027-01-07T01:00Z 2027-01-08T00:00Z", ahead) == "ana ben"
  expect crew("{pair}\n{turn} 2027-01-07T00:00Z 2027-01-08T00:00Z", ahead) == "ben ana"
}

test "a published turn counts as being primary if it stays, and not if it's cut out" {
  text = """
    person ana Z
    person ben Z
    person cho Z
    carried ben 10
    carried cho 500
    primary ana 2027-01-01T12:00Z 2027-01-01T13:00Z
    primary ben 2027-01-05T12:00Z 2027-01-05T13:00Z
    primary cho 2027-01-05T13:00Z 2027-01-06T00:00Z
    backup dev 2027-01-05T12:00Z 2027-01-06T00:00Z
    person dev Z
    leaves dev 2027-01-05
    away ana 2027-01-05
    """
  ahead = between("2027-01-05T12:00Z", "2027-01-07T00:00Z")
  expect crew(text, ahead) == "ana ben"
  expect crew("{text}\naway ben 2027-01-05", ahead) == "ben ana"
}

test "one minute too much burden stops a trade" {
  // Ben now carries 132, which is ana's 66 and the 66 that the stretch would weigh on her.
  level = pair.replace("carried ben 40", "carried ben 99")
  expect crew(level) == "ben ana"
  expect crew("{level}\nbackup ben 2027-01-04T12:00Z 2027-01-04T12:01Z") == "ana ben"
}

test "the limit is what the stretch would weigh on the first, and not on the second" {
  heavy = pair.replace("carried ben 40", "carried ben 150")
  expect crew("{heavy}\nholiday 2027-01-06 ana") == "ben ana"
  expect crew("{heavy}\nholiday 2027-01-06 ben") == "ana ben"
}

test "a head start counts in a trade" {
  // Ben starts level with the 66 that ana had when he joined, and may be up to 66 ahead of her.
  newcomer = """
    person ana Z
    person ben Z
    joins ben 2027-01-06
    primary ana 2027-01-05T00:00Z 2027-01-06T00:00Z
    """
  expect crew("{newcomer}\ncarried ben 66") == "ben ana"
  expect crew("{newcomer}\ncarried ben 67") == "ana ben"
}

test "there's no trade if the second is a trainee at the stretch's first minute" {
  expect crew("{pair}\ntrainee ben 2027-01-06T00:01Z") == "ana ben"
  expect crew("{pair}\ntrainee ben 2027-01-06T00:00Z") == "ben ana"
}

test "two trainees cover a stretch that nobody else can, and don't trade" {
  expect crew("{pair}\ntrainee ana 2027-01-31\ntrainee ben 2027-01-31") == "ana ben"
}

// Publishes both roles between two times, to people who are never offered anything.
fn with_published(text: Str, times: [Str]) -> Text {
  turns = times.map(span => "primary cho {span}\nbackup dev {span}")
  "{text}\nperson cho Z\nperson dev Z\ncarried cho 900\ncarried dev 900\n{turns.join("\n")}"
}

test "a stretch is traded if under a quarter of an interval is published at each end of its shift" {
  first = each("00:01", "05:59", "06:00")
  last = each("23:59", "18:01", "18:00")
  ends = ["2027-01-06T00:00Z 2027-01-06T{first}Z", "2027-01-06T{last}Z 2027-01-07T00:00Z"]
  expect crew(with_published(pair, [ends[0], ends[1]]))
    == if first == "06:00" or last == "18:00" { "ana ben" } else { "ben ana" }
}

test "there's no trade if a shift's open time is in two stretches" {
  minute = each("2027-01-06T00:01Z 2027-01-06T00:02Z", "2027-01-06T23:58Z 2027-01-06T23:59Z")
  expect crew(with_published(pair, [minute])) == "ana ben"
}

test "someone may be absent, or in training, until the stretch that's traded begins" {
  late = with_published(pair, ["2027-01-06T00:00Z 2027-01-06T03:00Z"])
  line = each("away ben 2027-01-06T00:00Z", "trainee ben")
  expect crew("{late}\n{line} 2027-01-06T03:00Z") == "ben ana"
  expect crew("{late}\n{line} 2027-01-06T03:01Z") == "ana ben"
}

test "a head start counts in a trade, even if its owner joins after the shift begins" {
  // Ben starts at the mean of 66, 12 and 6, and may be 54 ahead of ana's 66.
  newcomer = """
    person ana Z
    person ben Z
    person cho Z
    person dev Z
    joins ben 2027-01-06T03:00Z
    primary ana 2027-01-05T00:00Z 2027-01-06T00:00Z
    primary cho 2027-01-06T00:00Z 2027-01-06T03:00Z
    backup dev 2027-01-06T00:00Z 2027-01-06T03:00Z
    away cho 2027-01-06T03:00Z 2027-01-07T00:00Z
    away dev 2027-01-06T03:00Z 2027-01-07T00:00Z
    """
  expect crew("{newcomer}\ncarried ben 92") == "ben ana"
  expect crew("{newcomer}\ncarried ben 93") == "ana ben"
}

test "a stretch that both roles have is traded, even if a handover beside it moves in only one" {
  // One role is cut from 22:00 to 01:00, and eve takes that, so its handover moves to 01:00.
  late = with_published(pair, ["2027-01-05T22:00Z 2027-01-06T03:00Z"])
    .replace("2027-01-05T00:00Z 2027-01-06T00:00Z", "2027-01-04T22:00Z 2027-01-05T22:00Z")
  away = "away {each("cho", "dev")} 2027-01-05T22:00Z 2027-01-06T01:00Z"
  eve = "person eve Z\nleaves eve 2027-01-06T01:00Z"
  expect crew("{late}\n{away}\n{eve}", between("2027-01-05T12:00Z", "2027-01-07T00:00Z"))
    == "ben ana"
}
