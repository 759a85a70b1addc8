import ./helpers { at, between, input_of }
import ./repair

// Ana carries 66 and was primary yesterday. Ben carries 73 and has never been, so it's his turn.
const pair = """
  person ana Z
  person ben Z
  primary ana 2027-01-05T00:00Z 2027-01-06T00:00Z
  backup ben 2027-01-05T00:00Z 2027-01-06T00:00Z
  carried ben 40
  """
const wednesday = between("2027-01-06T00:00Z", "2027-01-07T00:00Z")

// Returns the primary and the backup at noon on January 6, as in "ana ben".
fn crew(text: Str, ahead: Span = wednesday) -> Text {
  given = input_of(text)
  calendar = repair.repair(given, ahead)
  names = [calendar.primary, calendar.backup].filter_map(rota => {
    rota.at(at("2027-01-06T12:00Z")).map(id => given.people[id].name)
  })

  names.join(" ")
}

test "a shift may begin at now, or end where the calendar does" {
  from = each("2027-01-06T00:00Z", "2027-01-06T09:17Z")
  to = each("2027-01-06T15:41Z", "2027-01-07T00:00Z", "2027-01-07T03:00Z")
  expect crew(pair, between(from, to)) == "ben ana"
}

test "there's no trade if either is away for a minute of the shift" {
  minute = each("2027-01-06T00:00Z 2027-01-06T00:01Z", "2027-01-06T23:59Z 2027-01-07T00:00Z")
  expect crew("{pair}\naway {each("ana", "ben")} {minute}") == "ana ben"
}

test "there's no trade if a minute of either role is published, even to its taker" {
  turn = each("primary ana", "backup ben")
  expect crew("{pair}\n{turn} 2027-01-06T23:59Z 2027-01-07T00:00Z") == "ana ben"
}

test "there's no trade if the two roles' shifts end at different times" {
  // Cho's turn begins just after the handover, so that role's shift runs on to meet it.
  turn = "person cho Z\ncarried cho 500\n{each("primary", "backup")} cho"
  ahead = between("2027-01-06T00:00Z", "2027-01-08T00:00Z")
  expect crew("{pair}\n{turn} 2027-01-07T01:00Z 2027-01-08T00:00Z", ahead) == "ana ben"
  expect crew("{pair}\n{turn} 2027-01-07T00:00Z 2027-01-08T00:00Z", ahead) == "ben ana"
}

test "a published turn counts as being primary if it stays, and not if it's cut out" {
  text = """
    person ana Z
    person ben Z
    person cho Z
    carried ben 10
    carried cho 500
    primary ana 2027-01-01T12:00Z 2027-01-01T13:00Z
    primary ben 2027-01-05T12:00Z 2027-01-05T13:00Z
    primary cho 2027-01-05T13:00Z 2027-01-06T00:00Z
    backup dev 2027-01-05T12:00Z 2027-01-06T00:00Z
    person dev Z
    leaves dev 2027-01-05
    away ana 2027-01-05
    """
  ahead = between("2027-01-05T12:00Z", "2027-01-07T00:00Z")
  expect crew(text, ahead) == "ana ben"
  expect crew("{text}\naway ben 2027-01-05", ahead) == "ben ana"
}

test "one minute too much burden stops a trade" {
  // Ben now carries 132, which is ana's 66 and the 66 that the shift would weigh on her.
  level = pair.replace("carried ben 40", "carried ben 99")
  expect crew(level) == "ben ana"
  expect crew("{level}\nbackup ben 2027-01-04T12:00Z 2027-01-04T12:01Z") == "ana ben"
}

test "the limit is what the shift would weigh on the first, and not on the second" {
  heavy = pair.replace("carried ben 40", "carried ben 150")
  expect crew("{heavy}\nholiday 2027-01-06 ana") == "ben ana"
  expect crew("{heavy}\nholiday 2027-01-06 ben") == "ana ben"
}

test "a head start counts in a trade" {
  // Ben starts level with the 66 that ana had when he joined, and may be up to 66 ahead of her.
  newcomer = """
    person ana Z
    person ben Z
    joins ben 2027-01-06
    primary ana 2027-01-05T00:00Z 2027-01-06T00:00Z
    """
  expect crew("{newcomer}\ncarried ben 66") == "ben ana"
  expect crew("{newcomer}\ncarried ben 67") == "ana ben"
}

test "there's no trade if the second is a trainee at the shift's first minute" {
  expect crew("{pair}\ntrainee ben 2027-01-06T00:01Z") == "ana ben"
  expect crew("{pair}\ntrainee ben 2027-01-06T00:00Z") == "ben ana"
}

test "two trainees cover a shift that nobody else can, and don't trade" {
  expect crew("{pair}\ntrainee ana 2027-01-31\ntrainee ben 2027-01-31") == "ana ben"
}
