import ./helpers { between, input_of }
import ./report

// Cuts a calendar that runs from January 4 to 11, at the start of January 6.
fn cut(text: Str) -> List<Text> {
  var given = input_of("person ana +01:00\nperson ben -08:00\n{text}")
  cut_broken(edit given.calendar, given.people, between("2027-01-06T00:00Z", "2027-01-11T00:00Z"))
  week = between("2027-01-04T00:00Z", "2027-01-11T00:00Z")
  report.calendar_text(given.calendar, given.people, week).lines().map(line => Text(line))
}

test "only the minutes of an absence are cut" {
  expect cut("""
    primary ana 2027-01-04T00:00Z 2027-01-11T00:00Z
    backup ben 2027-01-04T00:00Z 2027-01-11T00:00Z
    away ben 2027-01-07 2027-01-08
    """)
    == [
      "primary ana 2027-01-04T00:00Z 2027-01-11T00:00Z",
      "backup ben 2027-01-04T00:00Z 2027-01-07T08:00Z",
      "gap backup 2027-01-07T08:00Z 2027-01-09T08:00Z",
      "backup ben 2027-01-09T08:00Z 2027-01-11T00:00Z",
    ]
}

test "past duty stands, even if the person had already left" {
  expect cut("""
    primary ana 2027-01-04T00:00Z 2027-01-11T00:00Z
    backup ben 2027-01-04T00:00Z 2027-01-11T00:00Z
    leaves ana 2027-01-01
    """)
    == [
      "primary ana 2027-01-04T00:00Z 2027-01-06T00:00Z",
      "backup ben 2027-01-04T00:00Z 2027-01-11T00:00Z",
      "gap primary 2027-01-06T00:00Z 2027-01-11T00:00Z",
    ]
}

test "someone who has both roles stays primary" {
  expect cut("""
    primary ana 2027-01-04T00:00Z 2027-01-11T00:00Z
    backup ana 2027-01-04T00:00Z 2027-01-11T00:00Z
    """)
    == [
      "primary ana 2027-01-04T00:00Z 2027-01-11T00:00Z",
      "backup ana 2027-01-04T00:00Z 2027-01-06T00:00Z",
      "gap backup 2027-01-04T00:00Z 2027-01-11T00:00Z",
    ]
}
