import ./helpers { between, input_of }
import ./repair

fn changes_in(text: Str) -> Text {
  given = input_of(text)
  ahead = between("2027-01-06T00:00Z", "2027-01-09T00:00Z")
  changes_text(given, repair.repair(given, ahead), ahead)
}

test "each person's changes are on their own clock, with the reasons" {
  expect changes_in("""
    person ana Z
    person ben -08:00
    person cho +09:00
    person dev Z
    clock ben 2027-01-08T12:00Z -07:00
    leaves ana 2027-01-06
    away cho 2027-01-07
    leaves dev 2026-12-31
    holiday 2027-01-08 ben
    primary ana 2027-01-05T00:00Z 2027-01-09T00:00Z
    backup cho 2027-01-05T00:00Z 2027-01-09T00:00Z
    """)
    == """
      # Changes as of 2027-01-06T00:00Z, on each person's own clock
      #
      # ana: burden 132 (was 264), nights 18h, holidays 0h
      #   - primary 2027-01-07T00:00Z to 2027-01-09T00:00Z (left the team)
      #
      # ben: burden 183 (was 0), nights 17h, holidays 16h
      #   + backup  2027-01-06T07:00-08:00 to 2027-01-06T16:00-08:00 (for cho)
      #   + primary 2027-01-06T16:00-08:00 to 2027-01-08T17:00-07:00 (for ana)
      #
      # cho: burden 99 (was 132), nights 27h, holidays 0h
      #   - backup  2027-01-07T00:00+09:00 to 2027-01-08T00:00+09:00 (away)
      #
      # dev: burden 0 (was 0), nights 0h, holidays 0h
      #   no changes

      """
}

test "a turn that nobody had, and one that was doubled, are both described" {
  lines = changes_in("""
    person ana Z
    primary ana 2027-01-06T00:00Z 2027-01-07T00:00Z
    backup ana 2027-01-06T00:00Z 2027-01-07T00:00Z
    """)
  expect lines.lines()[3..] == [
    "#   - backup  2027-01-06T00:00Z to 2027-01-07T00:00Z (already primary)",
    "#   + primary 2027-01-07T00:00Z to 2027-01-09T00:00Z",
  ]
}

test "covering for two colleagues in a row is two changes, and so is losing a turn for two reasons" {
  lines = changes_in("""
    person ana Z
    person ben Z
    person cho Z
    away ana 2027-01-06
    leaves ana 2027-01-06
    leaves ben 2027-01-01
    primary ana 2027-01-06T00:00Z 2027-01-08T00:00Z
    primary ben 2027-01-08T00:00Z 2027-01-09T00:00Z
    """)
  expect lines.lines().filter(line => line.starts_with("#   ")) == [
    "#   - primary 2027-01-06T00:00Z to 2027-01-07T00:00Z (away)",
    "#   - primary 2027-01-07T00:00Z to 2027-01-08T00:00Z (left the team)",
    "#   - primary 2027-01-08T00:00Z to 2027-01-09T00:00Z (left the team)",
    "#   + primary 2027-01-06T00:00Z to 2027-01-08T00:00Z (for ana)",
    "#   + primary 2027-01-08T00:00Z to 2027-01-09T00:00Z (for ben)",
  ]
}

test "spells over the limit follow the changes, whole, in order and rounded up" {
  lines = changes_in("""
    person ana +01:00
    clock ana 2027-01-06T00:00Z +02:00
    rest 1d 1d
    primary ana 2027-01-01T00:00Z 2027-01-03T00:00Z
    primary ana 2027-01-05T00:00Z 2027-01-06T00:01Z
    away ana 2027-01-06T00:01Z 2027-01-07T12:00Z
    """)
  expect lines.lines()[3..] == [
    "#   + primary 2027-01-07T14:00+02:00 to 2027-01-09T02:00+02:00",
    "#   ! no rest 2027-01-05T01:00+01:00 to 2027-01-06T02:01+02:00 (25h on call)",
    "#   ! no rest 2027-01-07T14:00+02:00 to 2027-01-09T02:00+02:00 (36h on call)",
  ]
}

// The model counts in half hours, so it can't see where the rounding turns.
test rounded_hours {
  29 => 0
  30 => 1
  89 => 1
}
