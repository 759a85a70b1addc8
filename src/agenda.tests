import ./helpers { between, input_of }

// Lists the steps for January 6 and 7, as in "backup 06T00 07T00".
fn steps_for(text: Str) -> List<Text> {
  given = input_of("person ana Z\n{text}")
  ahead = between("2027-01-06T00:00Z", "2027-01-08T00:00Z")
  steps(given.handover, given.calendar, ahead).map(step => match step {
    :settle(end) => "settle {hour(end)}"
    :fill(role, shift) => "{role.name} {hour(shift.from)} {hour(shift.to)}"
    :trade(stretch) => "trade {hour(stretch.from)} {hour(stretch.to)}"
  })
}

fn hour(minute: Minute) -> Text { minutes.format(minute)[8..13] }

test "each shift is filled with the primary first, and is then considered for a trade" {
  expect steps_for("") == [
    "settle 06T00",
    "primary 06T00 07T00",
    "settle 06T00",
    "backup 06T00 07T00",
    "trade 06T00 07T00",
    "settle 07T00",
    "primary 07T00 08T00",
    "settle 07T00",
    "backup 07T00 08T00",
    "trade 07T00 08T00",
  ]
}

test "a backup's shift waits for every primary's shift that it overlaps" {
  expect steps_for("backup ana 2027-01-07T02:00Z 2027-01-08T00:00Z") == [
    "settle 06T00",
    "primary 06T00 07T00",
    "settle 06T00",
    "primary 07T00 08T00",
    "settle 06T00",
    "backup 06T00 07T02",
  ]
}

test "a shift that's wholly published takes no step" {
  expect steps_for("primary ana 2027-01-06T00:00Z 2027-01-08T00:00Z")
    == ["settle 06T00", "backup 06T00 07T00", "settle 07T00", "backup 07T00 08T00"]
}
