test "a time is read with its offset" {
  expect parse("1970-01-02T00:01Z") == 1441
  expect parse("1970-01-01T05:45+05:45") == 0
  expect parse("1969-12-31T20:30-03:30") == 0
  expect parse_day("1970-01-02") == Span { from: 1440, to: 2880 }
}

// These numbers come from Python's datetime, so they don't depend on `format`.
test "dates are counted through leap years and centuries" {
  expect parse("2027-01-06T09:00Z") == 29_987_100
  expect parse("2028-02-29T23:59-08:00") == 30_591_839
  expect parse("2100-03-01T00:00+05:45") == 68_458_695
}

test "a time that's malformed, or has no offset, is refused" {
  expect parse(
    each(
      "",
      "2027-01-06",
      "2027-01-06T09:00",
      "2027-01-06T9:00Z",
      "2027-01-06T24:00Z",
      "2027-01-06T09:60Z",
      "2027-01-06T09:00:30Z",
      "2027-02-29T09:00Z",
      "2027-01-06T09:00+24:00",
      "2027-01-06T09:00+01",
      "2027-01-06T09:00Zé",
    )
  ) is none
}

test "the first and last minutes can be shown on any clock, and nothing beyond them is read" {
  expect parse("0001-01-01T00:00Z") == all_time.from
  expect parse("9998-12-31T23:59Z") == all_time.to - 1
  expect format(all_time.from, -1439) == "0000-12-31T00:01-23:59"
  expect format(all_time.to - 1, 1439) == "9999-01-01T23:58+23:59"
  expect parse(each("0001-01-01T00:00+00:01", "9998-12-31T23:59-00:01")) is none
}

test "a time reads back as it was written" (count: i32, offset: Offset) {
  minute = Int(count) / 4
  expect parse(format(minute, offset)) == minute
}
