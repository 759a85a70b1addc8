fn complaint(line: [u8]) -> Text {
  _ = parse(line) catch e { return e.message }
  "none"
}

test "blank lines and comments say nothing" { expect parse(each("", " \t", "# person")) is none }

test "a turn is read, whatever its spacing and offsets" {
  expect parse("  backup\tana 1970-01-01T02:00+01:00  1970-01-02T00:00Z # swapped")
    == :turn(:backup, "ana", Span { from: 60, to: 1440 })
}

test "an absence includes its last date, but not its end time" {
  expect parse("away ana 1970-01-02") == :away("ana", :date(1440), :date(2880))
  expect parse("away ana 1970-01-01 1970-01-02") == :away("ana", :date(0), :date(2880))
  expect parse("away ana 1970-01-01T00:00Z 1970-01-02T00:00Z")
    == :away("ana", :time(0), :time(1440))
}

test "someone who leaves still works their last date" {
  expect parse("leaves ana 1970-01-01") == :leaves("ana", :date(1440))
  expect parse("leaves ana 1970-01-01T00:30Z") == :leaves("ana", :time(30))
  expect parse(each("leaves ana 9998-12-31", "leaves ana 9998-12-31T23:59Z")) is not none
}

test "training includes its last date, but not its end time" {
  expect parse("trainee ana 1970-01-01") == :trainee("ana", :date(1440))
  expect parse("trainee ana 1970-01-01T01:30+01:00") == :trainee("ana", :time(30))
  expect complaint(each("trainee ana", "trainee ana 1970-01-01 1970-01-02"))
    == "expected trainee NAME LAST-DATE, or trainee NAME TIME"
}

test "a clock changes at a time, or at the start of a date" {
  expect parse("clock ana 1970-01-02T01:00Z +02:00") == :clock("ana", :time(1500), 120)
  expect parse("clock ana 1970-01-02 +02:00") == :clock("ana", :date(1440), 120)
  expect When.date(1440).at_offset(120) == 1320
}

test "a setting that's out of range is refused" {
  expect complaint("weight night {each("0", "101", "1.5", "-1")}")
    .starts_with("expected a whole number from 1 to 100,")
  expect complaint("handover 2027-01-04T09:00Z {each("0h", "7", "d", "9223372036854775807d")}")
    .starts_with("expected an interval such as")
  expect complaint(each("rest 0h 1d", "rest 2d 0h", "rest 2d ana"))
    .starts_with("expected an interval such as")
  expect complaint("rest 2d") == "expected rest LIMIT REST [NAME...]"
  expect complaint("weight weekend 2") == "expected weight night|holiday|primary NUMBER"
  expect complaint("carried ana 9223372036854775807").starts_with("expected a whole number from 0")
  expect complaint("night 22:00 22:00").starts_with("expected a time of day other than 22:00")
}

test "a mistake is explained" {
  expect complaint("vacation ana").starts_with("expected one of person, clock, away, ")
  expect complaint("person ana") == "expected person NAME OFFSET"
  expect complaint("person ana CET") == `expected an offset such as +05:30, but found "CET"`
  expect complaint("person a\u{1b}na Z").starts_with("expected a printable name")
  expect complaint([0xff]) == "the line isn't UTF-8"
  expect complaint("away ana 2027-01-02 2027-01-01")
    == `expected a date on or after 2027-01-02, but found "2027-01-01"`
  expect complaint("away ana 2027-01-02 2027-01-03T09:00Z").starts_with("expected a date such as")
  expect complaint("primary ana 2027-01-02T09:00Z 2027-01-02T10:00+01:00")
    == `expected a time after 2027-01-02T09:00Z, but found "2027-01-02T10:00+01:00"`
}
