// What one line of input says. README.md describes the format.
import ./burden { Night, Weight, max_weight }
import ./calendar { Role }
import ./handover { Handover, Interval }
import ./minutes { Minute, Offset, Span, all_time, per_day, per_hour }
import ./person { Period }

pub type Statement =
  | person(name: Text, Offset)
  | clock(name: Text, from: Minute, Offset)
  | away(name: Text, Period)
  | leaves(name: Text, Period)
  | turn(Role, name: Text, Span)
  | gap(Span)
  | holiday(day: Span, names: List<Text>)  // With no names, it's everyone's.
  | carried(name: Text, hours: Int)
  | night(Night)
  | weight(Weighted, Weight)
  | handover(Handover)

pub type Weighted = night | holiday | primary

pub data Malformed { message: Text }

const max_carried_hours = 1_000_000_000_000

table Keyword | operands: Str {
  person      | "NAME OFFSET"
  clock       | "NAME DATE-OR-TIME OFFSET"
  away        | "NAME DATE [LAST-DATE], or away NAME TIME TIME"
  leaves      | "NAME LAST-DATE, or leaves NAME TIME"
  primary     | "NAME TIME TIME"
  backup      | "NAME TIME TIME"
  gap         | "ROLE TIME TIME"
  holiday     | "DATE [NAME...]"
  carried     | "NAME HOURS"
  night       | "HH:MM HH:MM"
  weight      | "night|holiday|primary NUMBER"
  handover    | "TIME INTERVAL"
}

// Returns none for a line that's blank, or only a comment.
pub fn parse(line: [u8]) -> Statement? {
  text = line.utf8() else fail Malformed { message: "the line isn't UTF-8" }
  words = text.cut('#').0.words().list()
  first = try words.first()
  keyword = Keyword.from_name(first)
    else fail expected("one of {Keyword.all.map(known => known.name).join(", ")}", first)

  match (keyword, words[1..]) {
    (:person, [name, offset]) => :person(read_name(name), read_offset(offset))
    (:clock, [name, from, offset]) => read_clock(name, from, read_offset(offset))
    (:away, [name, day]) => :away(name, :local(read_day(day)))
    (:away, [name, from, to]) => :away(name, read_period(from, to))
    (:leaves, [name, last]) => :leaves(name, read_time_after(last))
    (:primary, [name, from, to]) => :turn(:primary, name, read_span(from, to))
    (:backup, [name, from, to]) => :turn(:backup, name, read_span(from, to))
    (:gap, ["primary" | "backup", from, to]) => :gap(read_span(from, to))
    (:holiday, [day, ..]) => :holiday(read_day(day), words[2..].map(name => Text(name)))
    (:carried, [name, hours]) => :carried(name, read_number(hours, 0, max_carried_hours))
    (:night, [from, to]) => :night(read_night(from, to))
    (:weight, [name, weight]) if Weighted.from_name(name) is some(weighted) =>
      :weight(weighted, read_number(weight, 1, max_weight))
    (:handover, [anchor, interval]) =>
      :handover(Handover { anchor: read_time(anchor), interval: read_interval(interval) })
    else => fail Malformed { message: "expected {keyword.name} {keyword.operands}" }
  }
}

fn expected(wanted: Str, found: Str) -> Malformed {
  Malformed { message: "expected {wanted}, but found \"{found}\"" }
}

fn has_time_of_day(word: Str) -> Bool { word.has('T') }

fn read_name(word: Str) -> Text {
  if word.chars.any(c => c.is_unsafe_to_print()) { fail expected("a printable name", word) }
  word
}

fn read_number(word: Str, low: Int, high: Int) -> Int {
  if word.parse_digits(10) is some(number) and low <= number <= high { return number }
  fail expected("a whole number from {low} to {high.with_commas()}", word)
}

fn read_time_of_day(word: Str) -> Int {
  minutes.parse_time_of_day(word) else fail expected("a time of day such as 22:00", word)
}

fn read_night(from: Str, to: Str) -> Night {
  start = read_time_of_day(from)
  end = read_time_of_day(to)
  if start == end { fail expected("a time of day other than {from}", to) }
  Night { from: start, to: end }
}

fn parse_interval(word: Str) -> Interval? {
  (digits, unit) = if word.strip_suffix("d") is some(days) {
    (days, per_day)
  } else {
    (try word.strip_suffix("h"), per_hour)
  }

  Interval.of(try (try digits.parse_digits(10)).checked_mul(unit))
}

fn read_interval(word: Str) -> Interval {
  parse_interval(word) else fail expected("an interval such as 12h or 7d", word)
}

fn read_offset(word: Str) -> Offset {
  minutes.parse_offset(word) else fail expected("an offset such as +05:30", word)
}

fn read_day(word: Str) -> Span {
  minutes.parse_day(word) else fail expected("a date such as 2027-01-06", word)
}

fn read_time(word: Str) -> Minute {
  minutes.parse(word) else fail expected("a time such as 2027-01-06T09:00Z", word)
}

fn read_span(from: Str, to: Str) -> Span {
  start = read_time(from)
  end = read_time(to)
  if end <= start { fail expected("a time after {from}", to) }
  Span { from: start, to: end }
}

fn read_period(from: Str, to: Str) -> Period {
  if has_time_of_day(from) { return :exact(read_span(from, to)) }
  first = read_day(from)
  last = read_day(to)
  if last.from < first.from { fail expected("a date on or after {from}", to) }
  :local(Span { from: first.from, to: last.to })
}

fn read_time_after(last: Str) -> Period {
  forever = all_time.to + per_day
  if has_time_of_day(last) { return :exact(Span { from: read_time(last), to: forever }) }
  :local(Span { from: read_day(last).to, to: forever })
}

// A date alone means that day's first midnight, by the new offset.
fn read_clock(name: Str, from: Str, offset: Offset) -> Statement {
  :clock(
    name,
    if has_time_of_day(from) { read_time(from) } else { read_day(from).from - offset },
    offset,
  )
}
