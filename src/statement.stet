// What one line of input says. README.md describes the format.
import ./calendar { Role }
import ./handover { Interval }
import ./load { Night, Weight, max_weight }
import ./minutes { Minute, Offset, Span, per_day, per_hour }
import ./person { Limit, When }

pub type Statement =
  | person(name: Text, Offset)
  | clock(name: Text, from: When, Offset)  // A DATE begins by the new offset.
  | away(name: Text, from: When, until: When)
  | joins(name: Text, When)
  | leaves(name: Text, When)
  | trainee(name: Text, until: When)
  | turn(Role, name: Text, Span)
  | gap(Span)
  | holiday(day: Span, names: List<Text>)  // With no names, it's everyone's.
  | carried(name: Text, hours: Int)
  | rest(Limit, names: List<Text>)  // With no names, it's for everyone who has no other.
  | night(Night)
  | weight(Weighted, Weight)
  | handover(anchor: Minute, Interval)

pub type Weighted = night | holiday | primary

pub data Malformed { message: Text }

const max_carried_hours = 1_000_000_000_000

table Keyword | operands: Str {
  person      | "NAME OFFSET"
  clock       | "NAME DATE-OR-TIME OFFSET"
  away        | "NAME DATE [LAST-DATE], or away NAME TIME TIME"
  joins       | "NAME FIRST-DATE, or joins NAME TIME"
  leaves      | "NAME LAST-DATE, or leaves NAME TIME"
  trainee     | "NAME LAST-DATE, or trainee NAME TIME"
  primary     | "NAME TIME TIME"
  backup      | "NAME TIME TIME"
  gap         | "ROLE TIME TIME"
  holiday     | "DATE [NAME...]"
  carried     | "NAME HOURS"
  rest        | "LIMIT REST [NAME...]"
  night       | "HH:MM HH:MM"
  weight      | "night|holiday|primary NUMBER"
  handover    | "TIME INTERVAL"
}

spec fn is_between(span: Span, from: Str, to: Str) -> Bool {
  minutes.parse(from) == span.from and minutes.parse(to) == span.to
}

// Whether the word is that TIME, or a DATE that begins then.
spec fn is_start(when: When, word: Str) -> Bool {
  match when {
    :time(minute) => minutes.parse(word) == minute
    :date(midnight) => minutes.parse_day(word)?.from == midnight
  }
}

// Whether the word is that TIME, or a DATE that ends then.
spec fn is_end(when: When, word: Str) -> Bool {
  match when {
    :time(minute) => minutes.parse(word) == minute
    :date(midnight) => minutes.parse_day(word)?.to == midnight
  }
}

// Whether a statement is what these words say, by README.md's table. It takes the reading of each
// date, time, offset and interval as given, and leaves out a handover's interval.
spec fn is_meant(said: Statement, words: [Str]) -> Bool {
  match (said, words) {
    (:person(name, offset), ["person", who, by]) =>
      name == who and minutes.parse_offset(by) == offset
    (:clock(name, from, offset), ["clock", who, when, by]) =>
      name == who and is_start(from, when) and minutes.parse_offset(by) == offset
    (:away(name, :date(from), :date(until)), ["away", who, day]) =>
      name == who and is_start(:date(from), day) and is_end(:date(until), day)
    (:away(name, from, until), ["away", who, first, last]) => name == who
      and is_start(from, first)
      and is_end(until, last)
      and (from is :date(_)) == (until is :date(_))
    (:joins(name, start), ["joins", who, first]) => name == who and is_start(start, first)
    (:leaves(name, end), ["leaves", who, last]) | (:trainee(name, end), ["trainee", who, last]) =>
      name == who and is_end(end, last)
    (:turn(:primary, name, span), ["primary", who, from, to])
      | (:turn(:backup, name, span), ["backup", who, from, to]) =>
        name == who and is_between(span, from, to)
    (:gap(span), ["gap", _, from, to]) => is_between(span, from, to)
    (:holiday(span, names), ["holiday", day, ..]) => minutes.parse_day(day) == span
      and names.size == words.size - 2
      and every at, name in names { name == words[at + 2] }
    (:carried(name, hours), ["carried", who, number]) =>
      name == who and number.parse_digits(10) == hours
    (:rest(limit, names), ["rest", on_call, rest, ..]) => parse_interval(on_call) == limit.on_call
      and parse_interval(rest) == limit.rest
      and names.size == words.size - 3
      and every at, name in names { name == words[at + 3] }
    (:night(night), ["night", from, to]) =>
      minutes.parse_time_of_day(from) == night.from and minutes.parse_time_of_day(to) == night.to
    (:weight(weighted, weight), ["weight", name, number]) =>
      weighted.name == name and number.parse_digits(10) == Int(weight)
    (:handover(anchor, _), ["handover", when, _]) => minutes.parse(when) == anchor
    else => false
  }
}

// Returns none for a line that's blank, or only a comment.
pub fn parse(line: [u8]) -> Statement? {
  text = line.utf8() else fail Malformed { message: "the line isn't UTF-8" }
  if text.trim().chars.any(c => is_line_break(c)) {
    fail Malformed { message: "lines have to end with LF or CR LF" }
  }

  read_words(text.cut('#').0.words().list())
}

// An editor may show a new line after any of these, and a comment would then hide that line.
fn is_line_break(c: Char) -> Bool { c is '\n'..='\r' | '\u{85}' | '\u{2028}' | '\u{2029}' }

fn read_words(words: [Str]) -> Statement? {
  claim if succeeds { (result is none) == words.is_empty() }
  claim if succeeds and result is some(said) { is_meant(said, words) }

  first = try words.first()
  keyword = Keyword.from_name(first)
    else fail expected("one of {Keyword.all.map(known => known.name).join(", ")}", first)

  match (keyword, words[1..]) {
    (:person, [name, offset]) => :person(read_name(name), read_offset(offset))
    (:clock, [name, from, offset]) => read_clock(name, from, read_offset(offset))
    (:away, [name, day]) => read_days_away(name, day, day)
    (:away, [name, from, to]) => read_away(name, from, to)
    (:joins, [name, start]) => :joins(name, read_start(start))
    (:leaves, [name, last]) => :leaves(name, read_end(last))
    (:trainee, [name, last]) => :trainee(name, read_end(last))
    (:primary, [name, from, to]) => :turn(:primary, name, read_span(from, to))
    (:backup, [name, from, to]) => :turn(:backup, name, read_span(from, to))
    (:gap, ["primary" | "backup", from, to]) => :gap(read_span(from, to))
    (:holiday, [day, ..]) => :holiday(read_day(day), words[2..].map(name => Text(name)))
    (:carried, [name, hours]) => :carried(name, read_number(hours, 0, max_carried_hours))
    (:rest, [on_call, rest, ..]) => :rest(
      Limit { on_call: read_interval(on_call), rest: read_interval(rest) },
      words[3..].map(name => Text(name)),
    )
    (:night, [from, to]) => :night(read_night(from, to))
    (:weight, [name, weight]) if Weighted.from_name(name) is some(weighted) =>
      :weight(weighted, read_number(weight, 1, max_weight))
    (:handover, [anchor, interval]) => :handover(read_time(anchor), read_interval(interval))
    else => fail Malformed { message: "expected {keyword.name} {keyword.operands}" }
  }
}

fn expected(wanted: Str, found: Str) -> Malformed {
  Malformed { message: "expected {wanted}, but found \"{found}\"" }
}

fn has_time_of_day(word: Str) -> Bool { word.has('T') }

fn read_name(word: Str) -> Text {
  if word.chars.any(c => c.is_unsafe_to_print()) { fail expected("a printable name", word) }
  word
}

fn read_number(word: Str, low: Int, high: Int) -> Int {
  if word.parse_digits(10) is some(number) and low <= number <= high { return number }
  fail expected("a whole number from {low} to {high.with_commas()}", word)
}

fn read_time_of_day(word: Str) -> Int {
  minutes.parse_time_of_day(word) else fail expected("a time of day such as 22:00", word)
}

fn read_night(from: Str, to: Str) -> Night {
  start = read_time_of_day(from)
  end = read_time_of_day(to)
  if start == end { fail expected("a time of day other than {from}", to) }
  Night { from: start, to: end }
}

fn parse_interval(word: Str) -> Interval? {
  (digits, unit) = if word.strip_suffix("d") is some(days) {
    (days, per_day)
  } else {
    (try word.strip_suffix("h"), per_hour)
  }

  Interval.of(try (try digits.parse_digits(10)).checked_mul(unit))
}

fn read_interval(word: Str) -> Interval {
  parse_interval(word) else fail expected("an interval such as 12h or 7d", word)
}

fn read_offset(word: Str) -> Offset {
  minutes.parse_offset(word) else fail expected("an offset such as +05:30", word)
}

fn read_day(word: Str) -> Span {
  minutes.parse_day(word) else fail expected("a date such as 2027-01-06", word)
}

fn read_time(word: Str) -> Minute {
  minutes.parse(word) else fail expected("a time such as 2027-01-06T09:00Z", word)
}

fn read_span(from: Str, to: Str) -> Span {
  start = read_time(from)
  end = read_time(to)
  if end <= start { fail expected("a time after {from}", to) }
  Span { from: start, to: end }
}

fn read_away(name: Str, from: Str, to: Str) -> Statement {
  if not has_time_of_day(from) { return read_days_away(name, from, to) }
  span = read_span(from, to)
  :away(name, :time(span.from), :time(span.to))
}

fn read_days_away(name: Str, from: Str, to: Str) -> Statement {
  first = read_day(from)
  last = read_day(to)
  if last.from < first.from { fail expected("a date on or after {from}", to) }
  :away(name, :date(first.from), :date(last.to))
}

// Reads a TIME, or the start of a first DATE.
fn read_start(first: Str) -> When {
  if has_time_of_day(first) { :time(read_time(first)) } else { :date(read_day(first).from) }
}

// Reads a TIME, or the end of a last DATE.
fn read_end(last: Str) -> When {
  if has_time_of_day(last) { :time(read_time(last)) } else { :date(read_day(last).to) }
}

// If both words are wrong, it's the offset that's reported.
fn read_clock(name: Str, from: Str, offset: Offset) -> Statement {
  :clock(name, read_start(from), offset)
}
