// Times in whole minutes, and how they're written.
import time

// Minutes since the start of 1970. That's in UTC, unless a name says that the minute is local, in
// which case it's what somebody's clock shows.
pub type Minute = Int

// How many minutes a clock is ahead of UTC.
pub type Offset = Int where -per_day < it < per_day

pub const per_hour = 60
pub const per_day = 24 * per_hour

// The years 1 to 9998. With a year to spare at each end, any clock can show any of these minutes.
pub const all_time = Span { from: -719_162 * per_day, to: 2_932_532 * per_day }

// By now `all_time` has ended on every clock.
pub const forever = all_time.to + per_day

// This is well beyond `all_time`, and shows that arithmetic on a Span's minutes can't overflow.
const far = 1 << 40

// The minutes from `from` up to, but not including, `to`.
pub data Span { from: Minute, to: Minute } where -far < from < to < far

pub fn Span.has(self, minute: Minute) -> Bool { @from <= minute < @to }

pub fn Span.includes(self, part: Span) -> Bool { @from <= part.from and part.to <= @to }

pub fn Span.length(self) -> Int { @to - @from }

pub spec fn covers(spans: [Span], minute: Minute) -> Bool {
  any span in spans { span.from <= minute < span.to }
}

// Whether the spans run from early to late, and none overlaps another.
pub spec fn are_in_order(spans: [Span]) -> Bool {
  every j in 0..spans.size {
    every i in 0..j { spans[i].to <= spans[j].from }
  }
}

// Adds a span to a list, and joins it to the last one if it begins where that ends.
pub fn push_joined(edit spans: List<Span>, span: Span) {
  claim every minute: Minute {
    covers(spans, minute) == (covers(old spans, minute) or span.has(minute))
  }

  if edit spans.last() is some(last) and last.to == span.from {
    last.to = span.to
  } else {
    spans.push(span)
  }
}

// Reads 22:30 as the minutes since midnight.
pub fn parse_time_of_day(text: Str) -> Int? {
  (hours, some(minutes)) = text.cut(':') else return none
  if hours.size != 2 or minutes.size != 2 { return none }
  hour = try hours.parse_digits(10)
  minute = try minutes.parse_digits(10)
  if hour < 24 and minute < per_hour { hour * per_hour + minute } else { none }
}

// Reads Z, +05:30 or -08:00.
pub fn parse_offset(text: Str) -> Offset? {
  if text == "Z" { return 0 }
  if text.strip_prefix("-") is some(behind) { return Offset.of(-(try parse_time_of_day(behind))) }
  Offset.of(try parse_time_of_day(try text.strip_prefix("+")))
}

// Reads 2027-01-06 as the local minutes of that day.
pub fn parse_day(text: Str) -> Span? {
  claim if result is some(day) { day.from.floor_mod(24 * 60) == 0 and day.length() == 24 * 60 }

  midnight = (try time.Date.parse(text)).day_number() * per_day
  if all_time.has(midnight) { Span { from: midnight, to: midnight + per_day } } else { none }
}

// Reads 2027-01-06T09:00Z or 2027-01-06T10:00+01:00.
pub fn parse(text: Str) -> Minute? {
  (date, some(clock)) = text.cut('T') else return none
  offset_at = try clock.find_in(ascii_set("Z+-"))
  local = (try parse_day(date)).from + (try parse_time_of_day(clock[..offset_at]))
  minute = local - (try parse_offset(clock[offset_at..]))
  if all_time.has(minute) { minute } else { none }
}

// Writes what `parse` reads, as a clock with this offset shows it.
pub fn format(minute: Minute, offset: Offset = 0) -> Text {
  local = minute + offset
  date = time.Date.from_day_number(local.floor_div(per_day))
  "{date}T{format_time_of_day(local.floor_mod(per_day))}{format_offset(offset)}"
}

fn format_time_of_day(minutes: Int) -> Text {
  "{(minutes / per_hour).zero_pad(2)}:{(minutes % per_hour).zero_pad(2)}"
}

fn format_offset(offset: Offset) -> Text {
  if offset == 0 { return "Z" }
  sign = if offset < 0 { "-" } else { "+" }
  "{sign}{format_time_of_day(offset.abs())}"
}
