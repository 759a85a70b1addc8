// A member of the team: what their clock shows, and when they can't be on call.
import ./handover { Interval }
import ./minutes { Minute, Offset, Span, all_time, per_day }
import ./timeline { Timeline }

// A position in the team's list of people.
pub type PersonId = Size

pub type Status = free | away | left | not_joined

// Exact times are the same for everyone, while whole days depend on the person's clock.
pub type Period = exact(Span) | local(Span)

// Whether a minute is part of a period, on a clock with these offsets. A clock that goes back can
// pass a midnight twice, so days begin the first time that it reaches them, and end the last time.
pub spec fn Period.has(self, offsets: Timeline<Offset>, minute: Minute) -> Bool {
  match self {
    :exact(span) => span.from <= minute < span.to
    :local(days) => (any earlier: Minute {
      earlier <= minute and days.from <= earlier + offsets.at(earlier)
    }) and (any later: Minute { minute <= later and later + offsets.at(later) < days.to })
  }
}

// When someone joins, or is no longer a trainee: at an exact time, or at a local midnight.
pub type Start = exact(Minute) | local(Minute)

// Whether a minute comes before the start. Like an absence, that time ends only when a clock with
// these offsets has reached the date for good.
pub spec fn Start.is_after(self, offsets: Timeline<Offset>, minute: Minute) -> Bool {
  match self {
    :exact(first) => minute < first
    :local(midnight) => any later: Minute {
      minute <= later and later + offsets.at(later) < midnight
    }
  }
}

// On a clock that's ahead of UTC, the first date begins a little before `all_time` does.
pub type Joining = Int where all_time.from - per_day < it <= all_time.to

// At most `on_call` minutes of duty between rests of at least `rest` minutes.
pub data Limit { on_call: Interval, rest: Interval }

pub data Person {
  name: Text,
  offsets: Timeline<Offset>,
  status: Timeline<Status> = Timeline.new(:free),  // This only applies once they've joined.
  joins: Joining? = none,
  training_end: Minute? = none,  // They're a trainee until this minute.
  limit: Limit? = none,
  carried_hours: Int = 0,  // Weighted hours of duty that no turn records.
  // This is looked up by the local minute, so a day is a whole day even if the clock changes.
  holidays: Timeline<Bool> = Timeline.new(false),
}

pub fn Person.new(take name: Text, offset: Offset) -> Person {
  Person { name, offsets: Timeline.new(offset) }
}

// Returns the local minutes of as much of the start of `span` as passes with no clock change.
pub fn Person.local_piece(self, span: Span) -> Span {
  offset = @offsets.at(span.from)
  Span { from: span.from + offset, to: @offsets.piece_end(span) + offset }
}

// Returns the first minute at which the person's clock has reached `local`.
fn Person.first_reaches(self, local: Minute) -> Minute {
  claim result + @offsets.at(result) >= local
  claim every minute: Minute { minute >= result or minute + @offsets.at(minute) < local }

  var from = local - per_day
  loop {
    invariant every minute: Minute { minute >= from or minute + @offsets.at(minute) < local }

    offset = @offsets.at(from)
    to = @offsets.piece_end(Span { from, to: local + per_day })
    if to + offset > local { return max(from, local - offset) }
    from = to
  }
}

// Returns the last minute at which the person's clock is still short of `local`.
fn Person.last_before(self, local: Minute) -> Minute {
  claim result + @offsets.at(result) < local
  claim every minute: Minute { minute <= result or minute + @offsets.at(minute) >= local }

  var from = local - per_day, last = from
  while from < local + per_day {
    invariant every minute in last + 1..from { minute + @offsets.at(minute) >= local }

    offset = @offsets.at(from)
    to = @offsets.piece_end(Span { from, to: local + per_day })
    if from + offset < local { last = min(to, local - offset) - 1 }
    from = to
  }

  last
}

// Days are placed by the person's clock, so all of its changes have to be set first.
pub fn Person.mark(edit self, period: Period, status: Status) {
  claim every minute: Minute {
    @status.at(minute)
      == if period.has(@offsets, minute) { status } else { (old @status).at(minute) }
  }

  (from, to) = match period {
    :exact(span) => (span.from, span.to)
    :local(days) => (@first_reaches(days.from), @last_before(days.to) + 1)
  }

  // A clock that jumps across the date line can skip a whole day.
  if from < to { @status.set(Span { from, to }, status) }
}

// As with `mark`, all of the clock's changes have to be set first.
fn Person.first_minute(self, start: Start) -> Minute {
  match start {
    :exact(first) => first
    :local(midnight) => @last_before(midnight) + 1
  }
}

pub fn Person.join(edit self, start: Start) {
  claim every minute: Minute { @joins_after(minute) == start.is_after(@offsets, minute) }

  @joins = @first_minute(start)
}

pub fn Person.train_until(edit self, end: Start) {
  claim every minute: Minute { @is_trainee(minute) == end.is_after(@offsets, minute) }

  @training_end = @first_minute(end)
}

pub fn Person.is_trainee(self, minute: Minute) -> Bool {
  @training_end is some(end) and minute < end
}

pub fn Person.joins_after(self, minute: Minute) -> Bool { @joins is some(first) and minute < first }

pub fn Person.status_at(self, minute: Minute) -> Status {
  if @joins_after(minute) { :not_joined } else { @status.at(minute) }
}

// An id that's nobody's is never free.
pub spec fn is_free(people: [Person], id: PersonId, minute: Minute) -> Bool {
  people.get(id) is some(person) and person.status_at(minute) == :free
}

// Returns a minute of `span`, or its end, up to which the person's status stays the same.
pub fn Person.status_end(self, span: Span) -> Minute {
  if @joins is some(first) and span.from < first { return min(first, span.to) }
  @status.piece_end(span)
}
