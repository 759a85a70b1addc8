// A member of the team: what their clock shows, and when they can't be on call.
import ./handover { Interval }
import ./minutes { Minute, Offset, Span, all_time, forever, per_day }
import ./timeline { Timeline }

// A position in the team's list of people.
pub type PersonId = Size

pub type Status = free | away | left | not_joined

// A TIME is the same for everyone, while the midnight that begins a DATE depends on their clock.
pub type When = time(StatedMinute) | date(midnight: StatedMinute)

pub type StatedMinute = Int where all_time.from <= it <= forever

// Whether a clock with these offsets has reached it by this minute. A clock that goes back can pass
// a midnight twice, and then this goes by the first time.
pub spec fn When.is_reached(self, offsets: Timeline<Offset>, minute: Minute) -> Bool {
  match self {
    :time(first) => first <= minute
    :date(midnight) => any earlier: Minute {
      earlier <= minute and midnight <= earlier + offsets.at(earlier)
    }
  }
}

// Whether it's still to come at this minute. This goes by the last time that a midnight is passed.
pub spec fn When.is_ahead(self, offsets: Timeline<Offset>, minute: Minute) -> Bool {
  match self {
    :time(first) => minute < first
    :date(midnight) => any later: Minute {
      minute <= later and later + offsets.at(later) < midnight
    }
  }
}

// Returns the minute at which a clock that keeps this offset reaches it.
pub fn When.at_offset(self, offset: Offset) -> Minute {
  match self {
    :time(minute) => minute
    :date(midnight) => midnight - offset
  }
}

// On a clock that's ahead of UTC, the first date begins a little before `all_time` does.
pub type Joining = Int where all_time.from - per_day < it <= all_time.to

// At most `on_call` minutes of duty between rests of at least `rest` minutes.
pub data Limit { on_call: Interval, rest: Interval }

pub data Person {
  name: Text,
  offsets: Timeline<Offset>,
  status_once_joined: Timeline<Status> = Timeline.new(:free),
  joins: Joining? = none,
  training_end: Minute? = none,  // They're a trainee until this minute.
  limit: Limit? = none,
  carried_hours: Int = 0,  // Weighted hours of duty that no turn records.
  // This is looked up by the local minute, so a day is a whole day even if the clock changes.
  holidays: Timeline<Bool> = Timeline.new(false),
}

pub fn Person.new(take name: Text, offset: Offset) -> Person {
  Person { name, offsets: Timeline.new(offset) }
}

// Returns the local minutes of as much of the start of `span` as passes with no clock change.
pub fn Person.local_piece(self, span: Span) -> Span {
  offset = @offsets.at(span.from)
  Span { from: span.from + offset, to: @offsets.piece_end(span) + offset }
}

// Returns the first minute at which the person's clock has reached `local`.
fn Person.first_reaches(self, local: Minute) -> Minute {
  claim result + @offsets.at(result) >= local
  claim every minute: Minute { minute >= result or minute + @offsets.at(minute) < local }

  var from = local - per_day
  loop {
    invariant every minute: Minute { minute >= from or minute + @offsets.at(minute) < local }

    offset = @offsets.at(from)
    to = @offsets.piece_end(Span { from, to: local + per_day })
    if to + offset > local { return max(from, local - offset) }
    from = to
  }
}

// Returns the last minute at which the person's clock is still short of `local`.
fn Person.last_before(self, local: Minute) -> Minute {
  claim result + @offsets.at(result) < local
  claim every minute: Minute { minute <= result or minute + @offsets.at(minute) >= local }

  var from = local - per_day, last = from
  while from < local + per_day {
    invariant every minute in last + 1..from { minute + @offsets.at(minute) >= local }

    offset = @offsets.at(from)
    to = @offsets.piece_end(Span { from, to: local + per_day })
    if from + offset < local { last = min(to, local - offset) - 1 }
    from = to
  }

  last
}

// Returns the minute at which the person's clock first arrives at a DATE or a TIME.
fn Person.first_arrival(self, when: When) -> Minute {
  match when {
    :time(minute) => minute
    :date(midnight) => @first_reaches(midnight)
  }
}

// Returns the minute at which it arrives there for good.
fn Person.last_arrival(self, when: When) -> Minute {
  match when {
    :time(minute) => minute
    :date(midnight) => @last_before(midnight) + 1
  }
}

// Dates are placed by the person's clock, so all of its changes have to be set before this is
// called, and likewise before `join` or `train_until` is.
pub fn Person.mark(edit self, start: When, end: When, status: Status) {
  claim every minute: Minute {
    is_marked = start.is_reached(@offsets, minute) and end.is_ahead(@offsets, minute)
    @status_once_joined.at(minute)
      == if is_marked { status } else { (old @status_once_joined).at(minute) }
  }

  from = @first_arrival(start)
  to = @last_arrival(end)

  // A clock that jumps across the date line can skip a whole day.
  if from < to { @status_once_joined.set(Span { from, to }, status) }
}

pub fn Person.join(edit self, start: When) {
  claim every minute: Minute { @joins_after(minute) == start.is_ahead(@offsets, minute) }

  @joins = @last_arrival(start)
}

pub fn Person.train_until(edit self, end: When) {
  claim every minute: Minute { @is_trainee(minute) == end.is_ahead(@offsets, minute) }

  @training_end = @last_arrival(end)
}

pub fn Person.is_trainee(self, minute: Minute) -> Bool {
  @training_end is some(end) and minute < end
}

pub fn Person.joins_after(self, minute: Minute) -> Bool { @joins is some(first) and minute < first }

pub fn Person.status_at(self, minute: Minute) -> Status {
  if @joins_after(minute) { :not_joined } else { @status_once_joined.at(minute) }
}

// An id that's nobody's is never free.
pub spec fn is_free(people: [Person], id: PersonId, minute: Minute) -> Bool {
  people.get(id) is some(person) and person.status_at(minute) == :free
}

// Returns a minute of `span`, or its end, up to which the person's status stays the same.
pub fn Person.status_end(self, span: Span) -> Minute {
  if @joins is some(first) and span.from < first { return min(first, span.to) }
  @status_once_joined.piece_end(span)
}
