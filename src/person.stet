// A member of the team: what their clock shows, and when they can't be on call.
import ./minutes { Minute, Offset, Span, all_time }
import ./timeline { Timeline }

// A position in the team's list of people.
pub type PersonId = Size

pub type Status = free | away | left

// Exact times are the same for everyone, while whole days depend on the person's clock.
pub type Period = exact(Span) | local(Span)

// Whether a minute is part of a period, on a clock with these offsets. A clock that goes back can
// pass a midnight twice, so days begin the first time that it reaches them, and end the last time.
pub spec fn Period.has(self, offsets: Timeline<Offset>, minute: Minute) -> Bool {
  match self {
    :exact(span) => span.from <= minute < span.to
    :local(days) => (any earlier: Minute {
      earlier <= minute and days.from <= earlier + offsets.at(earlier)
    }) and (any later: Minute { minute <= later and later + offsets.at(later) < days.to })
  }
}

pub data Person {
  name: Text,
  offsets: Timeline<Offset>,
  status: Timeline<Status> = Timeline.new(:free),
  carried_hours: Int = 0,  // Weighted hours of duty that no turn records.
  // These are looked up by the local minute, so a day is a whole day even if the clock changes.
  local_status: Timeline<Status> = Timeline.new(:free),
  holidays: Timeline<Bool> = Timeline.new(false),
}

pub fn Person.new(take name: Text, offset: Offset) -> Person {
  Person { name, offsets: Timeline.new(offset) }
}

pub fn Person.local_time(self, minute: Minute) -> Minute { minute + @offsets.at(minute) }

// Returns the local minutes of as much of the start of `span` as passes with no clock change.
pub fn Person.local_piece(self, span: Span) -> Span {
  offset = @offsets.at(span.from)
  Span { from: span.from + offset, to: @offsets.piece_end(span) + offset }
}

pub fn Person.mark(edit self, period: Period, status: Status) {
  // Marking one absence never undoes another, and covers every minute of its own.
  claim every minute in all_time.from..all_time.to {
    is_inside = match period {
      :exact(span) => span.has(minute)
      :local(span) => span.has(minute + @offsets.at(minute))
    }

    if status != :free {
      (@status_at(minute) == :free) == ((old self).status_at(minute) == :free and not is_inside)
    }
  }

  match period {
    :exact(span) => @status.set(span, status)
    :local(span) => @local_status.set(span, status)
  }
}

pub fn Person.status_at(self, minute: Minute) -> Status {
  claim (result == :free)
    == (@status.at(minute) == :free and @local_status.at(@local_time(minute)) == :free)

  exact = @status.at(minute)
  local = @local_status.at(@local_time(minute))
  if exact == :left or local == :free { exact } else { local }
}

// An id that's nobody's is never free.
pub spec fn is_free(people: [Person], id: PersonId, minute: Minute) -> Bool {
  people.get(id) is some(person) and person.status_at(minute) == :free
}

// Returns a minute of `span`, or its end, up to which the person's status stays the same.
pub fn Person.status_end(self, span: Span) -> Minute {
  claim span.from < result <= span.to
  claim every minute in span.from..result { @status_at(minute) == @status_at(span.from) }

  local_end = @local_status.piece_end(@local_piece(span))
  min(@status.piece_end(span), local_end - @offsets.at(span.from))
}
