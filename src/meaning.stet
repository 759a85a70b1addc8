// What a set of lines means, by README.md's table. Only claims use this, and nothing here depends
// on the order of the lines.
import ./calendar { Calendar, Role }
import ./handover { Handover, Interval }
import ./input { Line }
import ./load { Night, Policy }
import ./minutes { Minute, Offset, Span, all_time }
import ./person { Person, Status, When }
import ./statement { Statement }

// The minute at which a `clock` line takes effect. A DATE begins by the new offset.
pub spec fn takes_effect(when: When, offset: Offset) -> Int {
  match when {
    :time(minute) => minute
    :date(midnight) => midnight - offset
  }
}

// A `clock` line's DATE, or else the day that its new offset gives at its TIME.
pub spec fn clock_day(when: When, offset: Offset) -> Int {
  match when {
    :time(minute) => (minute + offset).floor_div(24 * 60)
    :date(midnight) => midnight.floor_div(24 * 60)
  }
}

// Whether two lines settle the same thing, which only one may.
pub spec fn repeats(one: Statement, other: Statement) -> Bool {
  match (one, other) {
    (:person(a, _), :person(b, _))
      | (:joins(a, _), :joins(b, _))
      | (:leaves(a, _), :leaves(b, _))
      | (:trainee(a, _), :trainee(b, _))
      | (:carried(a, _), :carried(b, _)) => a == b
    (:clock(a, a_when, a_offset), :clock(b, b_when, b_offset)) =>
      a == b and takes_effect(a_when, a_offset) == takes_effect(b_when, b_offset)
    (:weight(a, _), :weight(b, _)) => a == b
    (:rest(_, a), :rest(_, b)) => (a.is_empty() and b.is_empty()) or any name in a { b.has(name) }
    (:night(_), :night(_)) | (:handover(_, _), :handover(_, _)) => true
    else => false
  }
}

pub spec fn has_no_repeats(lines: [Line]) -> Bool {
  every j in 0..lines.size {
    every i in 0..j { not repeats(lines[i].statement, lines[j].statement) }
  }
}

// Whether two `clock` lines for one person have the same DATE, or else one gives a DATE, and
// `first` takes effect first though it's for a later day.
pub spec fn clocks_clash(first: Statement, second: Statement) -> Bool {
  :clock(a, a_when, a_offset) = first else return false
  :clock(b, b_when, b_offset) = second else return false
  a_day = clock_day(a_when, a_offset)
  b_day = clock_day(b_when, b_offset)
  is_reversed = takes_effect(a_when, a_offset) < takes_effect(b_when, b_offset) and a_day > b_day
  a == b
    and ((a_when is :date(_) and b_when is :date(_) and a_day == b_day)
      or ((a_when is :date(_) or b_when is :date(_)) and is_reversed))
}

pub spec fn has_clocks_in_order(lines: [Line]) -> Bool {
  every i, first in lines {
    every j, second in lines {
      i == j or not clocks_clash(first.statement, second.statement)
    }
  }
}

// Whether there's one person for each `person` line, and nobody else.
pub spec fn is_the_team(lines: [Line], people: [Person]) -> Bool {
  every line in lines {
    if line.statement is :person(name, _) {
      any member in people { member.name == name }
    }
  }
    and every member in people {
      any line in lines { line.statement is :person(name, _) and name == member.name }
    }
    and every j in 0..people.size {
      every i in 0..j { people[i].name != people[j].name }
    }
}

// Whether a line has the person away, or gone for good, at this minute. Dates go by their own
// clock.
pub spec fn books(said: Statement, member: Person, status: Status, minute: Minute) -> Bool {
  match (said, status) {
    (:away(name, from, until), :away) => name == member.name
      and from.is_reached(member.offsets, minute)
      and until.is_ahead(member.offsets, minute)
    (:leaves(name, from), :left) => name == member.name and from.is_reached(member.offsets, minute)
    else => false
  }
}

spec fn is_booked(lines: [Line], member: Person, status: Status, minute: Minute) -> Bool {
  any line in lines { books(line.statement, member, status, minute) }
}

// Whether a line has the person join after this minute.
pub spec fn defers(said: Statement, member: Person, minute: Minute) -> Bool {
  said is :joins(name, start) and name == member.name and start.is_ahead(member.offsets, minute)
}

// Whether the person joins just when their line says, and has always been there if they have none.
pub spec fn has_joining(lines: [Line], member: Person) -> Bool {
  every minute: Minute {
    member.joins_after(minute) == any line in lines { defers(line.statement, member, minute) }
  }
}

// Whether a line has the person still in training at this minute.
pub spec fn trains(said: Statement, member: Person, minute: Minute) -> Bool {
  said is :trainee(name, end) and name == member.name and end.is_ahead(member.offsets, minute)
}

// Whether the person is a trainee for just as long as their line says, and never if they have none.
pub spec fn has_training(lines: [Line], member: Person) -> Bool {
  every minute: Minute {
    member.is_trainee(minute) == any line in lines { trains(line.statement, member, minute) }
  }
}

// Whether the person is absent for all the minutes of their lines, and free for all the others.
pub spec fn has_absences(lines: [Line], member: Person) -> Bool {
  every minute in all_time.from..all_time.to {
    member.status_at(minute)
      == if member.joins_after(minute) {
        :not_joined
      } else if is_booked(lines, member, :left, minute) {
        :left
      } else if is_booked(lines, member, :away, minute) {
        :away
      } else {
        :free
      }
  }
}

// Whether a `clock` line for this name takes effect after `since`, and by `minute`.
spec fn has_clock_change(lines: [Line], name: Str, since: Int?, minute: Minute) -> Bool {
  any line in lines {
    line.statement is :clock(named, when, offset)
      and named == name
      and takes_effect(when, offset) <= minute
      and (since is none or (since is some(start) and start < takes_effect(when, offset)))
  }
}

// Whether each offset that the person is given holds until their next `clock` line.
pub spec fn has_clock(lines: [Line], member: Person) -> Bool {
  every line in lines {
    every minute in all_time.from..all_time.to {
      match line.statement {
        :person(name, offset) if name == member.name =>
          has_clock_change(lines, name, none, minute) or member.offsets.at(minute) == offset
        :clock(name, when, offset) if name == member.name => {
          from = takes_effect(when, offset)
          minute < from
            or has_clock_change(lines, name, from, minute)
            or member.offsets.at(minute) == offset
        }
        else => true
      }
    }
  }
}

// Whether a line makes this local minute a holiday for this name.
pub spec fn gives_holiday(said: Statement, name: Str, local: Minute) -> Bool {
  said is :holiday(day, names)
    and day.from <= local < day.to
    and (names.is_empty() or any named in names { named == name })
}

pub spec fn has_holidays(lines: [Line], member: Person) -> Bool {
  every local: Minute {
    member.holidays.at(local)
      == any line in lines { gives_holiday(line.statement, member.name, local) }
  }
}

pub spec fn has_carried(lines: [Line], member: Person) -> Bool {
  every line in lines {
    if line.statement is :carried(name, hours) and name == member.name {
      member.carried_hours == hours
    }
  }
    and (member.carried_hours == 0
      or any line in lines { line.statement is :carried(name, _) and name == member.name })
}

// Whether a line gives a limit to this name, or to everyone.
pub spec fn gives_limit(said: Statement, name: Str) -> Bool {
  said is :rest(_, names) and (names.is_empty() or any named in names { named == name })
}

spec fn names_in_limit(said: Statement, name: Str) -> Bool {
  said is :rest(_, names) and any named in names { named == name }
}

// Whether the person has the limit that names them, or else the general one, or else none.
pub spec fn has_limit(lines: [Line], member: Person) -> Bool {
  has_own = any line in lines { names_in_limit(line.statement, member.name) }
  every line in lines {
    if line.statement is :rest(limit, names)
        and (names_in_limit(line.statement, member.name) or (names.is_empty() and not has_own)) {
      member.limit == limit
    }
  } and (member.limit is none or any line in lines { gives_limit(line.statement, member.name) })
}

// Whether `shortest` is the least limit of any `rest` line, or none if there's no such line.
pub spec fn is_shortest_limit(lines: [Line], shortest: Interval?) -> Bool {
  least = shortest else return every line in lines { line.statement is not :rest(_, _) }
  every line in lines {
    if line.statement is :rest(limit, _) { least <= limit.on_call }
  } and any line in lines { line.statement is :rest(limit, _) and least == limit.on_call }
}

// Whether each setting is as its line gives it, or else is README.md's default.
pub spec fn has_settings(lines: [Line], policy: Policy, handover: Handover) -> Bool {
  every line in lines {
    match line.statement {
      :night(night) => policy.night == night
      :handover(anchor, interval) => handover.anchor == anchor and handover.interval == interval
      :weight(:night, weight) => policy.night_weight == weight
      :weight(:holiday, weight) => policy.holiday_weight == weight
      :weight(:primary, weight) => policy.primary_weight == weight
      else => true
    }
  }
    and (policy.night == Night { from: 22 * 60, to: 7 * 60 }
      or any line in lines { line.statement is :night(_) })
    and ((handover.anchor == 0 and handover.interval == 24 * 60)
      or any line in lines { line.statement is :handover(_, _) })
    and (policy.night_weight == 2 or any line in lines { line.statement is :weight(:night, _) })
    and (policy.holiday_weight == 2 or any line in lines { line.statement is :weight(:holiday, _) })
    and (policy.primary_weight == 2 or any line in lines { line.statement is :weight(:primary, _) })
}

pub spec fn describes(lines: [Line], member: Person) -> Bool {
  has_joining(lines, member)
    and has_training(lines, member)
    and has_absences(lines, member)
    and has_clock(lines, member)
    and has_holidays(lines, member)
    and has_carried(lines, member)
    and has_limit(lines, member)
}

// Whether each turn's line holds for all of its minutes, and nobody has a minute without a line.
pub spec fn has_turns(lines: [Line], people: [Person], calendar: Calendar) -> Bool {
  every line in lines {
    if line.statement is :turn(role, name, span) {
      every minute in span.from..span.to { holder_name(people, calendar, role, minute) == name }
    }
  }
    and every role: Role {
      every minute: Minute {
        calendar.holder(role, minute) is none or any line in lines {
          line.statement is :turn(listed, _, span) and listed == role and span.has(minute)
        }
      }
    }
}

spec fn holder_name(people: [Person], calendar: Calendar, role: Role, minute: Minute) -> Text? {
  people.get(try calendar.holder(role, minute))?.name
}

// The time that a line publishes, as a turn or as a gap.
pub spec fn listed_span(said: Statement) -> Span? {
  if said is :turn(_, _, span) | :gap(span) { span } else { none }
}

// Whether `published` reaches from the first turn or gap to the last, and no further.
pub spec fn is_published(lines: [Line], published: Span?) -> Bool {
  whole = published else return every line in lines { listed_span(line.statement) is none }
  every line in lines {
    if listed_span(line.statement) is some(span) { whole.includes(span) }
  }
    and any line in lines { listed_span(line.statement)?.from == whole.from }
    and any line in lines { listed_span(line.statement)?.to == whole.to }
}
