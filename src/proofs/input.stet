// What holds while the lines are being put together.
part of input

spec fn Builder.has_ids(self) -> Bool {
  every id, member in @input.people { @ids.get(member.name) == id } and every name, id in @ids {
    @input.people.get(id) is some(member) and member.name == name
  }
}

// Whether each role's latest turn stands whole in the calendar, with nothing after it.
spec fn Builder.has_latest_turns(self) -> Bool {
  every role: Role {
    every minute: Minute {
      holder = @input.calendar.holder(role, minute)
      match @latest_turns.get(role) {
        some((latest, _)) => minute < latest.span.from
          or holder == if minute < latest.span.to { some(latest.person) } else { none }
        none => holder is none
      }
    }
  }
}

// What one line does to someone who's already on the team.
spec fn is_updated(said: Statement, before: Person, after: Person) -> Bool {
  after.name == before.name
    and after.carried_hours
      == (if said is :carried(name, hours) and name == before.name {
        hours
      } else {
        before.carried_hours
      })
    and after.limit
      == (if said is :rest(limit, _) and meaning.gives_limit(said, before.name) {
        some(limit)
      } else {
        before.limit
      })
    and (if said is :joins(name, _) and name == before.name {
      every minute: Minute {
        after.joins_after(minute) == meaning.defers(said, before, minute)
      }
    } else {
      after.joins == before.joins
    })
    and (if said is :trainee(name, _) and name == before.name {
      every minute: Minute {
        after.is_trainee(minute) == meaning.trains(said, before, minute)
      }
    } else {
      after.training_end == before.training_end
    })
    and every local: Minute {
      after.holidays.at(local)
        == (before.holidays.at(local) or meaning.gives_holiday(said, before.name, local))
    }
    and every minute: Minute {
      after.offsets.at(minute)
        == if said is :clock(name, when, offset)
            and name == before.name
            and meaning.takes_effect(when, offset) <= minute < forever {
              offset
            } else {
              before.offsets.at(minute)
            }
    }
    and (said is :clock(_, _, _) or identical(after.offsets, before.offsets))
    and every minute in all_time.from..all_time.to {
      after.status_once_joined.at(minute)
        == if meaning.books(said, before, :left, minute) {
          :left
        } else if meaning.books(said, before, :away, minute) {
          :away
        } else {
          before.status_once_joined.at(minute)
        }
    }
}

spec fn is_new(member: Person, name: Str, offset: Offset) -> Bool {
  member.name == name
    and member.carried_hours == 0
    and member.joins is none
    and member.training_end is none
    and member.limit is none
    and every minute: Minute {
      member.offsets.at(minute) == offset
        and not member.holidays.at(minute)
        and member.status_once_joined.at(minute) == :free
    }
}

spec fn is_team_updated(said: Statement, before: [Person], after: [Person]) -> Bool {
  after.size == before.size + (if said is :person(_, _) { 1 } else { 0 })
    and every id, member in before { is_updated(said, member, after[id]) }
    and if said is :person(name, offset) { is_new(after[before.size], name, offset) } else { true }
}

// Whether all that has changed is that these people have the day as a holiday.
spec fn adds_holiday(before: [Person], after: [Person], day: Span, ids: [PersonId]) -> Bool {
  after.size == before.size and every id, member in after {
    identical(member, Person { ..before[id], holidays: member.holidays }) and every local: Minute {
      member.holidays.at(local)
        == (before[id].holidays.at(local) or (ids.has(id) and day.has(local)))
    }
  }
}

spec fn are_settings_updated(said: Statement, before: Input, after: Input) -> Bool {
  (after.policy, after.handover) == match said {
    :handover(anchor, interval) => (before.policy, Handover { ..before.handover, anchor, interval })
    :rest(limit, _) => {
      shortest_limit = min(limit.on_call, before.handover.shortest_limit else limit.on_call)
      (before.policy, Handover { ..before.handover, shortest_limit })
    }
    :night(night) => (Policy { ..before.policy, night }, before.handover)
    :weight(:night, night_weight) => (Policy { ..before.policy, night_weight }, before.handover)
    :weight(:holiday, holiday_weight) =>
      (Policy { ..before.policy, holiday_weight }, before.handover)
    :weight(:primary, primary_weight) =>
      (Policy { ..before.policy, primary_weight }, before.handover)
    else => (before.policy, before.handover)
  }
}

// A turn takes no minute from anyone else.
spec fn is_calendar_updated(said: Statement, before: Input, after: Input) -> Bool {
  every role: Role {
    every minute: Minute {
      was = before.calendar.holder(role, minute)
      now = after.calendar.holder(role, minute)
      if said is :turn(listed, name, span) and listed == role and span.has(minute) {
        now is some(id) and after.people.get(id)?.name == name and (was is none or was == now)
      } else {
        now == was
      }
    }
  }
}

spec fn is_published_updated(said: Statement, before: Span?, after: Span?) -> Bool {
  span = meaning.listed_span(said) else return after == before
  so_far = before else span
  after is some(whole)
    and whole.from == min(so_far.from, span.from)
    and whole.to == max(so_far.to, span.to)
}

// `line` comes next after `done`, in the order that lines are added.
spec fn is_next(done: [Line], line: Line) -> Bool {
  every earlier in done {
    not meaning.repeats(earlier.statement, line.statement)
      and order(earlier.statement) <= order(line.statement)
  }
}

proof fn member_kept(done: [Line], line: Line, before: Person, after: Person) {
  require is_next(done, line), is_updated(line.statement, before, after)
  require not (line.statement is :person(name, _) and name == before.name)
  claim if meaning.has_joining(done, before) { meaning.has_joining(done + [line], after) }
  claim if meaning.has_joining(done, before) and meaning.has_absences(done, before) {
    meaning.has_absences(done + [line], after)
  }

  claim if meaning.has_training(done, before) { meaning.has_training(done + [line], after) }
  claim if meaning.has_clock(done, before) { meaning.has_clock(done + [line], after) }
  claim if meaning.has_holidays(done, before) { meaning.has_holidays(done + [line], after) }
  claim if meaning.has_carried(done, before) { meaning.has_carried(done + [line], after) }
  claim if meaning.has_limit(done, before) { meaning.has_limit(done + [line], after) }
}

spec fn is_built(lines: [Line], member: Person) -> Bool {
  opaque
  meaning.describes(lines, member)
}

proof fn team_kept(done: [Line], line: Line, before: [Person], after: [Person]) {
  require is_next(done, line), is_team_updated(line.statement, before, after)
  require meaning.is_the_team(done, before), every member in before { is_built(done, member) }
  claim meaning.is_the_team(done + [line], after)
  claim every member in after { is_built(done + [line], member) }

  prove every id in 0..before.size { is_built(done + [line], after[id]) } by {
    member_kept(done, line, before[id], after[id])
  }
}

proof fn turns_kept(done: [Line], line: Line, before: Input, after: Input) {
  require is_calendar_updated(line.statement, before, after)
  require every id, member in before.people { after.people.get(id)?.name == member.name }
  require meaning.has_turns(done, before.people, before.calendar)
  claim meaning.has_turns(done + [line], after.people, after.calendar)
}

spec fn have_same_lines(one: [Line], other: [Line]) -> Bool {
  every line in one {
    any same in other { same.statement == line.statement }
  }
    and every line in other {
      any same in one { same.statement == line.statement }
    }
}

proof fn member_done(sorted: [Line], lines: [Line], member: Person) {
  require have_same_lines(sorted, lines), is_built(sorted, member)
  claim meaning.describes(lines, member)
}

proof fn same_subject(one: Statement, other: Statement) {
  claim if subjects(one) returns first and subjects(other) returns second {
    if meaning.repeats(one, other) {
      any subject in first { second.has(subject) }
    }
  }
}
