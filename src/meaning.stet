// What a set of lines means, by README.md's table. Only claims use this, and nothing here depends
// on the order of the lines.
import ./input { Line }
import ./minutes { Minute, all_time }
import ./person { Period, Person, Status }
import ./statement { Statement }

// Whether two lines settle the same thing, which only one may.
pub spec fn repeats(one: Statement, other: Statement) -> Bool {
  match (one, other) {
    (:person(a, _), :person(b, _))
      | (:leaves(a, _), :leaves(b, _))
      | (:carried(a, _), :carried(b, _)) => a == b
    (:clock(a, a_from, _), :clock(b, b_from, _)) => a == b and a_from == b_from
    (:weight(a, _), :weight(b, _)) => a == b
    (:night(_), :night(_)) | (:handover(_), :handover(_)) => true
    else => false
  }
}

pub spec fn has_no_repeats(lines: [Line]) -> Bool {
  every j in 0..lines.size {
    every i in 0..j { not repeats(lines[i].statement, lines[j].statement) }
  }
}

// Whether there's one person for each `person` line, and nobody else.
pub spec fn is_the_team(lines: [Line], people: [Person]) -> Bool {
  every line in lines {
    if line.statement is :person(name, _) {
      any member in people { member.name == name }
    }
  }
    and every member in people {
      any line in lines { line.statement is :person(name, _) and name == member.name }
    }
    and every j in 0..people.size {
      every i in 0..j { people[i].name != people[j].name }
    }
}

// The absence that a line gives this person, if it's one of this kind.
pub spec fn absence_in(said: Statement, name: Str, status: Status) -> Period? {
  match said {
    :away(named, period) if named == name and status == :away => period
    :leaves(named, period) if named == name and status == :left => period
    else => none
  }
}

// Whether a line has the person away, or gone, at this minute. Dates go by their own clock.
pub spec fn is_booked(lines: [Line], member: Person, status: Status, minute: Minute) -> Bool {
  any line in lines {
    match absence_in(line.statement, member.name, status) {
      some(:exact(span)) => span.from <= minute < span.to
      some(:local(span)) => span.from <= minute + member.offsets.at(minute) < span.to
      none => false
    }
  }
}

// Whether the person is absent for all the minutes of their lines, and free for all the others.
pub spec fn has_absences(lines: [Line], member: Person) -> Bool {
  every minute in all_time.from..all_time.to {
    member.status_at(minute)
      == if is_booked(lines, member, :left, minute) {
        :left
      } else if is_booked(lines, member, :away, minute) {
        :away
      } else {
        :free
      }
  }
}

// Whether a `clock` line for this name takes effect after `since`, and by `minute`.
spec fn has_clock_change(lines: [Line], name: Str, since: Minute?, minute: Minute) -> Bool {
  any line in lines {
    line.statement is :clock(named, from, _)
      and named == name
      and from <= minute
      and (since is none or (since is some(start) and start < from))
  }
}

// Whether each offset that the person is given holds until their next `clock` line.
pub spec fn has_clock(lines: [Line], member: Person) -> Bool {
  every line in lines {
    every minute in all_time.from..all_time.to {
      match line.statement {
        :person(name, offset) if name == member.name =>
          has_clock_change(lines, name, none, minute) or member.offsets.at(minute) == offset
        :clock(name, from, offset) if name == member.name and from <= minute =>
          has_clock_change(lines, name, from, minute) or member.offsets.at(minute) == offset
        else => true
      }
    }
  }
}
