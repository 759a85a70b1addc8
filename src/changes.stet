// How a repair affects each person.
import ./calendar { Calendar, Role }
import ./minutes { Minute, Span }
import ./person { Person, PersonId, Status }

pub type Kind =
  | gained(replaces: PersonId?)
  | lost(Status)  // Someone who's free only loses a turn if they had both roles.

pub data Change { kind: Kind, role: Role, span: Span }

// Whether a list tells of this kind of change to a role at this minute.
pub spec fn tells(list: [Change], kind: Kind, role: Role, minute: Minute) -> Bool {
  any change in list {
    change.kind == kind and change.role == role and change.span.has(minute)
  }
}

// Whether that's just what happened to the person.
pub spec fn happened(
  before: Calendar,
  after: Calendar,
  people: [Person],
  id: PersonId,
  kind: Kind,
  role: Role,
  minute: Minute,
) -> Bool {
  was = before.holder(role, minute)
  now = after.holder(role, minute)
  match kind {
    :gained(replaced) => now == id and was != id and replaced == was
    :lost(reason) => was == id
      and now != id
      and people.get(id) is some(person)
      and person.status_at(minute) == reason
  }
}

// Returns each person's changes, in order of time.
pub fn changes_by_person(
  before: Calendar,
  after: Calendar,
  people: [Person],
  span: Span,
) -> List<List<Change>> {
  // Everyone is told of each minute that they gain or lose, and of nothing else.
  claim result.size == people.size
  claim every id, list in result {
    every kind: Kind {
      every role: Role {
        every minute: Minute {
          tells(list, kind, role, minute)
            == (span.has(minute) and happened(before, after, people, id, kind, role, minute))
        }
      }
    }
  }

  claim every list in result {
    every at in 1..list.size { list[at - 1].span.from <= list[at].span.from }
  }

  var lists = List.filled(people.size, List<Change>())
  for index, role in Role.all {
    var from = span.from
    while from < span.to {
      invariant every id, list in lists {
        every kind: Kind {
          every told: Role {
            every minute: Minute {
              is_done = Int(told) < index or (told == role and minute < from)
              tells(list, kind, told, minute)
                == (is_done
                  and span.has(minute)
                  and happened(before, after, people, id, kind, told, minute))
            }
          }
        }
      }

      remaining = Span { from, to: span.to }
      var to = min(before.rota(role).piece_end(remaining), after.rota(role).piece_end(remaining))
      was = before.holder(role, from)
      now = after.holder(role, from)
      if was != now and was is some(id) {
        to = people[id].status_end(Span { from, to })
        kind = Kind.lost(people[id].status_at(from))
        note(edit lists[id], Change { kind, role, span: Span { from, to } })
      }

      if was != now and now is some(id) {
        note(edit lists[id], Change { kind: :gained(was), role, span: Span { from, to } })
      }

      from = to
    }
  }

  for edit list in lists { list.sort_by_int(change => change.span.from) }
  lists
}

// A change that continues the last one is joined to it, to keep the list short.
fn note(edit list: List<Change>, change: Change) {
  claim every kind: Kind {
    every role: Role {
      every minute: Minute {
        is_new = change.kind == kind and change.role == role and change.span.has(minute)
        tells(list, kind, role, minute) == (tells(old list, kind, role, minute) or is_new)
      }
    }
  }

  if edit list.last() is some(last)
      and (last.kind, last.role, last.span.to) == (change.kind, change.role, change.span.from) {
    last.span.to = change.span.to
  } else {
    list.push(change)
  }
}
