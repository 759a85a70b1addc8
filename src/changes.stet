// How a repair affects each person.
import ./calendar { Calendar, Role }
import ./minutes { Span }
import ./person { Person, PersonId, Status }

pub type Kind =
  | gained(replaces: PersonId?)
  | lost(Status)  // Someone who's free only loses a turn if they had both roles.

pub data Change { kind: Kind, role: Role, span: Span }

// Returns each person's changes, in order of time.
pub fn changes_by_person(
  before: Calendar,
  after: Calendar,
  people: [Person],
  span: Span,
) -> List<List<Change>> {
  var lists = List.filled(people.size, List<Change>())
  for role in Role.all {
    var from = span.from
    while from < span.to {
      rest = Span { from, to: span.to }
      var to = min(before.rota(role).piece_end(rest), after.rota(role).piece_end(rest))
      was = before.holder(role, from)
      now = after.holder(role, from)
      if was != now and was is some(id) {
        to = people[id].status_end(Span { from, to })
        kind = Kind.lost(people[id].status_at(from))
        note(edit lists[id], Change { kind, role, span: Span { from, to } })
      }

      if was != now and now is some(id) {
        note(edit lists[id], Change { kind: :gained(was), role, span: Span { from, to } })
      }

      from = to
    }
  }

  for edit list in lists { list.sort_by_int(change => change.span.from) }
  lists
}

// A change that continues the last one is joined to it, to keep the list short.
fn note(edit list: List<Change>, change: Change) {
  if edit list.last() is some(last)
      and (last.kind, last.role, last.span.to) == (change.kind, change.role, change.span.from) {
    last.span.to = change.span.to
  } else {
    list.push(change)
  }
}
