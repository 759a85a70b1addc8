// Chooses who is offered an open stretch.
import ./burden { Policy }
import ./calendar { Calendar, Role }
import ./minutes { Span }
import ./person { Person, PersonId }

pub data Offer {
  person: PersonId,
  parts: List<Span>,  // All of the stretch that the person is free for.
  is_under_half: Bool,
  burden: Int,
  cost: Int,  // What the whole stretch would weigh on them.
}

// The lowest rank is offered the stretch. Those who could take less than half of it come last, so
// that nobody gets the hour that a vacation happens to leave, when someone else could do it all.
fn Offer.rank(self) -> (Bool, Int, Int) { (@is_under_half, @burden, @cost) }

// Returns none if nobody is free for any of the stretch.
pub fn best_offer(
  calendar: Calendar,
  people: [Person],
  burdens: [Int],
  policy: Policy,
  role: Role,
  stretch: Span,
) -> Offer? {
  var best: Offer? = none
  for id, person in people {
    parts = free_parts(calendar, person, id, role, stretch)
    if parts.is_empty() { continue }

    is_under_half = 2 * parts.sum(part => part.length()) < stretch.length()
    cost = policy.weigh(person, role, stretch).weighted
    offer = Offer { person: id, parts, is_under_half, burden: burdens[id], cost }
    if best is some(rival) and rival.rank() <= offer.rank() { continue }
    best = offer
  }

  best
}

// Lists the parts of `stretch` in which the person isn't absent, and doesn't have the other role.
fn free_parts(
  calendar: Calendar,
  person: Person,
  id: PersonId,
  role: Role,
  stretch: Span,
) -> List<Span> {
  var parts = List<Span>(), from = stretch.from
  while from < stretch.to {
    rest = Span { from, to: stretch.to }
    to = min(person.status_end(rest), calendar.crew_end(rest))
    if person.status_at(from) == :free and calendar.holder(role.other(), from) != id {
      minutes.push_joined(edit parts, Span { from, to })
    }

    from = to
  }

  parts
}
