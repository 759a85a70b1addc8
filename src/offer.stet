// Chooses who is offered an open stretch.
import ./burden { Policy }
import ./calendar { Calendar, Role }
import ./minutes { Minute, Span, covers }
import ./person { Person, PersonId, is_free }

pub data Offer {
  person: PersonId,
  parts: List<Span>,  // All of the stretch that the person is free for.
  is_under_half: Bool,
  burden: Int,
  cost: Int,  // What the whole stretch would weigh on them.
}

// The lowest rank is offered the stretch. Those who could take less than half of it come last, so
// that nobody gets the hour that a vacation happens to leave, when someone else could do it all.
fn Offer.rank(self) -> (Bool, Int, Int) { (@is_under_half, @burden, @cost) }

// Whether the person isn't absent at this minute, and doesn't have the other role.
pub spec fn can_take(
  calendar: Calendar,
  people: [Person],
  id: PersonId,
  role: Role,
  minute: Minute,
) -> Bool {
  is_free(people, id, minute) and calendar.holder(role.other(), minute) != id
}

// Returns none if nobody is free for any of the stretch.
pub fn best_offer(
  calendar: Calendar,
  people: [Person],
  burdens: [Int],
  policy: Policy,
  role: Role,
  stretch: Span,
) -> Offer? {
  claim if result is some(offer) {
    every minute: Minute {
      covers(offer.parts, minute)
        == (stretch.has(minute) and can_take(calendar, people, offer.person, role, minute))
    }
  }

  claim if result is none {
    every id in 0..people.size {
      every minute in stretch.from..stretch.to { not can_take(calendar, people, id, role, minute) }
    }
  }

  // Nobody who could take half of the stretch is passed over for someone with a greater burden.
  claim if result is some(offer) {
    every id in 0..people.size {
      if 2 * free_parts(calendar, people, id, role, stretch).sum(part => part.length())
          >= stretch.length() {
        burdens.get(offer.person) is some(least)
          and burdens.get(id) is some(other)
          and least <= other
      }
    }
  }

  var best: Offer? = none
  for id, person in people {
    invariant if best is some(offer) { burdens.get(offer.person) == offer.burden }
    invariant every earlier in 0..id {
      if 2 * free_parts(calendar, people, earlier, role, stretch).sum(part => part.length())
          >= stretch.length() {
        best is some(offer)
          and not offer.is_under_half
          and burdens.get(earlier) is some(other)
          and offer.burden <= other
      }
    }

    parts = free_parts(calendar, people, id, role, stretch)
    if parts.is_empty() { continue }

    is_under_half = 2 * parts.sum(part => part.length()) < stretch.length()
    cost = policy.weigh(person, role, stretch).weighted
    offer = Offer { person: id, parts, is_under_half, burden: burdens[id], cost }
    if best is some(rival) and rival.rank() <= offer.rank() { continue }
    best = offer
  }

  best
}

fn free_parts(
  calendar: Calendar,
  people: [Person],
  id: PersonId,
  role: Role,
  stretch: Span,
) -> List<Span> {
  claim every minute: Minute {
    covers(result, minute) == (stretch.has(minute) and can_take(calendar, people, id, role, minute))
  }

  person = people[id]
  var parts = List<Span>(), from = stretch.from
  while from < stretch.to {
    invariant stretch.from <= from <= stretch.to

    rest = Span { from, to: stretch.to }
    to = min(person.status_end(rest), calendar.crew_end(rest))
    if person.status_at(from) == :free and calendar.holder(role.other(), from) != id {
      minutes.push_joined(edit parts, Span { from, to })
    }

    from = to
  }

  parts
}
