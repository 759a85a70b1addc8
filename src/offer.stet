// Chooses who is offered an open stretch.
part proofs/offer

import ./burden { Policy }
import ./calendar { Calendar, Role }
import ./minutes { Minute, Span, covers }
import ./person { Person, PersonId, is_free }
import ./spell { Minutes, Spells }

pub data Offer {
  person: PersonId,
  stretch: Span,
  parts: List<Span>,  // All of the stretch that the person is free for.
  is_under_half: Bool,
  excess: Int,  // How far over their limit the parts would put them, or 0 if they wouldn't.
  burden: Int,
  cost: Int,  // What the whole stretch would weigh on them.
}

// The lowest rank is offered the stretch, and rest counts most. Those who could take less than half
// of it come later, so that nobody gets the hour that a vacation happens to leave, when someone
// else could do it all.
fn Offer.rank(self) -> (Bool, Bool, Int, Int, Int) {
  (@excess > 0, @is_under_half, @excess, @burden, @cost)
}

// Whether the person isn't absent at this minute, and doesn't have the other role.
pub spec fn can_take(
  calendar: Calendar,
  people: [Person],
  id: PersonId,
  role: Role,
  minute: Minute,
) -> Bool {
  is_free(people, id, minute) and calendar.holder(role.other(), minute) != id
}

// How many of the stretch's minutes before `end` the person can take.
spec fn free_minutes(
  calendar: Calendar,
  people: [Person],
  id: PersonId,
  role: Role,
  stretch: Span,
  end: Minute,
) -> Int {
  range_list(stretch.from, end)
    .count(minute => stretch.has(minute) and can_take(calendar, people, id, role, minute))
}

spec fn takeable(
  calendar: Calendar,
  people: [Person],
  id: PersonId,
  role: Role,
  stretch: Span,
) -> Minutes {
  opaque

  claim every minute: Minute {
    result.has(minute) == (stretch.has(minute) and can_take(calendar, people, id, role, minute))
  }

  spell.minutes_in(stretch).filter(
    minute => stretch.from <= minute < stretch.to and can_take(calendar, people, id, role, minute)
  )
}

// Whether `chosen` may have the stretch ahead of `other`. Being free for half of it counts first,
// and then the lesser burden.
pub spec fn goes_before(
  calendar: Calendar,
  people: [Person],
  burdens: [Int],
  role: Role,
  stretch: Span,
  chosen: PersonId,
  other: PersonId,
) -> Bool {
  mine = free_minutes(calendar, people, chosen, role, stretch, stretch.to)
  theirs = free_minutes(calendar, people, other, role, stretch, stretch.to)
  if theirs == 0 { return true }

  length = stretch.to - stretch.from
  if (2 * mine >= length) != (2 * theirs >= length) { return 2 * mine >= length }
  burdens.get(chosen) is some(least) and burdens.get(other) is some(rival) and least <= rival
}

// Returns none if nobody is free for any of the stretch.
pub fn best_offer(
  calendar: Calendar,
  people: [Person],
  burdens: [Int],
  spells: [Spells?],
  policy: Policy,
  role: Role,
  stretch: Span,
) -> Offer? {
  claim if result is some(offer) {
    every minute: Minute {
      covers(offer.parts, minute)
        == (stretch.has(minute) and can_take(calendar, people, offer.person, role, minute))
    }
  }

  claim if result is some(offer) {
    offer.stretch == stretch and every part in offer.parts { stretch.includes(part) }
  }

  claim if result is none {
    every id in 0..people.size {
      every minute in stretch.from..stretch.to { not can_take(calendar, people, id, role, minute) }
    }
  }

  claim if result is some(offer) {
    not offer.parts.is_empty() and minutes.are_in_order(offer.parts)
  }

  claim if result is some(offer) {
    every id in 0..people.size {
      goes_before(calendar, people, burdens, role, stretch, offer.person, id)
    }
  }

  var best: Offer? = none
  for id, person in people {
    invariant if best is some(offer) {
      burdens.get(offer.person) == offer.burden
        and offer.is_under_half
          == (2 * free_minutes(calendar, people, offer.person, role, stretch, stretch.to)
            < stretch.length())
    }

    invariant every earlier in 0..id {
      match best {
        some(offer) => goes_before(calendar, people, burdens, role, stretch, offer.person, earlier)
        none => free_minutes(calendar, people, earlier, role, stretch, stretch.to) == 0
      }
    }

    parts = free_parts(calendar, people, id, role, stretch)
    if parts.is_empty() { continue }

    is_under_half = 2 * parts.sum(part => part.length()) < stretch.length()
    excess = if spells[id] is some(theirs) {
      theirs.excess_with(
        stretch,
        parts,
        proof_only(spell.duty_of(calendar, id)),
        proof_only(takeable(calendar, people, id, role, stretch)),
      )
    } else {
      0
    }

    cost = policy.weigh(person, role, stretch).weighted
    offer = Offer { person: id, stretch, parts, is_under_half, excess, burden: burdens[id], cost }
    if best is some(rival) and rival.rank() <= offer.rank() { continue }
    best = offer
  }

  best
}

fn free_parts(
  calendar: Calendar,
  people: [Person],
  id: PersonId,
  role: Role,
  stretch: Span,
) -> List<Span> {
  claim every minute: Minute {
    covers(result, minute) == (stretch.has(minute) and can_take(calendar, people, id, role, minute))
  }

  claim minutes.are_in_order(result) and every part in result { stretch.includes(part) }
  claim result.sum(part => part.length())
    == free_minutes(calendar, people, id, role, stretch, stretch.to)

  person = people[id]
  var parts = List<Span>(), from = stretch.from
  while from < stretch.to {
    invariant minutes.are_in_order(parts)
      and every part in parts { stretch.from <= part.from and part.to <= from }
    invariant parts.sum(part => part.length())
      == free_minutes(calendar, people, id, role, stretch, from)

    rest = Span { from, to: stretch.to }
    to = min(person.status_end(rest), calendar.crew_end(rest))
    proof all_or_none(calendar, people, id, role, stretch, from, to)
    if person.status_at(from) == :free and calendar.holder(role.other(), from) != id {
      minutes.push_joined(edit parts, Span { from, to })
    }

    from = to
  }

  parts
}
