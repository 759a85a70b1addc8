// Chooses who is offered an open stretch.
part proofs/offer

import ./burden { burden_of }
import ./calendar { Calendar, Role }
import ./draft { Draft }
import ./load { Policy }
import ./minutes { Minute, Span, all_time, covers }
import ./person { Person, PersonId, is_free }
import ./spell { Minutes }

pub data Offer {
  person: PersonId,
  stretch: Span,
  parts: List<Span>,         // All of the stretch that the person is free for.
  is_trainee_primary: Bool,  // Whether this would make a trainee primary.
  is_under_half: Bool,
  excess: Int,  // How far over their limit the parts would put them, or 0 if they wouldn't.
  burden: Int,
  cost: Int,  // What the whole stretch would weigh on them.
}

// The lowest rank is offered the stretch. A trainee is only primary where there would otherwise be
// a gap, and after that rest counts most. Those who could take less than half of it come later, so
// that nobody gets the hour that a vacation happens to leave, when someone else could do it all.
fn Offer.rank(self) -> (Bool, Bool, Bool, Int, Int, Int) {
  (@is_trainee_primary, @excess > 0, @is_under_half, @excess, @burden, @cost)
}

// Whether the person isn't absent at this minute, and doesn't have the other role.
pub spec fn can_take(
  calendar: Calendar,
  people: [Person],
  id: PersonId,
  role: Role,
  minute: Minute,
) -> Bool {
  is_free(people, id, minute) and calendar.holder(role.other(), minute) != id
}

// How many of the stretch's minutes before `end` the person can take.
spec fn free_minutes(
  calendar: Calendar,
  people: [Person],
  id: PersonId,
  role: Role,
  stretch: Span,
  end: Minute,
) -> Int {
  range_list(stretch.from, end)
    .count(minute => stretch.has(minute) and can_take(calendar, people, id, role, minute))
}

spec fn takeable(
  calendar: Calendar,
  people: [Person],
  id: PersonId,
  role: Role,
  stretch: Span,
) -> Minutes {
  opaque

  claim every minute: Minute {
    result.has(minute) == (stretch.has(minute) and can_take(calendar, people, id, role, minute))
  }

  spell.minutes_in(stretch).filter(
    minute => stretch.from <= minute < stretch.to and can_take(calendar, people, id, role, minute)
  )
}

// How far over their limit the person would be if they took all that they can of the stretch.
pub spec fn excess_of(
  calendar: Calendar,
  people: [Person],
  id: PersonId,
  role: Role,
  stretch: Span,
) -> Int {
  opaque

  claim result >= 0

  limit = people.get(id)?.limit else return 0
  taken = takeable(calendar, people, id, role, stretch)
  spell.excess_of(spell.duty_of(calendar, id), taken, limit, all_time.to)
}

// Whether the stretch is a primary's, and the person is a trainee at its first minute.
spec fn is_trainee_primary(people: [Person], id: PersonId, role: Role, stretch: Span) -> Bool {
  role == :primary and people.get(id) is some(person) and person.is_trainee(stretch.from)
}

// Whether `chosen` may have the stretch ahead of `other`. A trainee comes last for primary. Apart
// from that, not being over counts first, then being free for half of it, then the lesser excess,
// and then the lesser burden.
pub spec fn goes_before(
  calendar: Calendar,
  people: [Person],
  policy: Policy,
  role: Role,
  stretch: Span,
  chosen: PersonId,
  other: PersonId,
) -> Bool {
  mine = free_minutes(calendar, people, chosen, role, stretch, stretch.to)
  theirs = free_minutes(calendar, people, other, role, stretch, stretch.to)
  if theirs == 0 { return true }

  is_other_trainee = is_trainee_primary(people, other, role, stretch)
  if is_trainee_primary(people, chosen, role, stretch) != is_other_trainee {
    return is_other_trainee
  }

  my_excess = excess_of(calendar, people, chosen, role, stretch)
  their_excess = excess_of(calendar, people, other, role, stretch)
  if (my_excess == 0) != (their_excess == 0) { return my_excess == 0 }

  length = stretch.to - stretch.from
  if (2 * mine >= length) != (2 * theirs >= length) { return 2 * mine >= length }
  if my_excess != their_excess { return my_excess < their_excess }
  burden_of(policy, people, calendar, chosen) <= burden_of(policy, people, calendar, other)
}

// Whether a minute that the person would take would then lie in a spell longer than their limit.
spec fn would_be_over(
  calendar: Calendar,
  people: [Person],
  id: PersonId,
  role: Role,
  stretch: Span,
) -> Bool {
  limit = people.get(id)?.limit else return false
  duty = spell.duty_of(calendar, id).union(takeable(calendar, people, id, role, stretch))
  any minute in stretch.from..stretch.to {
    can_take(calendar, people, id, role, minute)
      and spell.spell_length(duty, limit.rest, minute) > limit.on_call
  }
}

// Whether `chosen` keeps their rest, or else nobody who's free for any of the stretch could, apart
// from trainees who were passed over.
pub spec fn spares_rest(
  calendar: Calendar,
  people: [Person],
  role: Role,
  stretch: Span,
  chosen: PersonId,
) -> Bool {
  opaque

  not would_be_over(calendar, people, chosen, role, stretch) or every id in 0..people.size {
    every minute in stretch.from..stretch.to {
      if can_take(calendar, people, id, role, minute) {
        would_be_over(calendar, people, id, role, stretch)
          or (is_trainee_primary(people, id, role, stretch)
            and not is_trainee_primary(people, chosen, role, stretch))
      }
    }
  }
}

// Whether `chosen` isn't made primary at any minute of their training, or else nobody but a trainee
// could take any of the stretch.
pub spec fn spares_trainees(
  calendar: Calendar,
  people: [Person],
  role: Role,
  stretch: Span,
  chosen: PersonId,
) -> Bool {
  opaque

  taker = people.get(chosen) else return false
  role == :backup
    or (every minute in stretch.from..stretch.to { not taker.is_trainee(minute) })
    or every id, person in people {
      every minute in stretch.from..stretch.to {
        if can_take(calendar, people, id, role, minute) { person.is_trainee(stretch.from) }
      }
    }
}

// Returns none if nobody is free for any of the stretch.
pub fn best_offer(draft: Draft, role: Role, stretch: Span) -> Offer? {
  proved require all_time.includes(stretch)
  proved require every minute in stretch.from..stretch.to {
    draft.calendar.holder(role, minute) is none
  }

  claim if result is some(offer) {
    every minute: Minute {
      covers(offer.parts, minute)
        == (stretch.has(minute)
          and can_take(draft.calendar, draft.people, offer.person, role, minute))
    }
  }

  claim if result is some(offer) {
    offer.stretch == stretch and every part in offer.parts { stretch.includes(part) }
  }

  claim if result is none {
    every id in 0..draft.people.size {
      every minute in stretch.from..stretch.to {
        not can_take(draft.calendar, draft.people, id, role, minute)
      }
    }
  }

  claim if result is some(offer) {
    not offer.parts.is_empty() and minutes.are_in_order(offer.parts)
  }

  claim if result is some(offer) {
    every id in 0..draft.people.size {
      goes_before(draft.calendar, draft.people, draft.policy, role, stretch, offer.person, id)
    }
  }

  claim if result is some(offer) {
    spares_rest(draft.calendar, draft.people, role, stretch, offer.person)
  }

  claim if result is some(offer) {
    spares_trainees(draft.calendar, draft.people, role, stretch, offer.person)
  }

  Draft { people, policy, calendar, spells, .. } = draft

  // Whoever joins after the stretch can't take any of it, so their head start can wait.
  burdens = draft.burdens(stretch.to - 1)
  var best: Offer? = none
  for id, person in people {
    invariant if best is some(offer) {
      offer.burden == burden_of(policy, people, calendar, offer.person)
        and offer.excess == excess_of(calendar, people, offer.person, role, stretch)
        and offer.is_trainee_primary == is_trainee_primary(people, offer.person, role, stretch)
        and offer.is_under_half
          == (2 * free_minutes(calendar, people, offer.person, role, stretch, stretch.to)
            < stretch.length())
    }

    invariant every earlier in 0..id {
      match best {
        some(offer) => goes_before(calendar, people, policy, role, stretch, offer.person, earlier)
        none => free_minutes(calendar, people, earlier, role, stretch, stretch.to) == 0
      }
    }

    parts = free_parts(calendar, people, id, role, stretch)
    if parts.is_empty() { continue }

    is_under_half = 2 * parts.sum(part => part.length()) < stretch.length()
    excess = if spells[id] is some(theirs) {
      theirs.excess_with(
        stretch,
        parts,
        proof_only(spell.duty_of(calendar, id)),
        proof_only(takeable(calendar, people, id, role, stretch)),
      )
    } else {
      0
    }

    prove excess == excess_of(calendar, people, id, role, stretch)
    prove covers(parts, parts[0].from) and not person.joins_after(stretch.to - 1)
    cost = policy.weigh(person, role, stretch).weighted
    offer = Offer {
      person: id,
      stretch,
      parts,
      is_trainee_primary: role == :primary and person.is_trainee(stretch.from),
      is_under_half,
      excess,
      burden: burdens[id],
      cost,
    }

    if best is some(rival) and rival.rank() <= offer.rank() { continue }
    best = offer
  }

  prove if best is some(offer) { spares_rest(calendar, people, role, stretch, offer.person) } by {
    if best is some(offer) {
      first_spares_rest(calendar, people, policy, role, stretch, offer.person)
    }
  }

  prove if best is some(offer) {
    spares_trainees(calendar, people, role, stretch, offer.person)
  } by {
    if best is some(offer) {
      first_spares_trainees(calendar, people, policy, role, stretch, offer.person)
    }
  }

  best
}

fn free_parts(
  calendar: Calendar,
  people: [Person],
  id: PersonId,
  role: Role,
  stretch: Span,
) -> List<Span> {
  claim every minute: Minute {
    covers(result, minute) == (stretch.has(minute) and can_take(calendar, people, id, role, minute))
  }

  claim minutes.are_in_order(result) and every part in result { stretch.includes(part) }
  claim result.sum(part => part.length())
    == free_minutes(calendar, people, id, role, stretch, stretch.to)

  person = people[id]
  var parts = List<Span>(), from = stretch.from
  while from < stretch.to {
    invariant minutes.are_in_order(parts)
      and every part in parts { stretch.from <= part.from and part.to <= from }
    invariant parts.sum(part => part.length())
      == free_minutes(calendar, people, id, role, stretch, from)

    remaining = Span { from, to: stretch.to }
    to = min(person.status_end(remaining), calendar.crew_end(remaining))
    proof all_or_none(calendar, people, id, role, stretch, from, to)
    if person.status_at(from) == :free and calendar.holder(role.other(), from) != id {
      minutes.push_joined(edit parts, Span { from, to })
    }

    from = to
  }

  parts
}
