// Mends and extends a calendar: cuts out what's broken, and then fills all that's open.
part proofs/repair

import ./agenda
import ./calendar { Calendar, Role }
import ./cut
import ./draft { Draft }
import ./input { Input }
import ./minutes { Minute, Span, all_time, covers }
import ./offer { can_take }
import ./person { Person, is_free }
import ./trade

// Whether all that has changed is that open minutes of `span` went to people who can take them.
spec fn only_fills(before: Calendar, after: Calendar, people: [Person], span: Span) -> Bool {
  every role: Role {
    every minute: Minute {
      if after.holder(role, minute) != before.holder(role, minute) {
        span.has(minute)
          and before.holder(role, minute) is none
          and after.holder(role, minute) is some(id)
          and can_take(after, people, id, role, minute)
      }
    }
  }
}

// Whether the role is only open where nobody can take it, from `from` up to `to`.
spec fn is_full(
  calendar: Calendar,
  people: [Person],
  role: Role,
  from: Minute,
  to: Minute,
) -> Bool {
  every minute in from..to {
    if calendar.holder(role, minute) is none {
      every id in 0..people.size { not can_take(calendar, people, id, role, minute) }
    }
  }
}

// `ahead` runs from now to the end of the new calendar.
pub fn repair(given: Input, ahead: Span) -> Calendar {
  require all_time.includes(ahead)
  proved require given.has_shortest_limit()
  claim terminates

  // Past duty is never rewritten, and nor is anything else outside `ahead`.
  claim every role: Role {
    every minute: Minute {
      ahead.has(minute) or result.holder(role, minute) == given.calendar.holder(role, minute)
    }
  }

  // Nobody is on call while they're absent, or is their own backup.
  claim every role: Role {
    every minute in ahead.from..ahead.to {
      if result.holder(role, minute) is some(id) {
        is_free(given.people, id, minute) and result.holder(role.other(), minute) != id
      }
    }
  }

  // What was published and is still valid doesn't move.
  claim every role: Role {
    every minute in ahead.from..ahead.to {
      if cut.is_valid(given.calendar, given.people, role, minute) {
        result.holder(role, minute) == given.calendar.holder(role, minute)
      }
    }
  }

  // Someone who's free stays on call. That's why a turn that they lose is "already primary".
  claim every role: Role {
    every minute in ahead.from..ahead.to {
      if given.calendar.holder(role, minute) is some(id) and is_free(given.people, id, minute) {
        result.holder(role, minute) == id or result.holder(:primary, minute) == id
      }
    }
  }

  // A role is left open only if everyone is absent or has the other role.
  claim every role: Role { is_full(result, given.people, role, ahead.from, ahead.to) }

  // The pager is never left with nobody while someone is free.
  claim every minute in ahead.from..ahead.to {
    every id in 0..given.people.size {
      if is_free(given.people, id, minute) {
        result.holder(:primary, minute) is not none or result.holder(:backup, minute) is not none
      }
    }
  }

  // Each stretch is offered to whoever is first in line, by the true spells and burdens at that
  // moment.
  claim never uses Calendar.assign except [cut.cut_broken, Draft.give, trade.trade_if_due]
  claim before Draft.give(so_far, role, taken) {
    every minute: Minute {
      covers(taken.parts, minute)
        == (taken.stretch.has(minute)
          and can_take(so_far.calendar, given.people, taken.person, role, minute))
    }
      and every id in 0..given.people.size {
        offer.goes_before(
          so_far.calendar, given.people, given.policy, role, taken.stretch, taken.person, id,
        )
      }
  }

  // Nobody is put over their limit while someone who's free for any of the stretch wouldn't be,
  // unless that's a trainee who is passed over.
  claim before Draft.give(so_far, role, taken) {
    offer.spares_rest(so_far.calendar, given.people, role, taken.stretch, taken.person)
  }

  // However the handovers move, no stretch is too long for anyone to take after a rest.
  claim before Draft.give(_, _, taken) {
    every person in given.people {
      if person.limit is some(limit) {
        taken.stretch.length() <= max(limit.on_call, given.handover.interval)
      }
    }
  }

  // No offer makes a trainee primary while anyone but a trainee could take any of the stretch.
  claim before Draft.give(so_far, role, taken) {
    offer.spares_trainees(so_far.calendar, given.people, role, taken.stretch, taken.person)
  }

  // Only a stretch that was wholly open in both roles can be traded.
  claim before trade.trade_if_due(so_far, stretch) {
    identical((so_far.people, so_far.policy), (given.people[..], given.policy))
      and ahead.includes(stretch)
      and every role: Role {
        every minute in stretch.from..stretch.to {
          not cut.is_valid(given.calendar, given.people, role, minute)
        }
      }
  }

  var calendar = given.calendar
  cut.cut_broken(edit calendar, given.people, ahead)
  spec kept = calendar

  steps = agenda.steps(given.handover, calendar, ahead)
  var draft = Draft(given.people, given.policy, calendar)
  for at, step in steps {
    invariant only_fills(kept, draft.calendar, given.people, ahead)
    invariant every later in steps[at..] { draft.may_change(later.start()) }
    invariant every done in steps[..at] {
      if done is :fill(role, shift) {
        is_full(draft.calendar, given.people, role, shift.from, shift.to)
      }
    }

    match step {
      :settle(end) => draft.settle(end)
      :fill(role, shift) => fill(edit draft, role, shift)
      :trade(stretch) => trade.trade_if_due(edit draft, stretch)
    }
  }

  draft.calendar
}

// Offers each open stretch of a shift. What its taker can't do is then offered again.
fn fill(edit draft: Draft, role: Role, shift: Span) {
  proved require all_time.includes(shift) and draft.may_change(shift.from)
  claim only_fills(old draft.calendar, draft.calendar, draft.people, shift)
  claim identical(draft.calendar.rota(role.other()), (old draft.calendar).rota(role.other()))
  claim is_full(draft.calendar, draft.people, role, shift.from, shift.to)
  claim before Draft.give(_, _, taken) {
    shift.includes(taken.stretch) and (old draft.calendar).is_open(role, taken.stretch)
  }

  var from = shift.from
  while from < shift.to {
    decreases (shift.to - from, open_minutes(draft.calendar, role, shift, shift.to))

    // `from` only moves past a stretch that's taken, or that nobody can take any of.
    invariant is_full(draft.calendar, draft.people, role, shift.from, from)
    invariant only_fills(old draft.calendar, draft.calendar, draft.people, shift)

    stretch = Span { from, to: draft.calendar.rota(role).run_end(Span { from, to: shift.to }) }
    if draft.calendar.holder(role, from) is none
        and offer.best_offer(draft, role, stretch) is some(taken) {
      spec earlier = draft.calendar
      draft.give(role, taken)
      proof fewer_open(earlier, draft.calendar, role, shift, taken.parts[0].from, shift.to)
    } else {
      from = stretch.to
    }
  }
}
