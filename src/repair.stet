// Mends and extends a calendar: cuts out what's broken, and then fills all that's open.
part proofs/repair

import ./burden
import ./calendar { Calendar, Role }
import ./cut
import ./head_start { HeadStarts }
import ./input { Input }
import ./load { Load, Policy }
import ./minutes { Minute, Span, all_time, covers }
import ./offer { Offer, can_take }
import ./person { Person, is_free }
import ./spell { Spells }
import ./trade

// Whether all that has changed is that open minutes of `span` went to people who can take them.
spec fn only_fills(before: Calendar, after: Calendar, people: [Person], span: Span) -> Bool {
  every role: Role {
    every minute: Minute {
      if after.holder(role, minute) != before.holder(role, minute) {
        span.has(minute)
          and before.holder(role, minute) is none
          and after.holder(role, minute) is some(id)
          and can_take(after, people, id, role, minute)
      }
    }
  }
}

spec fn is_open(calendar: Calendar, role: Role, span: Span) -> Bool {
  every minute in span.from..span.to { calendar.holder(role, minute) is none }
}

// Whether the role is only open where nobody can take it, from `from` up to `to`.
spec fn is_full(
  calendar: Calendar,
  people: [Person],
  role: Role,
  from: Minute,
  to: Minute,
) -> Bool {
  every minute in from..to {
    if calendar.holder(role, minute) is none {
      every id in 0..people.size { not can_take(calendar, people, id, role, minute) }
    }
  }
}

// `ahead` runs from now to the end of the new calendar.
pub fn repair(given: Input, ahead: Span) -> Calendar {
  require all_time.includes(ahead)
  proved require given.has_shortest_limit()
  claim terminates

  // Past duty is never rewritten, and nor is anything else outside `ahead`.
  claim every role: Role {
    every minute: Minute {
      ahead.has(minute) or result.holder(role, minute) == given.calendar.holder(role, minute)
    }
  }

  // Nobody is on call while they're absent, or is their own backup.
  claim every role: Role {
    every minute in ahead.from..ahead.to {
      if result.holder(role, minute) is some(id) {
        is_free(given.people, id, minute) and result.holder(role.other(), minute) != id
      }
    }
  }

  // What was published and is still valid doesn't move.
  claim every role: Role {
    every minute in ahead.from..ahead.to {
      if cut.is_valid(given.calendar, given.people, role, minute) {
        result.holder(role, minute) == given.calendar.holder(role, minute)
      }
    }
  }

  // Someone who's free stays on call. That's why a turn that they lose is "already primary".
  claim every role: Role {
    every minute in ahead.from..ahead.to {
      if given.calendar.holder(role, minute) is some(id) and is_free(given.people, id, minute) {
        result.holder(role, minute) == id or result.holder(:primary, minute) == id
      }
    }
  }

  // A role is left open only if everyone is absent or has the other role.
  claim every role: Role { is_full(result, given.people, role, ahead.from, ahead.to) }

  // The pager is never left with nobody while someone is free.
  claim every minute in ahead.from..ahead.to {
    every id in 0..given.people.size {
      if is_free(given.people, id, minute) {
        result.holder(:primary, minute) is not none or result.holder(:backup, minute) is not none
      }
    }
  }

  // Each stretch is offered to whoever is first in line, by the true spells and burdens at that
  // moment.
  claim never uses Calendar.assign except [cut.cut_broken, give, trade.trade_if_due]
  claim before give(so_far, _, _, _, _, role, taken) {
    every minute: Minute {
      covers(taken.parts, minute)
        == (taken.stretch.has(minute)
          and can_take(so_far, given.people, taken.person, role, minute))
    }
      and every id in 0..given.people.size {
        offer.goes_before(so_far, given.people, given.policy, role, taken.stretch, taken.person, id)
      }
  }

  // Nobody is put over their limit while someone who's free for any of the stretch wouldn't be,
  // unless that's a trainee who is passed over.
  claim before give(so_far, _, _, _, _, role, taken) {
    offer.spares_rest(so_far, given.people, role, taken.stretch, taken.person)
  }

  // However the handovers move, no stretch is too long for anyone to take after a rest.
  claim before give(_, _, _, _, _, _, taken) {
    every person in given.people {
      if person.limit is some(limit) {
        taken.stretch.length() <= max(limit.on_call, given.handover.interval)
      }
    }
  }

  // No offer makes a trainee primary while anyone but a trainee could take any of the stretch.
  claim before give(so_far, _, _, _, _, role, taken) {
    offer.spares_trainees(so_far, given.people, role, taken.stretch, taken.person)
  }

  // Only a stretch that was wholly open in both roles can be traded.
  claim before trade.trade_if_due(_, _, _, people, policy, stretch) {
    identical((people, policy), (given.people[..], given.policy))
      and ahead.includes(stretch)
      and every role: Role {
        every minute in stretch.from..stretch.to {
          not cut.is_valid(given.calendar, given.people, role, minute)
        }
      }
  }

  var calendar = given.calendar
  cut.cut_broken(edit calendar, given.people, ahead)
  spec kept = calendar

  // Turns that were cut no longer count, and those that stay count before they've been served.
  var loads = given.policy.loads(given.people, calendar)
  var starts = HeadStarts(given.people), spells = spell.by_person(given.people, calendar)
  var primary_end = ahead.from, backup_end = ahead.from
  var primary_stretches = Set<Span>()  // Those that could be traded, if the backup has them too.
  while backup_end < ahead.to {
    invariant ahead.from <= backup_end <= primary_end <= ahead.to
    invariant given.policy.are_loads(loads, given.people, calendar)
    invariant only_fills(kept, calendar, given.people, ahead)
    invariant is_full(calendar, given.people, :primary, ahead.from, primary_end)
    invariant is_full(calendar, given.people, :backup, ahead.from, backup_end)
    invariant every stretch in primary_stretches { is_open(kept, :primary, stretch) }
    invariant starts.agree(given.policy, given.people, calendar) and starts.latest <= backup_end
    invariant spell.agree(spells, given.people, calendar, all_time.to)

    // Nothing before `backup_end` changes again, so these head starts are final.
    starts.advance(given.policy, given.people, calendar, backup_end)
    spec settled = calendar

    rest = Span { from: backup_end, to: ahead.to }
    backup_shift = next_shift(given, calendar, :backup, rest)
    backup_stretch = trade.tradable(given.handover, calendar.backup, backup_shift)

    // At each minute the primary is chosen first, in case only one person is free.
    while primary_end < backup_shift.to {
      invariant backup_end <= primary_end <= ahead.to
      invariant given.policy.are_loads(loads, given.people, calendar)
      invariant only_fills(kept, calendar, given.people, ahead)
      invariant is_full(calendar, given.people, :primary, ahead.from, primary_end)
      invariant every stretch in primary_stretches { is_open(kept, :primary, stretch) }
      invariant starts.agree(given.policy, given.people, calendar)
      invariant identical(calendar.backup, settled.backup)
      invariant spell.agree(spells, given.people, calendar, all_time.to)
      invariant only_fills(settled, calendar, given.people, rest)

      shift = next_shift(given, calendar, :primary, Span { from: primary_end, to: ahead.to })
      if trade.tradable(given.handover, calendar.primary, shift) is some(stretch) {
        primary_stretches.add(stretch)
      }

      fill(
        edit calendar,
        edit loads,
        edit spells,
        starts,
        given.people,
        given.policy,
        :primary,
        shift,
      )
      primary_end = shift.to
    }

    fill(
      edit calendar,
      edit loads,
      edit spells,
      starts,
      given.people,
      given.policy,
      :backup,
      backup_shift,
    )
    prove is_full(calendar, given.people, :backup, ahead.from, backup_shift.to)
    if backup_stretch is some(stretch) and primary_stretches.has(stretch) {
      spec filled = calendar
      prove is_open(kept, :primary, stretch) and is_open(kept, :backup, stretch)
      trade.trade_if_due(edit calendar, edit loads, starts, given.people, given.policy, stretch)
      proof head_start.still_agree(starts, given.policy, given.people, filled, calendar)
      proof spell.still_agree(spells, given.people, filled, calendar)
    }

    backup_end = backup_shift.to
  }

  calendar
}

fn next_shift(given: Input, calendar: Calendar, role: Role, rest: Span) -> Span {
  to = given.handover.shift_end(calendar.rota(role), rest, given.shortest_limit)
  Span { from: rest.from, to }
}

// Offers each open stretch of a shift. What its taker can't do is then offered again.
fn fill(
  edit calendar: Calendar,
  edit loads: List<Load>,
  edit spells: List<Spells?>,
  starts: HeadStarts,
  people: [Person],
  policy: Policy,
  role: Role,
  shift: Span,
) {
  proved require all_time.includes(shift) and policy.are_loads(loads, people, calendar)
  proved require starts.agree(policy, people, calendar) and starts.latest <= shift.from
  proved require spell.agree(spells, people, calendar, all_time.to)
  claim spell.agree(spells, people, calendar, all_time.to)
  claim policy.are_loads(loads, people, calendar) and starts.agree(policy, people, calendar)
  claim only_fills(old calendar, calendar, people, shift)
  claim identical(calendar.rota(role.other()), (old calendar).rota(role.other()))
  claim is_full(calendar, people, role, shift.from, shift.to)
  claim before give(_, _, _, _, _, _, taken) {
    shift.includes(taken.stretch) and is_open(old calendar, role, taken.stretch)
  }

  var from = shift.from
  while from < shift.to {
    decreases (shift.to - from, open_minutes(calendar, role, shift, shift.to))

    // `from` only moves past a stretch that's taken, or that nobody can take any of.
    invariant is_full(calendar, people, role, shift.from, from)
    invariant only_fills(old calendar, calendar, people, shift)

    stretch = Span { from, to: calendar.rota(role).run_end(Span { from, to: shift.to }) }
    if calendar.holder(role, from) is not none {
      from = stretch.to
      continue
    }

    // Whoever joins after the stretch can't take any of it, so their head start can wait.
    burdens = burden.from_loads(loads, starts, policy, people, calendar, stretch.to - 1)
    if offer.best_offer(calendar, people, burdens, spells, policy, role, stretch) is some(taken) {
      spec earlier = calendar
      give(edit calendar, edit loads, edit spells, people, policy, role, taken)
      proof head_start.still_agree(starts, policy, people, earlier, calendar)
      proof fewer_open(earlier, calendar, role, shift, taken.parts[0].from, shift.to)
    } else {
      from = stretch.to
    }
  }
}

fn give(
  edit calendar: Calendar,
  edit loads: List<Load>,
  edit spells: List<Spells?>,
  people: [Person],
  policy: Policy,
  role: Role,
  taken: Offer,
) {
  proved require policy.are_loads(loads, people, calendar)
  proved require spell.agree(spells, people, calendar, all_time.to)
  proved require minutes.are_in_order(taken.parts)
    and every part in taken.parts { all_time.includes(part) }
  proved require every minute: Minute {
    if covers(taken.parts, minute) {
      calendar.holder(role, minute) is none
        and calendar.holder(role.other(), minute) != taken.person
    }
  }

  claim policy.are_loads(loads, people, calendar)
  claim spell.agree(spells, people, calendar, all_time.to)
  claim identical(calendar.rota(role.other()), (old calendar).rota(role.other()))
  claim every minute: Minute {
    calendar.holder(role, minute)
      == if covers(taken.parts, minute) {
        some(taken.person)
      } else {
        (old calendar).holder(role, minute)
      }
  }

  for part in taken.parts {
    invariant spell.agree(spells, people, calendar, all_time.to)

    spec earlier = calendar
    calendar.assign(role, part, taken.person)
    loads[taken.person].add(policy.weigh(people[taken.person], role, part))
    if edit spells[taken.person] is some(theirs) { theirs.add(part) }
    proof load.span_given(
      policy, people, earlier, calendar, role, part, none, taken.person, all_time.to,
    )
  }
}
