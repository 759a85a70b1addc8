// Lets a stretch's two people take turns at being primary. By burden alone, the same person can be
// the backup every day, and so have every night.
import ./burden { burden_of }
import ./calendar { Calendar, Role }
import ./draft { Draft, is_swapped }
import ./handover { Handover }
import ./load { Policy }
import ./minutes { Minute, Span, all_time }
import ./person { Person, PersonId, is_free }
import ./timeline { Timeline }

// Returns the stretch of a backup's shift that can be traded, if the primary has the same one.
pub fn shared_stretch(
  handover: Handover,
  calendar: Calendar,
  primary_shifts: [Span],
  backup_shift: Span,
) -> Span? {
  claim if result is some(stretch) {
    backup_shift.includes(stretch) and every role: Role { calendar.is_open(role, stretch) }
  }

  stretch = try tradable(handover, calendar.backup, backup_shift)
  at = primary_shifts.partition_point(shift => shift.to <= stretch.from)
  primary_shift = try primary_shifts.get(at)
  if tradable(handover, calendar.primary, primary_shift) == stretch { stretch } else { none }
}

// Returns the open time of one role's shift, if it's one stretch, with under a quarter of an
// interval published at each end.
fn tradable(handover: Handover, rota: Timeline<PersonId?>, shift: Span) -> Span? {
  claim every stretch: Span {
    (result == stretch)
      == (shift.includes(stretch)
        and 4 * (stretch.from - shift.from) < handover.interval
        and 4 * (shift.to - stretch.to) < handover.interval
        and every minute in shift.from..shift.to {
          (rota.at(minute) is none) == stretch.has(minute)
        })
  }

  from = try rota.find(none, shift)
  to = rota.run_end(Span { from, to: shift.to })
  if not handover.is_sliver(from - shift.from) or not handover.is_sliver(shift.to - to) {
    return none
  }

  if to < shift.to and rota.find(none, Span { from: to, to: shift.to }) is not none { return none }
  Span { from, to }
}

// Whether `first` has the whole stretch as primary and `second` as backup, and by README.md's rule
// they're to trade. The calendar counts the stretch in both burdens, so it's taken off again.
spec fn is_due(
  calendar: Calendar,
  people: [Person],
  policy: Policy,
  stretch: Span,
  first: PersonId,
  second: PersonId,
) -> Bool {
  primary = people.get(first) else return false
  backup = people.get(second) else return false
  has_stretch = every minute in stretch.from..stretch.to {
    calendar.holder(:primary, minute) == first and calendar.holder(:backup, minute) == second
  }

  has_gone_longer = any minute: Minute {
    minute < stretch.from
      and calendar.holder(:primary, minute) == first
      and every later in minute..stretch.from { calendar.holder(:primary, later) != second }
  }

  cost = policy.weight_of(primary, :primary, stretch.from, stretch.to)
  first_burden = burden_of(policy, people, calendar, first) - cost
  second_burden = burden_of(policy, people, calendar, second)
    - policy.weight_of(backup, :backup, stretch.from, stretch.to)
  has_stretch
    and has_gone_longer
    and second_burden - first_burden <= cost
    and not backup.is_trainee(stretch.from)
}

// `stretch` has just been filled, and was open in both roles before. Whoever is offered it takes
// all that they can, so a role has one holder just if the first in line was free throughout.
pub fn trade_if_due(edit draft: Draft, stretch: Span) {
  proved require all_time.includes(stretch) and draft.may_change(stretch.from)
  proved require every role: Role {
    if draft.calendar.holder(role, stretch.from) is some(id) {
      is_free(draft.people, id, stretch.from)
    }
  }

  // The two trade just if it's due.
  claim if any first: PersonId {
    any second: PersonId {
      is_due(old draft.calendar, draft.people, draft.policy, stretch, first, second)
    }
  } {
    is_swapped(old draft.calendar, draft.calendar, stretch)
  } else {
    identical(draft.calendar, old draft.calendar)
  }

  // Whatever the rule says, each minute keeps its two people, and only one that has both changes.
  claim every minute: Minute {
    was = (
      (old draft.calendar).holder(:primary, minute),
      (old draft.calendar).holder(:backup, minute),
    )
    crew = (draft.calendar.holder(:primary, minute), draft.calendar.holder(:backup, minute))
    crew == was
      or (stretch.has(minute)
        and was.0 is not none
        and was.1 is not none
        and crew == (was.1, was.0))
  }

  // No trade makes anyone primary at any minute of their training.
  claim every id, person in draft.people {
    every minute: Minute {
      if person.is_trainee(minute) and draft.calendar.holder(:primary, minute) == id {
        (old draft.calendar).holder(:primary, minute) == id
      }
    }
  }

  first = draft.calendar.sole_holder(:primary, stretch) else return
  second = draft.calendar.sole_holder(:backup, stretch) else return
  if draft.people[second].is_trainee(stretch.from) { return }
  if not draft.calendar.primary.held_later(first, second, stretch.from) { return }

  // These are their burdens before either took the stretch.
  burdens = draft.burdens(stretch.from)
  cost = draft.policy.weigh(draft.people[first], :primary, stretch).weighted
  first_burden = burdens[first] - cost
  second_burden =
    burdens[second] - draft.policy.weigh(draft.people[second], :backup, stretch).weighted
  if second_burden - first_burden <= cost { draft.swap_roles(stretch, first, second) }
}
