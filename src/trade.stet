// Lets a shift's two people take turns at being primary. By burden alone, the same person can be
// the backup every day, and so have every night.
import ./burden { Policy }
import ./calendar { Calendar, Role }
import ./head_start { HeadStarts }
import ./minutes { Minute, Span, all_time }
import ./person { Person, PersonId, is_free }

// Whether `first` has the whole shift as primary and `second` as backup, and by README.md's rule
// they're to trade. The calendar counts the shift in both burdens, so it's taken off again.
spec fn is_due(
  calendar: Calendar,
  people: [Person],
  policy: Policy,
  shift: Span,
  first: PersonId,
  second: PersonId,
) -> Bool {
  primary = people.get(first) else return false
  backup = people.get(second) else return false
  has_shift = every minute in shift.from..shift.to {
    calendar.holder(:primary, minute) == first and calendar.holder(:backup, minute) == second
  }

  has_gone_longer = any minute: Minute {
    minute < shift.from
      and calendar.holder(:primary, minute) == first
      and every later in minute..shift.from { calendar.holder(:primary, later) != second }
  }

  cost = policy.weight_of(primary, :primary, shift.from, shift.to)
  first_burden = head_start.whole_burden(policy, people, calendar, first) - cost
  second_burden = head_start.whole_burden(policy, people, calendar, second)
    - policy.weight_of(backup, :backup, shift.from, shift.to)
  has_shift
    and has_gone_longer
    and second_burden - first_burden <= cost
    and not backup.is_trainee(shift.from)
}

// Whether all that has changed is that the two roles were swapped, for the whole shift.
spec fn is_traded(before: Calendar, after: Calendar, shift: Span) -> Bool {
  every role: Role {
    every minute: Minute {
      after.holder(role, minute)
        == before.holder(if shift.has(minute) { role.other() } else { role }, minute)
    }
  }
}

// `shift` has just been filled, and was wholly open before. Whoever is offered a stretch takes all
// that they can, so a role has one holder just if the first in line was free for the whole shift.
pub fn trade_if_due(
  edit calendar: Calendar,
  edit burdens: List<Int>,
  starts: HeadStarts,
  people: [Person],
  policy: Policy,
  shift: Span,
) {
  proved require all_time.includes(shift) and policy.are_burdens(burdens, people, calendar)
  proved require starts.agree(policy, people, calendar) and starts.reach(people, shift.from)
  proved require every role: Role {
    if calendar.holder(role, shift.from) is some(id) { is_free(people, id, shift.from) }
  }

  // Each is charged for the role that they get.
  claim policy.are_burdens(burdens, people, calendar)

  // The two trade just if it's due.
  claim if any first: PersonId {
    any second: PersonId { is_due(old calendar, people, policy, shift, first, second) }
  } {
    is_traded(old calendar, calendar, shift)
  } else {
    identical(calendar, old calendar)
  }

  // Whatever the rule says, each minute keeps its two people, and only one that has both changes.
  claim every minute: Minute {
    was = ((old calendar).holder(:primary, minute), (old calendar).holder(:backup, minute))
    crew = (calendar.holder(:primary, minute), calendar.holder(:backup, minute))
    crew == was
      or (shift.has(minute) and was.0 is not none and was.1 is not none and crew == (was.1, was.0))
  }

  // No trade makes anyone primary at any minute of their training.
  claim every id, person in people {
    every minute: Minute {
      if person.is_trainee(minute) and calendar.holder(:primary, minute) == id {
        (old calendar).holder(:primary, minute) == id
      }
    }
  }

  first = calendar.sole_holder(:primary, shift) else return
  second = calendar.sole_holder(:backup, shift) else return
  if people[second].is_trainee(shift.from) { return }
  if not calendar.primary.held_later(first, second, shift.from) { return }

  // These are their burdens before either took the shift.
  cost = policy.weigh(people[first], :primary, shift).weighted
  first_burden = burdens[first] - cost
  second_burden = burdens[second] - policy.weigh(people[second], :backup, shift).weighted
  prove starts.amounts[first] == head_start.amount_of(policy, people, calendar, first)
  prove starts.amounts[second] == head_start.amount_of(policy, people, calendar, second)
  if second_burden + starts.amounts[second] - (first_burden + starts.amounts[first]) > cost {
    return
  }

  spec offered = calendar
  calendar.assign(:primary, shift, second)
  spec halfway = calendar
  burdens[second] = second_burden + policy.weigh(people[second], :primary, shift).weighted
  calendar.assign(:backup, shift, first)
  burdens[first] = first_burden + policy.weigh(people[first], :backup, shift).weighted
  proof burden.span_given(
    policy, people, offered, halfway, :primary, shift, first, second, all_time.to,
  )
  proof burden.span_given(
    policy, people, halfway, calendar, :backup, shift, second, first, all_time.to,
  )
}
