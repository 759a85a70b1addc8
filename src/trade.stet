// Lets a shift's two people take turns at being primary. By burden alone, the same person can be
// the backup every day, and so have every night.
import ./burden { Policy }
import ./calendar { Calendar }
import ./minutes { Span }
import ./person { Person }

// `shift` has just been filled, and was wholly open before. Whoever is offered a stretch takes all
// that they can, so a role has one holder just if the first in line was free for the whole shift.
pub fn trade_if_due(
  edit calendar: Calendar,
  edit burdens: List<Int>,
  people: [Person],
  policy: Policy,
  shift: Span,
) {
  first = calendar.sole_holder(:primary, shift) else return
  second = calendar.sole_holder(:backup, shift) else return
  if not calendar.primary.held_later(first, second, shift.from) { return }

  // These are their burdens before either took the shift.
  cost = policy.weigh(people[first], :primary, shift).weighted
  first_burden = burdens[first] - cost
  second_burden = burdens[second] - policy.weigh(people[second], :backup, shift).weighted
  if second_burden - first_burden > cost { return }

  calendar.assign(:primary, shift, second)
  burdens[second] = second_burden + policy.weigh(people[second], :primary, shift).weighted
  calendar.assign(:backup, shift, first)
  burdens[first] = first_burden + policy.weigh(people[first], :backup, shift).weighted
}
