// Mends and extends a calendar: cuts out what's broken, and then fills all that's open.
import ./burden { Policy }
import ./calendar { Calendar, Role }
import ./cut
import ./input { Input }
import ./minutes { Span }
import ./offer
import ./person { Person }

// `ahead` runs from now to the end of the new calendar.
pub fn repair(given: Input, ahead: Span) -> Calendar {
  var calendar = given.calendar
  cut.cut_broken(edit calendar, given.people, ahead)

  // Turns that were cut no longer count, and those that stay count before they've been served.
  var burdens = given.policy.totals(given.people, calendar).map(total => total.weighted)
  var from = ahead.from
  while from < ahead.to {
    shift = Span { from, to: min(given.handover.next_after(from), ahead.to) }

    // The primary goes first, in case only one person is free.
    fill(edit calendar, edit burdens, given.people, given.policy, :primary, shift)
    fill(edit calendar, edit burdens, given.people, given.policy, :backup, shift)
    from = shift.to
  }

  calendar
}

// Offers each open stretch of a shift. What its taker can't do is then offered again.
fn fill(
  edit calendar: Calendar,
  edit burdens: List<Int>,
  people: [Person],
  policy: Policy,
  role: Role,
  shift: Span,
) {
  var from = shift.from
  while from < shift.to {
    stretch = Span { from, to: calendar.rota(role).run_end(Span { from, to: shift.to }) }
    if calendar.holder(role, from) is none
        and offer.best_offer(calendar, people, burdens, policy, role, stretch) is some(taken) {
      for part in taken.parts {
        calendar.assign(role, part, taken.person)
        burdens[taken.person] += policy.weigh(people[taken.person], role, part).weighted
      }
    } else {
      from = stretch.to
    }
  }
}
