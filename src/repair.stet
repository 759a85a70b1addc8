// Mends and extends a calendar: cuts out what's broken, and then fills all that's open.
import ./burden { Policy }
import ./calendar { Calendar, Role }
import ./cut
import ./input { Input }
import ./minutes { Span }
import ./offer
import ./person { Person }

// `ahead` runs from now to the end of the new calendar.
pub fn repair(given: Input, ahead: Span) -> Calendar {
  var calendar = given.calendar
  cut.cut_broken(edit calendar, given.people, ahead)

  // Turns that were cut no longer count, and those that stay count before they've been served.
  var burdens = given.policy.totals(given.people, calendar).map(total => total.weighted)
  var primary_end = ahead.from, backup_end = ahead.from
  while backup_end < ahead.to {
    backup_shift = next_shift(given, calendar, :backup, Span { from: backup_end, to: ahead.to })

    // At each minute the primary is chosen first, in case only one person is free.
    while primary_end < backup_shift.to {
      shift = next_shift(given, calendar, :primary, Span { from: primary_end, to: ahead.to })
      fill(edit calendar, edit burdens, given.people, given.policy, :primary, shift)
      primary_end = shift.to
    }

    fill(edit calendar, edit burdens, given.people, given.policy, :backup, backup_shift)
    backup_end = backup_shift.to
  }

  calendar
}

fn next_shift(given: Input, calendar: Calendar, role: Role, rest: Span) -> Span {
  Span { from: rest.from, to: given.handover.shift_end(calendar.rota(role), rest) }
}

// Offers each open stretch of a shift. What its taker can't do is then offered again.
fn fill(
  edit calendar: Calendar,
  edit burdens: List<Int>,
  people: [Person],
  policy: Policy,
  role: Role,
  shift: Span,
) {
  var from = shift.from
  while from < shift.to {
    stretch = Span { from, to: calendar.rota(role).run_end(Span { from, to: shift.to }) }
    if calendar.holder(role, from) is none
        and offer.best_offer(calendar, people, burdens, policy, role, stretch) is some(taken) {
      for part in taken.parts {
        calendar.assign(role, part, taken.person)
        burdens[taken.person] += policy.weigh(people[taken.person], role, part).weighted
      }
    } else {
      from = stretch.to
    }
  }
}
