// Takes the broken stretches out of a published calendar.
import ./calendar { Calendar, Role }
import ./minutes { Minute, Span }
import ./person { Person, is_free }

// Whether a minute of a published turn may stand. Someone who has both roles stays primary.
pub spec fn is_valid(calendar: Calendar, people: [Person], role: Role, minute: Minute) -> Bool {
  calendar.holder(role, minute) is some(id)
    and is_free(people, id, minute)
    and (role == :primary or calendar.holder(:primary, minute) != id)
}

// Opens each minute of `ahead` that isn't valid.
pub fn cut_broken(edit calendar: Calendar, people: [Person], ahead: Span) {
  claim every role: Role {
    every minute: Minute {
      is_cut = ahead.has(minute) and not is_valid(old calendar, people, role, minute)
      calendar.holder(role, minute)
        == if is_cut { none } else { (old calendar).holder(role, minute) }
    }
  }

  cut_role(edit calendar, people, :primary, ahead)
  cut_role(edit calendar, people, :backup, ahead)
}

fn cut_role(edit calendar: Calendar, people: [Person], role: Role, ahead: Span) {
  claim every minute: Minute {
    is_cut = ahead.has(minute) and not is_valid(old calendar, people, role, minute)
    calendar.holder(role, minute) == if is_cut { none } else { (old calendar).holder(role, minute) }
  }

  claim identical(calendar.rota(role.other()), (old calendar).rota(role.other()))

  var from = ahead.from
  while from < ahead.to {
    invariant identical(calendar.rota(role.other()), (old calendar).rota(role.other()))
    invariant every minute: Minute {
      is_cut = ahead.from <= minute < from and not is_valid(old calendar, people, role, minute)
      calendar.holder(role, minute)
        == if is_cut { none } else { (old calendar).holder(role, minute) }
    }

    var to = calendar.crew_end(Span { from, to: ahead.to })
    if calendar.holder(role, from) is some(id) {
      to = people[id].status_end(Span { from, to })
      is_doubled = role == :backup and calendar.holder(:primary, from) == id
      if is_doubled or people[id].status_at(from) != :free {
        calendar.assign(role, Span { from, to }, none)
      }
    }

    from = to
  }
}
