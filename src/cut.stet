// Takes the broken stretches out of a published calendar.
import ./calendar { Calendar, Role }
import ./minutes { Span }
import ./person { Person }

// Opens each minute of `ahead` whose holder is absent. Someone who has both roles stays primary.
pub fn cut_broken(edit calendar: Calendar, people: [Person], ahead: Span) {
  cut_role(edit calendar, people, :primary, ahead)
  cut_role(edit calendar, people, :backup, ahead)
}

fn cut_role(edit calendar: Calendar, people: [Person], role: Role, ahead: Span) {
  var from = ahead.from
  while from < ahead.to {
    var to = calendar.crew_end(Span { from, to: ahead.to })
    if calendar.holder(role, from) is some(id) {
      to = people[id].status_end(Span { from, to })
      is_doubled = role == :backup and calendar.holder(:primary, from) == id
      if is_doubled or people[id].status_at(from) != :free {
        calendar.assign(role, Span { from, to }, none)
      }
    }

    from = to
  }
}
