// What the command prints.
import ./calendar { Calendar, Role }
import ./minutes { Span }
import ./person { Person }

// Writes the turns and the gaps in order of time, as lines that the next run can read.
pub fn calendar_text(calendar: Calendar, people: [Person], span: Span) -> Text {
  var rows = List<(Span, Text)>()
  for role in Role.all {
    for turn in calendar.turns(role, span) {
      rows.push((turn.span, "{role.name} {people[turn.person].name}"))
    }

    for gap in calendar.gaps(role, span) { rows.push((gap, "gap {role.name}")) }
  }

  rows.sort_by_int(row => row.0.from)

  var text = ""
  for (when, what) in rows {
    text.add("{what} {minutes.format(when.from)} {minutes.format(when.to)}\n")
  }

  text
}
