// What the command prints.
import ./burden { Figures }
import ./calendar { Calendar, Role }
import ./changes { Change }
import ./input { Input }
import ./minutes { Minute, Span, per_hour }
import ./person { Person, PersonId }
import ./spell { Spell }

// One line of the new calendar. It's a gap if it has no holder.
pub data Row { role: Role, holder: PersonId?, span: Span }

pub spec fn shows(rows: [Row], role: Role, holder: PersonId?, minute: Minute) -> Bool {
  any row in rows {
    row.role == role and row.holder == holder and row.span.has(minute)
  }
}

// Lists the turns and the gaps in order of time.
pub fn calendar_rows(calendar: Calendar, span: Span) -> List<Row> {
  claim every row in result { span.includes(row.span) }

  // Each minute is shown with its holders, and with nobody else.
  claim every role: Role {
    every minute in span.from..span.to {
      every id: PersonId {
        shows(result, role, id, minute) == (calendar.holder(role, minute) == id)
      }
    }
  }

  // It's shown as a gap just if it lacks a primary, or a different backup.
  claim every minute in span.from..span.to {
    primary = calendar.holder(:primary, minute)
    backup = calendar.holder(:backup, minute)
    shows(result, :primary, none, minute) == (primary is none)
      and shows(result, :backup, none, minute) == (backup is none or backup == primary)
  }

  var rows = role_rows(calendar, :primary, span) + role_rows(calendar, :backup, span)
  rows.sort_by_int(row => row.span.from)
  rows
}

fn role_rows(calendar: Calendar, role: Role, span: Span) -> List<Row> {
  claim every row in result { row.role == role and span.includes(row.span) }
  claim every minute in span.from..span.to {
    every id: PersonId {
      shows(result, role, id, minute) == (calendar.holder(role, minute) == id)
    }
  }

  claim every minute in span.from..span.to {
    holder = calendar.holder(role, minute)
    shows(result, role, none, minute)
      == (holder is none or (role == :backup and holder == calendar.holder(:primary, minute)))
  }

  calendar.turns(role, span).map(turn => Row { role, holder: turn.person, span: turn.span })
    + calendar.gaps(role, span).map(gap => Row { role, holder: none, span: gap })
}

// Writes the calendar as lines that the next run can read.
pub fn calendar_text(calendar: Calendar, people: [Person], span: Span) -> Text {
  var text = ""
  for row in calendar_rows(calendar, span) {
    what = match row.holder {
      some(id) => "{row.role.name} {people[id].name}"
      none => "gap {row.role.name}"
    }

    text.add("{what} {minutes.format(row.span.from)} {minutes.format(row.span.to)}\n")
  }

  text
}

// Writes each person's burden, changes and lack of rest. They're comments, so the next run can read
// past them.
pub fn changes_text(given: Input, repaired: Calendar, ahead: Span) -> Text {
  lists = changes.changes_by_person(given.calendar, repaired, given.people, ahead)
  before = burden.figures(given.policy, given.people, given.calendar)
  after = burden.figures(given.policy, given.people, repaired)
  long_spells = spell.long_spells(given.people, repaired, ahead.from)

  var text = "# Changes as of {minutes.format(ahead.from)}, on each person's own clock\n"
  for id, person in given.people {
    text.add("#\n# {person.name}: {describe_figures(before[id], after[id])}\n")
    if lists[id].is_empty() { text.add("#   no changes\n") }
    for change in lists[id] {
      text.add("#   {describe_change(change, person, given.people)}\n")
    }

    for long in long_spells[id] { text.add("#   {describe_spell(long, person)}\n") }
  }

  text
}

fn rounded_hours(count: Int) -> Int { (count + per_hour / 2) / per_hour }

fn describe_figures(before: Figures, after: Figures) -> Text {
  weighted = "burden {rounded_hours(after.burden)} (was {rounded_hours(before.burden)})"
  "{weighted}, nights {rounded_hours(after.nights)}h, holidays {rounded_hours(after.holidays)}h"
}

fn describe_span(span: Span, person: Person) -> Text {
  from = minutes.format(span.from, person.offsets.at(span.from))
  to = minutes.format(span.to, person.offsets.at(span.to))
  "{from} to {to}"
}

fn describe_spell(long: Spell, person: Person) -> Text {
  "! no rest {describe_span(long.span, person)} ({long.length.ceil_div(per_hour)}h on call)"
}

fn describe_change(change: Change, person: Person, people: [Person]) -> Text {
  turn = "{change.role.name.pad_end(7)} {describe_span(change.span, person)}"
  match change.kind {
    :gained(none) => "+ {turn}"
    :gained(some(id)) => "+ {turn} (for {people[id].name})"
    :lost(:away) => "- {turn} (away)"
    :lost(:left) => "- {turn} (left the team)"
    :lost(:not_joined) => "- {turn} (not yet joined)"
    :lost(:free) => "- {turn} (already primary)"
  }
}
