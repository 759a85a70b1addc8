// What the command prints.
import ./burden { Burden }
import ./calendar { Calendar, Role }
import ./changes { Change }
import ./input { Input }
import ./minutes { Span, per_hour }
import ./person { Person }

// Writes the turns and the gaps in order of time, as lines that the next run can read.
pub fn calendar_text(calendar: Calendar, people: [Person], span: Span) -> Text {
  var rows = List<(Span, Text)>()
  for role in Role.all {
    for turn in calendar.turns(role, span) {
      rows.push((turn.span, "{role.name} {people[turn.person].name}"))
    }

    for gap in calendar.gaps(role, span) { rows.push((gap, "gap {role.name}")) }
  }

  rows.sort_by_int(row => row.0.from)

  var text = ""
  for (when, what) in rows {
    text.add("{what} {minutes.format(when.from)} {minutes.format(when.to)}\n")
  }

  text
}

// Writes each person's burden and changes. They're comments, so the next run can read past them.
pub fn changes_text(given: Input, repaired: Calendar, ahead: Span) -> Text {
  lists = changes.changes_by_person(given.calendar, repaired, given.people, ahead)
  before = given.policy.totals(given.people, given.calendar)
  after = given.policy.totals(given.people, repaired)

  var text = "# Changes as of {minutes.format(ahead.from)}, on each person's own clock\n"
  for id, person in given.people {
    text.add("#\n# {person.name}: {describe_burden(before[id], after[id])}\n")
    if lists[id].is_empty() { text.add("#   no changes\n") }
    for change in lists[id] {
      text.add("#   {describe_change(change, person, given.people)}\n")
    }
  }

  text
}

fn rounded_hours(count: Int) -> Int { (count + per_hour / 2) / per_hour }

fn describe_burden(before: Burden, after: Burden) -> Text {
  weighted = "burden {rounded_hours(after.weighted)} (was {rounded_hours(before.weighted)})"
  "{weighted}, nights {rounded_hours(after.nights)}h, holidays {rounded_hours(after.holidays)}h"
}

fn describe_change(change: Change, person: Person, people: [Person]) -> Text {
  from = minutes.format(change.span.from, person.offsets.at(change.span.from))
  to = minutes.format(change.span.to, person.offsets.at(change.span.to))
  turn = "{change.role.name.pad_end(7)} {from} to {to}"
  match change.kind {
    :gained(none) => "+ {turn}"
    :gained(some(id)) => "+ {turn} (for {people[id].name})"
    :lost(:away) => "- {turn} (away)"
    :lost(:left) => "- {turn} (left the team)"
    :lost(:free) => "- {turn} (already primary)"
  }
}
