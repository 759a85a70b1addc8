// A lemma about counting free minutes a piece at a time.
part of offer

// Minutes that someone can all take, or can't take any of, can be counted at once.
proof fn all_or_none(
  calendar: Calendar,
  people: [Person],
  id: PersonId,
  role: Role,
  stretch: Span,
  from: Minute,
  to: Minute,
) {
  require stretch.from <= from <= to <= stretch.to
  require every minute in from..to {
    can_take(calendar, people, id, role, minute) == can_take(calendar, people, id, role, from)
  }

  claim free_minutes(calendar, people, id, role, stretch, to)
    == free_minutes(calendar, people, id, role, stretch, from)
      + if can_take(calendar, people, id, role, from) { to - from } else { 0 }
  decreases to - from

  if from < to {
    all_or_none(calendar, people, id, role, stretch, from, to - 1)
  }
}
