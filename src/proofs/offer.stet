// Lemmas about counting free minutes, and about what the order of offers ensures.
part of offer

// Minutes that someone can all take, or can't take any of, can be counted at once.
proof fn all_or_none(
  calendar: Calendar,
  people: [Person],
  id: PersonId,
  role: Role,
  stretch: Span,
  from: Minute,
  to: Minute,
) {
  require stretch.from <= from <= to <= stretch.to
  require every minute in from..to {
    can_take(calendar, people, id, role, minute) == can_take(calendar, people, id, role, from)
  }

  claim free_minutes(calendar, people, id, role, stretch, to)
    == free_minutes(calendar, people, id, role, stretch, from)
      + if can_take(calendar, people, id, role, from) { to - from } else { 0 }
  decreases to - from

  if from < to {
    all_or_none(calendar, people, id, role, stretch, from, to - 1)
  }
}

proof fn none_free(
  calendar: Calendar,
  people: [Person],
  id: PersonId,
  role: Role,
  stretch: Span,
  end: Minute,
) {
  require stretch.from <= end <= stretch.to
  claim if free_minutes(calendar, people, id, role, stretch, end) == 0 {
    every minute in stretch.from..end { not can_take(calendar, people, id, role, minute) }
  }

  decreases end - stretch.from

  if end > stretch.from { none_free(calendar, people, id, role, stretch, end - 1) }
}

proof fn first_spares_rest(
  calendar: Calendar,
  people: [Person],
  policy: Policy,
  role: Role,
  stretch: Span,
  chosen: PersonId,
) {
  require all_time.includes(stretch)
  require every id in 0..people.size {
    goes_before(calendar, people, policy, role, stretch, chosen, id)
  }

  claim spares_rest(calendar, people, role, stretch, chosen)

  if would_be_over(calendar, people, chosen, role, stretch) {
    prove every id in 0..people.size {
      would_be_over(calendar, people, id, role, stretch)
        or (is_trainee_primary(people, id, role, stretch)
          and not is_trainee_primary(people, chosen, role, stretch))
        or every minute in stretch.from..stretch.to {
          not can_take(calendar, people, id, role, minute)
        }
    } by {
      none_free(calendar, people, id, role, stretch, stretch.to)
    }
  }
}

proof fn first_spares_trainees(
  calendar: Calendar,
  people: [Person],
  policy: Policy,
  role: Role,
  stretch: Span,
  chosen: PersonId,
) {
  require chosen < people.size
  require every id in 0..people.size {
    goes_before(calendar, people, policy, role, stretch, chosen, id)
  }

  claim spares_trainees(calendar, people, role, stretch, chosen)

  if is_trainee_primary(people, chosen, role, stretch) {
    prove every id in 0..people.size {
      is_trainee_primary(people, id, role, stretch) or every minute in stretch.from..stretch.to {
        not can_take(calendar, people, id, role, minute)
      }
    } by {
      none_free(calendar, people, id, role, stretch, stretch.to)
    }
  }
}
