// Lemmas about adding up weights a stretch at a time.
part of burden

// A stretch that has one holder adds its weight to their duty, and nothing to anyone else's.
proof fn one_holder(
  policy: Policy,
  people: [Person],
  calendar: Calendar,
  role: Role,
  from: Minute,
  to: Minute,
  holder: PersonId?,
) {
  require all_time.from <= from <= to <= all_time.to
  require every minute in from..to { calendar.holder(role, minute) == holder }
  claim every id, person in people {
    policy.duty(people, calendar, id, role, to)
      == policy.duty(people, calendar, id, role, from)
        + if holder == id { policy.weight_of(person, role, from, to) } else { 0 }
  }

  decreases to - from

  if from < to {
    one_holder(policy, people, calendar, role, from, to - 1, holder)
  }
}

// Minutes that all weigh the same can be weighed at once.
proof fn even_weight(
  policy: Policy,
  person: Person,
  role: Role,
  start: Minute,
  from: Minute,
  to: Minute,
  weight: Int,
) {
  require start <= from <= to
  require every minute in from..to { policy.weight_at(person, role, minute) == weight }
  claim policy.weight_of(person, role, start, to)
    == policy.weight_of(person, role, start, from) + weight * (to - from)
  decreases to - from

  if from < to {
    even_weight(policy, person, role, start, from, to - 1, weight)
  }
}
