// Lemmas about adding up weights a stretch at a time.
part of load

// A stretch that has one holder adds its weight to their duty, and nothing to anyone else's.
proof fn one_holder(
  policy: Policy,
  people: [Person],
  calendar: Calendar,
  role: Role,
  from: Minute,
  to: Minute,
  holder: PersonId?,
) {
  require all_time.from <= from <= to <= all_time.to
  require every minute in from..to { calendar.holder(role, minute) == holder }
  claim every id, person in people {
    policy.duty(people, calendar, id, role, to)
      == policy.duty(people, calendar, id, role, from)
        + if holder == id { policy.weight_of(person, role, from, to) } else { 0 }
  }

  decreases to - from

  if from < to {
    one_holder(policy, people, calendar, role, from, to - 1, holder)
  }
}

// Minutes that all weigh the same can be weighed at once.
proof fn even_weight(
  policy: Policy,
  person: Person,
  role: Role,
  start: Minute,
  from: Minute,
  to: Minute,
  weight: Int,
) {
  require start <= from <= to
  require every minute in from..to { policy.weight_at(person, role, minute) == weight }
  claim policy.weight_of(person, role, start, to)
    == policy.weight_of(person, role, start, from) + weight * (to - from)
  decreases to - from

  if from < to {
    even_weight(policy, person, role, start, from, to - 1, weight)
  }
}

// Giving someone a span adds its weight to their duty in that role, takes it off the duty of
// anyone who had it, and changes no other.
pub proof fn span_given(
  policy: Policy,
  people: [Person],
  before: Calendar,
  after: Calendar,
  role: Role,
  span: Span,
  giver: PersonId?,
  taker: PersonId,
  end: Minute,
) {
  require all_time.includes(span), all_time.from <= end <= all_time.to
  require identical(after.rota(role.other()), before.rota(role.other()))
  require every minute in span.from..span.to { before.holder(role, minute) == giver }
  require every minute: Minute {
    after.holder(role, minute)
      == if span.has(minute) { some(taker) } else { before.holder(role, minute) }
  }

  claim every id, person in people {
    every counted: Role {
      weight = policy.weight_of(person, role, span.from, min(span.to, end))
      policy.duty(people, after, id, counted, end)
        == policy.duty(people, before, id, counted, end)
          + (if counted == role and taker == id { weight } else { 0 })
          - (if counted == role and giver == id { weight } else { 0 })
    }
  }

  decreases end - all_time.from

  if end > all_time.from {
    span_given(policy, people, before, after, role, span, giver, taker, end - 1)
  }
}
