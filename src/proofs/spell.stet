// Lemmas about how new duty changes someone's spells.
part of spell

// Whether the list has true spells in order, and all of those that are within a rest of `reach`.
spec fn are_spells(list: [Spell], duty: Minutes, rest: Interval, reach: Span) -> Bool {
  every j in 0..list.size {
    every i in 0..j { list[i].span.to + rest <= list[j].span.from }
  }
    and every spell in list { is_spell(duty, rest, spell) }
    and every minute in reach.from - rest..reach.to + rest {
      if duty.has(minute) {
        any spell in list { spell.span.from <= minute < spell.span.to }
      }
    }
}

spec fn are_same(one: Minutes, other: Minutes) -> Bool {
  every minute: Minute { one.has(minute) == other.has(minute) }
}

spec fn is_added(before: Minutes, after: Minutes, part: Span) -> Bool {
  every minute: Minute {
    after.has(minute) == (before.has(minute) or part.has(minute))
  }
}

proof fn same_length(one: Minutes, other: Minutes, rest: Interval, minute: Minute) {
  require are_same(one, other), all_time.from <= minute < all_time.to
  claim spell_length(one, rest, minute) == spell_length(other, rest, minute)
}

spec fn lies_in(spell: Spell?, minute: Minute) -> Bool {
  spell is some(one) and one.span.from <= minute < one.span.to
}

spec fn worked_in(duty: Minutes, spell: Spell?, end: Minute) -> Int {
  if spell is some(one) { worked(duty, one.span, end) } else { 0 }
}

proof fn lengths_add(
  before: Minutes,
  after: Minutes,
  part: Span,
  left: Spell?,
  right: Spell?,
  whole: Span,
  end: Minute,
) {
  require all_time.includes(part), all_time.from <= end <= all_time.to
  require every minute in all_time.from..all_time.to {
    Int(whole.has(minute) and after.has(minute))
      == Int(part.has(minute))
        + Int(lies_in(left, minute) and before.has(minute))
        + Int(lies_in(right, minute) and before.has(minute))
  }

  claim worked(after, whole, end)
    == max(0, min(end, part.to) - part.from)
      + worked_in(before, left, end)
      + worked_in(before, right, end)
  decreases end - all_time.from

  if end > all_time.from {
    lengths_add(before, after, part, left, right, whole, end - 1)
  }
}

// New duty makes one spell with the spell on each side that no rest parts from it.
proof fn spells_joined(
  before: Minutes,
  after: Minutes,
  rest: Interval,
  part: Span,
  left: Spell?,
  right: Spell?,
  joined: Spell,
) {
  require all_time.includes(part), is_added(before, after, part)
  require every minute in part.from..part.to { not before.has(minute) }
  require match left {
    some(one) => is_spell(before, rest, one) and one.span.from < part.from < one.span.to + rest
    none => is_rest(before, rest, part.from - rest)
  }

  require match right {
    some(one) => is_spell(before, rest, one)
      and part.to <= one.span.from < part.to + rest
      and (left?.span.to else part.from) <= part.from
    none => (left?.span.to else part.to) > part.to or is_rest(before, rest, part.to)
  }

  require joined.span.from == (left?.span.from else part.from)
  require joined.span.to == (right?.span.to else max(part.to, left?.span.to else part.to))
  require joined.length == part.length() + (left?.length else 0) + (right?.length else 0)
  claim is_spell(after, rest, joined)

  lengths_add(before, after, part, left, right, joined.span, all_time.to)
}

// `Spells.add` keeps its list true.
proof fn part_added(
  list: [Spell],
  before: Minutes,
  after: Minutes,
  rest: Interval,
  reach: Span,
  part: Span,
  at: Int,
  first: Int,
  end: Int,
  joined: Spell,
) {
  require are_spells(list, before, rest, reach), is_added(before, after, part)
  require all_time.includes(part), reach.includes(part)
  require every minute in part.from..part.to { not before.has(minute) }
  require 0 <= at <= list.size, every i, spell in list { (i < at) == (spell.span.from < part.from) }
  require first == if at > 0 and part.from - list[at - 1].span.to < rest { at - 1 } else { at }
  require end == if at < list.size and list[at].span.from - part.to < rest { at + 1 } else { at }

  spec left = if first < at { some(list[first]) } else { none }
  spec right = if at < end { some(list[at]) } else { none }

  require joined.span.from == min(part.from, left?.span.from else part.from)
  require joined.span.to
    == max(right?.span.to else part.to, max(part.to, left?.span.to else part.to))
  require joined.length == part.length() + (left?.length else 0) + (right?.length else 0)

  claim are_spells(list[..first] + [joined] + list[end..], after, rest, reach)

  spells_joined(before, after, rest, part, left, right, joined)
  prove every i, spell in list {
    if i < first or i >= end { is_spell(after, rest, spell) }
  }
}

proof fn same_long_spells(list: [Spell], one: Minutes, other: Minutes, limit: Limit, now: Minute) {
  require are_same(one, other), are_long_spells(list, one, limit, now)
  claim are_long_spells(list, other, limit, now)

  prove every minute in all_time.from..all_time.to {
    spell_length(one, limit.rest, minute) == spell_length(other, limit.rest, minute)
  } by {
    same_length(one, other, limit.rest, minute)
  }
}

// It makes no difference to a spell which role its owner has.
pub proof fn still_agree(all: [Spells?], people: [Person], before: Calendar, after: Calendar) {
  require agree(all, people, before, all_time.to)
  require every minute: Minute {
    was = (before.holder(:primary, minute), before.holder(:backup, minute))
    crew = (after.holder(:primary, minute), after.holder(:backup, minute))
    crew == was or crew == (was.1, was.0)
  }

  claim agree(all, people, after, all_time.to)
}
