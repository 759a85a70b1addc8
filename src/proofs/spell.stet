// Lemmas about how new duty changes someone's spells.
part of spell

// Whether the list has true spells in order, and all of those that are within a rest of `reach`.
spec fn are_spells(list: [Spell], duty: Minutes, rest: Interval, reach: Span) -> Bool {
  every j in 0..list.size {
    every i in 0..j { list[i].span.to + rest <= list[j].span.from }
  }
    and every spell in list { is_spell(duty, rest, spell) }
    and every minute in reach.from - rest..reach.to + rest {
      if duty.has(minute) {
        any spell in list { spell.span.from <= minute < spell.span.to }
      }
    }
}

spec fn are_same(one: Minutes, other: Minutes) -> Bool {
  every minute: Minute { one.has(minute) == other.has(minute) }
}

spec fn is_added(before: Minutes, after: Minutes, part: Span) -> Bool {
  every minute: Minute {
    after.has(minute) == (before.has(minute) or part.has(minute))
  }
}

proof fn same_length(one: Minutes, other: Minutes, rest: Interval, minute: Minute) {
  require are_same(one, other), all_time.from <= minute < all_time.to
  claim spell_length(one, rest, minute) == spell_length(other, rest, minute)

  prove every start in all_time.from..all_time.to {
    is_rest(one, rest, start) == is_rest(other, rest, start)
  }

  count_same(
    range_list(all_time.from, all_time.to),
    at => one.has(at) and is_unbroken(one, rest, min(minute, at), max(minute, at)),
    at => other.has(at) and is_unbroken(other, rest, min(minute, at), max(minute, at)),
  )
}

// The two ways to say how long a spell is agree.
proof fn is_its_length(duty: Minutes, rest: Interval, spell: Spell, minute: Minute) {
  require is_spell(duty, rest, spell), spell.span.from <= minute < spell.span.to
  claim spell.length == spell_length(duty, rest, minute)

  prove every at in all_time.from..all_time.to {
    if duty.has(at) {
      is_unbroken(duty, rest, min(minute, at), max(minute, at)) == spell.span.has(at)
    }
  }

  count_same(
    range_list(all_time.from, all_time.to),
    at => duty.has(at) and is_unbroken(duty, rest, min(minute, at), max(minute, at)),
    at => spell.span.from <= at < spell.span.to and duty.has(at),
  )
}

// A spell stays as it is if the duty within a rest of it does.
proof fn spell_kept(before: Minutes, after: Minutes, rest: Interval, spell: Spell) {
  require is_spell(before, rest, spell)
  require every minute in spell.span.from - rest..spell.span.to + rest {
    after.has(minute) == before.has(minute)
  }

  claim is_spell(after, rest, spell)

  count_same(
    range_list(all_time.from, all_time.to),
    at => spell.span.from <= at < spell.span.to and before.has(at),
    at => spell.span.from <= at < spell.span.to and after.has(at),
  )
}

spec fn lies_in(spell: Spell?, minute: Minute) -> Bool {
  spell is some(one) and one.span.from <= minute < one.span.to
}

spec fn worked_in(duty: Minutes, spell: Spell?, end: Minute) -> Int {
  if spell is some(one) { worked(duty, one.span, end) } else { 0 }
}

proof fn lengths_add(
  before: Minutes,
  after: Minutes,
  part: Span,
  left: Spell?,
  right: Spell?,
  whole: Span,
  end: Minute,
) {
  require all_time.includes(part), all_time.from <= end <= all_time.to
  require every minute in all_time.from..all_time.to {
    Int(whole.has(minute) and after.has(minute))
      == Int(part.has(minute))
        + Int(lies_in(left, minute) and before.has(minute))
        + Int(lies_in(right, minute) and before.has(minute))
  }

  claim worked(after, whole, end)
    == max(0, min(end, part.to) - part.from)
      + worked_in(before, left, end)
      + worked_in(before, right, end)
  decreases end - all_time.from

  if end > all_time.from {
    lengths_add(before, after, part, left, right, whole, end - 1)
  }
}

// New duty makes one spell with the spell on each side that no rest parts from it.
proof fn spells_joined(
  before: Minutes,
  after: Minutes,
  rest: Interval,
  part: Span,
  left: Spell?,
  right: Spell?,
  joined: Spell,
) {
  require all_time.includes(part), is_added(before, after, part)
  require every minute in part.from..part.to { not before.has(minute) }
  require match left {
    some(one) => is_spell(before, rest, one) and one.span.from < part.from < one.span.to + rest
    none => is_rest(before, rest, part.from - rest)
  }

  require match right {
    some(one) => is_spell(before, rest, one)
      and part.to <= one.span.from < part.to + rest
      and (left?.span.to else part.from) <= part.from
    none => (left?.span.to else part.to) > part.to or is_rest(before, rest, part.to)
  }

  require joined.span.from == (left?.span.from else part.from)
  require joined.span.to == (right?.span.to else max(part.to, left?.span.to else part.to))
  require joined.length == part.length() + (left?.length else 0) + (right?.length else 0)
  claim is_spell(after, rest, joined)

  prove after.has(part.from) and after.has(part.to - 1)
  prove after.has(joined.span.from) and after.has(joined.span.to - 1)
  prove is_rest(after, rest, joined.span.from - rest)
  prove is_rest(after, rest, joined.span.to)
  prove every start in joined.span.from..joined.span.to { not is_rest(after, rest, start) } by {
    if lies_in(left, start) or lies_in(right, start) {
      prove not is_rest(before, rest, start)
    } else {
      prove after.has(
        if start < part.to { max(start, part.from) } else { right?.span.from else start }
      )
    }
  }

  lengths_add(before, after, part, left, right, joined.span, all_time.to)
}

// `Spells.add` keeps its list true.
proof fn part_added(
  list: [Spell],
  before: Minutes,
  after: Minutes,
  rest: Interval,
  reach: Span,
  part: Span,
  at: Int,
  first: Int,
  end: Int,
  joined: Spell,
) {
  require are_spells(list, before, rest, reach), is_added(before, after, part)
  require all_time.includes(part), reach.includes(part)
  require every minute in part.from..part.to { not before.has(minute) }
  require 0 <= at <= list.size, every i, spell in list { (i < at) == (spell.span.from < part.from) }
  require first == if at > 0 and part.from - list[at - 1].span.to < rest { at - 1 } else { at }
  require end == if at < list.size and list[at].span.from - part.to < rest { at + 1 } else { at }

  spec left = if first < at { some(list[first]) } else { none }
  spec right = if at < end { some(list[at]) } else { none }

  require joined.span.from == min(part.from, left?.span.from else part.from)
  require joined.span.to
    == max(right?.span.to else part.to, max(part.to, left?.span.to else part.to))
  require joined.length == part.length() + (left?.length else 0) + (right?.length else 0)

  claim are_spells(list[..first] + [joined] + list[end..], after, rest, reach)

  prove if at < list.size {
    before.has(list[at].span.from) and part.to <= list[at].span.from
  }

  prove if at > 0 {
    before.has(list[at - 1].span.to - 1) and not part.has(list[at - 1].span.to - 1)
  }

  prove every i in 0..first { list[i].span.to + rest <= joined.span.from }
  prove every i in end..list.size { joined.span.to + rest <= list[i].span.from }
  prove if left is none { is_rest(before, rest, part.from - rest) }
  prove if right is none and (left?.span.to else part.to) <= part.to {
    is_rest(before, rest, part.to)
  }

  spells_joined(before, after, rest, part, left, right, joined)
  prove every i, spell in list {
    if i < first or i >= end { is_spell(after, rest, spell) }
  } by {
    spell_kept(before, after, rest, spell)
  }

  spec changed = list[..first] + [joined] + list[end..]
  prove changed[first] == joined
  prove every i, spell in list {
    moved = if i < first { i } else if i < end { first } else { i - end + first + 1 }
    changed[moved].span.includes(spell.span)
  }

  prove every spell in changed { is_spell(after, rest, spell) }
  prove every j in 0..changed.size {
    every i in 0..j { changed[i].span.to + rest <= changed[j].span.from }
  }
}

proof fn are_its_lengths(duty: Minutes, rest: Interval, spell: Spell) {
  require is_spell(duty, rest, spell)
  claim every minute in spell.span.from..spell.span.to {
    spell.length == spell_length(duty, rest, minute)
  } by {
    is_its_length(duty, rest, spell, minute)
  }
}

proof fn same_long_spells(list: [Spell], one: Minutes, other: Minutes, limit: Limit, now: Minute) {
  require are_same(one, other), are_long_spells(list, one, limit, now)
  claim are_long_spells(list, other, limit, now)

  prove every spell in list { is_spell(other, limit.rest, spell) } by {
    spell_kept(one, other, limit.rest, spell)
  }

  prove every minute in all_time.from..all_time.to {
    spell_length(one, limit.rest, minute) == spell_length(other, limit.rest, minute)
  } by {
    same_length(one, other, limit.rest, minute)
  }
}

// It makes no difference to a spell which role its owner has.
pub proof fn still_agree(all: [Spells?], people: [Person], before: Calendar, after: Calendar) {
  require agree(all, people, before, all_time.to)
  require every minute: Minute {
    was = (before.holder(:primary, minute), before.holder(:backup, minute))
    crew = (after.holder(:primary, minute), after.holder(:backup, minute))
    crew == was or crew == (was.1, was.0)
  }

  claim agree(all, people, after, all_time.to)
}
