// How long each person is on call from one rest to the next.
part proofs/spell

import ./calendar { Calendar }
import ./handover { Interval }
import ./minutes { Minute, Span, all_time, covers }
import ./person { Limit, Person, PersonId }

// `length` counts just the minutes on call, and not the short breaks between them.
pub data Spell { span: Span, length: Int }

// A set of minutes, such as those in which someone is on call.
pub type Minutes = SpecSet<Minute>

pub spec fn minutes_in(span: Span) -> Minutes {
  opaque

  claim every minute: Minute { result.has(minute) == span.has(minute) }

  all = range_list(span.from, span.to)
  prove every minute in span.from..span.to { all[minute - span.from] == minute and all.has(minute) }
  SpecSet.of(all)
}

pub spec fn is_on_call(calendar: Calendar, id: PersonId, minute: Minute) -> Bool {
  all_time.from <= minute < all_time.to
    and (calendar.holder(:primary, minute) == id or calendar.holder(:backup, minute) == id)
}

pub spec fn duty_of(calendar: Calendar, id: PersonId) -> Minutes {
  opaque

  claim every minute: Minute { result.has(minute) == is_on_call(calendar, id, minute) }

  minutes_in(all_time).filter(minute => is_on_call(calendar, id, minute))
}

// Whether a whole rest begins at this minute.
spec fn is_rest(duty: Minutes, rest: Interval, from: Minute) -> Bool {
  every minute in from..from + rest { not duty.has(minute) }
}

spec fn is_unbroken(duty: Minutes, rest: Interval, from: Minute, to: Minute) -> Bool {
  every start in from..to { not is_rest(duty, rest, start) }
}

// How many of the span's minutes before `end` are on call.
spec fn worked(duty: Minutes, span: Span, end: Minute) -> Int {
  range_list(all_time.from, end).count(minute => span.from <= minute < span.to and duty.has(minute))
}

// Whether this is all the time on call from one rest to the next.
pub spec fn is_spell(duty: Minutes, rest: Interval, spell: Spell) -> Bool {
  duty.has(spell.span.from)
    and duty.has(spell.span.to - 1)
    and is_rest(duty, rest, spell.span.from - rest)
    and is_rest(duty, rest, spell.span.to)
    and is_unbroken(duty, rest, spell.span.from, spell.span.to)
    and spell.length == worked(duty, spell.span, all_time.to)
}

// The length of the spell that a minute on call lies in: all the duty that no rest parts from it.
pub spec fn spell_length(duty: Minutes, rest: Interval, minute: Minute) -> Int {
  opaque

  range_list(all_time.from, all_time.to).count(other => {
    duty.has(other) and is_unbroken(duty, rest, min(minute, other), max(minute, other))
  })
}

// The most by which a taken minute's spell would exceed the limit, over the minutes before `end`.
pub spec fn excess_of(duty: Minutes, taken: Minutes, limit: Limit, end: Minute) -> Int {
  claim result >= 0
  claim every minute in all_time.from..end {
    if taken.has(minute) {
      spell_length(duty.union(taken), limit.rest, minute) - limit.on_call <= result
    }
  }

  claim result == 0 or any minute in all_time.from..end {
    taken.has(minute)
      and spell_length(duty.union(taken), limit.rest, minute) - limit.on_call == result
  }

  decreases end - all_time.from

  if end <= all_time.from { return 0 }
  earlier = excess_of(duty, taken, limit, end - 1)
  if not taken.has(end - 1) { return earlier }
  max(earlier, spell_length(duty.union(taken), limit.rest, end - 1) - limit.on_call)
}

// One person's spells, in order. They're kept with their lengths, so that adding to one takes no
// longer if it has lasted for years.
pub type Spells {
  pub readonly limit: Limit,
  list: List<Spell> = [],
  duty: ProofOnly<Minutes> = proof_only(SpecSet<Minute>()),
  reach: ProofOnly<Span> = proof_only(all_time),  // No spell within a rest of this is left out.
}
  claim are_spells(@list, @duty, @limit.rest, @reach)

// Whether these are each person's spells, by the calendar before `end`.
pub spec fn agree(all: [Spells?], people: [Person], calendar: Calendar, end: Minute) -> Bool {
  all.size == people.size and every id, person in people {
    match all[id] {
      none => person.limit is none
      some(spells) => person.limit == spells.limit
        and spells.reach == all_time
        and every minute: Minute {
          spells.duty.has(minute) == (minute < end and is_on_call(calendar, id, minute))
        }
    }
  }
}

// Returns each person's spells, or none for someone who has no limit.
pub fn by_person(people: [Person], calendar: Calendar) -> List<Spells?> {
  claim agree(result, people, calendar, all_time.to)

  var all = people.map(person => person.limit.map(limit => Spells { limit }))
  if all.all(spells => spells is none) { return all }

  var from = all_time.from
  while from < all_time.to {
    invariant all_time.from <= from <= all_time.to and agree(all, people, calendar, from)

    piece = Span { from, to: calendar.crew_end(Span { from, to: all_time.to }) }
    primary = calendar.holder(:primary, from)
    backup = calendar.holder(:backup, from)
    if primary is some(id) and edit all[id] is some(spells) { spells.add(piece) }

    // In the past, someone may have had both roles at once.
    if backup != primary and backup is some(id) and edit all[id] is some(spells) {
      spells.add(piece)
    }

    from = piece.to
  }

  all
}

// Adds time in which the person wasn't on call yet. It joins the spell on either side, unless
// there's a rest between them.
pub fn Spells.add(edit self, part: Span) {
  proved require all_time.includes(part) and @reach.includes(part)
  proved require every minute in part.from..part.to { not @duty.has(minute) }
  claim @limit == old @limit and @reach == old @reach
  claim every minute: Minute {
    @duty.has(minute) == ((old @duty).has(minute) or part.has(minute))
  }

  at = @list.partition_point(spell => spell.span.from < part.from)
  var joined = Spell { span: part, length: part.length() }, first = at, end = at
  if at > 0 and part.from - @list[at - 1].span.to < @limit.rest {
    first -= 1
    joined = joined.join(@list[first])
  }

  if at < @list.size and @list[at].span.from - part.to < @limit.rest {
    joined = joined.join(@list[at])
    end += 1
  }

  proof part_added(
    @list,
    @duty,
    @duty.union(minutes_in(part)),
    @limit.rest,
    @reach,
    part,
    at,
    first,
    end,
    joined,
  )
  @list.replace_range(first, end, [joined])
  @duty = proof_only(@duty.union(minutes_in(part)))
}

fn Spell.join(self, other: Spell) -> Spell {
  span = Span { from: min(@span.from, other.span.from), to: max(@span.to, other.span.to) }
  Spell { span, length: @length + other.length }
}

// Returns how far over their limit the person would be if they took these parts of a stretch, by
// the longest spell that any part would lie in. That's 0 if they wouldn't be over. For the proof,
// `duty` has their minutes on call, and `taken` those of the parts.
pub fn Spells.excess_with(
  self,
  stretch: Span,
  parts: [Span],
  duty: ProofOnly<Minutes>,
  taken: ProofOnly<Minutes>,
) -> Int {
  proved require all_time.includes(stretch) and @reach.includes(stretch)
  proved require minutes.are_in_order(parts) and every part in parts { stretch.includes(part) }
  proved require every minute: Minute {
    duty.has(minute) == @duty.has(minute)
      and taken.has(minute) == covers(parts, minute)
      and not (duty.has(minute) and taken.has(minute))
  }

  claim result == excess_of(duty, taken, @limit, all_time.to)

  var supposed = @near(stretch)
  for at, part in parts {
    invariant every minute: Minute {
      supposed.duty.has(minute) == (duty.has(minute) or covers(parts[..at], minute))
    }

    supposed.add(part)
  }

  spec after = duty.union(taken)
  var excess = 0
  for at, part in parts {
    invariant excess >= 0 and every minute: Minute {
      if covers(parts[..at], minute) {
        spell_length(after, @limit.rest, minute) - @limit.on_call <= excess
      }
    }

    prove taken.has(part.from)
    length = supposed.length_at(part)
    prove every minute in part.from..part.to {
      spell_length(after, @limit.rest, minute) == length
    } by {
      same_length(supposed.duty, after, @limit.rest, minute)
    }

    excess = max(excess, length - @limit.on_call)
  }

  excess
}

// Copies just the spells that duty in `span` could add to.
fn Spells.near(self, span: Span) -> Spells {
  proved require @reach.includes(span)
  claim result.limit == @limit and identical(result.duty, @duty) and result.reach == span

  first = @list.partition_point(spell => span.from - spell.span.to >= @limit.rest)
  end = @list.partition_point(spell => spell.span.from - span.to < @limit.rest)
  Spells { limit: @limit, list: copy @list[first..end], duty: @duty, reach: proof_only(span) }
}

// Returns the length of the spell that some time on call lies in.
fn Spells.length_at(self, part: Span) -> Int {
  proved require @reach.includes(part) and every minute in part.from..part.to { @duty.has(minute) }
  claim every minute in part.from..part.to { result == spell_length(@duty, @limit.rest, minute) }

  spell = @list[@list.partition_point(listed => listed.span.to <= part.from)]
  prove not @duty.has(spell.span.to)

  spell.length
}

// Whether the list has all the spells that exceed the limit and end after `now`, whole, earliest
// first and with nothing else.
pub spec fn are_long_spells(list: [Spell], duty: Minutes, limit: Limit?, now: Minute) -> Bool {
  most = limit else return list.is_empty()
  every spell in list {
    is_spell(duty, most.rest, spell) and spell.length > most.on_call and spell.span.to > now
  }
    and every j in 0..list.size {
      every i in 0..j { list[i].span.to < list[j].span.from }
    }
    and every minute in all_time.from..all_time.to {
      if minute >= now
          and duty.has(minute)
          and spell_length(duty, most.rest, minute) > most.on_call {
        any spell in list { spell.span.from <= minute < spell.span.to }
      }
    }
}

// Lists the spells that exceed the limit and end after `now`, earliest first.
fn Spells.over_limit(self, now: Minute) -> List<Spell> {
  claim if @reach == all_time { are_long_spells(result, @duty, @limit, now) }

  prove every spell in @list {
    every minute in spell.span.from..spell.span.to {
      spell.length == spell_length(@duty, @limit.rest, minute)
    }
  }

  @list.filter(spell => spell.length > @limit.on_call and spell.span.to > now)
}

// Returns the spells that each person is to be warned of.
pub fn long_spells(people: [Person], calendar: Calendar, now: Minute) -> List<List<Spell>> {
  claim result.size == people.size
  claim every id, list in result {
    are_long_spells(list, duty_of(calendar, id), people[id].limit, now)
  }

  var lists = List<List<Spell>>()
  for id, theirs in by_person(people, calendar) {
    if theirs is some(spells) {
      list = spells.over_limit(now)
      proof same_long_spells(list, spells.duty, duty_of(calendar, id), spells.limit, now)
      lists.push(list)
    } else {
      lists.push([])
    }
  }

  lists
}
