// How long each person is on call from one rest to the next.
import ./calendar { Calendar }
import ./minutes { Minute, Span, all_time }
import ./person { Limit, Person }

// `length` counts just the minutes on call, and not the short breaks between them.
pub data Spell { span: Span, length: Int }

// One person's spells, in order. They're kept with their lengths, so that adding to one takes no
// longer if it has lasted for years.
pub type Spells { pub readonly limit: Limit, list: List<Spell> = [] }

// Returns each person's spells, or none for someone who has no limit.
pub fn by_person(people: [Person], calendar: Calendar) -> List<Spells?> {
  var all = people.map(person => person.limit.map(limit => Spells { limit }))
  if all.all(spells => spells is none) { return all }

  var from = all_time.from
  while from < all_time.to {
    piece = Span { from, to: calendar.crew_end(Span { from, to: all_time.to }) }
    primary = calendar.holder(:primary, from)
    backup = calendar.holder(:backup, from)
    if primary is some(id) and edit all[id] is some(spells) { spells.add(piece) }

    // In the past, someone may have had both roles at once.
    if backup != primary and backup is some(id) and edit all[id] is some(spells) {
      spells.add(piece)
    }

    from = piece.to
  }

  all
}

// Adds time in which the person wasn't on call yet. It joins the spell on either side, unless
// there's a rest between them.
pub fn Spells.add(edit self, part: Span) {
  at = @list.partition_point(spell => spell.span.from < part.from)
  var joined = Spell { span: part, length: part.length() }, first = at, end = at
  if at > 0 and part.from - @list[at - 1].span.to < @limit.rest {
    first -= 1
    joined = joined.join(@list[first])
  }

  if at < @list.size and @list[at].span.from - part.to < @limit.rest {
    joined = joined.join(@list[at])
    end += 1
  }

  @list.replace_range(first, end, [joined])
}

fn Spell.join(self, other: Spell) -> Spell {
  span = Span { from: min(@span.from, other.span.from), to: max(@span.to, other.span.to) }
  Spell { span, length: @length + other.length }
}

// Returns how far over their limit the person would be if they took these parts of a stretch, by
// the longest spell that any part would lie in. That's 0 if they wouldn't be over.
pub fn Spells.excess_with(self, stretch: Span, parts: [Span]) -> Int {
  var supposed = @near(stretch)
  for part in parts { supposed.add(part) }

  var excess = 0
  for part in parts {
    excess = max(excess, supposed.length_at(part.from) - @limit.on_call)
  }

  excess
}

// Copies just the spells that duty in `span` could add to.
fn Spells.near(self, span: Span) -> Spells {
  first = @list.partition_point(spell => span.from - spell.span.to >= @limit.rest)
  end = @list.partition_point(spell => spell.span.from - span.to < @limit.rest)
  Spells { limit: @limit, list: copy @list[first..end] }
}

// Returns the length of the spell that a minute on call lies in.
fn Spells.length_at(self, minute: Minute) -> Int {
  @list[@list.partition_point(spell => spell.span.to <= minute)].length
}

// Lists the spells that exceed the limit and end after `now`, earliest first.
pub fn Spells.over_limit(self, now: Minute) -> List<Spell> {
  @list.filter(spell => spell.length > @limit.on_call and spell.span.to > now)
}
