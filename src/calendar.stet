// Who holds each role at each minute.
import ./minutes { Minute, Span, covers }
import ./person { PersonId }
import ./timeline { Timeline }

pub type Role = primary | backup

pub fn Role.other(self) -> Role {
  claim result != self

  if self == :primary { :backup } else { :primary }
}

pub data Turn { role: Role, person: PersonId, span: Span }

pub data Calendar {
  primary: Timeline<PersonId?> = Timeline.new(none),
  backup: Timeline<PersonId?> = Timeline.new(none),
}

pub fn Calendar.rota(self, role: Role) -> read Timeline<PersonId?> {
  if role == :primary { @primary } else { @backup }
}

pub fn Calendar.holder(self, role: Role, minute: Minute) -> PersonId? { @rota(role).at(minute) }

pub spec fn Calendar.is_open(self, role: Role, span: Span) -> Bool {
  every minute in span.from..span.to { @holder(role, minute) is none }
}

pub fn Calendar.assign(edit self, role: Role, span: Span, holder: PersonId?) {
  claim every minute: Minute {
    @holder(role, minute) == if span.has(minute) { holder } else { (old self).holder(role, minute) }
  }

  claim identical(@rota(role.other()), (old self).rota(role.other()))

  match role {
    :primary => @primary.set(span, holder)
    :backup => @backup.set(span, holder)
  }
}

// Returns a minute of `span`, or its end, up to which neither role changes hands.
pub fn Calendar.crew_end(self, span: Span) -> Minute {
  claim span.from < result <= span.to
  claim every role: Role {
    every minute in span.from..result { @holder(role, minute) == @holder(role, span.from) }
  }

  min(@primary.piece_end(span), @backup.piece_end(span))
}

// Returns who has the role for all of `span`, if anyone does.
pub fn Calendar.sole_holder(self, role: Role, span: Span) -> PersonId? {
  claim every id: PersonId {
    (result == id) == every minute in span.from..span.to { @holder(role, minute) == id }
  }

  if @rota(role).run_end(span) == span.to { @holder(role, span.from) } else { none }
}

spec fn Calendar.has_turn(self, turn: Turn) -> Bool {
  every minute in turn.span.from..turn.span.to { @holder(turn.role, minute) == turn.person }
}

// Lists a role's turns in order. Two that were assigned separately stay separate.
pub fn Calendar.turns(self, role: Role, span: Span) -> List<Turn> {
  claim every turn in result {
    @has_turn(turn) and turn.role == role and span.includes(turn.span)
  }

  claim every j in 0..result.size {
    every i in 0..j { result[i].span.to <= result[j].span.from }
  }

  claim every minute in span.from..span.to {
    @holder(role, minute) is none or any turn in result { turn.span.has(minute) }
  }

  var turns = List<Turn>(), from = span.from
  while from < span.to {
    to = @rota(role).piece_end(Span { from, to: span.to })
    if @holder(role, from) is some(person) {
      turns.push(Turn { role, person, span: Span { from, to } })
    }

    from = to
  }

  turns
}

pub spec fn Calendar.is_covered(self, minute: Minute) -> Bool {
  @holder(:primary, minute) is some(first)
    and @holder(:backup, minute) is some(second)
    and first != second
}

// Nobody can back themselves up, so that counts as a gap too.
fn Calendar.is_gap(self, role: Role, minute: Minute) -> Bool {
  holder = @holder(role, minute)
  holder is none or (role == :backup and holder == @holder(:primary, minute))
}

// Lists the stretches in which a role isn't covered, in order.
pub fn Calendar.gaps(self, role: Role, span: Span) -> List<Span> {
  claim every minute: Minute {
    is_covered =
      @holder(role, minute) is some(id) and (role == :primary or @holder(:primary, minute) != id)
    covers(result, minute) == (span.has(minute) and not is_covered)
  }

  claim every gap in result { span.includes(gap) }

  var gaps = List<Span>(), from = span.from
  while from < span.to {
    to = @crew_end(Span { from, to: span.to })
    if @is_gap(role, from) { minutes.push_joined(edit gaps, Span { from, to }) }
    from = to
  }

  gaps
}

pub fn Calendar.gap_count(self, span: Span) -> Int {
  claim (result > 0) == any minute in span.from..span.to { not @is_covered(minute) }

  gaps = @gaps(:primary, span) + @gaps(:backup, span)
  prove if gaps.first() is some(gap) { span.has(gap.from) and not @is_covered(gap.from) }
  gaps.size
}
