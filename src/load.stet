// How much duty weighs on the person who has it. A load is what someone has carried and what their
// turns weigh. It has no head start, so people are compared by their burdens (see burden.stet).
part proofs/load

import ./calendar { Calendar, Role }
import ./minutes { Minute, Span, all_time, per_day, per_hour }
import ./person { Person, PersonId }

// With this limit, the load of both roles for all time still fits in an Int.
pub const max_weight = 100

pub type Weight = Int where 1 <= it <= max_weight

// Local times of day. A night may or may not run past midnight.
pub data Night { from: Int, to: Int } where 0 <= from < per_day and 0 <= to < per_day and from != to

// A backup's ordinary minute weighs 1, and each weight that applies multiplies that.
pub data Policy {
  night: Night = Night { from: 22 * per_hour, to: 7 * per_hour },
  night_weight: Weight = 2,
  holiday_weight: Weight = 2,
  primary_weight: Weight = 2,
}

// These are all in minutes.
pub data Load { weighted: Int = 0, nights: Int = 0, holidays: Int = 0 }

pub fn Load.add(edit self, more: Load) {
  @weighted += more.weighted
  @nights += more.nights
  @holidays += more.holidays
}

pub fn Load.remove(edit self, part: Load) {
  @weighted -= part.weighted
  @nights -= part.nights
  @holidays -= part.holidays
}

// What one minute weighs, by README.md's rule. There's no duty outside `all_time`.
pub spec fn Policy.weight_at(self, person: Person, role: Role, minute: Minute) -> Int {
  if not (all_time.from <= minute < all_time.to) { return 0 }
  local = minute + person.offsets.at(minute)
  time_of_day = local.floor_mod(per_day)
  is_night = if @night.from < @night.to {
    @night.from <= time_of_day < @night.to
  } else {
    time_of_day >= @night.from or time_of_day < @night.to
  }

  (if role == :primary { Int(@primary_weight) } else { 1 })
    * (if is_night { Int(@night_weight) } else { 1 })
    * (if person.holidays.at(local) { Int(@holiday_weight) } else { 1 })
}

pub spec fn Policy.weight_of(self, person: Person, role: Role, from: Minute, to: Minute) -> Int {
  range_list(from, to).sum(minute => @weight_at(person, role, minute))
}

// What all the minutes before `end` weigh in which someone has a role.
pub spec fn Policy.duty(
  self,
  people: [Person],
  calendar: Calendar,
  id: PersonId,
  role: Role,
  end: Minute,
) -> Int {
  person = people.get(id) else return 0
  range_list(all_time.from, end).sum(minute => {
    if all_time.from <= minute < all_time.to and calendar.holder(role, minute) == id {
      @weight_at(person, role, minute)
    } else {
      0
    }
  })
}

// Someone's load, added up a minute at a time.
pub spec fn Policy.load_of(self, people: [Person], calendar: Calendar, id: PersonId) -> Int {
  person = people.get(id) else return 0
  person.carried_hours * per_hour
    + @duty(people, calendar, id, :primary, all_time.to)
    + @duty(people, calendar, id, :backup, all_time.to)
}

pub spec fn Policy.are_loads(self, loads: [Load], people: [Person], calendar: Calendar) -> Bool {
  loads.size == people.size
    and every id, load in loads { load.weighted == @load_of(people, calendar, id) }
}

fn minutes_until(time_of_day: Int, local: Minute) -> Int {
  per_day - (local - time_of_day).floor_mod(per_day)
}

fn Night.has(self, local: Minute) -> Bool {
  minutes_until(@to, local) < minutes_until(@from, local)
}

// Returns how long it is until night next falls or ends.
fn Night.minutes_to_edge(self, local: Minute) -> Int {
  min(minutes_until(@from, local), minutes_until(@to, local))
}

pub fn Policy.weigh(self, person: Person, role: Role, span: Span) -> Load {
  claim if all_time.includes(span) {
    result.weighted == @weight_of(person, role, span.from, span.to)
  }

  var load = Load {}, from = span.from
  while from < span.to {
    invariant if all_time.includes(span) {
      load.weighted == @weight_of(person, role, span.from, from)
    }

    local = person.local_piece(Span { from, to: span.to })
    length = min(person.holidays.piece_end(local) - local.from, @night.minutes_to_edge(local.from))

    var weight = if role == :primary { Int(@primary_weight) } else { 1 }
    if @night.has(local.from) {
      weight *= @night_weight
      load.nights += length
    }

    if person.holidays.at(local.from) {
      weight *= @holiday_weight
      load.holidays += length
    }

    prove if all_time.includes(span) {
      @weight_of(person, role, span.from, from + length) == load.weighted + weight * length
    } by {
      // The piece ends before the clock changes, night falls or ends, or a holiday does.
      prove every minute in from..from + length { @weight_at(person, role, minute) == weight }
      even_weight(self, person, role, span.from, from, from + length, weight)
    }

    load.weighted += weight * length
    from += length
  }

  load
}

// Returns each person's load: what they carried before, and all their turns, past and to come.
pub fn Policy.loads(self, people: [Person], calendar: Calendar) -> List<Load> {
  claim @are_loads(result, people, calendar)

  var loads = people.map(person => Load { weighted: person.carried_hours * per_hour })
  @add_turns(edit loads, people, calendar, :primary, all_time)
  @add_turns(edit loads, people, calendar, :backup, all_time)
  loads
}

pub fn Policy.add_turns(
  self,
  edit loads: List<Load>,
  people: [Person],
  calendar: Calendar,
  role: Role,
  span: Span,
) {
  proved require all_time.includes(span)
  claim loads.size == old loads.size
  claim every id, load in loads {
    load.weighted - (old loads)[id].weighted
      == @duty(people, calendar, id, role, span.to) - @duty(people, calendar, id, role, span.from)
  }

  turns = calendar.turns(role, span)
  spec var end = span.from
  for at, turn in turns {
    invariant end == if at == 0 { span.from } else { turns[at - 1].span.to }
    invariant every id, load in loads {
      load.weighted - (old loads)[id].weighted
        == @duty(people, calendar, id, role, end) - @duty(people, calendar, id, role, span.from)
    }

    // The time between two turns is nobody's.
    prove every minute in end..turn.span.from { calendar.holder(role, minute) is none }
    proof one_holder(self, people, calendar, role, end, turn.span.from, none)
    proof one_holder(self, people, calendar, role, turn.span.from, turn.span.to, turn.person)
    loads[turn.person].add(@weigh(people[turn.person], role, turn.span))
    spec end = turn.span.to
  }

  proof one_holder(self, people, calendar, role, end, span.to, none)
}
