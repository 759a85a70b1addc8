// How much a stretch of duty weighs on the person who has it.
import ./calendar { Calendar, Role }
import ./minutes { Minute, Span, all_time, per_day, per_hour }
import ./person { Person }

// With this limit, the burden of both roles for all time still fits in an Int.
pub const max_weight = 100

pub type Weight = Int where 1 <= it <= max_weight

// Local times of day. A night may or may not run past midnight.
pub data Night { from: Int, to: Int } where 0 <= from < per_day and 0 <= to < per_day and from != to

// A backup's ordinary minute weighs 1, and each weight that applies multiplies that.
pub data Policy {
  night: Night = Night { from: 22 * per_hour, to: 7 * per_hour },
  night_weight: Weight = 2,
  holiday_weight: Weight = 2,
  primary_weight: Weight = 2,
}

// These are all in minutes.
pub data Burden { weighted: Int = 0, nights: Int = 0, holidays: Int = 0 }

pub fn Burden.add(edit self, more: Burden) {
  @weighted += more.weighted
  @nights += more.nights
  @holidays += more.holidays
}

fn minutes_until(time_of_day: Int, local: Minute) -> Int {
  per_day - (local - time_of_day).floor_mod(per_day)
}

fn Night.has(self, local: Minute) -> Bool {
  minutes_until(@to, local) < minutes_until(@from, local)
}

// Returns how long it is until night next falls or ends.
fn Night.minutes_to_edge(self, local: Minute) -> Int {
  min(minutes_until(@from, local), minutes_until(@to, local))
}

pub fn Policy.weigh(self, person: Person, role: Role, span: Span) -> Burden {
  var burden = Burden {}, from = span.from
  while from < span.to {
    local = person.local_piece(Span { from, to: span.to })
    length = min(person.holidays.piece_end(local) - local.from, @night.minutes_to_edge(local.from))

    var weight = if role == :primary { Int(@primary_weight) } else { 1 }
    if @night.has(local.from) {
      weight *= @night_weight
      burden.nights += length
    }

    if person.holidays.at(local.from) {
      weight *= @holiday_weight
      burden.holidays += length
    }

    burden.weighted += weight * length
    from += length
  }

  burden
}

// Returns each person's burden: what they carried before, and all their turns, past and to come.
pub fn Policy.totals(self, people: [Person], calendar: Calendar) -> List<Burden> {
  var totals = people.map(person => Burden { weighted: person.carried_hours * per_hour })
  for role in Role.all {
    for turn in calendar.turns(role, all_time) {
      totals[turn.person].add(@weigh(people[turn.person], role, turn.span))
    }
  }

  totals
}
