// Starts each newcomer level with the rest of the team.
import ./burden { Burden, Policy }
import ./calendar { Calendar, Role }
import ./minutes { Minute, Span, all_time, per_day, per_hour }
import ./person { Person }

// A head start depends only on the duty before its owner joins. So they're worked out from early to
// late, and each turn is weighed once, however many people join.
pub type HeadStarts {
  pub readonly latest: Minute,      // Everyone who joins by this minute has been given theirs.
  pub readonly amounts: List<Int>,  // In weighted minutes, like any burden.
  served: List<Burden>,             // What each person carried, and their duty before `latest`.
}

pub fn HeadStarts.new(people: [Person]) -> HeadStarts {
  HeadStarts {
    latest: all_time.from - per_day,
    amounts: List.filled(people.size, 0),
    served: people.map(person => Burden { weighted: person.carried_hours * per_hour }),
  }
}

// Gives a head start to everyone who joins by `end`.
pub fn HeadStarts.advance(
  edit self,
  policy: Policy,
  people: [Person],
  calendar: Calendar,
  end: Minute,
) {
  while next_joining(people, @latest) is some(moment) and moment <= end {
    if moment > all_time.from {
      since = Span { from: max(@latest, all_time.from), to: moment }
      policy.add_turns(edit @served, people, calendar, :primary, since)
      policy.add_turns(edit @served, people, calendar, :backup, since)
    }

    amount = peers_mean(people, @served, @amounts, moment)
    for id, person in people {
      if person.joins == moment { @amounts[id] = amount }
    }

    @latest = moment
  }
}

// Returns `burdens` with the head start of everyone who joins by `end`. It keeps none of the new
// ones, since the calendar before `end` may still change.
pub fn HeadStarts.added_to(
  self,
  burdens: [Int],
  policy: Policy,
  people: [Person],
  calendar: Calendar,
  end: Minute,
) -> List<Int> {
  var so_far = self
  so_far.advance(policy, people, calendar, end)
  List.filled_by(burdens.size, id => burdens[id] + so_far.amounts[id])
}

// Returns each person's whole burden, with their head start by this calendar.
pub fn totals(policy: Policy, people: [Person], calendar: Calendar) -> List<Burden> {
  var starts = HeadStarts(people), sums = policy.totals(people, calendar)
  starts.advance(policy, people, calendar, all_time.to)
  for id, amount in starts.amounts { sums[id].weighted += amount }
  sums
}

fn next_joining(people: [Person], after: Minute) -> Minute? {
  var next: Minute? = none
  for person in people {
    if person.joins is some(first) and first > after { next = min(first, next else first) }
  }

  next
}

// The mean is rounded down to whole hours. A large team's sum can be too much for an Int.
fn peers_mean(people: [Person], served: [Burden], amounts: [Int], moment: Minute) -> Int {
  var sum: i128 = 0, count = 0
  for id, person in people {
    if not person.joins_after(moment - 1) and person.status_at(moment) != :left {
      sum += served[id].weighted + amounts[id]
      count += 1
    }
  }

  if count == 0 { 0 } else { Int(sum / count) / per_hour * per_hour }
}
