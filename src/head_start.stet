// Starts each newcomer level with the rest of the team.
part proofs/head_start

import ./calendar { Calendar, Role }
import ./load { Load, Policy }
import ./minutes { Minute, Span, all_time, per_day, per_hour }
import ./person { Joining, Person, PersonId }

// Whether someone counts toward the head start of those who join at this moment.
spec fn is_peer(people: [Person], id: Int, moment: Joining) -> Bool {
  people.get(id) is some(person)
    and (person.joins is none or (person.joins is some(first) and first < moment))
    and person.status_at(moment) != :left
}

// What someone carried, and their load from duty before this moment.
spec fn served_by(
  policy: Policy,
  people: [Person],
  calendar: Calendar,
  id: PersonId,
  moment: Minute,
) -> Int {
  person = people.get(id) else return 0
  person.carried_hours * per_hour
    + policy.duty(people, calendar, id, :primary, moment)
    + policy.duty(people, calendar, id, :backup, moment)
}

// This and the next count just the first `end` people.
spec fn peer_count(people: [Person], moment: Joining, end: Int) -> Int {
  range_list(0, end).count(peer => is_peer(people, peer, moment))
}

// Adds up what the peers have served by this moment, and their own head starts.
spec fn peer_total(
  policy: Policy,
  people: [Person],
  calendar: Calendar,
  moment: Joining,
  end: Int,
) -> Int {
  decreases (moment - dawn, end)

  if end <= 0 { return 0 }
  peer = end - 1
  others = peer_total(policy, people, calendar, moment, peer)
  if not is_peer(people, peer, moment) { return others }

  served = served_by(policy, people, calendar, peer, moment)
  first = people[peer].joins else return others + served
  total = peer_total(policy, people, calendar, first, people.size)
  others + served + whole_mean(total, peer_count(people, first, people.size))
}

spec fn whole_mean(total: Int, count: Int) -> Int {
  if count <= 0 { 0 } else { total / (count * 60) * 60 }
}

// Someone's head start in weighted minutes, by README.md's rule.
pub spec fn amount_of(policy: Policy, people: [Person], calendar: Calendar, id: PersonId) -> Int {
  opaque

  moment = people.get(id)?.joins else return 0
  total = peer_total(policy, people, calendar, moment, people.size)
  whole_mean(total, peer_count(people, moment, people.size))
}

// This is before anyone can join.
const dawn = all_time.from - per_day

// A head start depends only on the duty before its owner joins. So they're worked out from early to
// late, and each turn is weighed once, however many people join.
pub type HeadStarts {
  pub readonly latest: Minute,  // Everyone who joins by this minute has been given theirs.
  next: Joining?,               // When anyone next joins after that.
  amounts: List<Int>,           // In weighted minutes, like a load.
  served: List<Load>,           // What each person carried, and their duty before `latest`.
}

// Whether all that's been worked out so far is true of this calendar.
pub spec fn HeadStarts.agree(self, policy: Policy, people: [Person], calendar: Calendar) -> Bool {
  dawn <= @latest <= all_time.to
    and is_next_joining(people, @latest, @next)
    and @amounts.size == people.size
    and @served.size == people.size
    and every id, person in people {
      @served[id].weighted == served_by(policy, people, calendar, id, @latest)
        and (person.joins_after(@latest) or @amounts[id] == amount_of(policy, people, calendar, id))
    }
}

pub fn HeadStarts.new(people: [Person]) -> HeadStarts {
  claim result.latest < all_time.from
  claim every policy: Policy {
    every calendar: Calendar { result.agree(policy, people, calendar) }
  }

  HeadStarts {
    latest: dawn,
    next: next_joining(people, dawn),
    amounts: List.filled(people.size, 0),
    served: people.map(person => Load { weighted: person.carried_hours * per_hour }),
  }
}

// Gives a head start to everyone who joins by `end`.
pub fn HeadStarts.advance(
  edit self,
  policy: Policy,
  people: [Person],
  calendar: Calendar,
  end: Minute,
) {
  proved require @agree(policy, people, calendar)
  claim @agree(policy, people, calendar) and @latest <= max(old @latest, end)
  claim every person in people {
    if person.joins is some(first) and first <= end { first <= @latest }
  }

  while @next is some(moment) and moment <= end {
    decreases all_time.to - @latest
    invariant @agree(policy, people, calendar) and @latest <= max(old @latest, end)

    if moment > all_time.from {
      since = Span { from: max(@latest, all_time.from), to: moment }
      policy.add_turns(edit @served, people, calendar, :primary, since)
      policy.add_turns(edit @served, people, calendar, :backup, since)
    }

    amount = peers_mean(people, @served, @amounts, moment)
    prove every id in 0..people.size {
      @served[id].weighted == served_by(policy, people, calendar, id, moment)
    }

    prove every id, person in people {
      if person.joins == moment { amount == amount_of(policy, people, calendar, id) }
    } by {
      is_total(policy, people, calendar, @served, @amounts, moment, people.size)
    }

    spec earlier = @amounts
    for id, person in people {
      invariant @amounts.size == people.size
      invariant every other, member in people {
        @amounts[other]
          == if other < id and member.joins == moment { amount } else { earlier[other] }
      }

      if person.joins == moment { @amounts[id] = amount }
    }

    @latest = moment
    @next = next_joining(people, moment)
  }
}

// Returns the head start of everyone who joins by `end`. It keeps none of the new ones, since the
// calendar before `end` may still change.
pub fn HeadStarts.amounts_by(
  self,
  policy: Policy,
  people: [Person],
  calendar: Calendar,
  end: Minute,
) -> List<Int> {
  proved require @agree(policy, people, calendar)
  claim result.size == people.size
  claim every id, person in people {
    person.joins_after(end) or result[id] == amount_of(policy, people, calendar, id)
  }

  var so_far = self
  so_far.advance(policy, people, calendar, end)
  so_far.amounts
}

// Whether `next` is the first moment after this minute at which anyone joins, if there is one.
spec fn is_next_joining(people: [Person], after: Minute, next: Joining?) -> Bool {
  moment = next else return every person in people { not person.joins_after(after) }
  moment > after and any person in people { person.joins == moment } and every person in people {
    if person.joins is some(first) and first > after { moment <= first }
  }
}

fn next_joining(people: [Person], after: Minute) -> Joining? {
  claim is_next_joining(people, after, result)

  var next: Joining? = none
  for person in people {
    if person.joins is some(first) and first > after { next = min(first, next else first) }
  }

  next
}

// The mean is rounded down to whole hours. A large team's sum can be too much for an Int.
fn peers_mean(people: [Person], served: [Load], amounts: [Int], moment: Joining) -> Int {
  proved require served.size == people.size and amounts.size == people.size
  claim result == whole_mean(
    peer_sum(people, served, amounts, moment, people.size),
    peer_count(people, moment, people.size),
  )

  var sum: i128 = 0, count = 0
  for id, person in people {
    invariant count == peer_count(people, moment, id)
    invariant sum == peer_sum(people, served, amounts, moment, id)

    if not person.joins_after(moment - 1) and person.status_at(moment) != :left {
      sum += served[id].weighted + amounts[id]
      count += 1
    }
  }

  if count == 0 { 0 } else { Int(sum / (count * per_hour)) * per_hour }
}
