// Lemmas about working out head starts from early to late.
part of head_start

spec fn peer_sum(
  people: [Person],
  served: [Load],
  amounts: [Int],
  moment: Joining,
  end: Int,
) -> Int {
  range_list(0, end).sum(peer => {
    if is_peer(people, peer, moment) {
      (served.get(peer)?.weighted else 0) + (amounts.get(peer) else 0)
    } else {
      0
    }
  })
}

// The peers' true figures add up to the true total.
proof fn is_total(
  policy: Policy,
  people: [Person],
  calendar: Calendar,
  served: [Load],
  amounts: [Int],
  moment: Joining,
  end: Int,
) {
  require 0 <= end <= people.size, served.size == people.size, amounts.size == people.size
  require every peer in 0..people.size {
    if is_peer(people, peer, moment) {
      served[peer].weighted == served_by(policy, people, calendar, peer, moment)
        and amounts[peer] == amount_of(policy, people, calendar, peer)
    }
  }

  claim peer_sum(people, served, amounts, moment, end)
    == peer_total(policy, people, calendar, moment, end)
  decreases end

  if end > 0 {
    is_total(policy, people, calendar, served, amounts, moment, end - 1)
  }
}

pub spec fn are_same_before(one: Calendar, other: Calendar, end: Minute) -> Bool {
  every role: Role {
    every minute: Minute {
      minute >= end or one.holder(role, minute) == other.holder(role, minute)
    }
  }
}

// A head start doesn't depend on the calendar from when its owner joins.
proof fn same_total(
  policy: Policy,
  people: [Person],
  before: Calendar,
  after: Calendar,
  moment: Joining,
  end: Int,
) {
  require are_same_before(before, after, moment), 0 <= end <= people.size
  claim peer_total(policy, people, before, moment, end)
    == peer_total(policy, people, after, moment, end)
  decreases (moment - dawn, end)

  if end > 0 {
    same_total(policy, people, before, after, moment, end - 1)
    if people[end - 1].joins is some(first) and first < moment {
      same_total(policy, people, before, after, first, people.size)
    }
  }
}

// What's been worked out stays true while only later minutes change.
pub proof fn still_agree(
  starts: HeadStarts,
  policy: Policy,
  people: [Person],
  before: Calendar,
  after: Calendar,
) {
  require starts.agree(policy, people, before), are_same_before(before, after, starts.latest)
  claim starts.agree(policy, people, after)

  prove every id, person in people {
    if not person.joins_after(starts.latest) {
      amount_of(policy, people, before, id) == amount_of(policy, people, after, id)
    }
  } by {
    if person.joins is some(moment) {
      same_total(policy, people, before, after, moment, people.size)
    }
  }
}
