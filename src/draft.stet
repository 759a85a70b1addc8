// The new calendar as it's been filled so far, with each person's burden and spells by it.
import ./burden { burden_of }
import ./calendar { Calendar, Role }
import ./head_start { HeadStarts }
import ./load { Load, Policy }
import ./minutes { Minute, Span, all_time, covers }
import ./offer { Offer }
import ./person { Person, PersonId }
import ./spell { Spells }

pub type Draft {
  pub readonly people: [Person],
  pub readonly policy: Policy,
  pub readonly calendar: Calendar,
  pub readonly spells: List<Spells?>,
  loads: List<Load>,
  starts: HeadStarts,
}
  claim spell.agree(@spells, @people, @calendar, all_time.to)
  claim @policy.are_loads(@loads, @people, @calendar)
  claim @starts.agree(@policy, @people, @calendar)

// All of the calendar's turns count, even before they've been served.
pub fn Draft.new(people: [Person], policy: Policy, take calendar: Calendar) -> Draft {
  claim identical((result.people, result.policy, result.calendar), (people, policy, old calendar))
  claim result.may_change(all_time.from)

  spells = spell.by_person(people, calendar)
  loads = policy.loads(people, calendar)
  Draft { people, policy, calendar, spells, loads, starts: HeadStarts(people) }
}

// Whether the calendar may still change from this minute on.
pub spec fn Draft.may_change(self, from: Minute) -> Bool { @starts.latest <= from }

// Promises that nothing before `end` changes again, so that the head starts until then can be kept.
pub fn Draft.settle(edit self, end: Minute) {
  claim every from: Minute {
    if (old self).may_change(from) and end <= from { @may_change(from) }
  }

  @starts.advance(@policy, @people, @calendar, end)
}

// Returns the burden of everyone who joins by `end`.
pub fn Draft.burdens(self, end: Minute) -> List<Int> {
  claim result.size == @people.size
  claim every id, person in @people {
    person.joins_after(end) or result[id] == burden_of(@policy, @people, @calendar, id)
  }

  burden.from_loads(@loads, @starts, @policy, @people, @calendar, end)
}

// Gives open parts of a role to someone who doesn't have the other role then.
pub fn Draft.give(edit self, role: Role, taken: Offer) {
  proved require minutes.are_in_order(taken.parts)
    and every part in taken.parts { all_time.includes(part) and @may_change(part.from) }
  proved require every minute: Minute {
    if covers(taken.parts, minute) {
      @calendar.holder(role, minute) is none
        and @calendar.holder(role.other(), minute) != taken.person
    }
  }

  claim identical(@calendar.rota(role.other()), (old @calendar).rota(role.other()))
  claim every minute: Minute {
    @calendar.holder(role, minute)
      == if covers(taken.parts, minute) {
        some(taken.person)
      } else {
        (old @calendar).holder(role, minute)
      }
  }

  for at, part in taken.parts {
    invariant every later in taken.parts[at..] { @may_change(later.from) }
    invariant identical(@calendar.rota(role.other()), (old @calendar).rota(role.other()))
    invariant every minute: Minute {
      @calendar.holder(role, minute)
        == if covers(taken.parts[..at], minute) {
          some(taken.person)
        } else {
          (old @calendar).holder(role, minute)
        }
    }

    @give_part(role, part, taken.person)
  }
}

fn Draft.give_part(edit self, role: Role, part: Span, id: PersonId) {
  proved require all_time.includes(part) and @may_change(part.from)
  proved require every minute in part.from..part.to {
    @calendar.holder(role, minute) is none and @calendar.holder(role.other(), minute) != id
  }

  spec earlier = @calendar
  @calendar.assign(role, part, id)
  @loads[id].add(@policy.weigh(@people[id], role, part))
  if edit @spells[id] is some(theirs) { theirs.add(part) }
  proof load.span_given(@policy, @people, earlier, @calendar, role, part, none, id, all_time.to)
  proof head_start.still_agree(@starts, @policy, @people, earlier, @calendar)
}

// Whether all that has changed is that the two roles were swapped, for the whole stretch.
pub spec fn is_swapped(before: Calendar, after: Calendar, stretch: Span) -> Bool {
  every role: Role {
    every minute: Minute {
      after.holder(role, minute)
        == before.holder(if stretch.has(minute) { role.other() } else { role }, minute)
    }
  }
}

// Swaps the roles of a stretch's primary and backup, and charges each for the one that they get.
pub fn Draft.swap_roles(edit self, stretch: Span, primary: PersonId, backup: PersonId) {
  proved require all_time.includes(stretch) and @may_change(stretch.from)
  proved require every minute in stretch.from..stretch.to {
    @calendar.holder(:primary, minute) == primary and @calendar.holder(:backup, minute) == backup
  }

  claim is_swapped(old @calendar, @calendar, stretch)

  spec earlier = @calendar
  @calendar.assign(:primary, stretch, backup)
  @loads[primary].remove(@policy.weigh(@people[primary], :primary, stretch))
  @loads[backup].add(@policy.weigh(@people[backup], :primary, stretch))
  spec halfway = @calendar
  proof load.span_given(
    @policy, @people, earlier, halfway, :primary, stretch, primary, backup, all_time.to,
  )
  prove @policy.are_loads(@loads, @people, halfway)

  @calendar.assign(:backup, stretch, primary)
  @loads[backup].remove(@policy.weigh(@people[backup], :backup, stretch))
  @loads[primary].add(@policy.weigh(@people[primary], :backup, stretch))
  proof load.span_given(
    @policy, @people, halfway, @calendar, :backup, stretch, backup, primary, all_time.to,
  )
  proof head_start.still_agree(@starts, @policy, @people, earlier, @calendar)
  proof spell.still_agree(@spells, @people, earlier, @calendar)
}
