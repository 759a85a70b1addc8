// A person's burden is their load and their head start. Offers, trades and the report all go by it.
import ./calendar { Calendar }
import ./head_start { HeadStarts }
import ./load { Load, Policy }
import ./minutes { Minute, all_time }
import ./person { Person, PersonId }

pub spec fn burden_of(policy: Policy, people: [Person], calendar: Calendar, id: PersonId) -> Int {
  policy.load_of(people, calendar, id) + head_start.amount_of(policy, people, calendar, id)
}

// Returns the burden of everyone who joins by `end`, in weighted minutes.
pub fn from_loads(
  loads: [Load],
  starts: HeadStarts,
  policy: Policy,
  people: [Person],
  calendar: Calendar,
  end: Minute,
) -> List<Int> {
  proved require policy.are_loads(loads, people, calendar)
  proved require starts.agree(policy, people, calendar)
  claim result.size == people.size
  claim every id, person in people {
    person.joins_after(end) or result[id] == burden_of(policy, people, calendar, id)
  }

  var burdens = starts.amounts_by(policy, people, calendar, end)
  for id, load in loads { burdens[id] += load.weighted }
  burdens
}

// What the report gives beside a person's name. These are all in minutes.
pub data Figures { burden: Int, nights: Int, holidays: Int }

pub fn figures(policy: Policy, people: [Person], calendar: Calendar) -> List<Figures> {
  claim result.size == people.size
  claim every id, theirs in result { theirs.burden == burden_of(policy, people, calendar, id) }

  loads = policy.loads(people, calendar)
  burdens = from_loads(loads, HeadStarts(people), policy, people, calendar, all_time.to)
  List.filled_by(people.size, id => {
    Figures { burden: burdens[id], nights: loads[id].nights, holidays: loads[id].holidays }
  })
}
