// Puts the lines of all the files together. Their order never matters.
part proofs/input

import ./calendar { Calendar, Role, Turn }
import ./handover { Handover }
import ./load { Policy }
import ./meaning
import ./minutes { Minute, Offset, Span, all_time, forever, per_day, per_hour }
import ./person { Limit, Person, PersonId, Status, When }
import ./statement { Statement }

// `place` is the file and the line number, for messages.
pub data Line { place: Text, statement: Statement }

pub data BadLine { place: Text, message: Text }

pub data Input {
  people: List<Person> = [],  // These are sorted by name.
  policy: Policy = Policy {},
  handover: Handover = Handover {},
  calendar: Calendar = Calendar {},
  published: Span? = none,  // This reaches from the first turn or gap to the last.
}

// Whether nobody's limit is shorter than the one that holds handovers back.
pub spec fn Input.has_shortest_limit(self) -> Bool {
  every member in @people {
    if member.limit is some(limit) {
      @handover.shortest_limit is some(shortest) and shortest <= limit.on_call
    }
  }
}

// Returns the span of the new calendar. It has all that was published, and leaves out no time from
// `now` to `until`. Returns none if nothing is left to plan.
pub fn Input.span(self, now: Minute, until: Minute?) -> Span? {
  claim (result is not none)
    == ((until is some(end) and now < end) or (@published is some(listed) and now < listed.to))
  claim if result is some(span) {
    span.has(now) and (until is none or (until is some(end) and end <= span.to))
  }

  claim if result is some(span) and @published is some(listed) { span.includes(listed) }

  // It reaches no further than that.
  claim if result is some(span) {
    (span.from == now or span.from == @published?.from)
      and (span.to == until or span.to == @published?.to)
  }

  from = min(now, @published?.from else now)
  to = max(until else now, @published?.to else now)
  if now < to { Span { from, to } } else { none }
}

type Builder {
  input: Input = Input {},
  ids: Map<Text, PersonId> = Map(),
  latest_turns: Map<Role, (Turn, Text)> = Map(),  // The turn that ends last so far, and its place.
}

// Returns none for a line that's blank, or only a comment.
pub fn read_line(take place: Text, text: [u8]) -> Line? {
  parsed = statement.parse(text) catch e { fail BadLine { place, message: e.message } }
  Line { place, statement: try parsed }
}

pub fn assemble(lines: [Line]) -> Input {
  // The result says all that the lines say, and no more.
  claim if succeeds { meaning.is_the_team(lines, result.people) }
  claim if succeeds {
    every member in result.people { meaning.describes(lines, member) }
  }

  claim if succeeds { meaning.has_settings(lines, result.policy, result.handover) }
  claim if succeeds {
    meaning.is_shortest_limit(lines, result.handover.shortest_limit)
  }

  claim if succeeds { result.has_shortest_limit() }
  claim if succeeds { meaning.has_turns(lines, result.people, result.calendar) }
  claim if succeeds { meaning.is_published(lines, result.published) }

  // A person's `clock` lines take effect in the order of their days, unless both give a TIME.
  claim if succeeds { meaning.has_clocks_in_order(lines) }

  // Clocks are checked first, since a repeated DATE has advice of its own.
  sorted = lines.sorted_by(line => order(line.statement))
  refuse_clashing_clocks(sorted)
  refuse_repeats(lines)

  var builder = Builder {}
  prove meaning.has_no_repeats(sorted)
  for at, line in sorted {
    invariant meaning.is_the_team(sorted[..at], builder.input.people)
    invariant builder.has_ids() and builder.has_latest_turns()
    invariant every _, (latest, _) in builder.latest_turns {
      any done in sorted[..at] { done.statement is :turn(_, _, span) and span == latest.span }
    }

    invariant meaning.has_turns(sorted[..at], builder.input.people, builder.input.calendar)
    invariant meaning.is_published(sorted[..at], builder.input.published)
    invariant meaning.has_settings(sorted[..at], builder.input.policy, builder.input.handover)
    invariant meaning.is_shortest_limit(sorted[..at], builder.input.handover.shortest_limit)

    // Each person is as the lines so far describe them, which `team_kept` carries past the next.
    invariant every member in builder.input.people { is_built(sorted[..at], member) }

    spec earlier = builder.input
    prove is_next(sorted[..at], line) and sorted[..at + 1] == sorted[..at] + [line]
    builder.add(line)
    proof team_kept(sorted[..at], line, earlier.people, builder.input.people)
    proof turns_kept(sorted[..at], line, earlier, builder.input)
  }

  prove have_same_lines(sorted, lines)
  prove every member in builder.input.people { meaning.describes(lines, member) } by {
    member_done(sorted, lines, member)
  }

  builder.input
}

// Lines are added a stage at a time, since each stage relies on those before it.
type Stage =
  | people     // All the other lines name them.
  | facts      // These need nothing but the people.
  | dependent  // Absences and training go by the clocks, and limits by the handover.
  | leaving    // A vacation that's booked for after it mustn't hide it.
  | joining    // It's checked against leaving.

// Within a stage, a line that has a time is ranked by it, to fill timelines from early to late.
data Order { stage: Int, rank: Int, tie_break: Int, name: Str }

Order is Ordered

fn Order.new(stage: Stage, rank: Int = 0, tie_break: Int = 0, name: Str = "") -> Order {
  Order { stage: Int(stage), rank, tie_break, name }
}

fn order(said: Statement) -> Order {
  match said {
    :person(name, _) => Order(:people, name: name)
    :holiday(span, _) | :gap(span) => Order(:facts, rank: span.from)
    // Of two changes at one moment, the one for the earlier day comes first.
    :clock(_, from, offset) => Order(:facts, rank: from.at_offset(offset), tie_break: offset)
    // Of two turns that begin together the longer comes first, so that it stays in one piece.
    :turn(_, _, span) => Order(:facts, rank: span.from, tie_break: -span.length())
    :carried(_, _) | :night(_) | :weight(_, _) | :handover(_, _) => Order(:facts)
    :away(_, :time(from) | :date(from), _) => Order(:dependent, rank: from)
    :trainee(_, _) | :rest(_, []) => Order(:dependent)
    // A person's own limit comes after the general one, and so replaces it.
    :rest(_, _) => Order(:dependent, rank: 1)
    :leaves(_, _) => Order(:leaving)
    :joins(_, _) => Order(:joining)
  }
}

// Names all that a line settles, and that no other line may settle too.
fn subjects(said: Statement) -> List<Text> {
  match said {
    :person(name, _) => ["person {name}"]
    :clock(name, from, offset) => [
      "{name}'s clock change at {minutes.format(from.at_offset(offset))}",
    ]
    :joins(name, _) => ["when {name} joins"]
    :leaves(name, _) => ["when {name} leaves"]
    :trainee(name, _) => ["when {name}'s training ends"]
    :carried(name, _) => ["what {name} has carried"]
    :rest(_, []) => ["the general limit"]
    :rest(_, names) => names.map(name => "{name}'s limit")
    :night(_) => ["the night"]
    :handover(_, _) => ["the handover"]
    :weight(weighted, _) => ["the {weighted.name} weight"]
    :away(_, _, _) | :turn(_, _, _) | :gap(_) | :holiday(_, _) => []
  }
}

fn refuse_repeats(lines: [Line]) {
  claim if succeeds { meaning.has_no_repeats(lines) }

  var places = Map<Text, Text>()
  for at, line in lines {
    invariant every seen in lines[..at] {
      every text in subjects(seen.statement) { places.has(text) }
    }

    settled = subjects(line.statement)
    prove every seen in lines[..at] {
      if meaning.repeats(seen.statement, line.statement) {
        any subject in settled { places.has(subject) }
      }
    } by {
      same_subject(seen.statement, line.statement)
    }

    for subject in settled {
      if places.get(subject) is some(earlier) {
        fail BadLine { place: line.place, message: "{subject} is already given at {earlier}" }
      }
    }

    for subject in settled { places[subject] = line.place }
  }
}

data ClockLine { day: Int, place: Str }

// A DATE begins by the new offset, so on a flight east it can overtake the previous day's change.
// Two of a person's lines have to be in the order of their days if either has a DATE, and for
// different days if both do.
fn refuse_clashing_clocks(sorted: [Line]) {
  proved require every j in 0..sorted.size {
    every i in 0..j { order(sorted[i].statement) <= order(sorted[j].statement) }
  }

  claim if succeeds { meaning.has_clocks_in_order(sorted) }

  // For each name, the latest day so far of the lines with a DATE, and of those with a TIME.
  var latest_dates = Map<Text, ClockLine>(), latest_times = Map<Text, ClockLine>()
  for at, line in sorted {
    invariant meaning.has_clocks_in_order(sorted[..at])
    invariant every seen in sorted[..at] {
      if seen.statement is :clock(name, when, offset) {
        (if when is :date(_) { latest_dates } else { latest_times }).get(name) is some(latest)
          and meaning.clock_day(when, offset) <= latest.day
      }
    }

    :clock(name, when, offset) = line.statement else continue
    next = ClockLine {
      day: (when.at_offset(offset) + offset).floor_div(per_day),
      place: line.place,
    }

    if latest_dates.get(name) is some(earlier) {
      refuse_overtaking(earlier, next)
      if when is :date(_) and earlier.day == next.day {
        fail clash(earlier, "has the same DATE as the one at {next.place}")
      }
    }

    if when is :date(_) and latest_times.get(name) is some(earlier) {
      refuse_overtaking(earlier, next)
    }

    edit of_its_kind = if when is :date(_) { latest_dates } else { latest_times }
    edit latest = of_its_kind.get_or_insert(name, next)
    if latest.day < next.day { latest = next }
  }
}

fn refuse_overtaking(earlier: ClockLine, next: ClockLine) {
  if earlier.day > next.day {
    fail clash(earlier, "takes effect before the one at {next.place}, which is for an earlier day")
  }
}

fn clash(line: ClockLine, reason: Str) -> BadLine {
  BadLine { place: line.place, message: "this clock line {reason}, so give a TIME for each" }
}

fn Builder.add(edit self, line: Line) {
  proved require @has_ids() and not (line.statement is :person(name, _) and @ids.has(name))
  proved require @has_latest_turns()
  proved require if line.statement is :turn(_, _, span) {
    every _, (latest, _) in @latest_turns { latest.span.from <= span.from }
  }

  claim if succeeds { @has_ids() and @has_latest_turns() }
  claim if succeeds {
    every role, (latest, _) in @latest_turns {
      (old @latest_turns).get(role)?.0 == latest
        or (line.statement is :turn(_, _, span) and span == latest.span)
    }
  }

  claim if succeeds { is_calendar_updated(line.statement, old @input, @input) }
  claim if succeeds {
    is_published_updated(line.statement, old @input.published, @input.published)
  }

  claim if succeeds {
    is_team_updated(line.statement, old @input.people, @input.people)
  }

  claim if succeeds { are_settings_updated(line.statement, old @input, @input) }

  match line.statement {
    :person(name, offset) => {
      @ids[name] = @input.people.size
      @input.people.push(Person(name, offset))
    }
    :clock(name, from, offset) => {
      onward = Span { from: from.at_offset(offset), to: forever }
      @input.people[@id(name, line)].offsets.set(onward, offset)
    }
    :away(name, from, until) => @input.people[@id(name, line)].mark(from, until, :away)
    :joins(name, start) => join(edit @input.people[@id(name, line)], start, line.place)
    :leaves(name, from) => @input.people[@id(name, line)].mark(from, :time(forever), :left)
    :trainee(name, end) => @input.people[@id(name, line)].train_until(end)
    :turn(role, name, span) => @add_turn(Turn { role, person: @id(name, line), span }, line.place)
    :gap(span) => @publish(span)
    :holiday(day, names) => {
      ids = @ids_for(names, line)
      for at, id in ids {
        invariant adds_holiday(old @input.people, @input.people, day, ids[..at])

        @input.people[id].holidays.set(day, true)
      }
    }
    :carried(name, hours) => @input.people[@id(name, line)].carried_hours = hours
    :rest(limit, names) => {
      refuse_short_limit(limit, @input.handover, line.place)
      for id in @ids_for(names, line) { @input.people[id].limit = limit }
      @input.handover.allow_for(limit.on_call)
    }
    :handover(anchor, interval) => @input.handover = Handover {
      ..@input.handover,
      anchor,
      interval,
    }
    :night(night) => @input.policy.night = night
    :weight(:night, weight) => @input.policy.night_weight = weight
    :weight(:holiday, weight) => @input.policy.holiday_weight = weight
    :weight(:primary, weight) => @input.policy.primary_weight = weight
  }
}

fn join(edit member: Person, start: When, place: Str) {
  member.join(start)
  if member.joins is some(first) and member.status_at(first) == :left {
    fail BadLine { place, message: "{member.name} has to join before they leave" }
  }
}

fn refuse_short_limit(limit: Limit, handover: Handover, place: Str) {
  if limit.on_call < handover.interval {
    hours = handover.interval / per_hour
    fail BadLine { place, message: "the limit is shorter than the handover interval of {hours}h" }
  }
}

// Returns who a line with these names is for, which is everyone if it has none.
fn Builder.ids_for(self, names: [Text], line: Line) -> List<PersonId> {
  proved require @has_ids()
  claim if succeeds {
    every id, member in @input.people {
      result.has(id) == (names.is_empty() or any name in names { name == member.name })
    }
  }

  if names.is_empty() { return List.filled_by(@input.people.size, id => id) }
  names.map(name => @id(name, line))
}

fn Builder.id(self, name: Str, line: Line) -> PersonId {
  @ids.get(name) else fail BadLine { place: line.place, message: "no person line names {name}" }
}

fn Builder.publish(edit self, span: Span) {
  so_far = @input.published else span
  @input.published = Span { from: min(so_far.from, span.from), to: max(so_far.to, span.to) }
}

// A person's own turns may overlap, since past duty and the calendar may both list the same one.
fn Builder.add_turn(edit self, turn: Turn, place: Str) {
  @publish(turn.span)

  var from = turn.span.from
  if @latest_turns.get(turn.role) is some((latest, latest_place)) and from < latest.span.to {
    if latest.person != turn.person {
      rival = @input.people[latest.person].name
      message = "{rival} is already {turn.role.name} at {minutes.format(from)}, by {latest_place}"
      fail BadLine { place, message }
    }

    from = latest.span.to
  }

  if from >= turn.span.to { return }
  @input.calendar.assign(turn.role, Span { from, to: turn.span.to }, turn.person)
  @latest_turns[turn.role] = (turn, place)
}
