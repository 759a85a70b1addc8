// A slow model of README.md, which looks at every half hour of a world's five days and shares no
// code with the program.
import ./world { Rotas, World, roles, stamp, tick_count }

fn World.is_night(self, id: Int, tick: Int) -> Bool {
  local = (tick + @members[id].offsets[tick]).floor_mod(48)
  (dusk, dawn) = @settings.night
  if dusk < dawn { dusk <= local < dawn } else { local >= dusk or local < dawn }
}

// In weighted half hours.
fn World.weight(self, id: Int, role: Int, tick: Int) -> Int {
  (if role == 0 { @settings.primary_weight } else { 1 })
    * (if @is_night(id, tick) { @settings.night_weight } else { 1 })
    * (if @members[id].is_holiday[tick] { @settings.holiday_weight } else { 1 })
}

fn World.head_start(self, rotas: Rotas, id: Int) -> Int {
  first = @members[id].joins else return 0
  var burdens = List<Int>()
  for other, member in @members {
    if (member.joins else -1) < first and member.absences[first] != "left the team" {
      burdens.push(@burden(rotas, other, first))
    }
  }

  if burdens.is_empty() { 0 } else { 2 * (burdens.sum() / (2 * burdens.size)) }
}

// This counts the duty before `end`.
fn World.burden(self, rotas: Rotas, id: Int, end: Int = tick_count) -> Int {
  var total = 2 * @members[id].carried + @head_start(rotas, id)
  for role, rota in rotas {
    for tick, holder in rota[..end] {
      if holder == id { total += @weight(id, role, tick) }
    }
  }

  total
}

// Returns the ticks on call of each spell that's over the person's limit, and its excess.
fn World.long_spells(self, rotas: Rotas, id: Int) -> List<(List<Int>, Int)> {
  limit = @limits.by_member[id] else return []
  var spells = List<List<Int>>(), ticks_off = limit.rest
  for tick in 0..tick_count {
    if rotas.any(rota => rota[tick] == id) {
      if ticks_off >= limit.rest { spells.push([]) }
      spells[spells.size - 1].push(tick)
      ticks_off = 0
    } else {
      ticks_off += 1
    }
  }

  spells.map(ticks => (ticks, ticks.size - limit.on_call)).filter(((_, excess)) => excess > 0)
}

// Returns who is offered a stretch, and the ticks of it that they're free for.
fn World.first_in_line(self, rotas: Rotas, role: Int, stretch: [Int]) -> (Int, List<Int>)? {
  var offers = List<((Bool, Bool, Int), Int, Int, Int, List<Int>)>()
  for id, member in @members {
    free = stretch.filter(tick => member.absences[tick] is none and rotas[1 - role][tick] != id)
    cost = stretch.sum(tick => @weight(id, role, tick))
    if free.size > 0 {
      var supposed = rotas
      for tick in free { supposed[role][tick] = id }
      over = @long_spells(supposed, id).filter(((ticks, _)) => free.any(tick => ticks.has(tick)))
      excess = over.map(((_, by)) => by).max() else 0
      offers.push(
        ((over.size > 0, free.size * 2 < stretch.size, excess), @burden(rotas, id), cost, id, free)
      )
    }
  }

  // Trainees are passed over for primary, unless that would leave a gap.
  kept = offers.filter(offer => role == 1 or not @members[offer.3].is_trainee[stretch[0]])
  (_, _, _, id, free) = try (kept.min() else offers.min())
  (id, free)
}

fn World.offer(self, edit rotas: Rotas, role: Int, stretch: [Int]) -> Bool {
  (id, free) = @first_in_line(rotas, role, stretch) else return false
  for tick in free { rotas[role][tick] = id }
  true
}

// Returns a shift's open ticks, if they're one stretch with under a quarter of an interval
// published at each end.
fn World.tradable(self, rota: [Int?], shift: [Int]) -> List<Int>? {
  open = shift.filter(tick => rota[tick] is none)
  if open.is_empty() or open[open.size - 1] - open[0] >= open.size { return none }
  ends = [shift.count(tick => tick < open[0]), shift.count(tick => tick > open[open.size - 1])]
  if ends.all(length => 4 * length < @settings.handover.1) { open } else { none }
}

// Returns who has taken a stretch as primary and who would be offered it as backup, in that order,
// if they're to trade roles.
fn World.traders(self, rotas: Rotas, stretch: [Int]) -> (Int, Int)? {
  first = try rotas[0][stretch[0]]
  (second, second_free) = try @first_in_line(rotas, 1, stretch)

  earlier = rotas[0][..stretch[0]]
  latest = [first, second].map(id => earlier.find_last_where(was => was == id) else -1)
  cost = stretch.sum(tick => @weight(first, 0, tick))
  excess = @burden(rotas, second) - (@burden(rotas, first) - cost)
  trades = stretch.all(tick => rotas[0][tick] == first)
    and second_free == stretch
    and not @members[second].is_trainee[stretch[0]]
    and latest[1] < latest[0]
    and excess <= cost
  if trades { (first, second) } else { none }
}

// Returns the tick at which each of a role's shifts ends.
fn World.shift_ends(self, rota: [Int?]) -> List<Int> {
  (anchor, interval) = @settings.handover
  is_sliver = List.filled_by(tick_count + 1, length => 4 * length < interval)
  var ends = List<Int>()
  for due in @now + 1..@end {
    if (due - anchor) % interval != 0 { continue }

    // These are the lengths of the two stretches that the handover separates.
    earlier = rota[(ends.last() else @now)..due]
    later = rota[due..min(due + interval, @end)]
    before = earlier.reversed().find_where(holder => holder is not none) else earlier.size
    after = later.find_where(holder => holder is not none) else later.size
    is_allowed = @limits.listed.all(limit => before + after <= limit.on_call)
    may_move = before > 0 and after > 0 and is_allowed
    ends.push(
      if may_move and is_sliver[after] and not is_sliver[due - @now] {
        due + after
      } else if may_move and is_sliver[before] {
        due - before
      } else {
        due
      }
    )
  }

  ends + [@end]
}

fn World.repaired(self) -> Rotas {
  var rotas = @published
  for tick in @now..@end {
    for edit rota in rotas {
      if rota[tick] is some(id) and @members[id].absences[tick] is not none { rota[tick] = none }
    }

    if rotas[1][tick] == rotas[0][tick] { rotas[1][tick] = none }
  }

  // A backup's shift is filled as soon as the primary's shifts have covered it.
  ahead = List.filled_by(@end - @now, index => @now + index)
  var shifts = List<(Int, Int, List<Int>, List<Int>?)>()
  for role, rota in rotas {
    ends = @shift_ends(rota)
    for shift in ahead.chunks_by(tick => ends.count(end => end <= tick)) {
      when = if role == 0 { shift[0] } else { shift[shift.size - 1] }
      shifts.push((when, role, copy shift, @tradable(rota, shift)))
    }
  }

  for (_, role, shift, tradable) in shifts.sorted_by(item => (item.0, item.1)) {
    is_shared = role == 1 and shifts.any(other => other.1 == 0 and other.3 == tradable)
    if is_shared
        and tradable is some(stretch)
        and @traders(rotas, stretch) is some((first, second)) {
      for tick in stretch {
        rotas[0][tick] = second
        rotas[1][tick] = first
      }
    }

    for at, tick in shift {
      while rotas[role][tick] is none {
        length = shift[at..].find_where(later => rotas[role][later] is not none)
        if not @offer(edit rotas, role, shift[at..at + (length else (shift.size - at))]) { break }
      }
    }
  }

  rotas
}

fn World.summary(self, rotas: Rotas, id: Int) -> Text {
  duty = rotas.flat_map(
    rota => List.filled_by(tick_count, tick => tick).filter(tick => rota[tick] == id)
  )
  hours = [
    @burden(rotas, id),
    @burden(@published, id),
    duty.count(tick => @is_night(id, tick)),
    duty.count(tick => @members[id].is_holiday[tick]),
  ].map(ticks => (ticks + 1) / 2)
  "# p{id}: burden {hours[0]} (was {hours[1]}), nights {hours[2]}h, holidays {hours[3]}h"
}

fn World.warnings(self, rotas: Rotas, id: Int) -> List<Text> {
  offsets = @members[id].offsets
  var warnings = List<Text>()
  for (ticks, _) in @long_spells(rotas, id) {
    ends = [ticks[0], ticks[ticks.size - 1] + 1]
    if ends[1] <= @now { continue }
    times = ends.map(tick => stamp(tick, offsets[min(tick, tick_count - 1)])).join(" to ")
    warnings.push("p{id} #   ! no rest {times} ({(ticks.size + 1) / 2}h on call)")
  }

  warnings
}

// Returns a sorted line for each thing that the output should say about each tick.
fn World.facts(self, rotas: Rotas) -> List<Text> {
  var facts = List.filled_by(@members.size, id => @summary(rotas, id))
  var is_changed = List.filled(@members.size, false)
  for index, role in roles {
    for tick in @start..@end {
      holder = rotas[index][tick]
      if holder is some(id) { facts.push("{tick} {role} p{id}") }
      if holder is none or (index == 1 and holder == rotas[0][tick]) {
        facts.push("{tick} gap {role}")
      }

      was = @published[index][tick]
      if holder == was { continue }
      if holder is some(id) {
        facts.push("{tick} p{id} + {role}{was.map(other => " (for p{other})") else ""}")
        is_changed[id] = true
      }

      if was is some(id) {
        reason = @members[id].absences[tick] else "already primary"
        facts.push("{tick} p{id} - {role} ({reason})")
        is_changed[id] = true
      }
    }
  }

  for id, has_changes in is_changed {
    if not has_changes { facts.push("p{id} has no changes") }
    facts.append(@warnings(rotas, id))
  }

  facts.sorted()
}

pub data Outcome { facts: List<Text>, exit_code: u8 }

pub fn outcome(world: World) -> Outcome {
  rotas = world.repaired()
  has_gap = rotas.any(rota => rota[world.now..world.end].has(none))
  Outcome { facts: world.facts(rotas), exit_code: if has_gap { 1 } else { 0 } }
}
