// A slow model of README.md, which looks at every half hour of five days and shares no code with
// the program. Times are counted in half hours, called ticks, from the start of January 4.
import random

pub const tick_count = 240
pub const roles: [Str; 2] = ["primary", "backup"]

pub data Member {
  offsets: List<Int>,  // These three have an item for each tick.
  is_absent: List<Bool>,
  is_holiday: List<Bool>,
  carried: Int,
}

// For each role, who has it at each tick.
pub type Rotas = List<List<Int?>>

pub data World {
  text: Text,
  members: List<Member>,
  published: Rotas,
  now: Int,
  night: (Int, Int),
  handover: (Int, Int),
}

pub fn date(day: Int) -> Text { "2027-01-{(4 + day).zero_pad(2)}" }

fn clock_face(ticks: Int) -> Text { "{(ticks / 2).zero_pad(2)}:{(ticks % 2 * 30).zero_pad(2)}" }

fn offset_text(ticks: Int) -> Text {
  if ticks == 0 {
    "Z"
  } else {
    "{if ticks < 0 { "-" } else { "+" }}{clock_face(ticks.abs())}"
  }
}

pub fn stamp(tick: Int, offset: Int = 0) -> Text {
  local = tick + offset
  "{date(local.floor_div(48))}T{clock_face(local.floor_mod(48))}{offset_text(offset)}"
}

fn random_member(edit rng: random.Rng, name: Str, edit lines: List<Text>) -> Member {
  first = rng.below(53) - 24
  second = if rng.below(4) == 0 { rng.below(53) - 24 } else { first + rng.below(5) - 2 }
  change = rng.below(tick_count)
  offsets = List.filled_by(tick_count, tick => if tick < change { first } else { second })
  days = List.filled_by(tick_count, tick => (tick + offsets[tick]).floor_div(48))
  lines.push("person {name} {offset_text(first)}")
  lines.push("clock {name} {stamp(change, first)} {offset_text(second)}")

  var is_absent = List.filled(tick_count, false)
  for _ in 0..rng.below(4) {
    from = rng.below(tick_count)
    to = from + 1 + rng.below(60)
    kind = rng.below(7)
    lines.push(match kind {
      0 => "leaves {name} {date(from / 48)}"
      1 | 2 => "away {name} {date(from / 48)} {date(to / 48)}"
      else => "away {name} {stamp(from, second)} {stamp(to)}"
    })

    for tick, day in days {
      is_absent[tick] = is_absent[tick] or match kind {
        0 => day > from / 48
        1 | 2 => from / 48 <= day <= to / 48
        else => from <= tick < to
      }
    }

    if kind == 0 { break }
  }

  holiday = rng.below(7)
  carried = rng.below(2) * rng.below(200)
  lines.push("holiday {date(holiday)} {name}")
  lines.push("carried {name} {carried}")
  Member { offsets, is_absent, is_holiday: days.map(day => day == holiday or day == 3), carried }
}

fn random_rota(edit rng: random.Rng, role: Str, size: Int, edit lines: List<Text>) -> List<Int?> {
  var rota = List<Int?>()
  end = rng.below(tick_count + 1)
  while rota.size < end {
    to = min(rota.size + 1 + rng.below(70), end)
    id = rng.below(size + 1)
    if id < size { lines.push("{role} p{id} {stamp(rota.size)} {stamp(to)}") }
    rota.grow_to(to, if id < size { id } else { none })
  }

  rota.grow_to(tick_count, none)
  rota
}

pub fn random_world(edit rng: random.Rng) -> World {
  dusk = rng.below(48)
  night = (dusk, (dusk + 1 + rng.below(47)) % 48)
  handover = (rng.below(tick_count), 2 + 2 * rng.below(60))
  var lines: List<Text> = [
    "night {clock_face(night.0)} {clock_face(night.1)}",
    "handover {stamp(handover.0)} {handover.1 / 2}h",
    "weight night 3",
    "weight holiday 5",
    "holiday {date(3)}",
    "gap backup {stamp(0)} {stamp(1)}",  // This makes the calendar begin at the first tick.
  ]

  size = rng.below(7)
  members = List.filled_by(size, id => random_member(edit rng, "p{id}", edit lines))
  published = roles.map(role => random_rota(edit rng, role, size, edit lines))
  rng.shuffle(edit lines)
  World { text: lines.join("\n"), members, published, now: rng.below(150), night, handover }
}

// In weighted half hours.
fn World.weight(self, id: Int, role: Int, tick: Int) -> Int {
  local = (tick + @members[id].offsets[tick]).floor_mod(48)
  (dusk, dawn) = @night
  is_night = if dusk < dawn { dusk <= local < dawn } else { local >= dusk or local < dawn }
  (if role == 0 { 2 } else { 1 }) * (if is_night { 3 } else { 1 })
    * (if @members[id].is_holiday[tick] { 5 } else { 1 })
}

pub fn World.burden(self, rotas: Rotas, id: Int) -> Int {
  var total = 2 * @members[id].carried
  for role, rota in rotas {
    for tick, holder in rota {
      if holder == id { total += @weight(id, role, tick) }
    }
  }

  total
}

fn World.offer(self, edit rotas: Rotas, role: Int, stretch: [Int]) -> Bool {
  var offers = List<(Bool, Int, Int, Int, List<Int>)>()
  for id, member in @members {
    free = stretch.filter(tick => not member.is_absent[tick] and rotas[1 - role][tick] != id)
    cost = stretch.sum(tick => @weight(id, role, tick))
    if free.size > 0 {
      offers.push((free.size * 2 < stretch.size, @burden(rotas, id), cost, id, free))
    }
  }

  (_, _, _, id, free) = offers.min() else return false
  for tick in free { rotas[role][tick] = id }
  true
}

// Returns the tick at which each of a role's shifts ends.
fn World.shift_ends(self, rota: [Int?]) -> List<Int> {
  (anchor, interval) = @handover
  is_sliver = List.filled_by(tick_count + 1, length => 4 * length < interval)
  var ends = List<Int>()
  for due in @now..tick_count {
    if (due - anchor) % interval != 0 or is_sliver[due - @now] { continue }

    before = rota[..due].reversed().find_where(holder => holder is not none) else due
    after = rota[due..].find_where(holder => holder is not none) else (tick_count - due)
    is_cut = before > 0 and after > 0
    ends.push(
      if is_cut and is_sliver[after] {
        due + after
      } else if is_cut and is_sliver[before] {
        due - before
      } else {
        due
      }
    )
  }

  ends + [tick_count]
}

pub fn World.repaired(self) -> Rotas {
  var rotas = @published
  for tick in @now..tick_count {
    for edit rota in rotas {
      if rota[tick] is some(id) and @members[id].is_absent[tick] { rota[tick] = none }
    }

    if rotas[1][tick] == rotas[0][tick] { rotas[1][tick] = none }
  }

  // A backup's shift is filled as soon as the primary's shifts have covered it.
  ahead = List.filled_by(tick_count - @now, index => @now + index)
  var shifts = List<(Int, Int, List<Int>)>()
  for role, rota in rotas {
    ends = @shift_ends(rota)
    for shift in ahead.chunks_by(tick => ends.count(end => end <= tick)) {
      shifts.push((if role == 0 { shift[0] } else { shift[shift.size - 1] }, role, copy shift))
    }
  }

  for (_, role, shift) in shifts.sorted() {
    for at, tick in shift {
      while rotas[role][tick] is none {
        length = shift[at..].find_where(later => rotas[role][later] is not none)
        if not @offer(edit rotas, role, shift[at..at + (length else (shift.size - at))]) { break }
      }
    }
  }

  rotas
}
