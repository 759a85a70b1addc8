// Draws a random team and calendar, both as lines of input and as the facts that those lines state.
// Times are counted in half hours, called ticks, from the start of January 4.
import random

pub const tick_count = 240
pub const roles: [Str; 2] = ["primary", "backup"]

pub data Member {
  offsets: List<Int>,     // These four have an item for each tick.
  absences: List<Text?>,  // This is the reason that the person is given.
  is_holiday: List<Bool>,
  is_trainee: List<Bool>,
  carried: Int,
  joins: Int?,
}

// For each role, who has it at each tick.
pub type Rotas = List<List<Int?>>

pub data World {
  text: Text,
  members: List<Member>,
  published: Rotas,
  now: Int,
  until: Int?,
  start: Int,  // The new calendar runs from here to `end`.
  end: Int,
  settings: Settings,
  limits: Limits,
}

// The most ticks on call, and the fewest of a rest.
pub data Limit { on_call: Int, rest: Int }

pub data Limits {
  by_member: List<Limit?>,
  listed: List<Limit>,  // This has one for each `rest` line, even if it applies to nobody.
}

// These are README.md's defaults.
pub data Settings {
  night: (Int, Int) = (44, 14),
  handover: (Int, Int) = (0, 48),
  night_weight: Int = 2,
  holiday_weight: Int = 2,
  primary_weight: Int = 2,
}

pub fn date(day: Int) -> Text { "2027-01-{(4 + day).zero_pad(2)}" }

fn clock_face(ticks: Int) -> Text { "{(ticks / 2).zero_pad(2)}:{(ticks % 2 * 30).zero_pad(2)}" }

pub fn offset_text(ticks: Int) -> Text {
  if ticks == 0 {
    "Z"
  } else {
    "{if ticks < 0 { "-" } else { "+" }}{clock_face(ticks.abs())}"
  }
}

pub fn stamp(tick: Int, offset: Int = 0) -> Text {
  local = tick + offset
  "{date(local.floor_div(48))}T{clock_face(local.floor_mod(48))}{offset_text(offset)}"
}

fn random_offsets(edit rng: random.Rng, name: Str, edit lines: List<Text>) -> List<Int> {
  first = rng.below(53) - 24
  second = if rng.below(4) == 0 { rng.below(53) - 24 } else { first + rng.below(5) - 2 }
  is_by_date = rng.below(3) == 0
  day = rng.below(5)
  change = if is_by_date { 48 * day - second } else { rng.below(tick_count) }
  when = if is_by_date { date(day) } else { stamp(change, first) }
  lines.push("person {name} {offset_text(first)}")
  lines.push("clock {name} {when} {offset_text(second)}")
  List.filled_by(tick_count, tick => if tick < change { first } else { second })
}

// Whether a tick lies between the first and the last that fall on these days.
fn is_within(days: [Int], tick: Int, first: Int, last: Int) -> Bool {
  days[..tick + 1].any(day => day >= first) and days[tick..].any(day => day <= last)
}

// `days` has the person's local day at each tick.
fn random_absences(
  edit rng: random.Rng,
  name: Str,
  days: [Int],
  edit lines: List<Text>,
) -> List<Text?> {
  var absences = List.filled<Text?>(tick_count, none)
  for _ in 0..rng.below(4) {
    from = rng.below(tick_count)
    to = from + 1 + rng.below(60)
    kind = rng.below(4)
    lines.push(match kind {
      0 => "away {name} {date(from / 48)}"
      1 => "away {name} {date(from / 48)} {date(to / 48)}"
      else => "away {name} {stamp(from, rng.below(53) - 24)} {stamp(to)}"
    })

    for tick in 0..tick_count {
      is_away = match kind {
        0 => is_within(days, tick, from / 48, from / 48)
        1 => is_within(days, tick, from / 48, to / 48)
        else => from <= tick < to
      }

      if is_away { absences[tick] = "away" }
    }
  }

  if rng.below(3) > 0 { return absences }
  last = rng.below(tick_count)
  kind = rng.below(6)
  lines.push(match kind {
    0 | 1 => "leaves {name} {date(last / 48)}"
    2 | 3 => "leaves {name} {stamp(last)}"
    4 => "leaves {name} 0001-01-01"
    else => "leaves {name} 0001-01-01T00:00Z"
  })

  for tick in 0..tick_count {
    has_left = match kind {
      0 | 1 => days[..tick + 1].any(day => day > last / 48)
      2 | 3 => tick >= last
      else => true
    }

    if has_left { absences[tick] = "left the team" }
  }

  absences
}

// Returns the tick at which the person joins, if they're given one. It's before they leave.
fn random_joining(
  edit rng: random.Rng,
  name: Str,
  days: [Int],
  absences: [Text?],
  edit lines: List<Text>,
) -> Int? {
  if rng.below(3) > 0 { return none }
  day = 1 + rng.below(3)
  is_by_date = rng.below(3) == 0
  first = if is_by_date {
    (days.find_last_where(local => local < day) else -1) + 1
  } else {
    [48 * day, rng.below(tick_count)][rng.below(2)]
  }

  if absences[first] == "left the team" { return none }
  lines.push("joins {name} {if is_by_date { date(day) } else { stamp(first) }}")
  first
}

// Returns whether the person is a trainee at each tick.
fn random_training(
  edit rng: random.Rng,
  name: Str,
  days: [Int],
  edit lines: List<Text>,
) -> List<Bool> {
  if rng.below(3) > 0 { return List.filled(tick_count, false) }
  last_day = rng.below(5)
  if rng.below(2) == 0 {
    lines.push("trainee {name} {date(last_day)}")
    return List.filled_by(tick_count, tick => days[tick..].any(day => day <= last_day))
  }

  end = [48 * last_day, rng.below(tick_count)][rng.below(2)]
  lines.push("trainee {name} {stamp(end, rng.below(53) - 24)}")
  List.filled_by(tick_count, tick => tick < end)
}

fn random_member(edit rng: random.Rng, name: Str, edit lines: List<Text>) -> Member {
  offsets = random_offsets(edit rng, name, edit lines)
  days = List.filled_by(tick_count, tick => (tick + offsets[tick]).floor_div(48))
  var absences = random_absences(edit rng, name, days, edit lines)
  joins = random_joining(edit rng, name, days, absences, edit lines)
  for tick in 0..(joins else 0) { absences[tick] = "not yet joined" }
  holiday = rng.below(7)
  carried = rng.below(2) * rng.below(200)
  lines.push("holiday {date(holiday)} {name}")
  lines.push("carried {name} {carried}")
  is_holiday = days.map(day => day == holiday or day == 3)
  is_trainee = random_training(edit rng, name, days, edit lines)
  Member { offsets, absences, is_holiday, is_trainee, carried, joins }
}

// Some of the time is named by no line at all, and marks nothing in `is_listed`.
fn random_rota(
  edit rng: random.Rng,
  role: Str,
  size: Int,
  end: Int,
  edit is_listed: List<Bool>,
  edit lines: List<Text>,
) -> List<Int?> {
  var rota = List.filled<Int?>(rng.below(2) * rng.below(150), none)
  while rota.size < end {
    from = rota.size
    to = min(from + 1 + rng.below(70), end)
    id = rng.below(size + 1)
    rota.grow_to(to, if id < size { id } else { none })
    if id == size and rng.below(2) == 0 { continue }

    what = if id < size { "{role} p{id}" } else { "gap {role}" }
    lines.push("{what} {stamp(from)} {stamp(to)}")
    if rng.below(6) == 0 {
      lines.push("{what} {stamp(from)} {stamp((from + to + 1) / 2)}")
    }

    for tick in from..to { is_listed[tick] = true }
  }

  rota.grow_to(tick_count, none)
  rota
}

fn random_weight(edit rng: random.Rng, name: Str, usual: Int, edit lines: List<Text>) -> Int {
  if rng.below(4) == 0 { return usual }
  weight = [1, 1, 2, 3, 5, 100, 1 + rng.below(100)][rng.below(7)]
  lines.push("weight {name} {weight}")
  weight
}

// Each setting is sometimes left to its default.
fn random_settings(edit rng: random.Rng, edit lines: List<Text>) -> Settings {
  var settings = Settings {}
  if rng.below(4) > 0 {
    dusk = rng.below(48)
    settings.night = (dusk, (dusk + 1 + rng.below(47)) % 48)
    lines.push("night {clock_face(dusk)} {clock_face(settings.night.1)}")
  }

  if rng.below(4) > 0 {
    settings.handover = (rng.below(tick_count), 2 + 2 * rng.below(60))
    lines.push("handover {stamp(settings.handover.0)} {settings.handover.1 / 2}h")
  }

  settings.night_weight = random_weight(edit rng, "night", settings.night_weight, edit lines)
  settings.holiday_weight = random_weight(edit rng, "holiday", settings.holiday_weight, edit lines)
  settings.primary_weight = random_weight(edit rng, "primary", settings.primary_weight, edit lines)
  settings
}

fn random_limit(edit rng: random.Rng, interval: Int, names: Str, edit lines: List<Text>) -> Limit {
  on_call = interval + [0, interval, 2 * rng.below(30)][rng.below(3)]
  rest = [interval, 2 + 2 * rng.below(6), 2 + 2 * rng.below(30)][rng.below(3)]
  lines.push("rest {on_call / 2}h {rest / 2}h {names}")
  Limit { on_call, rest }
}

fn random_limits(edit rng: random.Rng, size: Int, interval: Int, edit lines: List<Text>) -> Limits {
  var by_member = List.filled<Limit?>(size, none), listed = List<Limit>()
  if rng.below(3) > 0 {
    general = random_limit(edit rng, interval, "", edit lines)
    listed.push(general)
    by_member = List.filled<Limit?>(size, general)
  }

  for ids in List.filled_by(size, id => id).chunks(1 + rng.below(2)) {
    if rng.below(4) > 0 { continue }
    limit = random_limit(edit rng, interval, ids.map(id => "p{id}").join(" "), edit lines)
    listed.push(limit)
    for id in ids { by_member[id] = limit }
  }

  Limits { by_member, listed }
}

pub fn random_world(edit rng: random.Rng) -> World {
  var lines: List<Text> = ["holiday {date(3)}"], is_listed = List.filled(tick_count, false)
  settings = random_settings(edit rng, edit lines)
  size = rng.below(7)
  members = List.filled_by(size, id => random_member(edit rng, "p{id}", edit lines))

  // Both roles are often published up to the same time, as they are by an earlier run.
  shared_end = rng.below(tick_count + 1)
  published = roles.map(role => {
    rota_end = if rng.below(4) > 0 { shared_end } else { rng.below(tick_count + 1) }
    random_rota(edit rng, role, size, rota_end, edit is_listed, edit lines)
  })

  limits = random_limits(edit rng, size, settings.handover.1, edit lines)
  rng.shuffle(edit lines)

  now = rng.below(150)
  start = is_listed[..now].find(true) else now
  listed_end = (is_listed.find_last_where(it_is => it_is) else -1) + 1
  until: Int? = match rng.below(3) {
    0 if listed_end > now => none
    1 => now + 1 + rng.below(tick_count - now)
    else => tick_count
  }

  end = max(listed_end, until else 0)
  World { text: lines.join("\n"), members, published, now, until, start, end, settings, limits }
}
