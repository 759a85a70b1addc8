// Why filling a shift comes to an end.
part of repair

// How many of the shift's minutes before `end` are open.
spec fn open_minutes(calendar: Calendar, role: Role, shift: Span, end: Minute) -> Int {
  range_list(shift.from, end)
    .count(minute => shift.has(minute) and calendar.holder(role, minute) is none)
}

// Fewer minutes are open once one has been filled, if none was opened.
proof fn fewer_open(
  before: Calendar,
  after: Calendar,
  role: Role,
  shift: Span,
  filled: Minute,
  end: Minute,
) {
  require shift.has(filled), shift.from <= end <= shift.to
  require before.holder(role, filled) is none, after.holder(role, filled) is not none
  require every minute in shift.from..shift.to {
    before.holder(role, minute) is none or after.holder(role, minute) is not none
  }

  claim open_minutes(after, role, shift, end) + (if filled < end { 1 } else { 0 })
    <= open_minutes(before, role, shift, end)
  decreases end - shift.from

  if end > shift.from { fewer_open(before, after, role, shift, filled, end - 1) }
}
