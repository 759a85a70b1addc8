const hundreds = Handover { anchor: 1000, interval: 100 }

expect hundreds.next_after(each(0, 99)) == 100
expect hundreds.next_after(1000) == 1100

// Returns where the shift that begins at `now` ends, if only this stretch is open.
fn end_with_open(from: Minute, to: Minute, now: Minute = 0, limit: Interval? = none) -> Minute {
  var rota = Timeline.new<PersonId?>(7)
  rota.set(Span { from, to }, none)
  Handover { ..hundreds, shortest_limit: limit }.shift_end(rota, Span { from: now, to: 500 })
}

test "a handover moves so as not to cut a sliver off a stretch" {
  expect end_with_open(30, 124) == 124
  expect end_with_open(76, 300) == 76
}

test "a handover stays where both pieces are long enough, or it cuts nothing" {
  expect end_with_open(75, 125) == 100
  expect end_with_open(90, 100) == 100
  expect end_with_open(100, 110) == 100
}

test "the first shift and the last aren't slivers either" {
  open = Timeline.new<PersonId?>(none)
  expect hundreds.shift_end(open, Span { from: 76, to: 500 }) == 200
  expect hundreds.shift_end(open, Span { from: 75, to: 500 }) == 100
  expect hundreds.shift_end(open, Span { from: 0, to: 124 }) == 124
}

test "a handover that cuts nothing stays, however soon it comes" {
  now = each(76, 99)
  expect end_with_open(100, 300, now) == 100
  expect end_with_open(0, 100, now) == 100
}

test "a handover that's soon after now moves back to the start of a stretch that it cuts" {
  expect end_with_open(90, each(110, 300), now: 76) == 90
  expect end_with_open(90, each(110, 300), now: 90) == 200
  expect end_with_open(90, 110, now: 75) == 110
}

test "a handover stays if the two stretches together would be longer than the limit" {
  expect end_with_open(10, 120, limit: 110) == 120
  expect end_with_open(10, 120, limit: 109) == 100
  expect end_with_open(80, 500, limit: 120) == 80
  expect end_with_open(80, 500, limit: 119) == 100
}

test "a stretch that one handover has lengthened counts in full at the next" {
  expect end_with_open(80, 210, now: 80, limit: 130) == 210
  expect end_with_open(80, 210, now: 80, limit: 129) == 200
  expect end_with_open(80, 210, now: 80, limit: 119) == 100
}
