const hundreds = Handover { anchor: 1000, interval: 100 }

expect hundreds.next_after(each(0, 99)) == 100
expect hundreds.next_after(1000) == 1100

// Returns where the shift that begins at 0 ends, if only this stretch is open.
fn end_with_open(from: Minute, to: Minute) -> Minute {
  var rota = Timeline.new<PersonId?>(7)
  rota.set(Span { from, to }, none)
  hundreds.shift_end(rota, Span { from: 0, to: 500 })
}

test "a handover moves so as not to cut a sliver off a stretch" {
  expect end_with_open(30, 124) == 124
  expect end_with_open(76, 300) == 76
}

test "a handover stays where both pieces are long enough, or it cuts nothing" {
  expect end_with_open(75, 125) == 100
  expect end_with_open(90, 100) == 100
  expect end_with_open(100, 110) == 100
}

test "the first shift and the last aren't slivers either" {
  open = Timeline.new<PersonId?>(none)
  expect hundreds.shift_end(open, Span { from: 76, to: 500 }) == 200
  expect hundreds.shift_end(open, Span { from: 75, to: 500 }) == 100
  expect hundreds.shift_end(open, Span { from: 0, to: 124 }) == 124
}
