fn span(from: Minute, to: Minute) -> Span { Span { from, to } }

test "back-to-back turns stay separate" {
  var calendar = Calendar {}
  calendar.assign(:primary, span(10, 20), 7)
  calendar.assign(:primary, span(20, 30), 7)
  expect calendar.turns(:primary, span(0, 40)).map(turn => turn.span)
    == [span(10, 20), span(20, 30)]
  expect calendar.turns(:backup, span(0, 40)).is_empty()
}

test "a gap is reported once, however often the other role changes hands" {
  var calendar = Calendar {}
  calendar.assign(:primary, span(10, 20), 1)
  calendar.assign(:primary, span(20, 30), 2)
  expect calendar.gaps(:primary, span(0, 40)) == [span(0, 10), span(30, 40)]
  expect calendar.gaps(:backup, span(0, 40)) == [span(0, 40)]
}

test "someone who holds both roles has no backup" {
  var calendar = Calendar {}
  calendar.assign(:primary, span(0, 20), 1)
  calendar.assign(:backup, span(0, 10), 2)
  calendar.assign(:backup, span(10, 20), 1)
  expect calendar.gaps(:primary, span(0, 20)).is_empty()
  expect calendar.gaps(:backup, span(0, 20)) == [span(10, 20)]
}
