type Start = Int where 0 <= it < 12
type Length = Int where 1 <= it <= 6

test "a timeline agrees with a list that has a value for each minute" (
  edits: List<(Start, Length, Bool)>,
) {
  var timeline = Timeline.new(false), model = List.filled(20, false)
  for (from, length, value) in edits {
    timeline.set(Span { from, to: from + length }, value)
    for minute in from..from + length { model[minute] = value }
  }

  for from, value in model {
    expect timeline.at(from) == value
    run = model[from..].find_where(later => later != value) else (20 - from)
    expect timeline.run_end(Span { from, to: 20 }) == from + run
    differing = model[..from].find_last_where(earlier => earlier != value) else -1
    expect timeline.run_start(Span { from: 0, to: from + 1 }) == differing + 1
    expect timeline.held_later(true, false, from + 1) == value
    expect timeline.held_later(false, true, from + 1) == not value
  }
}

test "neighbors with the same value are two pieces of one run" {
  var timeline = Timeline.new(0)
  timeline.set(Span { from: 5, to: 9 }, 1)
  timeline.set(Span { from: 2, to: 5 }, 1)
  expect timeline.piece_end(Span { from: 2, to: 20 }) == 5
  expect timeline.run_end(Span { from: 2, to: 20 }) == 9
}
