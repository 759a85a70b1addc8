// A value that changes over time, such as who is primary, or the offset of somebody's clock.
import ./minutes { Minute, Span }

data Step<T> { from: Minute, value: T }

// It holds `initial` until the first step, and each step's value until the next step.
pub type Timeline<T> { initial: T, steps: List<Step<T>> }
  claim every j in 0..@steps.size {
    every i in 0..j { @steps[i].from < @steps[j].from }
  }

  // Some minute comes before the first step, so `initial` has been held.
  claim every step in @steps { step.from > Int.min_value() }

pub fn Timeline.new<T: Copy + Equal>(take value: T) -> Timeline<T> {
  claim every minute: Minute { result.at(minute) == value }

  Timeline { initial: value, steps: [] }
}

// Counts the steps that begin at or before this minute.
fn Timeline.steps_by(self, minute: Minute) -> Int {
  claim 0 <= result <= @steps.size
  claim every i, step in @steps { (i < result) == (step.from <= minute) }

  @steps.partition_point(step => step.from <= minute)
}

pub fn Timeline.at<T: Copy>(self, minute: Minute) -> T {
  count = @steps_by(minute)
  if count == 0 { @initial } else { @steps[count - 1].value }
}

// Returns where the piece that `span` begins in ends, or the end of `span` if that comes first.
// Each span that was `set` stays a piece of its own, even beside one that has the same value.
pub fn Timeline.piece_end<T: Copy + Equal>(self, span: Span) -> Minute {
  claim span.from < result <= span.to
  claim every minute in span.from..result { @at(minute) == @at(span.from) }

  next = @steps.get(@steps_by(span.from)) else return span.to
  min(next.from, span.to)
}

// Returns the first minute of `span` at which the value changes, or else the end of `span`.
pub fn Timeline.run_end<T: Copy + Equal>(self, span: Span) -> Minute {
  claim span.from < result <= span.to
  claim every minute in span.from..result { @at(minute) == @at(span.from) }
  claim result == span.to or @at(result) != @at(span.from)

  var end = @piece_end(span)
  while end < span.to and @at(end) == @at(span.from) {
    end = @piece_end(Span { from: end, to: span.to })
  }

  end
}

// Returns the last minute of `span` at which the value changes, or else the start of `span`.
pub fn Timeline.run_start<T: Copy + Equal>(self, span: Span) -> Minute {
  claim span.has(result)
  claim result == span.from or @at(result - 1) != @at(result)
  claim every minute in result..span.to { @at(minute) == @at(result) }

  var start = span.from
  loop {
    end = @run_end(Span { from: start, to: span.to })
    if end == span.to { return start }
    start = end
  }
}

// Returns the first minute of `span` at which it holds this value.
pub fn Timeline.find<T: Copy + Equal>(self, value: T, span: Span) -> Minute? {
  claim if result is some(found) { span.has(found) and @at(found) == value }
  claim every minute in span.from..(result else span.to) { @at(minute) != value }

  var from = span.from
  while from < span.to {
    if @at(from) == value { return from }
    from = @piece_end(Span { from, to: span.to })
  }

  none
}

// Whether it has held `one` before `end`, and hasn't held `other` from then until `end`.
// This only looks back as far as the later of the two.
pub fn Timeline.held_later<T: Copy + Equal>(self, one: T, other: T, end: Minute) -> Bool {
  claim result == any minute: Minute {
    minute < end and @at(minute) == one and every later in minute..end { @at(later) != other }
  }

  for index in reverse 0..@steps_by(end - 1) {
    invariant every minute: Minute {
      if minute < end and @steps_by(minute) > index { @at(minute) != one and @at(minute) != other }
    }

    step = @steps[index]
    prove @at(step.from) == step.value
    if step.value == other { return false }
    if step.value == one { return true }
  }

  prove @at(min(@steps.first()?.from else end, end) - 1) == @initial
  @initial == one and @initial != other
}

// This moves all the later steps, so a long series of calls should go from early to late.
pub fn Timeline.set<T: Copy + Equal>(edit self, span: Span, take value: T) {
  claim every minute: Minute {
    @at(minute) == if span.has(minute) { old value } else { (old self).at(minute) }
  }

  first = @steps.partition_point(step => step.from < span.from)
  after = Step { from: span.to, value: @at(span.to) }
  @steps.replace_range(first, @steps_by(span.to), [Step { from: span.from, value }, after])
}
