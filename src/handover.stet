// The regular times at which new turns change hands.
import ./minutes { Minute, Span, all_time, covers, per_day }
import ./person { PersonId }
import ./timeline { Timeline }

pub type Interval = Int where 1 <= it <= all_time.to - all_time.from

// There's a handover at `anchor`, and at each interval before and after it.
pub data Handover {
  anchor: Minute = 0,
  interval: Interval = per_day,
  shortest_limit: Interval? = none,  // That of any `rest` line, even one that applies to nobody.
}

// Notes the limit of a `rest` line, so that no handover moves to make a stretch longer than that.
pub fn Handover.allow_for(edit self, limit: Interval) {
  @shortest_limit = min(limit, @shortest_limit else limit)
}

pub fn Handover.next_after(self, minute: Minute) -> Minute {
  claim minute < result <= minute + @interval
  claim (result - @anchor).floor_mod(@interval) == 0

  @anchor + ((minute - @anchor).floor_div(@interval) + 1) * @interval
}

// Whether this many minutes are under a quarter of an interval.
pub fn Handover.is_sliver(self, length: Int) -> Bool { length < @interval.ceil_div(4) }

// Whether no open stretch of the shift is longer than both the interval and the shortest limit.
pub spec fn Handover.keeps_short(self, rota: Timeline<PersonId?>, shift: Span) -> Bool {
  every stretch: Span {
    if @shortest_limit is some(longest)
        and shift.includes(stretch)
        and every minute in stretch.from..stretch.to { rota.at(minute) is none } {
      stretch.length() <= max(longest, @interval)
    }
  }
}

// Divides the time ahead into one role's shifts, and lists those that have any open time.
pub fn Handover.open_shifts(self, rota: Timeline<PersonId?>, ahead: Span) -> List<Span> {
  claim minutes.are_in_order(result)
  claim every shift in result { ahead.includes(shift) and @keeps_short(rota, shift) }
  claim every minute in ahead.from..ahead.to {
    rota.at(minute) is not none or covers(result, minute)
  }

  var shifts = List<Span>(), from = ahead.from
  while from < ahead.to {
    shift = Span { from, to: @shift_end(rota, Span { from, to: ahead.to }) }
    if rota.find(none, shift) is not none { shifts.push(shift) }
    from = shift.to
  }

  shifts
}

// Returns the end of the shift that `remaining` begins with.
fn Handover.shift_end(self, rota: Timeline<PersonId?>, remaining: Span) -> Minute {
  claim remaining.from < result <= remaining.to
  claim @keeps_short(rota, Span { from: remaining.from, to: result })

  due = @next_after(remaining.from)
  end = @place(rota, remaining, due)

  // A handover that moves back to the very start begins this shift, so the next one ends it.
  if end > remaining.from { end } else { @place(rota, remaining, due + @interval) }
}

// Returns when the handover that's `due` takes place. If it would cut a sliver off an open stretch,
// it moves to that edge of the stretch, so that nobody is called on just for the sliver. If both
// pieces are slivers it moves to the end, unless that would prolong a shift that's only a sliver.
// It stays if the two pieces together would be over the shortest limit.
fn Handover.place(self, rota: Timeline<PersonId?>, remaining: Span, due: Minute) -> Minute {
  if due >= remaining.to { return remaining.to }
  if rota.at(due - 1) is not none or rota.at(due) is not none { return due }

  start = rota.run_start(Span { from: remaining.from, to: due })
  end = rota.run_end(Span { from: due, to: min(due + @interval, remaining.to) })
  if @shortest_limit is some(longest) and end - start > longest { return due }
  if @is_sliver(end - due) and not @is_sliver(due - remaining.from) { return end }
  if @is_sliver(due - start) { start } else { due }
}
