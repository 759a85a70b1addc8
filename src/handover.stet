// The regular times at which new turns change hands.
import ./minutes { Minute, Span, all_time, per_day }
import ./person { PersonId }
import ./timeline { Timeline }

pub type Interval = Int where 1 <= it <= all_time.to - all_time.from

// There's a handover at `anchor`, and at each interval before and after it.
pub data Handover { anchor: Minute = 0, interval: Interval = per_day }

pub fn Handover.next_after(self, minute: Minute) -> Minute {
  claim minute < result <= minute + @interval
  claim (result - @anchor).floor_mod(@interval) == 0

  @anchor + ((minute - @anchor).floor_div(@interval) + 1) * @interval
}

// Returns the end of the shift that `rest` begins with. That's the next handover, unless it would
// cut a sliver off an open stretch, of under a quarter of an interval. The shift then ends where
// that stretch does, or where it begins, so that nobody is called on just for the sliver.
pub fn Handover.shift_end(self, rota: Timeline<PersonId?>, rest: Span) -> Minute {
  claim rest.from < result <= rest.to

  slack = @interval.ceil_div(4)
  due = @next_after(rest.from + slack - 1)
  if due >= rest.to { return rest.to }
  if rota.at(due - 1) is not none or rota.at(due) is not none { return due }

  end = rota.run_end(Span { from: due, to: min(due + slack, rest.to) })
  if end < due + slack { return end }
  start = rota.run_start(Span { from: due - slack, to: due })
  if start > due - slack { start } else { due }
}
