// The regular times at which new turns change hands.
import ./minutes { Minute, all_time, per_day }

pub type Interval = Int where 1 <= it <= all_time.to - all_time.from

// There's a handover at `anchor`, and at each interval before and after it.
pub data Handover { anchor: Minute = 0, interval: Interval = per_day }

pub fn Handover.next_after(self, minute: Minute) -> Minute {
  claim minute < result <= minute + @interval
  claim (result - @anchor).floor_mod(@interval) == 0

  @anchor + ((minute - @anchor).floor_div(@interval) + 1) * @interval
}

expect Handover { anchor: 100, interval: 30 }.next_after(each(10, 39)) == 40
expect Handover { anchor: 100, interval: 30 }.next_after(100) == 130
