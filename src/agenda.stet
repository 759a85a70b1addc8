// The order of a repair's work. It depends on which time is open, and not on who takes it.
import ./calendar { Calendar, Role }
import ./handover { Handover }
import ./minutes { Minute, Span }
import ./trade

pub type Step =
  | settle(end: Minute)  // No later step changes anything before this minute.
  | fill(Role, shift: Span)
  | trade(stretch: Span)  // Both roles have been filled for it, so its people may trade.

pub spec fn Step.start(self) -> Minute {
  match self {
    :settle(end) => end
    :fill(_, span) | :trade(span) => span.from
  }
}

// Whether one of the steps fills the role at this minute.
pub spec fn fills(steps: [Step], role: Role, minute: Minute) -> Bool {
  any step in steps {
    step is :fill(filled, shift) and filled == role and shift.has(minute)
  }
}

// Whether none of the steps has settled this minute.
spec fn may_change(steps: [Step], minute: Minute) -> Bool {
  every step in steps {
    if step is :settle(end) { end <= minute }
  }
}

// Whether no step begins in time that an earlier one has settled.
pub spec fn keeps_settled(steps: [Step]) -> Bool {
  every j in 0..steps.size {
    every i in 0..j {
      if steps[i] is :settle(end) { end <= steps[j].start() }
    }
  }
}

// `calendar` is the one that's left once the broken stretches have been cut out.
pub fn steps(handover: Handover, calendar: Calendar, ahead: Span) -> List<Step> {
  claim every role: Role {
    every minute in ahead.from..ahead.to {
      calendar.holder(role, minute) is not none or fills(result, role, minute)
    }
  }

  claim keeps_settled(result)
  claim every step in result {
    match step {
      :settle(end) => ahead.has(end)
      :fill(role, shift) =>
        ahead.includes(shift) and handover.keeps_short(calendar.rota(role), shift)
      :trade(stretch) => ahead.includes(stretch)
        and every role: Role { calendar.is_open(role, stretch) }
    }
  }

  primary_shifts = handover.open_shifts(calendar.primary, ahead)
  backup_shifts = handover.open_shifts(calendar.backup, ahead)
  var steps = List<Step>(), next_primary = 0, next_backup = 0
  while next_primary < primary_shifts.size or next_backup < backup_shifts.size {
    invariant 0 <= next_primary <= primary_shifts.size and 0 <= next_backup <= backup_shifts.size
    invariant every done in primary_shifts[..next_primary] { steps.has(:fill(:primary, done)) }
    invariant every done in backup_shifts[..next_backup] { steps.has(:fill(:backup, done)) }
    invariant every later in primary_shifts[next_primary..] { may_change(steps, later.from) }
    invariant every later in backup_shifts[next_backup..] { may_change(steps, later.from) }
    invariant keeps_settled(steps)

    primary_from = primary_shifts.get(next_primary)?.from else ahead.to
    backup = backup_shifts.get(next_backup)
    steps.push(:settle(min(primary_from, backup?.from else ahead.to)))

    // At each minute the primary is chosen first, in case only one person is free.
    if backup is some(shift) and shift.to <= primary_from {
      steps.push(:fill(:backup, shift))
      if trade.shared_stretch(handover, calendar, primary_shifts, shift) is some(stretch) {
        steps.push(:trade(stretch))
      }

      next_backup += 1
    } else {
      steps.push(:fill(:primary, primary_shifts[next_primary]))
      next_primary += 1
    }
  }

  steps
}
