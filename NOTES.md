# Notes

## Open questions about the spec
- **Should all of `carried` count toward a newcomer's head start?** It has no date, so today it all
  does. If old turns are later replaced by `carried` lines, duty from after someone joined raises
  their head start. To avoid that, drop their `joins` line then, and add the head start to their own
  `carried`.

## Rules that must always hold
1. Every minute has one primary and a different backup, or it's reported as a gap.
2. Past duty is never rewritten.
3. Nobody is on call during an absence, before they've joined or after they've left.
4. A published turn stays where it is, for every minute in which it's still valid.
5. A gap is left only if nobody is free to fill it.
6. An open stretch is offered first to those whom it wouldn't put over their limit, then to those
   who are free for half of it, then by the least excess, and then by the least burden. A burden has
   nights and holidays weighted by the person's own clock, and includes a newcomer's head start.
7. Everyone is told of every change to their turns.
8. A trade changes only which of a shift's two people is primary. It never leaves a gap, and never
   moves a valid published turn or past duty.
9. On the defaults, with no `rest` or `joins` line, over 365 days planned from nothing, the night
   hours of three people on one clock differ by no more than 18, and so do those of six.
10. Nobody is given a stretch that puts them over their limit while someone who's free for any of it
    wouldn't be over.
11. Every spell that's over its limit and ends after now is reported.
12. A limit never leaves a gap, and never moves a valid published turn or past duty.

## Other rules
- The new calendar begins at `--now` or at the first published line, whichever is earlier, so any
  time between now and the first published turn is filled too.
- An early `--until` cuts nothing off: all that was published is still mended and printed.
- A calendar that has already ended is refused unless `--until` is given.
- Without `--now`, the present is when the input ends, and the minute under way counts as past.
- `--until` with no published turns plans them all, since that's how a team starts.
- A turn that's under way can be cut from now on. Its past part stands, even if it broke a rule.
- Gaps in the past are printed but never filled, and don't affect the exit code.
- Someone who was published in both roles stays primary, and the backup is offered to others. In the
  past, both turns stand and the backup is reported as a gap as well.
- A valid backup is never promoted to fill a primary's gap.
- Two people in one role at once are refused, with both lines named.
- A turn stands over a `gap` line, even in the past.
- If burdens tie, the stretch goes to whoever it would weigh least on, and then to the first by name.
- A handover moves to an open stretch's edge if it would cut off under a quarter of an interval.
- A person's own turns may overlap, and count once. The one that begins first, or else the longer,
  is printed whole, and the other only from where that ends.
- If a clock goes back over a midnight, as it may on a flight, an absence that's given by dates
  begins the first time that the clock reaches them, and ends the last time that it leaves them.
- The time before a `joins` DATE is such an absence, so it ends the last time that the person's
  clock reaches that date. Whether they join before they leave goes by the two exact moments.
- A head start is a whole number of hours of burden. It counts in the report even if the person
  joins after the calendar ends. Someone who leaves at the very moment of joining has left.
- Time away is caught up on, subject to the limit.
- A minute in which someone had both roles counts once in their spell.
- A `rest` line may name someone twice. The general line's limit is refused if it's shorter than the
  handover interval, even if everyone has a line of their own.
- A name that has no `person` line is refused, so someone who has left keeps theirs.
- A second `person`, `leaves` or `carried` line for the same name is refused, and so are a repeated
  setting and two clock changes at the same moment.
- The report's burdens, nights and holidays cover the whole calendar, rounded to the nearest hour.
- Lines end with LF or CR LF. Any other line break inside a line is refused, even in a comment.
- Times are whole minutes in the years 1 to 9998, and `carried` is at most a trillion.
