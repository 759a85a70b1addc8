# Notes

## Rules that must always hold
1. Every minute has one primary and a different backup, or it's reported as a gap.
2. Past duty is never rewritten.
3. Nobody is on call during an absence, before they've joined or after they've left.
4. A published turn stays where it is, for every minute in which it's still valid. So a valid backup
   is never promoted, even to fill a primary's gap.
5. A gap is left only if nobody is free to fill it.
6. Someone who's a trainee at the first minute of a primary's stretch is passed over for it, unless
   only trainees are free for any of it.
7. Apart from rule 6, an open stretch is offered first to those whom it wouldn't put over their
   limit, then to those who are free for half of it, then by the least excess, and then by the least
   burden. A burden has nights and holidays weighted by the person's own clock, and includes a
   newcomer's head start.
8. A trade changes only which of a stretch's two people is primary, and never in favor of someone
   who's a trainee at its first minute.
9. If the input has only `person` lines, over 365 days planned in one run, the night hours of three
   people on one clock differ by no more than 18, and so do those of six.
10. Everyone is told of every change to their turns, and of every spell of theirs that's over their
    limit and ends after now.
11. If nothing is open or broken before a handover, every `--now` up to it gives the same turns.
12. No moved handover makes a stretch longer than anyone's limit.
13. A person's `clock` lines take effect in the order of their days, unless both give a TIME.

## Other rules
**Now, and the past**
- Without `--now`, the present is when the input ends, and the minute under way counts as past.
- A calendar that has already ended is refused unless `--until` is given.
- A turn that's under way can be cut from now on. Its past part stands, even if it broke a rule.
- Gaps in the past are printed but never filled, and don't affect the exit code.

**Published turns**
- Someone who was published in both roles stays primary, and the backup is offered to others. In the
  past, both turns stand and the backup is reported as a gap as well. Such a minute counts once in
  their spell, but twice in their figures.
- Two people in one role at once are refused, with both lines named.
- A person's own turns may overlap, and count once. The one that begins first, or else the longer,
  is printed whole, and the other only from where that ends.

**Shifts and trades**
- If a handover would cut open time into two pieces that are both under a quarter of an interval, it
  moves to the end. But one that comes under a quarter of an interval after now moves to the start
  of a stretch that it cuts. One that cuts no open time stays where it is, however soon it comes.
- Handovers are taken from early to late, so the open time before one begins where the last was put.
- The shortest limit holds a handover back even if it applies to nobody who's on the team.
- A shift that's under way begins at now, so its past doesn't count as published time at its start.
- For a trade, the two roles need the same stretch, but not the same shift around it, since a
  handover may move in just one. The burdens are those once both roles are filled, less the stretch.

**Offers**
- If burdens tie, the stretch goes to whoever it would weigh least on, and then to the first by name.
- What's left of a stretch is a stretch of its own, so it goes by who's a trainee when it begins.
- The output doesn't flag a trainee who's made primary. If they're the only one free, the gap is the
  backup's.

**Dates, joining and leaving**
- If a clock goes back over a midnight, as it may on a flight, an absence that's given by dates
  begins the first time that the clock reaches them, and ends the last time that it leaves them.
- The time before a `joins` DATE is such an absence, so it ends the last time that the person's
  clock reaches that date. Whether they join before they leave goes by the two exact moments.
- A head start is a whole number of hours of burden. It counts in the report even if the person
  joins after the calendar ends. Someone who leaves at the very moment of joining has left.
- A `trainee` line isn't checked against `joins` or `leaves`, so training may end outside them.

**Input and output**
- A `rest` line may name someone twice. The general line's limit is refused if it's shorter than the
  handover interval, even if everyone has a line of their own.
- A name that has no `person` line is refused, so someone who has left keeps theirs.
- A second `person`, `leaves` or `carried` line for the same name is refused, and so are a repeated
  setting and two clock changes at the same moment.
- The report's burdens, nights and holidays cover the whole calendar, rounded to the nearest hour.
- Lines end with LF or CR LF. Any other line break inside a line is refused, even in a comment.
- Times are whole minutes in the years 1 to 9998, and `carried` is at most a trillion.
