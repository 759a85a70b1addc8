# Notes

## Open questions about the spec
- **May a valid backup be promoted when nobody else is free to be primary?** Today they stay backup,
  and the primary is reported as a gap. Promoting them would move a published turn and still leave
  a gap.
- **Is a calendar that gives one role to two people at once something to mend?** Today it's refused,
  with both lines named, because nothing says which of them was meant.
- **Should a newcomer catch up with everyone else's past duty?** By the spec they have carried the
  least, so they're offered every open stretch until they have. A `carried` line starts them level.

## Rules that must always hold
1. Every minute has one primary and a different backup, or it's reported as a gap.
2. Past duty is never rewritten.
3. Nobody is on call during an absence, or after they've left.
4. A published turn stays where it is, for every minute in which it's still valid.
5. A gap is left only if nobody is free to fill it.
6. An open stretch is offered first to whoever carries the least burden, with nights and holidays
   weighted by their own clock.
7. Everyone is told of every change to their turns.
