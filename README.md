# oncall

`oncall` is a command that mends and extends a team's on-call calendar, across time zones. Say that
the calendar is already published, and then someone leaves or books a vacation. The command takes
away just the time that they can no longer do, and offers it to whoever has carried the least, with
nights and holidays counted by each person's own clock. Everything else stays as it was published.
It prints the new calendar, and a short list of changes for each person.

## Words used here
- There are two *roles*, primary and backup. Every minute needs a different person in each.
- A *turn* is a period in which one person has one role. A calendar is a list of turns.
- Time that's still ahead is *open* in a role if nobody has it, either because it was never
  published or because an absence has cut it out of a turn.
- A *handover* is a regular time at which new turns change hands, such as every day at 09:00. A
  *shift* is the time from one handover to the next, and the *interval* is its usual length.
- A *stretch* is an unbroken piece of open time in one role, within one shift. It's what a person is
  offered.
- A *gap* is time that nobody covers in a role.
- A person's *burden* is their hours on call, weighted so that nights, holidays and being primary
  count for more.

## Try it
The folder example/ has a team of five and their published calendar. These lines of example/team.txt
give two people's clocks, and say that cho will be away for a little over a day:

```input
person cho +09:00  # Seoul
person dev +05:30  # Pune
away cho 2027-01-11T13:00+09:00 2027-01-12T18:00+09:00
```

But example/calendar.txt already has cho as primary then:

```input
primary cho 2027-01-10T08:00Z 2027-01-13T08:00Z
backup ben 2027-01-10T08:00Z 2027-01-13T08:00Z
```

Build the command, and then mend that calendar as of January 6 and extend it to January 15:

```sh
stet release -o out/oncall
out/oncall example/team.txt example/calendar.txt --now 2027-01-06T12:00Z --until 2027-01-15T08:00Z
```

It first prints the new calendar, in UTC. In this part of it, dev covers just cho's absence, and the
rest of the two turns stays:

```output
primary cho 2027-01-10T08:00Z 2027-01-11T04:00Z
backup ben 2027-01-10T08:00Z 2027-01-13T08:00Z
primary dev 2027-01-11T04:00Z 2027-01-12T09:00Z
primary cho 2027-01-12T09:00Z 2027-01-13T08:00Z
```

It then prints each person's changes on their own clock, with `+` for time that they gain and `-`
for time that they lose. Cho also covers for ana, who's away earlier, and takes two of the new days.
Dev also covers for eve, who is leaving, and takes one new day.

```output
# cho: burden 329 (was 297), nights 72h, holidays 0h
#   + backup  2027-01-09T08:00+09:00 to 2027-01-10T17:00+09:00 (for ana)
#   - primary 2027-01-11T13:00+09:00 to 2027-01-12T18:00+09:00 (away)
#   + backup  2027-01-13T17:00+09:00 to 2027-01-15T17:00+09:00
#
# dev: burden 355 (was 112), nights 54h, holidays 21h
#   + primary 2027-01-09T08:30+05:30 to 2027-01-10T13:30+05:30 (for eve)
#   + primary 2027-01-11T09:30+05:30 to 2027-01-12T14:30+05:30 (for cho)
#   + primary 2027-01-14T13:30+05:30 to 2027-01-15T13:30+05:30
```

## Running it
`--now` is the present unless you give it. All time before it is past duty, which never changes.
`--until` extends the calendar to that time, and never cuts off anything that's published. Without
it, the calendar is only mended. To start a new calendar, give just the team and `--until`.

The whole output can be the next run's calendar. Save it under a new name, since a shell's `>`
empties a file before it's read. A run whose output is one of its inputs is refused.

The exit code is 0 if every minute from now on is covered. It's 1 if a gap lies ahead, and the
calendar is then still printed. It's 2 if the input is bad, and 3 if output was lost.

## Input
Name any number of files, or `-` for standard input. Lines can be in any file and in any order, and
`#` begins a comment. A NAME is one word. A TIME has an offset, as in `2027-01-06T09:00Z` or
`2027-01-06T10:00+01:00`, and a pair of them excludes its end. A DATE, such as `2027-01-06`, is a
whole day on that person's clock.

| Line | Meaning |
|-|-|
| `person NAME +01:00` | This person is or was on the team, and their clock has this offset from UTC. |
| `clock NAME TIME +02:00` | Their offset changes at that time. With a DATE, it changes as that day starts by the new offset. |
| `away NAME DATE [DATE]` | They're absent on these days, including the last. You can give two TIMEs instead. |
| `joins NAME DATE` | This is their first day, or the TIME at which they join. Until then they're absent. |
| `leaves NAME DATE` | This is their last day, or the TIME at which they leave. |
| `trainee NAME DATE` | This is their last day as a trainee, or the TIME from which they're no longer one. It needs no `joins` line, and a person can have only one. |
| `holiday DATE [NAME...]` | The day is a holiday for those people, or for everyone if it names nobody. |
| `primary NAME TIME TIME` | They have this turn, past or published. A `backup` line has the same form. |
| `gap primary TIME TIME` | Nobody covered this time, and it's filled if it now can be. A `gap backup` line has the same form. |
| `carried NAME 300` | They have this much burden that no turn records, such as old duty. |
| `rest 48h 1d [NAME...]` | The limit is 48 hours on call between rests of at least a day. With names, it replaces the general line for those people. A limit can't be shorter than the handover interval. |
| `handover TIME 7d` | There's a handover at that time, and at this interval before and after it, in `d` or `h`. By default there's one every day at 00:00Z. |
| `night 22:00 07:00` | These local hours count as night. The ones shown are the default. |
| `weight night 2` | A night hour counts this many times, from 1 to 100. `holiday` and `primary` have weights too, and each is 2 by default. |

A `clock` line's day is its DATE, or else the day that its new offset gives at its TIME. If either
of a person's two lines gives a DATE, they're refused if the one for the later day takes effect
first, as it may on a flight. So are two with the same DATE. Give a TIME for each instead.

## Burden
An hour as backup on an ordinary day is a burden of 1, and the weights multiply that, so by default
a primary's hour on a holiday night is 8. A person's burden counts their past duty and the turns
that they still have ahead. So someone who has been away catches up afterward.

A newcomer starts level with the team. Someone with a `joins` line gets a *head start*, which is
added to their burden on top of any `carried`. Take everyone else who, at the moment of joining,
hasn't left, and either joined earlier or has no `joins` line. Those who are away count. The head
start is the mean of their `carried`, their own head starts and their burden from duty before that
moment, rounded down, or 0 if there's nobody. It's taken from the calendar as it stands: as given
for `was`, as filled so far for an offer or a trade, and as finished for the new burden.

All of `carried` counts toward a head start, since it has no date. So if you replace old turns by
`carried` lines, duty from after someone joined raises their head start. To avoid that, drop their
`joins` line then, and add the head start to their own `carried`.

## Shifts
Open time is divided into shifts at the handovers, for each role separately. A handover moves if it
would cut under a quarter of an interval off a piece of open time. It moves to that end of the
piece, so that nobody is called on just for the sliver. But it stays if the two parts would together
be longer than the shortest limit in any `rest` line.

## Who gets a stretch
Stretches are filled from early to late, with the primary first. Each is offered to those who are
free for any of it, in the order below, where each step settles only the ties before it. The first
in line takes all that they can, and what's left is offered again. Trainees are passed over for
primary (see "Trainees").

1. Those who wouldn't be over their limit come before those who would (see "Rest").
2. Those who are free for at least half of the stretch come before those who aren't.
3. Among those who'd be over, whoever would exceed their limit by the least comes first.
4. Whoever has the least burden comes first.

## Trades
The two people who get a stretch may trade roles, so that they take turns at being primary, which
evens out their nights too. A stretch can be traded if it has the same start and end in both roles,
it's all of its shift's open time, and under a quarter of an interval is published at each end of
the shift. The first to be offered it would be primary and the second backup. They trade roles for
it if all of these hold:

1. Both are free for the whole stretch.
2. The second has gone longer without being primary, by each one's latest minute as primary before
   the stretch in the new calendar. Someone who has never been primary has gone longest, and if
   neither has, they don't trade.
3. Before either takes the stretch, the second's exact burden exceeds the first's by no more than
   the stretch would weigh on the first as primary.
4. The second isn't a trainee at the stretch's first minute.

Each is charged for the role that they get.

## Trainees
A trainee learns the job as backup, which they're offered like anyone else. Their last day ends just
as an absence's does. Someone who's a trainee at the first minute of a primary's stretch is passed
over, however low their burden is, and even if someone else then goes over their limit. The end of
training doesn't divide a stretch.

There's one exception, since a gap is left only if nobody is free. If only trainees are free for any
of a primary's stretch, it's offered to them, in the usual order. Someone whose training ends during
the stretch still counts as a trainee. A published backup isn't promoted to spare them.

A turn that's already published for a trainee stays, even as primary. Burdens and head starts are
counted as for anyone, so a trainee is backup more often, and has more nights.

## Rest
A *spell* is a person's time on call, in either role, from one rest to the next. Its length is its
minutes on call, so a shorter break neither counts nor ends it. Past duty, new turns and published
turns that stay all count, even later ones. Someone with no `rest` line has no limit.

Someone would be over if any minute that they took would then lie in a spell longer than their
limit, and their excess goes by the longest such spell. A limit changes the order of offers, and
never leaves a gap or moves a valid turn.

After each person's changes come their spells that exceed their limit and end after now. Each is
given whole, with its hours rounded up, and doesn't affect the exit code:

```
#   ! no rest 2027-01-05T09:00+01:00 to 2027-01-08T09:00+01:00 (72h on call)
```

## Limits
- A newcomer catches up on turns that were published beyond their joining, which can take weeks on
  call. To avoid that, set `joins` where those turns end.
- Without a `rest` line, anyone who's catching up can be on call for weeks, so give one.
- It's burden that's evened out, so holidays alone may not be, though a higher `weight holiday` can
  help. Nights may also be uneven with short shifts and a limit, so try whole days, or a limit of
  two shifts.
- Extend up to a handover, or a shift is shared out in pieces. The later pieces may not be traded,
  which can leave the same person as backup.
- One far-off turn extends the calendar to it, so leave it out until the calendar gets there.
- A calendar that's cut short is planned afresh, so keep the old one until you've read the changes.

## What's proved, and what's tested
The compiler proves the statements below for every minute of any input that's accepted, except where
they say that something is only tested. A proof says nothing about a run that crashes or runs out of
memory, and only tests show that good input is accepted.

**The input**
- A person is absent until their `joins` line, from the start of each `away` line to its end, and
  from their `leaves` line on, for good, however their clock changes. They're free at other times.
- Turns, clocks, holidays, carried burdens, the night and the weights are as given, in any order, or
  else are the defaults. A `gap` line only makes the calendar reach that far, and removes no turn.
- A person's `clock` lines take effect in the order of their days, unless both give a TIME, and no
  two have the same DATE.
- A person's limit is that of the `rest` line that names them, or else the general one, if there is
  one.
- A person is a trainee until their `trainee` line ends, by their own clock, and never without one.
- Reading the options, the present time and the files is only tested. So are splitting a line into
  words, reading one date, time, offset or interval, and deciding which input is refused.

**The repair**

Here someone is free for a role if they aren't absent and don't already have the other role.
- The repair always finishes. It covers the time from now to `--until` or the end of what's
  published, whichever is later. Past duty is unchanged.
- From now on, nobody is on call while absent or after leaving, and nobody is their own backup.
- A published minute stays with its holder, unless they're absent then, or are backup to themselves.
- From now on, a role is left open only if nobody is free for it.
- A trainee is given a primary's stretch only if just trainees are free for any of it. That goes by
  who's a trainee at its first minute. No trade makes a trainee primary.
- Apart from that, each stretch is offered in the order of the four steps under "Who gets a
  stretch", and its taker takes all that they can. The spells and burdens are the true ones at that
  moment. A burden is what was carried, the head start, and every minute of duty, weighted by that
  person's own clock.
- Nobody is given a stretch that puts them over their limit while someone who's free for any of it
  wouldn't be over, unless that's a trainee who is passed over.
- However the handovers move, a stretch that's longer than the handover interval is never longer
  than anyone's limit.
- A trade swaps the two roles for a stretch that was wholly open in both, and changes nothing else.
  When a stretch is considered for a trade, the two trade just if each got their role for all of it,
  and conditions 2 to 4 for a trade hold.
- How open time is divided into shifts and stretches is only tested. So are the order in which
  they're filled, how ties are broken, and which stretches are considered for a trade. Tests also
  show that every `--now` up to a handover gives the same turns, if nothing is open or broken before
  it.
- Even nights aren't proved. Tests show that three or six people on one fixed offset end 365 days
  within 18 night hours of each other, if the input has only `person` lines and the year is planned
  in one run. Holidays, absences or extending the calendar bit by bit can leave them much further
  apart (see "Limits"). Tests also show that three people keep taking turns at being primary if each
  run extends the calendar to less than a quarter of an interval from a handover.

**The output**
- The new calendar runs from now or the first published line, whichever is earlier, to the end of
  the repair. Its rows give each minute's holders and nobody else. They give a gap for exactly the
  minutes with no primary, or with no different backup.
- Each person's list has exactly the minutes that they gain or lose, in order of time, with whom
  they cover for, or why they lost the turn.
- Each person's warnings list just their spells that exceed their limit and end after now, each one
  whole and with its true length, earliest first.
- Once the output is written, the run succeeds just if no gap lies ahead.
- Turning those rows, lists and outcomes into text and exit codes is only tested. So are the figures
  beside each name, and where one row or change ends and the next begins. Tests also show that the
  order of the lines never changes the output.

Every run checks that its repair lies within the years 1 to 9998.

The tests in src/examples/ are worked examples, with a file for each subject. The tests also compare
the output with a slow model's on random teams and settings, including each figure and reason. The
model works in half hours, over five days. Other tests reorder the lines, spread them over files,
damage them, and read the output back in. A run with 200 people, ten years of past duty and three
years to plan takes under a second, and so do six people's daily shifts for ten years, even if a
spell lasts throughout.
