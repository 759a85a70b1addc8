# Reviews
Bugs 1 and 3 and questions 1 and 9 have since been mended, and bug 2 was settled by narrowing
rule 9. The owner has settled the other questions as the program has them.

## 2027-01-07, at 494d8ac
Two bugs, both in how nights are shared. Neither loses a turn or leaves a gap.

### Bug 1. Extending the calendar every night leaves one of three people on call for a whole year
Keep a calendar two weeks ahead, by a run at 03:00Z each day:

```sh
printf 'person %s Z\n' ana ben cho > team; : > cal
for i in $(seq 0 364); do
  tmp/main team cal --now "$(date -ud "2027-01-01 +$i days" +%F)T03:00Z" \
    --until "$(date -ud "2027-01-15 +$i days" +%F)T03:00Z" > new && mv new cal
done
grep burden cal
```

**Right:** the three take turns at being primary, and have about the same nights, as they do if the
runs are at 00:00Z (2,268, 2,277 and 2,259 hours) or 06:00Z. SPEC.md asks for even nights, and the
owner's ticket on trades (ed1ce79) called just this outcome a fault.

**Seen:** from 2027-01-14 on, ben is backup for 365 days without a break, and never primary. He has
3,366 night hours, against 1,716 and 1,722. Every run exits with 0, and none warns. It's the same at
00:05Z and 05:59Z. Of six people, two have about 1,670 night hours, and the others about 865.

One run shows it. Give these lines, with `--now 2027-01-06T03:00Z --until 2027-01-08T03:00Z`:

```
person ana Z
person ben Z
person cho Z
primary cho 2027-01-05T03:00Z 2027-01-06T03:00Z
primary ana 2027-01-06T03:00Z 2027-01-07T03:00Z
backup ben 2027-01-05T03:00Z 2027-01-07T03:00Z
```

The one new turn, from 03:00Z on the 7th to 03:00Z on the 8th, is wholly open in both roles, and
meets README.md's four conditions for a trade. So ben should be primary and ana backup, and with
`--now 2027-01-07T03:00Z` they are. But the program prints `primary ana` and `backup ben`.

### Bug 2. Holidays break the 18-hour bound on nights
Give these lines, with `--now 2027-01-01T00:00Z --until 2028-01-01T00:00Z`:

```
person ana Z
person ben Z
person cho Z
holiday 2027-01-01
holiday 2027-05-01
holiday 2027-12-25
```

**Right:** night hours within 18 of each other. Rule 9 in NOTES.md promises that on the defaults, and
leaves out only plans with a `rest`, `joins` or `trainee` line.

**Seen:** 2,178, 2,205 and 2,187, which is 27 apart. Other lines that the rule allows break it too:
- A single holiday does, on 120 of the year's 365 dates. With a country's usual nine to eleven, most
  starting times do, for three people or six, and the worst was 91 hours apart.
- With no holidays, three people on New York's clock, with its two changes, end 19 apart from
  2027-01-28T21:00Z.
- `away ana 2027-07-01 2027-07-14` leaves them 45 apart, and `carried ana 300` leaves them 63 apart.

The owner may have meant the bound for `person` lines alone, where it held in all 3,162 plans that I
tried. If so, it's rule 9 that needs to change.

### For the owner to decide
Each of these follows the written rules, but could hurt someone. I saw them all.

1. **Should a handover move if that puts people over their limit?** With six people, `rest 7d 2d`
   and `handover 2027-01-04T09:00Z 7d`, a plan from 2027-01-10T09:00Z gives two of them eight days on
   end while four are idle. It's reported, but keeping the handover would have put nobody over.
2. **Should a trainee be on call for all of their training?** With no `rest` line, one of three
   people who trains for 90 days is backup for all 90, and primary on the 91st, with no warning.
   Likewise, one of three who's back from three weeks away is on call for 26 days on end.
3. **Should the output flag a trainee who's made primary?** Of three people, ana is published as
   primary and ben as backup, and cho is a trainee. If ana is away, cho is primary with ben as backup.
   The run exits with 0, and the change looks like any other.
4. **Should a trainee be primary ahead of someone whose training has just ended?** Say that only ana
   and ben are free on 2027-01-07, with `trainee ana 2027-01-07T01:00Z`, `trainee ben 2027-03-01` and
   `carried ana 5`. Ben is primary all day, though ana could be from 01:00Z. That meets rule 13, but
   NOTES.md says that trainees take "just the minutes that nobody else can".
5. **Should a calendar that's been emptied or cut short be noticed?** With `--until`,
   `cat team cal | oncall - > cal` lost all past duty, planned every turn afresh and exited with 0.
   A calendar that's cut at the end of a line is also planned afresh from there.
6. **Should one night count twice?** Someone who had both roles for a past night of 9 hours is shown
   with `nights 18h`, and is charged for both roles, though their spell counts that time once.

### What else I tried, and found sound
- 4,000 random teams, to the minute, with every kind of line but `gap`, odd names and offsets,
  shuffled lines and CR LF. A separate checker went through past duty, absences, gaps, exit codes,
  figures, changes and warnings, and read each output back in. It left the order of offers to the
  proofs.
- The years 1 and 9998, offsets of ±23:59, a byte order mark, bad dates, NUL bytes, text that isn't
  UTF-8, an 80 MB comment and an empty input.
- The same file twice, a line cut short, a folder, an output that's a hard link to an input, a full
  disk, closed standard input and output, and piping the program into itself.
- 2,000 people for three years, and hourly shifts for ten, planned and then mended, with newcomers,
  trainees and limits. The slowest run took about 2 seconds.

## 2027-01-07, second review, at de43c67
One new bug. It does the same harm as bug 1 above, but from other input, so try both after a fix.

### Bug 3. Planning the next shift shortly before it begins stops the roles from being traded
Give these lines, with `--now 2027-01-06T20:00Z --until 2027-01-08T00:00Z`:

```
person ana Z
person ben Z
person cho Z
primary cho 2027-01-05T00:00Z 2027-01-06T00:00Z
primary ana 2027-01-06T00:00Z 2027-01-07T00:00Z
backup ben 2027-01-05T00:00Z 2027-01-07T00:00Z
```

**Right:** ben is primary on the 7th, and ana backup. The day is wholly open in both roles, and meets
README.md's four conditions for a trade. Unlike in bug 1, it runs exactly from one handover to the
next. NOTES.md moves a handover only if it would cut a sliver off an open stretch, and these cut
nothing. With `--now` at 18:00Z, or at midnight, the two do trade.

**Seen:** `primary ana` and `backup ben`, and likewise at 18:01Z and 23:59Z. The trade is also missed
if the day was cut out by two absences. With weekly handovers, it's missed within 42 hours of one.

So a team that plans each week on the evening before never trades:

```sh
printf 'person %s Z\n' ana ben cho > team; echo 'handover 2027-01-04T09:00Z 7d' >> team
tmp/main team --now 2027-01-04T09:00Z --until 2027-01-11T09:00Z > cal
for i in $(seq 7 7 357); do
  tmp/main team cal --now "$(date -ud "2027-01-03 +$i days" +%F)T18:00Z" \
    --until "$(date -ud "2027-01-11 +$i days" +%F)T09:00Z" > new && mv new cal
done
grep burden cal
```

Ben is backup for all 52 weeks, with 3,276 night hours against 1,638 each, and nothing warns. If the
runs are on Friday, and not on Sunday, the three have 2,205, 2,205 and 2,142.

### For the owner to decide
Each of these follows the written rules, but could hurt someone. I saw them all.

7. **Should a limit be able to leave all the nights to the same people?** Take five people on `Z`,
   with `handover 2027-01-01T08:00Z 12h` and `rest 12h 12h`, planned for 365 days from that handover.
   Ben and eve have no nights at all, and the other three about 2,190 hours each. Of four people, two
   have every night. Nothing warns. Without the `rest` line, the nights are even.
8. **Should a head start allow for turns that are already published?** Six people are planned for
   January to June, and then `person gus Z` and `joins gus 2027-02-01` are added. When the calendar is
   extended in June, gus is on call for 42 days on end from July 1, with no warning unless there's a
   `rest` line. That's what the head start was meant to end. Planned in one run, his longest is a day.
9. **Should a `clock` line with a DATE be able to come before one for an earlier day?** Ana flies to
   Sydney by way of Dubai: `clock ana 2027-03-10T22:00+04:00 +04:00`, and then
   `clock ana 2027-03-11 +11:00`. The second takes effect first, so she stays on Dubai's clock for
   good. With `away ana 2027-04-05`, she's then primary for the first seven hours of that day in
   Sydney. Two different offsets for one DATE are accepted too, and the lower one stays.
10. **Should a holiday go to the only person whose holiday it is?** Of four people, ana has
    `holiday 2027-01-01 ana`, and each of the others has `carried` 1. Ana is primary all that day,
    while two are idle. Holidays that everyone has aren't evened out either: of five people planned
    for 2027 with the eleven US federal holidays, one has 192 holiday hours, and another none.
11. **Should a short extension keep the week's holders?** With `handover 2027-01-04T09:00Z 7d` and six
    people, a run each day that keeps the calendar four weeks ahead offers each new day by itself. The
    week from 2027-02-08 has a new primary every day.
12. **Should one far-off turn extend the calendar?** Add
    `primary ana 2027-12-25T00:00Z 2027-12-26T00:00Z` to the lines of bug 3, and leave out `--until`.
    The whole year is planned, in 704 changes, and once that's saved no turn moves for fairness.

### What else I tried, and found sound
- The order of offers, ties, the division into stretches, head starts and trades, against a separate
  hourly model, on 6,000 random teams with `gap` lines too. Eight differed, all by bug 3. The model
  moves a handover as NOTES.md says, so it doesn't see bug 1.
- A year's nights for 2 to 10 people with shifts of 6 hours to a week, and for teams across zones.
  Without a limit they ended within about 100 hours, but for three people on one clock with
  `handover 2027-01-04T06:00Z 8h`, who were 554 apart.
- README.md's advice on replacing old turns by `carried`: the later turns and burdens were the same.
- Named pipes, non-blocking input and output, `-` twice, broken links, odd file names, UTF-16, a limit
  on file size, empty and repeated options, and names such as `gap`, `primary` and `-`.
- 3,000 mixes of `joins`, `leaves`, `trainee`, `clock` and the longest intervals at the ends of time.
- 44,000 absences, a plan for 180 years, and 500 newcomers in one shift. The last took 4 seconds.
