# Shifting Bottleneck Report

This command shows which station limits the output of a line of robot arms, and so where one more arm
should go. It reads a log of when each station worked, waited or was blocked. At each moment, it takes
the bottleneck to be the station with the longest unbroken active stretch. It then ranks the stations
by their time as the bottleneck, for each product and shift, and breaks down the minutes that they lost.

It's proved that the bottleneck is picked by that rule, and that each station's states add up to the
scheduled time. Reading the files and laying out the report are only tested.
[What's proved and what's tested](#whats-proved-and-whats-tested) has both lists in full.

## Run it
From the top of this project, build the program and run it on the example, a line of three stations:

    stet build
    tmp/main example

The report starts like this, and example/report.txt has all of it:

    Shifting bottleneck report. Times are minutes:seconds.
    One more arm should help most at Weld.

    == All products and shifts ==
    Main bottleneck: Weld.
    For 10:00 of its time as the bottleneck, it was down or being changed over.
    Scheduled 110:00, of which 0:00 had no bottleneck.
    For 3:00, at least one station was unlogged and couldn't be compared.

    Station  Rank  Bottleneck  Share   Sole  Shifting  Runner-up
    Weld        1       80:00  72.7%  66:00     14:00       0:00
    Pack        2       28:00  25.5%  28:00      0:00       6:00
    Load        3        2:00   1.8%   2:00      0:00       8:00

    Station  Working  Waiting  Blocked  Down  Changeover  Unlogged  |   Lost  Held up
    Load       56:00     0:00    51:00  0:00        0:00      3:00  |  51:00    51:00
    Weld       80:00     2:00    18:00  6:00        4:00      0:00  |  30:00    20:00
    Pack       61:30    48:30     0:00  0:00        0:00      0:00  |  48:30    48:30

The second line is the advice. Here the arm should go to Weld, which was the bottleneck for 80 of the
110 scheduled minutes. After this section come one for each product, one for each shift, and one for
each product in each shift.

## Describe your own line
Put five CSV files in a folder, as in example/, and give that folder to the command.

| File | Its columns | It has a row for each |
|-|-|-|
| line.csv | station, and for `--gain` optionally arms | station, from the first on the line to the last |
| shifts.csv | shift, start, end | shift worked. Those with the same name are added together |
| breaks.csv | break, start, end | planned break |
| runs.csv | product, start, end | product run |
| states.csv | time, station, state | change of a station's state |

The active states are `working`, `down` and `changeover`. The others are `waiting` (for parts),
`blocked` (no room downstream) and `unlogged`. A state lasts until the station's next row. Time before
its first row and after its last is unlogged, so end each station's log with an `unlogged` row.

Times look like `2027-01-04 06:00:00` or `04-01-2027 06:00`. They're in Danish time unless you give
`--zone`, or an offset as in `2027-10-31 02:30+01:00`. Files are UTF-8, with commas or semicolons.

The command refuses a mistake in a file, and names its line. But it can't catch these:
- **A log that was sorted by time.** If a station has two states at the same time, the later row wins,
  so its rows then have to be oldest first, or the log is refused. If the newest come first, reverse
  the rows. Don't sort them by time, which leaves each such pair backwards and can change the advice. A
  log that's already been sorted that way can't be recognized, and gets no warning, so go back to the
  logger's own file.
- **Ditto marks.** Two lone `"` in an ignored column swallow the rows between them, since CSV reads all
  of that as one cell.
- **No-break spaces.** A no-break space makes another name than a plain one, so two products or shifts
  can get sections whose titles look the same.

## Read the report
Scheduled time is the shifts less their breaks. Times are minutes:seconds.

| Column | Time in which the station |
|-|-|
| Bottleneck | had the longest stretch. It's Sole plus Shifting, and Share is its part of the scheduled time |
| Sole | was the bottleneck, with no overlap |
| Shifting | was the bottleneck, and overlapped a stretch that also has a turn in that role |
| Runner-up | was in the shorter stretch of such an overlap, before or after its own turn |
| Lost | was waiting, blocked, down or being changed over |
| Held up | was waiting with the bottleneck upstream, or blocked with it downstream. It's part of Lost |

Without `--gain`, the advice goes by bottleneck time alone, so it can name a station that was only
down, or one that can't take an arm. Read the lines under "Main bottleneck" before you act on it.

If the report says that too much is unlogged to be sure, see [Gaps in the log](#gaps-in-the-log). Any
[warnings](#warnings) go to standard error, and head the text report too.

The exit code is 1 for a mistake in a file, 2 for a wrong option or a file that can't be read, and 3
if the output was lost, or 141 if that's because its pipe was closed.

The whole log is held in memory. A simulated year of eight arms, 11 million rows, took 0.9 GB, and
about 8 seconds for the report or CSV. `--gain` adds about 2 seconds, and `--max-pause` about 1.

## Get the numbers for a spreadsheet
The first of these commands prints the report's tables as CSV, in seconds, with the semicolons that
Danish Excel expects. The second lists who was the bottleneck when.

    tmp/main example --format csv --semicolons
    tmp/main example --format timeline

Each row of `--format csv` ends with a column `verdict`. For a station that the section's "Main
bottleneck" line names, it's `main`, `doubtful` or `tie`, and for the others it's empty. Read it before
you go by the seconds, since a `doubtful` lead may only come from unlogged time.

Names in CSV output match the input, except that one which could run as a formula gets a `'`. That can
go before the name, as in `'=Lid`, or inside it, as in `Plade;'-A`. Excel may show a name like `007` as
a number, or `3-4` as a date, unless that column is imported as text.

## Estimate what one more arm would gain
`--gain` ends each section with a third table, and advises the station where an arm would save the most
time. The first section's advice also heads the report. With `tmp/main example --gain`, that section
ends like this:

    Station  Arms  Limiting  Saved   Gain  Next limit
    Weld        1     70:00  32:00  41.0%        Load
    Pack        1     28:00  14:00  14.6%           -
    Load        1      2:00   1:00   0.9%           -
    One more arm should help most at Weld, for about 41.0% more output.

A second arm would cut 35:00 from Weld's 70:00, but Load's slack only leaves room for 32:00. The
110:00 that were scheduled would then take 78:00, and 32 / 78 is 41.0% more output.

**It's a rough guide, and can be well off either way.** It knows nothing of buffers, and takes a
station's arms to share its work evenly.

In each section for one product (or none) and one shift, the terms have these meanings:

| Term | Is |
|-|-|
| Arms | how many the station has now |
| Limiting | the time when it was both working and the bottleneck, ties included |
| Cut | Limiting / (Arms + 1), rounded down to whole seconds, or 0 if Arms is 0 |
| Slack | how much of that Limiting time another station spent waiting or blocked |
| Saved | the smallest of its Cut and every other station's slack |
| Next limit | the other stations whose slack equals Saved, if Saved is less than Cut |

A wider section adds up Limiting and Saved from those sections, and names all their next limits. In
any section, Gain is Saved / (its scheduled time − Saved).

Unlogged time isn't slack, so look at a next limit's Unlogged time before you take it to be slow.

Give the arms in a column `arms` in line.csv, as a whole number from 0 to 99 in every row. 0 means
that the station can't take one, like an oven. Without the column each has 1, and without `--gain` the
column is ignored. A misspelt `arms` heading is ignored too, so every station then has one arm.

A sole leader is doubted as in [Gaps in the log](#gaps-in-the-log), by its least and the others' most
Saved. A tie is never doubted, and nobody is advised if every Saved is 0. The advice can differ from
"Main bottleneck", which still goes by bottleneck time.

In CSV, each row also gets `arms`, `limiting`, `saved`, `next_limit` and `advice`, ahead of `verdict`.
`advice` is `best`, `doubtful` or `tie` for a station that the section's advice names. `--gain` works
with every other option but `--format timeline`.

## Special cases
### Gaps in the log
A log of changes can't show whether a silent station kept its state or lost its logger, so two options
let you say what you know:
- If a station's log has no closing row, say how long the loggers ran, as in
  `--logged-until "2027-01-04 15:00"`.
- If a logger can drop out without saying so, `--max-silence 30m` treats every longer gap between two
  rows as unlogged. Without that option, the station counts as keeping its state. A gap of over an hour
  then gets a warning if enough of it is scheduled, but a logger that's silent for up to an hour gets
  none.

The ranking and its leader come from the logged times. Even a short dropout can change the ranking,
because one unlogged second can cut a stretch in two, and a rival's may then be the longest. So every
section works out two more bottleneck times for each station, its least and its most:

| The time | If its own unlogged seconds had been | And every other station's had been |
|-|-|-|
| least | waiting | working |
| most | working | waiting |

With `--max-pause`, the unlogged seconds are filled first, and the pauses found afterwards.

The leader is named plainly when its least is more than every other station's most. Otherwise, even
if they're equal, the section doubts it, and says that the unlogged time could hide another. The
advice at the top follows the first section's leader, or with `--gain`, that section's own advice.

Every scheduled second that's unlogged counts, including those before a first row, after a last row,
or dropped by `--max-silence`. Stretches are measured over the whole schedule, so a dropout in one
shift can cast doubt on a section that has no unlogged time.

### Pauses between parts
Some controllers log a second of waiting between every two parts. That chops the busiest station's
work into short stretches, and the advice can go to another. If states.csv has such pauses, give
`--max-pause LENGTH`, with their length rounded up to whole seconds, as in `--max-pause 2s`. Any more
would also pass over real waits for parts or for room, which are what shows that a station isn't the
bottleneck.

A pause is all the scheduled seconds between one of a station's active seconds and its next, in any
mix of waiting, blocked and unlogged. One of at most LENGTH doesn't end the stretch, and a longer one
does.
- A stretch may go on past any number of pauses, each judged on its own.
- Its length is the number of its active seconds. A pause adds nothing to that, or to an overlap.
- Breaks and nights stop a pause's clock. A change of shift or product doesn't start a new pause.
- `--max-silence` and `--logged-until` are applied first.

LENGTH is written as for `--max-silence`, but has to be a whole number of seconds, and at least `1s`.
So `2.0s` and `0.5m` will do, and `1.2s` is a wrong option, since a pause of that length can count as
two seconds. The option works with every format and with `--gain`, and never changes a station's time
in any state, or its Lost time.

A station isn't the bottleneck while it pauses. The active one with the longest stretch then has a
turn, so expect much of the leader's time to show as Shifting and not as Sole.

### Warnings
A warning changes no advice, verdict, number or exit code. The warnings come in the order below.

**The log may have lost its seconds.** A spreadsheet that shows only hours and minutes saves its times
that way. The last row in each minute then gets the whole minute, which can change the ranking, so use
the logger's own file. Every format warns of this when both of these are true of states.csv:
- Every row's time is a whole minute, once fractions of a second are dropped. `06:07` and `06:07:00`
  are alike.
- Some station has two rows in the same minute with different states, and `unlogged` counts as one.

All the rows count, even those outside the schedule. `--logged-until`, `--max-silence` and the other
four files make no difference. The log can't show for certain that it lost its seconds, and one in
which even one time kept its seconds gets no such warning.

**A break may have the wrong date.** A lunch with a mistyped date stays in the scheduled time, where a
station can be blamed for it, and one that ends a day late removes whole shifts. So every format warns
of the breaks that share no second with any row of shifts.csv, or that cover all of one row. There's
one warning, with their number and the lowest of their lines. Such breaks still apply as written. A
wrong date that puts a break inside another shift goes unnoticed.

**A station fell silent.** Every format warns of a station that has no rows, that was silent for over
an hour, or whose log stops without an `unlogged` row before the schedule ends. The options in
[Gaps in the log](#gaps-in-the-log) settle the last two.

**Parts may have piled up.** While a buffer fills, the faster station ahead of it never stops, so it
can be advised though only an arm at the slower one adds output. The text and CSV formats warn of this
when both of these are true of the first section:
- Its advice names one station, doubted or not. With `--gain`, that's the advice on gain.
- A later station on the line was active for at least 90% of the scheduled time, before rounding.

The warning names the most active later station, or the earliest of those that tie. The log can't show
a buffer, so this is only a hint. A well-balanced line can get the warning though no parts piled up. A
buffer goes unnoticed if the station after it was active for less than 90%, as when it filled during
just one product or shift, or that station's logger was off. And if several later stations were busy,
the one that's named needn't be the slowest. Look at where the parts lie before you place the arm.

## What's proved and what's tested
A rule that's proved holds for every input, while one that's tested has only been tried on some. The
rules below are proved for any schedule, rows and options, once those have been read. Two limits apply
to all of them:
- **They take the log at its word.** If a logger drops out without an `unlogged` row, the station
  counts as keeping its state, and that casts no doubt on a leader, unless `--max-silence` drops the gap.
- **They count whole seconds,** after the fraction is dropped from each time. A pause of 1.2 seconds
  can then count as one or as two.

These rules are proved of the log:
- A station's rows are put in order of time. That fails exactly when they were out of order and give
  it two states at one time.
- A station's state at each second is the one that its latest row gives. The time before its first row
  is unlogged. So is what `--max-silence` drops, and the time after its last row that `--logged-until`
  doesn't cover.
- A log is suspected of lost seconds exactly when all its times are whole minutes, and a station has
  two states at one of them. So if a log of whole minutes isn't suspected, no row in it is overruled by
  another in the same minute.

These are proved of the bottleneck:
- At each second, it's exactly the active station with the longest stretch, or all that tie for that.
- A stretch's length is the number of its active, scheduled seconds. It ends exactly at a pause that's
  longer than `--max-pause`, or without that option, at any pause.
- Two times that are at most `--max-pause` apart in the log are still within it once their fractions
  are dropped.
- A station is never the bottleneck or a runner-up while it's waiting, blocked or unlogged. That
  includes a gap that `--max-silence` drops, and the time after its log has ended.

These are proved of the totals:
- Each scheduled second is counted once in the first section, and once each in those for its
  product, its shift and the two together. No other section counts it, and none counts a break.
- In every section, a station's six states add up to the scheduled time, and each total is the
  number of that section's seconds that it spent in that state. So `--max-pause` changes none of them.

These are proved of the leader:
- The ranking has every station, in order of bottleneck time. A section names exactly those with the
  most, and nobody only when no station has any.
- A sole leader is named without doubt exactly when its least is more than every other station's
  most. It would then still lead alone under the same `--max-pause`, whatever each station did in each
  unlogged second. So would a station whose `verdict` in CSV is `main`.
- If no second of the whole schedule is unlogged, no leader is doubted, by bottleneck time or by Saved.

These are proved of `--gain`:
- Every section's Limiting, Saved and next limits follow the rule that's given for them above.
- A station's Saved is never more than half the time that it spent working as the bottleneck in that
  section, nor more than any other station was logged as waiting or blocked meanwhile.
- The third table has every station, in order of Saved. The advice names exactly those with the most,
  and nobody only when every Saved is 0.
- A sole leader is advised without doubt exactly when its least Saved is more than every other
  station's most. It would then still save the most, alone, under the same `--max-pause`, whatever each
  station did in each unlogged second.

These are proved of the warnings:
- There's a warning of breaks exactly when one shares no second with any shift, or covers a whole one.
  The number that's found for it is how many do, and the line is the lowest of theirs.
- There's a warning that parts may have piled up exactly when the advice names one station, and a later
  one was active for at least 90% of the scheduled time. The station that's chosen for it is the most
  active later one, or the earliest of those that tie.

The proofs begin after the text is parsed, and end at the totals and verdicts, before they're laid out.
These are only tested:
- reading files, times, arms and options, and refusing a mistake with its file and line
- that `working`, `down` and `changeover` all count as active
- handing each proved step's result to the next
- telling Sole from Shifting
- Runner-up, Lost, Held up, Rank, Share and the times above the tables
- Gain, the order of ties in the third table, and that `arms` changes nothing without `--gain`
- giving the warning when lost seconds are suspected, whatever the format and the options
- the warnings' words, their order, the formats that get them, and that they change nothing else
- that the warning of piled-up parts goes by the first section, and that each break keeps its line
- that `verdict` agrees with the text report
- the warnings of silences, the timeline, and handing the right totals and verdict to each part that's
  printed

The text report, the CSV, the timeline and the warnings are compared in full with a slow model, on
generated factories of three stations. Those include `--gain`, `--max-pause`, both options for
silences, rows out of order, fractions of a second, each form of time, and zones whose clocks change
during a shift. The built program also has to find and advise the slow arm in a simulated line of
eight, to see past a pause before every part with `--max-pause`, and to warn when that line's log
loses its seconds. In simulated lines of three whose buffers keep filling, only the slowest station may
be advised without a warning. Nothing checks Gain against what a real arm adds. Indexes and sums that
aren't proved safe are checked as the program runs, and stop it if they fail.

## Change the program
src/main.stet is the command, and `make` in src/report.stet goes from the five files to the report.
NOTES.md has the rules that a change has to keep. Most modules have their tests beside them, and
src/scenes/ tests the whole command, with a file for each rule. The slow model is in src/model*.tests,
and the scripts in test/ try the built program. These two commands check everything:

    stet prove --thorough
    stet test --thorough --scripts
