# Reviews

## 2027-01-08, of 6649ec7
**No bug found.**

### What was tried
- A new model, written in Python and working second by second, on 3,000 random factories of one to
  six stations. They had many ties, dropouts, odd names, clock changes, `--max-pause` and both options
  for silences. Every CSV cell with `--gain`, every "Main bottleneck" line and the timeline agreed.
- The 30 given cases, example/report.txt and the simulated line. All matched.
- About 30 ways to write LENGTH and 40 to write a time, with years from 0 to 9999, and names with
  quotes, separators, line ends and formulas, with and without `--max-pause`.
- Files that were empty, cut short, doubled, in UTF-16, behind a link, a pipe or a folder. Each was
  read rightly or refused.
- Size: 8 stations with 52,000 products took 15 s, 60 stations with 4.9 million rows took 40 s, and
  300 stations for three days took 17 s. All had `--gain --max-pause 2s`, and stayed under 0.9 GB.

### For the owner to decide
These follow the rules as they're written, but could send the arm to the wrong station. The likeliest
to hurt comes first. Each has a line of A and B, and one shift from 06:00 to 07:00, at whose end both
logs close with `unlogged`.

1. **With fractions in the log, `--max-pause` can miss a pause that's shorter than LENGTH.** Fractions
   are dropped from each time first, so a pause of 1.2 s is sometimes two seconds. A works for 30 s
   and waits for 1.2 s, all hour, and B works for 200 s in every 300. `--max-pause 1.2s` and `1.5s`
   both say "One more arm should help most at B", with no warning, and `2s` says A, with 95.8%.
   README.md's "just long enough to cover them" leads to the first answer. Should it say to round up
   to whole seconds, or should the command warn?
2. **A logger that's silent for up to an hour gets no warning.** A's rows are `06:00 working` and
   `07:00 waiting`, and B works for 590 s in every 600. A is advised plainly. With `--max-silence 30m`,
   B leads and is doubted. Is an hour too long, where a cycle takes seconds?
3. **CSV without `--gain` doesn't show that a leader is doubted.** A works from 06:00 to 06:50, with
   06:25:00 unlogged for one second, and B works until 06:33:20. The text report says that B leads but
   is in doubt. The CSV gives B 2000 seconds and A 1000, with nothing on standard error, though A
   leads if it worked in that second. Should there be a column or a warning?
4. **A misspelt `arms` heading is ignored, so a station with 0 arms can be advised.** line.csv is
   `station,arme` / `A,0` / `B,1`, and A works all hour while B waits. `--gain` advises A "for about
   100.0% more output", and only the 1 under Arms shows why. An unseen no-break space after `arms` does
   the same. Should `--gain` say when it found no such column?
5. **One time with seconds turns off the warning of lost seconds.** A log of whole minutes, with two
   states in each, is warned of. Move its closing row to 07:00:01, as if it were added by hand, and the
   same advice comes with no warning. README.md names this gap.
6. **A tie is never doubted.** Add a station C that's unlogged all hour, and let A and B each work for
   the first minute. The advice is "A and B tie, so one more arm at just one of them may help little",
   though C could have led for the whole hour. The section does give the unlogged time.
7. **Two ditto marks in an ignored column swallow the rows between them.** If a column `note` in
   states.csv has a lone `"` in two rows, CSV makes that one long cell. Losing `06:05,A,waiting` and
   `06:05,B,working` that way gave the advice to A, which worked for 5 minutes to B's 55, with no
   warning. Only a file that's typed by hand, or written without escaping, would have this.

## 2027-01-08, a second review, of 731433a
**No bug found.** The code is the same as above, so this one looked elsewhere.

### What was tried
- The advice against what an arm really adds, on 100 simulated lines of five stations with buffers,
  over four hours. With room for 1 or 5 parts, all 50 were advised rightly, with and without `--gain`.
  For larger buffers, see 8 below.
- 1,200 random factories of up to 12 stations. The text report's three tables and its advice on gain
  agreed with the CSV. The totals stayed the same with every row doubled, with shifts, breaks and runs
  split and shuffled, with the line mirrored, and with time run backwards.
- Options before the folder or given twice, odd folder names and zones, an empty environment, and a
  closed or full standard error.
- CR line ends, padding, `sep=,`, stray blank rows and mixed separators in a header. Each was read as
  NOTES.md says, or refused with its line. Also 21 product names that look like formulas or numbers,
  and states.csv replaced over and over during 60 runs.
- Size: 2 million rows that were newest first, shuffled, or quoted with Danish names and dates, the
  timeline of such a log, and 5,000 shift names with 100,000 breaks. The slowest took 10 s.

### For the owner to decide
These go on from the seven above, with the same line and shift. The likeliest to hurt comes first.

8. **While a large buffer fills, the faster station ahead of it gets the arm.** A takes 30 s a part
   and B 60 s, with room for 60 parts between them. So A works all hour, and B from 06:00:30. The
   report says "One more arm should help most at A", with 100.0% to B's 0.0%, though only an arm at B
   adds output. `--gain` advises A too, for 0.8%. In the simulation, the advice was wrong on 7 of 25
   lines with buffers of 50 (8 with `--gain`), and on 19 of 25 with buffers of 1,000. That's the
   spec's method, but README.md mentions buffers only under `--gain`. Should the report warn when a
   later station was active nearly all the time too?
9. **Sorting a log that was refused as out of order can reverse the advice.** Every 30 s, A logs
   `waiting` and then `working` in the same second, and B works for 10 s. Oldest first, A is advised,
   with 100.0%. Newest first, the log is refused with "put this station's rows in order". Sort that by
   time, as a spreadsheet does, and each pair stays backwards. B is then advised, and A has 0.8%, with
   no warning. Should the message say to reverse the rows, and not to sort them?
10. **A break with the wrong date is dropped without a word.** A works until 06:20 and from 06:50 to
    06:55, and B logs `down` over lunch, from 06:20 to 06:50. Otherwise both wait. With that break, A
    is advised. With its year typed as 2026, B is, for its lunch. And a break whose end has the next
    day's date silently removes the whole evening shift. Should a break that touches no shift, or
    covers a whole one, get a warning?
11. **Without `--gain`, the headline can advise a station where an arm is of no use.** If B is `down`
    all hour, and A is blocked from 06:10, it says "One more arm should help most at B". Only the
    section below says that B was down. An oven with 0 arms that's always `working` is advised too.
    With `--gain`, that oven hides every other station, and nobody is advised.
12. **Two small things about names.** The guard against formulas can put its `'` inside a name, so
    the product `Plade;-A` is `Plade;'-A` in CSV, where README.md says that it goes before the name.
    And `Hinge 40` with a no-break space is another product than with a plain one, so two sections
    get what looks like the same title.
