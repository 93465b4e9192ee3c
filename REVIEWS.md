# Reviews

## 2027-01-08, of 6649ec7
**No bug found.**

### What was tried
- A new model, written in Python and working second by second, on 3,000 random factories of one to
  six stations. They had many ties, dropouts, odd names, clock changes, `--max-pause` and both options
  for silences. Every CSV cell with `--gain`, every "Main bottleneck" line and the timeline agreed.
- The 30 given cases, example/report.txt and the simulated line. All matched.
- About 30 ways to write LENGTH and 40 to write a time, with years from 0 to 9999, and names with
  quotes, separators, line ends and formulas, with and without `--max-pause`.
- Files that were empty, cut short, doubled, in UTF-16, behind a link, a pipe or a folder. Each was
  read rightly or refused.
- Size: 8 stations with 52,000 products took 15 s, 60 stations with 4.9 million rows took 40 s, and
  300 stations for three days took 17 s. All had `--gain --max-pause 2s`, and stayed under 0.9 GB.

### For the owner to decide
These follow the rules as they're written, but could send the arm to the wrong station. The likeliest
to hurt comes first. Each has a line of A and B, and one shift from 06:00 to 07:00, at whose end both
logs close with `unlogged`.

1. **With fractions in the log, `--max-pause` can miss a pause that's shorter than LENGTH.** Fractions
   are dropped from each time first, so a pause of 1.2 s is sometimes two seconds. A works for 30 s
   and waits for 1.2 s, all hour, and B works for 200 s in every 300. `--max-pause 1.2s` and `1.5s`
   both say "One more arm should help most at B", with no warning, and `2s` says A, with 95.8%.
   README.md's "just long enough to cover them" leads to the first answer. Should it say to round up
   to whole seconds, or should the command warn?
2. **A logger that's silent for up to an hour gets no warning.** A's rows are `06:00 working` and
   `07:00 waiting`, and B works for 590 s in every 600. A is advised plainly. With `--max-silence 30m`,
   B leads and is doubted. Is an hour too long, where a cycle takes seconds?
3. **CSV without `--gain` doesn't show that a leader is doubted.** A works from 06:00 to 06:50, with
   06:25:00 unlogged for one second, and B works until 06:33:20. The text report says that B leads but
   is in doubt. The CSV gives B 2000 seconds and A 1000, with nothing on standard error, though A
   leads if it worked in that second. Should there be a column or a warning?
4. **A misspelt `arms` heading is ignored, so a station with 0 arms can be advised.** line.csv is
   `station,arme` / `A,0` / `B,1`, and A works all hour while B waits. `--gain` advises A "for about
   100.0% more output", and only the 1 under Arms shows why. An unseen no-break space after `arms` does
   the same. Should `--gain` say when it found no such column?
5. **One time with seconds turns off the warning of lost seconds.** A log of whole minutes, with two
   states in each, is warned of. Move its closing row to 07:00:01, as if it were added by hand, and the
   same advice comes with no warning. README.md names this gap.
6. **A tie is never doubted.** Add a station C that's unlogged all hour, and let A and B each work for
   the first minute. The advice is "A and B tie, so one more arm at just one of them may help little",
   though C could have led for the whole hour. The section does give the unlogged time.
7. **Two ditto marks in an ignored column swallow the rows between them.** If a column `note` in
   states.csv has a lone `"` in two rows, CSV makes that one long cell. Losing `06:05,A,waiting` and
   `06:05,B,working` that way gave the advice to A, which worked for 5 minutes to B's 55, with no
   warning. Only a file that's typed by hand, or written without escaping, would have this.
