# Notes

## Open questions for the owner
- Should the warning of breaks also come with a refusal? If the breaks cover every shift, the input is refused with "shifts.csv, line 1: no time is scheduled". Input that's refused gets no warnings, so nothing then points at breaks.csv.

## Rules that must always hold
1. Each station's states add up to the scheduled time, in whole seconds.
2. A station that's waiting for parts, or for room downstream, is never the bottleneck at that moment.
3. Planned breaks and unlogged time are never blamed on a station.
4. At each moment, the bottleneck is the active station with the longest stretch. Any pause ends a stretch, or with `--max-pause`, only a longer one.
5. Every scheduled second counts once, under the shift and the product that it belongs to.
6. Input that can't be understood is refused, with its file and line, and is never guessed at.
7. A station that's named as the main bottleneck with no word of doubt would still lead alone under the same `--max-pause`, whatever the stations did in their unlogged seconds.
8. Where no scheduled second is unlogged, no leader is doubted, by bottleneck time or by Saved.
9. The warning of lost seconds is given exactly when every time in states.csv is a whole minute, and some station has two different states in one minute, whatever the format and the options. It's given once, ahead of any other, and changes nothing else.
10. A station's Saved is never more than half the time it spent working as the bottleneck, nor more than any other station was logged as waiting or blocked meanwhile.
11. A station that `--gain` advises alone, with no word of doubt, would still save the most, alone, under the same `--max-pause`, whatever happened in the unlogged seconds.
12. Without `--gain`, the column `arms` changes no output and no exit code, whatever it holds.
13. `--max-pause` never changes a station's time in any state, or its Lost time.
14. The warning that parts may have piled up is given exactly when the first section's advice names one station, and a later one was active for at least 90% of the scheduled time. It comes last, for text and CSV but not the timeline, and changes no advice, number or exit code.
15. The warning of breaks is given exactly when a break shares no second with any row of shifts.csv, or covers all of one row. It's given once, in every format, after that of lost seconds and ahead of the others, and changes no advice, number or exit code.
16. The CSV's `verdict` agrees with the text report's "Main bottleneck" line, with or without `--gain`. So a station that's marked `main` would still lead alone, whatever happened in the unlogged seconds.

## Other rules
- A stretch is judged by all its active, scheduled seconds, and not by how long it has run so far. A change of shift or product doesn't end it, but without `--max-pause`, one unlogged second does.
- A break, or the night between two shifts, stops the clock. A stretch goes on if the station is active in the scheduled seconds on both sides.
- A pause is all the scheduled seconds between one of a station's active seconds and its next, in any mix of waiting, blocked and unlogged. Breaks and nights stop its clock too, and a change of shift or product doesn't start a new one.
- A stretch goes on past every pause of at most `--max-pause`, which is a whole number of seconds and at least `1s`. A fraction, even `0.5s`, is told to round up, but one that's finer than a microsecond is refused as unreadable. Pauses are found after `--max-silence` and `--logged-until` are applied, and for a least or a most, after the unlogged seconds are filled.
- A pause adds nothing to a stretch or to an overlap. While a station pauses, the longest stretch among the active stations is the bottleneck, and that counts as its turn.
- While a station is unlogged, the others are still compared, and each section says for how long.
- Only a sole leader can be doubted. A tie in the logged times is reported as a tie, even if the unlogged time could break it.
- Stations whose stretches tie are all the bottleneck, as Shifting, so shares can add up to over 100%. Stations with equal totals share a rank.
- Scheduled time outside every product run has sections of its own, with an empty product in CSV.
- A row of the timeline ends at a break, at the end of a shift or a run, and when the bottleneck or a runner-up changes.
- Shifts may not overlap each other, and nor may breaks or runs. Breaks and runs may reach outside the shifts. A schedule with no time in it is refused.
- All five files have to be there, though breaks.csv and runs.csv may have only a header. None may be a link that leads out of the folder. Extra columns are ignored, and so is the case of names. A column that's needed may come only once.
- A file's header settles its separator, which may also be a tab or a bar. In a line.csv with one column, each whole row is a name, commas and all.
- Fractions of a second are dropped from each time, so a state that begins and ends within one second is never seen.
- Rows may come in any order. If a station has two states at the same time, to the microsecond, the later row wins, unless that station's rows are out of order, when they're refused.
- Minutes and seconds need two digits. A date with no time is refused. So is a local time that the clocks skip or repeat, unless it has an offset. Only a time that's written with its year first can have one, so the refusal of a repeated time spells out both choices in that form.
- An offset is taken as written, even if no place has it. So `2027-01-04 06:00-14:00` is one moment, and not a range.
- `--max-silence` is measured on the wall clock, breaks included, and also applies to the gap before `--logged-until`.
- Without `--max-silence`, a silence between two rows counts as one long state, and gets a warning if it lasts over an hour. While waiting or blocked, over an hour of it has to be scheduled.
- For the warning of lost seconds, a whole minute is one on the factory's clocks, even in a zone whose offset once had seconds in it. The two 02:30s of the night when the clocks go back are different minutes.
- A CSV row with joined names, such as `Weld + Pack`, has every cell in quotes, whatever the options.
- A control character in a name is kept in CSV output, though the text report replaces it.
- A number of arms is written in digits alone, so `02` is 2, and `+2` and `2.0` are refused. With `--gain`, a second column called `arms` is refused too.
- A station with 0 arms can still be another's next limit. On a line of one station, Saved is the whole Cut.
- A station that's unlogged has no slack then, so a dropout can lower another's Saved, and make it that one's next limit. It gets no mark for that.
