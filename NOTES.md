# Notes

## Rules that must always hold
1. Each station's states add up to the scheduled time, in whole seconds.
2. Every scheduled second counts once, under the shift and the product that it belongs to.
3. At each moment, the bottleneck is the active station with the longest stretch, so it's never one that's waiting for parts or for room downstream. Any pause ends a stretch, or with `--max-pause`, only a longer one.
4. Planned breaks and unlogged time are never blamed on a station.
5. Input that can't be understood is refused, with its file and line, and is never guessed at.
6. A station that's named alone, with no word of doubt, would still lead alone under the same `--max-pause`, whatever the stations did in their unlogged seconds. That goes for the main bottleneck by its time, and for the advice of `--gain` by Saved. The CSV's `verdict` agrees with the text report's "Main bottleneck" line, with or without `--gain`, so it also goes for a station that's marked `main`.
7. Where no scheduled second is unlogged, no leader is doubted, by bottleneck time or by Saved.
8. A station's Saved is never more than half the time it spent working as the bottleneck, nor more than any other station was logged as waiting or blocked meanwhile.
9. Without `--gain`, the column `arms` changes no output and no exit code, whatever it holds.
10. `--max-pause` never changes a station's time in any state, or its Lost time.
11. A warning changes no advice, verdict, number or exit code. The warnings come in this order, each at most once, and in every format unless it says otherwise:
    - Lost seconds, exactly when every time in states.csv is a whole minute and some station has two different states in one minute, whatever the options.
    - Breaks, exactly when one shares no second with any row of shifts.csv, or covers all of one row.
    - Each station's silences, in the line's order.
    - Piled-up parts, exactly when the first section's advice names one station, and a later one was active for at least 90% of the scheduled time. The timeline doesn't get this one.

## Other rules
Reading the files:
- All five files have to be there, though breaks.csv and runs.csv may have only a header. None may be a link that leads out of the folder. Extra columns are ignored, and so is the case of names. A column that's needed may come only once, which with `--gain` includes `arms`.
- A file's header settles its separator, which may also be a tab or a bar. In a line.csv with one column, each whole row is a name, commas and all.
- Rows may come in any order. Two of them have the same time only if they agree to the microsecond.
- Shifts may not overlap each other, and nor may breaks or runs. Breaks and runs may reach outside the shifts. A schedule with no time in it is refused.
- Refused input gets no warnings, even when the reason is that the breaks cover every shift.
- A number of arms is written in digits alone, so `02` is 2, and `+2` and `2.0` are refused.

Times and lengths:
- Minutes and seconds need two digits. A date with no time is refused. So is a local time that the clocks skip or repeat, unless it has an offset. Only a time that's written with its year first can have one, so the refusal of a repeated time spells out both choices in that form.
- An offset is taken as written, even if no place has it. So `2027-01-04 06:00-14:00` is one moment, and not a range.
- A state that begins and ends within one second of the clock is never seen.
- A `--max-pause` with a fraction, even `0.5s`, is told to round up, but one that's finer than a microsecond is refused as unreadable.
- `--max-silence` is measured on the wall clock, breaks included, and also applies to the gap before `--logged-until`.

The analysis:
- A stretch is judged by its whole length, and not by how long it has run so far. A change of shift or product doesn't end it. Nor does a break, or the night between two shifts, if the station is active in the scheduled seconds on both sides.
- While a station is unlogged, the others are still compared, and each section says for how long.
- Stations whose stretches tie are all the bottleneck, as Shifting, so shares can add up to over 100%. Stations with equal totals share a rank.
- A tie for the main bottleneck is reported as a tie, even if the unlogged time could break it.
- A station with 0 arms can still be another's next limit. On a line of one station, Saved is the whole Cut.

The warnings:
- A long silence in an active state is warned of if any of it is scheduled. While waiting or blocked, over an hour of it has to be.
- For the warning of lost seconds, a whole minute is one on the factory's clocks, even in a zone whose offset once had seconds in it. The two 02:30s of the night when the clocks go back are different minutes.

The output:
- Scheduled time outside every product run has sections of its own, with an empty product in CSV.
- A row of the timeline ends at a break, at the end of a shift or a run, and when the bottleneck or a runner-up changes.
- A CSV row with joined names, such as `Weld + Pack`, has every cell in quotes.
- The text report replaces any control character in a name.
