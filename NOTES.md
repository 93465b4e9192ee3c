# Notes

## Open questions for the owner
- **What do the factory's real files look like?** SPEC.md gives no format, so the one in README.md is made up.
- **Is a station active while it's down or being changed over?** Taken as yes, since the rest of the line is then waiting for it.
- **Can a bottleneck be named while another station is unlogged?** Taken as yes: the logged stations are compared, so that one dead logger doesn't blank the report. Each section says how long that was so.
- **Do the factory's loggers say when they stop?** If they don't, a silence between two rows looks like one long state, and is counted as that unless `--max-silence` is given. A silence of over an hour gets a warning.
- **Does a break, or the night between two shifts, end a stretch?** Taken as no: the clock stops. A stretch goes on if the station is active in the scheduled seconds on both sides.
- **Who gets the time in an overlap?** Only the station with the longest stretch, as SPEC.md says. The other's time is shown apart, as runner-up. The textbook method would add it to the ranking.

## Rules that must always hold
1. Each station's states add up to the scheduled time, in whole seconds.
2. A station that's waiting for parts, or for room downstream, is never the bottleneck at that moment.
3. Planned breaks and unlogged time are never blamed on a station.
4. At each moment, the bottleneck is the station with the longest unbroken active stretch.
5. Every scheduled second counts once, under the shift and the product that it belongs to.
6. Input that can't be understood is refused, with its file and line, and is never guessed at.

## Other rules
- A stretch is judged by its whole length in scheduled seconds, and not by how long it has run so far. A change of shift or product doesn't end it, but one unlogged second does.
- Stations whose stretches tie are all the bottleneck, as Shifting, so shares can add up to over 100%. Stations with equal totals share a rank.
- Scheduled time outside every product run has sections of its own, with an empty product in CSV.
- Shifts may not overlap each other, and nor may breaks or runs. Breaks and runs may reach outside the shifts. A schedule with no time in it is refused.
- All five files have to be there, though breaks.csv and runs.csv may have only a header. Extra columns are ignored, and so is the case of names.
- Fractions of a second are dropped from each time, so a state that begins and ends within one second is never seen.
- Rows may come in any order. If a station has two states at exactly the same time, the later row wins, unless that station's rows are out of order, when they're refused.
- A date with no time is refused. So is a local time that the clocks skip or repeat, unless it has an offset.
- `--max-silence` is measured on the wall clock, breaks included, and also applies to the gap before `--logged-until`.
- A long silence while waiting or blocked gets its warning only if over an hour of it was scheduled.
