# Notes

## Open questions for the owner
- **Is a station active while it's down or being changed over?** Taken as yes, since the rest of the line is then waiting for it.
- **Can a bottleneck be named while another station is unlogged?** Taken as yes: the logged stations are compared, so that one dead logger doesn't blank the report.
- **Does a break, or the night between two shifts, end a stretch?** Taken as no: the clock stops. A stretch goes on if the station is active in the scheduled seconds on both sides.
- **Who gets the time in an overlap?** Only the station with the longest stretch, as SPEC.md says. The other's time is shown apart, as runner-up. The textbook method would add it to the ranking.

## Rules that must always hold
1. Each station's states add up to the scheduled time, in whole seconds.
2. A station that's waiting for parts, or for room downstream, is never the bottleneck at that moment.
3. Planned breaks and unlogged time are never blamed on a station.
4. At each moment, the bottleneck is the station with the longest unbroken active stretch.
5. Every scheduled second counts once, under the shift and the product that it belongs to.
6. Input that can't be understood is refused, with its file and line, and is never guessed at.
