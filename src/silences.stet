// A log of changes can't show whether a silent station kept its state or lost its logger. This
// applies what the user knows about that, and warns of the silences that could sway the report.
import zone { Zone }
import ./local_time { minutes }
import ./schedule { Slot }
import ./states { Change }
import ./timeline { Second, Timeline }

pub data Trust {
  logged_until: Second? = none,  // The loggers were still running then.
  max_silence: Int? = none,      // No real state lasts more seconds than this.
}

pub fn Trust.apply(self, edit changes: List<Change>) {
  if @logged_until is some(end) and changes.last() is some(last) and last.second < end {
    changes.push(Change { second: end, state: :unlogged })
  }

  limit = @max_silence else return
  for next in 1..changes.size {
    if changes[next].second - changes[next - 1].second > limit {
      changes[next - 1].state = :unlogged
    }
  }
}

const long_silence = 3600

// A station that waits overnight is ordinary, so an inactive state is judged by its scheduled time.
fn is_suspect(change: Change, end: Second, periods: Timeline<Slot>) -> Bool {
  if change.state is :unlogged or end - change.second <= long_silence { return false }
  periods.seconds_between(change.second, end)
    > if change.state.is_active { 0 } else { long_silence }
}

pub fn Trust.warnings(
  self,
  station: Str,
  changes: [Change],
  periods: Timeline<Slot>,
  local: Zone,
) -> List<Text> {
  last = changes.last() else return ["{station} has no rows, so all its time is unlogged."]
  var warnings = List<Text>()
  suspects = List
    .filled_by(changes.size - 1, index => index)
    .filter(index => is_suspect(changes[index], changes[index + 1].second, periods))
  if @max_silence is none and suspects.first() is some(index) {
    warnings.push(
      "{station} was silent for over an hour {suspects.size.with_noun("time", "times")}, first from "
        + "{local_time.format(changes[index].second, local)}, and is taken to have kept its state. "
        + "If its logger was off, use --max-silence."
    )
  }

  unclosed = periods.seconds_between(last.second, Int.max_value())
  if last.state is not :unlogged and unclosed > 0 {
    warnings.push(
      "{station}'s last row is at {local_time.format(last.second, local)}, so the "
        + "{minutes(unclosed)} scheduled after it is unlogged. "
        + "If it kept its state, use --logged-until."
    )
  }

  warnings
}
