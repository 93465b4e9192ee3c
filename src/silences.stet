// A log of changes can't show whether a silent station kept its state or lost its logger. This
// applies what the user knows about that, and warns of the silences that could sway the report.
import zone { Zone }
import ./local_time
import ./schedule { Schedule }
import ./states { Change, History, State, history_of, is_in_order, state_at }
import ./timeline { Second }
import ./wording { minutes }

pub data Trust {
  logged_until: Second? = none,  // The loggers were still running then.
  max_silence: Int? = none,      // No real state lasts more seconds than this.
}

// What a station's rows, as they were read, say that it was doing at this second.
pub spec fn Trust.state_in(self, rows: [Change], second: Int) -> State {
  latest = rows.find_last_where(row => row.second <= second) else return :unlogged
  known_end = if latest + 1 < rows.size { some(rows[latest + 1].second) } else { @logged_until }
  end = known_end else return :unlogged
  if second >= end { return :unlogged }
  if @max_silence is some(limit) and end - rows[latest].second > limit { return :unlogged }
  rows[latest].state
}

// Returns the history that a station's changes give, once the options are applied.
pub fn Trust.history(self, take changes: List<Change>) -> History {
  proved require is_in_order(changes)
  claim every second: Int { state_at(result, second) == @state_in(old changes, second) }

  @apply(edit changes)
  history_of(changes)
}

fn Trust.apply(self, edit changes: List<Change>) {
  claim changes.size
    == (old changes).size
      + if @logged_until is some(end) and (old changes).last() is some(last) and last.second < end {
        1
      } else {
        0
      }

  claim every index, row in old changes { changes[index].second == row.second }
  claim if changes.size > (old changes).size { changes[changes.size - 1].second == @logged_until }
  claim every next in 1..changes.size {
    changes[next - 1].state
      == if @max_silence is some(limit)
          and changes[next].second - changes[next - 1].second > limit {
            State.unlogged
          } else {
            (old changes)[next - 1].state
          }
  }

  if @logged_until is some(end) and changes.last() is some(last) and last.second < end {
    changes.push(Change { second: end, state: :unlogged })
  }

  limit = @max_silence else return
  for next in 1..changes.size {
    if changes[next].second - changes[next - 1].second > limit {
      changes[next - 1].state = :unlogged
    }
  }
}

const long_silence = 3600

// A station that waits overnight is ordinary, so an inactive state is judged by its scheduled time.
fn is_suspect(change: Change, end: Second, schedule: Schedule) -> Bool {
  if change.state is :unlogged or end - change.second <= long_silence { return false }
  schedule.seconds_between(change.second, end)
    > if change.state.is_active { 0 } else { long_silence }
}

// The changes are the station's rows, as they were read.
pub fn Trust.warnings(
  self,
  station: Str,
  changes: [Change],
  schedule: Schedule,
  local: Zone,
) -> List<Text> {
  last = changes.last() else return ["{station} has no rows, so all its time is unlogged."]
  log_end = max(last.second, @logged_until else last.second)
  var warnings = List<Text>()
  suspects = List
    .filled_by(changes.size, index => index)
    .filter(
      index => is_suspect(changes[index], changes.get(index + 1)?.second else log_end, schedule)
    )
  if @max_silence is none and suspects.first() is some(index) {
    warnings.push(
      "{station} was silent for over an hour {suspects.size.with_noun("time", "times")}, first from "
        + "{local_time.format(changes[index].second, local)}, and is taken to have kept its state. "
        + "If its logger was off, use --max-silence."
    )
  }

  unclosed = schedule.seconds_between(last.second, Int.max_value())
  if log_end == last.second and last.state is not :unlogged and unclosed > 0 {
    warnings.push(
      "{station}'s last row is at {local_time.format(last.second, local)}, so the "
        + "{minutes(unclosed)} scheduled after it is unlogged. "
        + "If it kept its state, use --logged-until."
    )
  }

  warnings
}
