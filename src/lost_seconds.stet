// A spreadsheet that shows only hours and minutes saves its times that way, and the last row in
// each minute then gets the whole minute. A log can't show that for certain, so this is a warning.
import zone { Zone }
import ./states { Change, is_in_order }
import ./timeline { Second }

pub const warning: Str = "Every time in states.csv is a whole minute, and a station has two states "
  + "in the same minute, so the ranking may be wrong. If a spreadsheet dropped the seconds, use "
  + "the logger's own file."

// This goes by the factory's clocks, as a spreadsheet does. Some old offsets from UTC have seconds.
fn is_whole_minute(second: Second, local: Zone) -> Bool {
  (second + local.offset_at(Moment.from_seconds(second)).seconds) % 60 == 0
}

fn has_two_states_at_once(rows: [Change]) -> Bool {
  for next in 1..rows.size {
    (first, second) = (rows[next - 1], rows[next])
    if first.second == second.second and first.state != second.state { return true }
  }

  false
}

// The logs have to be as they were read, before any option is applied to them.
pub fn is_suspected(logs: [List<Change>], local: Zone) -> Bool {
  proved require every rows in logs { is_in_order(rows) }

  logs.all(rows => rows.all(row => is_whole_minute(row.second, local)))
    and logs.any(rows => has_two_states_at_once(rows))
}
