// A spreadsheet that shows only hours and minutes saves its times that way, and the last row in
// each minute then gets the whole minute. A log can't show that for certain, so this is a warning.
import zone { Zone }
import ./silences { Trust }
import ./states { Change, is_in_order }
import ./timeline { Second }

pub const warning: Str = "Every time in states.csv is a whole minute, and a station has two states "
  + "in the same minute, so the ranking may be wrong. If a spreadsheet dropped the seconds, use "
  + "the logger's own file."

// This goes by the factory's clocks, as a spreadsheet does. Some old offsets from UTC have seconds.
fn is_whole_minute(second: Second, local: Zone) -> Bool {
  (second + local.offset_at(Moment.from_seconds(second)).seconds) % 60 == 0
}

// What the factory's clocks show after the hours and minutes.
spec fn seconds_shown(row: Change, local: Zone) -> Int? {
  moment = try Moment.checked_from_seconds(row.second)
  (row.second + local.offset_at(moment).seconds).floor_mod(60)
}

spec fn has_only_whole_minutes(logs: [List<Change>], local: Zone) -> Bool {
  every rows in logs {
    every row in rows { seconds_shown(row, local) == 0 }
  }
}

fn has_two_states_at_once(rows: [Change]) -> Bool {
  for next in 1..rows.size {
    (first, second) = (rows[next - 1], rows[next])
    if first.second == second.second and first.state != second.state { return true }
  }

  false
}

// The logs have to be as they were read, before any option is applied to them.
pub fn is_suspected(logs: [List<Change>], local: Zone) -> Bool {
  proved require every rows in logs { is_in_order(rows) }

  // Among whole minutes, two rows are in the same minute when they have the same time.
  claim result
    == (has_only_whole_minutes(logs, local) and any rows in logs {
      any first in rows {
        any second in rows {
          first.second == second.second and first.state != second.state
        }
      }
    })

  // In a log of whole minutes, no row is overruled without a warning. Rows at a station's last time
  // are left out, since those last no time.
  claim if has_only_whole_minutes(logs, local) and not result {
    every rows in logs {
      every row in rows {
        if row.second < rows[rows.size - 1].second {
          Trust {}.state_in(rows, row.second) == row.state
        }
      }
    }
  }

  logs.all(rows => rows.all(row => is_whole_minute(row.second, local)))
    and logs.any(rows => has_two_states_at_once(rows))
}
