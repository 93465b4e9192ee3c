// Reads the stations' state changes.
import unicode
import zone { Zone }
import ./local_time { second_of }
import ./sheet { Row, Sheet }
import ./states { Change, State, is_in_order }

data Entry { moment: Moment, state: State, line: Int }

fn read_state(row: Row) -> State {
  written = row.cell("state")
  State.from_name(written.lower_ascii()) else {
    names = State.all.map(state => state.name).join(", ")
    fail row.error("\"{written}\" isn't one of the states: {names}")
  }
}

// Rows with the same time happened in the order that they're written. That can't be assumed of a
// station whose rows are out of order, as in an export that has the newest first.
fn put_in_order(edit entries: List<Entry>, sheet: Sheet) {
  claim every later in 0..entries.size {
    every earlier in 0..later {
      entries[earlier].moment.micros() <= entries[later].moment.micros()
    }
  }

  claim is_permutation(entries, old entries)

  if entries.map(entry => entry.moment).is_sorted() { return }
  entries.sort_by_int(entry => entry.moment.micros())
  for next in 1..entries.size {
    (first, second) = (entries[next - 1], entries[next])
    if first.moment == second.moment and first.state != second.state {
      fail sheet.error(
        second.line,
        "line {first.line} has another state at the same time, so put this station's rows in order",
      )
    }
  }
}

// Returns each station's changes, oldest first.
pub fn read_changes(sheet: Sheet, stations: [Text], local: Zone) -> List<List<Change>> {
  claim if succeeds {
    result.size == stations.size and every changes in result { is_in_order(changes) }
  }

  keys = stations.map(name => unicode.name_key(name))
  var logs = List.filled(stations.size, List<Entry>())
  sheet.each_row(["time", "station", "state"], row => {
    name = row.cell("station")
    station = keys.find(unicode.name_key(name))
      else fail row.error("\"{name}\" isn't a station on the line")
    logs[station].push(Entry {
      moment: row.time("time", local),
      state: read_state(row),
      line: row.line(),
    })
  })

  for edit entries in logs { put_in_order(edit entries, sheet) }
  logs.map(entries => entries.map(entry => Change {
    second: second_of(entry.moment),
    state: entry.state,
  }))
}
