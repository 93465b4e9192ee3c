// Reads the stations' state changes.
import unicode
import zone { Zone }
import ./local_time { second_of }
import ./sheet { Row, Sheet }
import ./states { Change, State, is_in_order }

data Entry { moment: Moment, state: State, line: Int }

fn read_state(row: Row) -> State {
  written = row.cell("state")
  State.from_name(written.lower_ascii()) else {
    names = State.all.map(state => state.name).join(", ")
    fail row.error("\"{written}\" isn't one of the states: {names}")
  }
}

spec fn is_oldest_first(entries: [Entry]) -> Bool {
  every later in 0..entries.size {
    every earlier in 0..later {
      entries[earlier].moment.micros() <= entries[later].moment.micros()
    }
  }
}

spec fn has_clash(entries: [Entry]) -> Bool {
  any first in entries {
    any second in entries {
      first.moment == second.moment and first.state != second.state
    }
  }
}

// Rows with the same time happened in the order that they're written. That can't be assumed of a
// station whose rows are out of order, as in an export that has the newest first.
fn put_in_order(edit entries: List<Entry>, sheet: Sheet) {
  claim is_oldest_first(entries) and is_permutation(entries, old entries)
  claim if is_oldest_first(old entries) {
    succeeds and entries == old entries
  } else {
    fails == has_clash(old entries)
  }

  if entries.map(entry => entry.moment).is_sorted() { return }
  entries.sort_by_int(entry => entry.moment.micros())
  for next in 1..entries.size {
    invariant every later in 0..min(next, entries.size) {
      every earlier in 0..later {
        if entries[earlier].moment == entries[later].moment {
          entries[earlier].state == entries[later].state
        }
      }
    }

    (first, second) = (entries[next - 1], entries[next])
    if first.moment == second.moment and first.state != second.state {
      fail sheet.error(
        second.line,
        "line {first.line} has another state at the same time, and this station's rows are out of "
          + "order. If the newest come first, reverse the rows, since sorting by time would leave "
          + "these two backwards",
      )
    }
  }
}

// Puts each station's entries in order, and returns a change for each.
fn changes_of(edit logs: List<List<Entry>>, sheet: Sheet) -> List<List<Change>> {
  claim fails == any entries in old logs { not is_oldest_first(entries) and has_clash(entries) }
  claim if succeeds { result.size == logs.size == (old logs).size }
  claim if succeeds {
    every station, entries in logs {
      is_oldest_first(entries)
        and is_permutation(entries, (old logs)[station])
        and (entries == (old logs)[station] or not has_clash((old logs)[station]))
    }
  }

  claim if succeeds {
    every station, entries in logs {
      result[station].size == entries.size and every index, change in result[station] {
        change.state == entries[index].state
          and 0 <= entries[index].moment.micros() - change.second * 1_000_000 < 1_000_000
      }
    }
  }

  for edit entries in logs { put_in_order(edit entries, sheet) }
  logs.map(entries => entries.map(entry => Change {
    second: second_of(entry.moment),
    state: entry.state,
  }))
}

// Returns each station's changes, oldest first.
pub fn read_changes(sheet: Sheet, stations: [Text], local: Zone) -> List<List<Change>> {
  claim if succeeds {
    result.size == stations.size and every changes in result { is_in_order(changes) }
  }

  keys = stations.map(name => unicode.name_key(name))
  var logs = List.filled(stations.size, List<Entry>())
  sheet.each_row(["time", "station", "state"], row => {
    name = row.cell("station")
    station = keys.find(unicode.name_key(name))
      else fail row.error("\"{name}\" isn't a station on the line")
    logs[station].push(Entry {
      moment: row.time("time", local),
      state: read_state(row),
      line: row.line(),
    })
  })

  changes_of(edit logs, sheet)
}
