import ./fixtures { schedule_of }
import ./states { State }

fn changes_of(rows: [(Int, State)]) -> List<Change> {
  rows.map(((second, state)) => Change { second, state })
}

fn trusted(trust: Trust, rows: [(Int, State)]) -> List<Change> {
  var changes = changes_of(rows)
  trust.apply(edit changes)
  changes
}

// The first two hours of 1970 are scheduled.
fn warnings_on(rows: [(Int, State)], trust: Trust = Trust {}) -> List<Text> {
  schedule = schedule_of("d".repeat(7200), breaks: "")
  trust.warnings("Weld", changes_of(rows), schedule, Zone.new_utc())
}

test "the last state lasts until the time that the user vouches for" {
  trust = Trust { logged_until: 9 }
  expect trusted(trust, [(1, :working)]).map(change => change.second) == [1, 9]
  expect trusted(trust, [(12, :working)]).size == 1
  expect trusted(trust, []).is_empty()
}

test "all of a silence that's over the limit is unlogged" {
  changes =
    trusted(Trust { max_silence: 5, logged_until: 99 }, [(0, :working), (5, :down), (11, :working)])
  expect changes.map(change => change.state) == [:working, :unlogged, :unlogged, :unlogged]
}

test "a log that stops early gets a warning, unless it says that it stopped" {
  expect warnings_on([]) == ["Weld has no rows, so all its time is unlogged."]
  expect warnings_on([(7140, :working)])[0].contains("01:59:00+00:00, so the 1:00 scheduled after")
  expect warnings_on([(7140, :unlogged)]).is_empty()
  expect warnings_on([(7200, :working)]).is_empty()
}

test "the time that the user vouches for closes a log, and may be a silence" {
  expect warnings_on([(3600, :working)], Trust { logged_until: 3601 }).is_empty()
  expect warnings_on([(3600, :working)], Trust { logged_until: 3600 })[0].contains("last row")
  expect warnings_on([(3600, :working)], Trust { logged_until: 7201 })[0].contains("was silent")
}

test "a silence of over an hour gets a warning, unless the user has set a limit" {
  rows: List<(Int, State)> = [(0, each(:working, :waiting)), (3601, :unlogged)]
  expect warnings_on(rows)[0]
    .starts_with("Weld was silent for over an hour 1 time, first from 1970")
  expect warnings_on(rows, Trust { max_silence: 9000 }).is_empty()
  expect warnings_on([(0, :working), (3600, :unlogged)]).is_empty()
}

test "a state that's left from the night before gets a warning only if it's active" {
  expect warnings_on([(-30_000, :waiting), (60, :unlogged)]).is_empty()
  expect warnings_on([(-30_000, :working), (60, :unlogged)]).size == 1
}
