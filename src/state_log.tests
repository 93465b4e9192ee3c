import ./states { history_of }

// Each row begins with its seconds since 1970. Returns the history of the station Weld.
fn weld_history(rows: [Str]) -> Text {
  text = "time,station,state\n" + rows.map(row => "1970-01-01 00:00:{row}\n").join("")
  changes = read_changes(Sheet { name: "f", text }, ["Load", "Weld"], Zone.new_utc()) catch e {
    return e.message()
  }

  history_of(changes[1]).spans.map(span => "{span.start}-{span.end} {span.value.name}").join(", ")
}

test "a state lasts until its own station's next row, and the last row lasts no time" {
  expect weld_history([
    "01,Weld,working", "02,Load,down", "05,WELD,Blocked", "09,Weld,working", "20,Load,down",
  ]) == "1-5 working, 5-9 blocked"
}

test "a station may have no rows" { expect weld_history(["01,Load,working"]) == "" }

test "rows may come in any order" {
  expect weld_history(["09,Weld,down", "05,Weld,blocked", "05,Weld,blocked", "01,Weld,working"])
    == "1-5 working, 5-9 blocked"
}

test "the last change in a second has that second" {
  expect weld_history(["01,Weld,waiting", "01,Weld,working", "03,Weld,down"]) == "1-3 working"
  expect weld_history(["01.9,Weld,working", "01.2,Weld,waiting", "03,Weld,down"]) == "1-3 working"
}

test "two states at one time are refused if the rows' order can't settle it" {
  expect weld_history(["03,Weld,down", "01,Weld,working", "01,Weld,waiting"])
    == "f, line 4: line 3 has another state at the same time, and this station's rows are out of "
      + "order. If the newest come first, reverse the rows, since sorting by time would leave these "
      + "two backwards"
}

test "an unknown station or state is refused" {
  expect weld_history(["01,Paint,working"]) == `f, line 2: "Paint" isn't a station on the line`
  expect weld_history(["01,Weld,idle"])
    == `f, line 2: "idle" isn't one of the states: `
      + "working, waiting, blocked, down, changeover, unlogged"
}

// With so few, two rows often have the same time.
type EarlySecond = Int where 0 <= it <= 5

test "doing as the refusal of a newest-first log says gives the states that were logged" (
  changes: List<(EarlySecond, State)>,
) {
  logged = changes.sorted_by(((second, _)) => second)
  rows = logged.map(((second, state)) => "0{second},Weld,{state.name}")
  exported = rows.reversed()
  message = weld_history(exported.map(row => row[..]))
  if not message.starts_with("f, line") { return }

  // Unless they're told otherwise, people put rows in order by sorting them.
  mended = if message.contains("reverse the rows") {
    exported.reversed()
  } else {
    exported.sorted_by(row => row[..2])
  }

  expect weld_history(mended.map(row => row[..])) == weld_history(rows.map(row => row[..]))
}
