// Reads the line's order, and the shifts, breaks and product runs.
import unicode
import zone { Zone }
import ./gain { Arms }
import ./local_time { second_of }
import ./schedule { PlanEntry, Schedule }
import ./sheet { Row, Sheet }
import ./timeline { Span, Timeline }

// Returns the stations' names, from the first on the line to the last.
pub fn read_line(sheet: Sheet) -> List<Text> {
  var stations = List<Text>(), seen = Set<Text>()
  sheet.each_row(["station"], row => {
    name = row.cell("station")
    if not seen.add(unicode.name_key(name)) { fail row.error("\"{name}\" is listed twice") }
    stations.push(name)
  })

  if stations.is_empty() { fail sheet.error(1, "there are no stations") }
  stations
}

fn parse_arms(written: Str) -> Arms? { Arms.of(try written.parse_digits(10)) }

fn arms_in_row(row: Row) -> Arms {
  written = row.cell("arms") catch _ { fail row.error("the number of arms is empty") }
  parse_arms(written) else fail row.error("\"{written}\" isn't a whole number of arms from 0 to 99")
}

// Returns the arms of each of the stations that `read_line` found in this sheet.
pub fn read_arms(sheet: Sheet, stations: [Text]) -> List<Arms> {
  if not sheet.has_column("arms", beside: ["station"]) {
    return List.filled(stations.size, Arms(1))
  }

  var arms = List<Arms>()
  sheet.each_row(["station", "arms"], row => arms.push(arms_in_row(row)))
  arms
}

fn read_spans(sheet: Sheet, name_column: Str, local: Zone) -> Timeline<PlanEntry> {
  var rows = List<Span<PlanEntry>>(), spellings = Map<Text, Text>()
  sheet.each_row([name_column, "start", "end"], row => {
    written = row.cell(name_column)
    start = second_of(row.time("start", local))
    end = second_of(row.time("end", local))
    if end <= start { fail row.error("the end isn't after the start") }
    name = spellings.get_or_insert(unicode.name_key(written), written)
    rows.push(Span { start, end, value: PlanEntry { name, line: row.line() } })
  })

  rows.sort_by_int(span => span.start)
  var spans = Timeline<PlanEntry>()
  for index, span in rows {
    if not spans.ends_by(span.start) {
      fail sheet.error(span.value.line, "this overlaps line {rows[index - 1].value.line}")
    }

    spans.push(span)
  }

  spans
}

pub fn read_schedule(shifts: Sheet, breaks: Sheet, runs: Sheet, local: Zone) -> Schedule {
  Schedule {
    shifts: read_spans(shifts, "shift", local),
    breaks: read_spans(breaks, "break", local),
    runs: read_spans(runs, "product", local),
  }
}
