// What the program should print, according to the model.
import csv
import ./model { Case, Column, Scheduled, Scope, leaders_at, runners_up_at }

// They aren't in the alphabet's order, so that sorting by name would show.
pub const stations: List<Text> = ["Weld", "Måling", "Load"]

fn names(chosen: [Int], joint: Str) -> Text { chosen.map(station => stations[station]).join(joint) }

// The writer may quote cells that don't need it, so its output is read back. No drawn name has a
// comma.
pub fn without_quotes(output: Str, separator: csv.Separator = ',') -> Text {
  var reader = csv.reader(output, separator), rows = List<Text>()
  while reader.next() {
    expect reader.row.all(cell => not cell.has(','))
    rows.push(reader.row.map(cell => "{cell}").join(","))
  }

  rows.join("\n")
}

fn scope_cells(scope: Scope) -> Text {
  match (scope.product, scope.shift) {
    (none, none) => "all,,"
    (some(product), none) => "product,{product},"
    (none, some(shift)) => "shift,,{shift}"
    (some(product), some(shift)) => "product_shift,{product},{shift}"
  }
}

pub fn expected_totals(case: Case) -> Text {
  columns = Column.all[..Column.all.size - 3]
  var rows: List<Text> = [
    "scope,product,shift,station" + columns.map(column => ",{column.name}").join(""),
  ]
  for section in case.sections() {
    for station, name in stations {
      numbers = columns.map(column => ",{section.seconds(station, column)}")
      rows.push("{scope_cells(section.scope)},{name}{numbers.join("")}")
    }
  }

  rows.join("\n")
}

fn timeline_cells(ticks: [Scheduled], now: Int) -> Text {
  leaders = names(leaders_at(ticks, now), " + ")
  "{ticks[now].product},{ticks[now].shift},{leaders},{names(runners_up_at(ticks, now), " + ")}"
}

// Ticks share a row if they follow each other on the clock, and would read the same.
pub fn expected_timeline(case: Case) -> Text {
  ticks = case.scheduled()
  cells = List.filled_by(ticks.size, now => timeline_cells(ticks, now))
  var rows: List<Text> = ["start,end,seconds,product,shift,bottleneck,runner_up"], first = 0
  for now, tick in ticks {
    end = tick.position + 1
    if ticks.get(now + 1)?.position == end and cells[now + 1] == cells[now] { continue }
    start = ticks[first].position
    seconds = (end - start) * case.tick_seconds
    rows.push("{case.time_at(start)},{case.time_at(end)},{seconds},{cells[now]}")
    first = now + 1
  }

  rows.join("\n")
}
