// Writes a case's five files, in any of the ways that shouldn't change its report.
import random
import unicode
import ./model { Case, LogRow, Mark, Name, PlanRow, Tick, Written }
import ./model_output { stations }

pub type Order = by_time | by_station | newest_first | shuffled

pub data Style {
  order: Order = :by_time,
  is_from_excel: Bool = false,  // It has a byte-order mark, semicolons and CR LF.
  seed: u64? = none,  // This varies how each row is written. Without it, they're all plain.
}

// The first row is the header.
pub data File { name: Text, rows: List<List<Text>>, is_from_excel: Bool }

pub fn File.text(self) -> Text {
  if not @is_from_excel { return @rows.map(row => "{row.join(",")}\n").join("") }
  "\u{feff}" + @rows.map(row => "{row.join(";")}\r\n").join("")
}

type Writer { case: Case, style: Style, rng: random.Rng }

// Returns a number below `count`, where 0 stands for the plain choice.
fn Writer.choose(edit self, count: Int) -> Int {
  if @style.seed is none { 0 } else { @rng.below(count) }
}

fn Writer.fraction(edit self) -> Text { ["", "", ".001", ".5", ".999999"][@choose(5)] }

fn Writer.spelling(edit self, name: Str) -> Text {
  match @choose(4) {
    1 => unicode.upper(name)
    2 => " {name} "
    else => name
  }
}

fn Writer.time(edit self, tick: Int, fraction: Str) -> Text {
  second = @case.second_at(tick)
  calendar = @case.calendar
  local = calendar.local_time(second)
  (year, month, day, clock) = (local[..4], local[5..7], local[8..10], local[11..])
  is_short = fraction.is_empty() and clock.ends_with(":00") and @choose(2) == 1
  written: Text = if is_short { clock[..5] } else { "{clock}{fraction}" }
  match @choose(if calendar.repeats(second) { 2 } else { 6 }) {
    0 => "{"{Moment.from_seconds(second)}".first_bytes(19)}{fraction}Z"
    1 => "{year}-{month}-{day} {written}{calendar.offset_text(second)}"
    2 => "{year}-{month}-{day} {written}"
    3 => "{year}-{month}-{day}T{written}"
    4 if fraction.is_empty() => "{day}.{month}.{year} {written.replace(":", ".")}"
    else => "{day}-{month}-{year} {written}"
  }
}

fn Writer.any_time(edit self, tick: Int) -> Text {
  fraction = @fraction()
  @time(tick, fraction)
}

fn Writer.file(edit self, name: Str, header: [Str], take rows: List<List<Text>>) -> File {
  rows.insert(0, header.map(column => @spelling(column)))
  if @choose(2) == 1 {
    for edit row in rows {
      row.push("note")
      row.reverse()
    }
  }

  File { name, rows, is_from_excel: @style.is_from_excel }
}

fn Writer.line(edit self) -> File {
  var rows: List<List<Text>> = stations.map(name => [name])
  arms = @case.arms else return @file("line.csv", ["station"], rows)
  for station, edit row in rows { row.push(@spelling("{arms[station]}")) }
  @file("line.csv", ["station", "arms"], rows)
}

fn Writer.reorder<T>(edit self, edit rows: List<T>) {
  match @style.order {
    :by_time | :by_station => {}
    :newest_first => rows.reverse()
    :shuffled => @rng.shuffle(edit rows)
  }
}

// Joins the ticks that have the same name into one row.
fn Writer.plan(edit self, name_of: fn(Tick) -> Name?) -> List<PlanRow> {
  names = @case.ticks.map(name_of)
  var rows = List<PlanRow>(), start = 0
  for now, found in names {
    end = now + 1
    if end < names.size and names[end] == found { continue }
    if found is some(name) { rows.push(PlanRow { name, start, end }) }
    start = end
  }

  @reorder(edit rows)
  rows
}

fn Writer.spans(edit self, name: Str, column: Str, plan: [PlanRow]) -> File {
  var rows = List<List<Text>>()
  for row in plan {
    rows.push([row.name.name, @any_time(row.start), @any_time(row.end)])
  }

  @file(name, [column, "start", "end"], rows)
}

fn Writer.state_row(edit self, row: LogRow) -> List<Text> {
  [@time(row.tick, row.fraction), @spelling(stations[row.station]), @spelling(row.mark.name)]
}

fn Writer.log(edit self) -> List<LogRow> {
  var changes = List<(Int, Int, Mark)>()
  for now, tick in @case.ticks {
    for station, found in tick.marks {
      if found is some(mark) { changes.push((now, station, mark)) }
    }
  }

  if @style.order is :by_station { changes.sort_by(((_, station, _)) => station) }
  var rows = List<LogRow>()
  for (now, station, mark) in changes {
    fraction = @fraction()

    // Another state may come first in the same second, as long as it's clear that it came first.
    if @choose(4) == 1 {
      is_clear = not fraction.is_empty() or @style.order is :by_time | :by_station
      earlier = if is_clear { Mark.all[@choose(Mark.all.size)] } else { mark }
      rows.push(LogRow { tick: now, fraction: "", station, mark: earlier })
    }

    rows.push(LogRow { tick: now, fraction, station, mark })
  }

  rows
}

fn Writer.states(edit self, log: [LogRow]) -> File {
  var rows = List<List<Text>>()
  for row in log { rows.push(@state_row(row)) }
  @reorder(edit rows)
  @file("states.csv", ["time", "station", "state"], rows)
}

fn writer_for(case: Case, style: Style) -> Writer {
  Writer { case, style, rng: random.new(style.seed else 0) }
}

// The rows that the files have in this style.
pub fn written_of(case: Case, style: Style) -> Written {
  var writer = writer_for(case, style)
  Written {
    log: writer.log(),
    shifts: writer.plan(tick => tick.shift),
    breaks: writer.plan(tick => if tick.is_break { some(Name.a) } else { none }),
  }
}

pub fn files_of(case: Case, style: Style) -> List<File> {
  var writer = writer_for(case, style)
  written = written_of(case, style)
  runs = writer.plan(tick => tick.product)
  [
    writer.line(),
    writer.spans("shifts.csv", "shift", written.shifts),
    writer.spans("breaks.csv", "break", written.breaks),
    writer.spans("runs.csv", "product", runs),
    writer.states(written.log),
  ]
}

// Danish time is left for the program to assume.
pub fn options_of(case: Case, style: Style) -> Text {
  var writer = writer_for(case, style), options = ""
  if case.calendar.zone != "Europe/Copenhagen" { options.add(" --zone {case.calendar.zone}") }
  if case.logged_until is some(tick) { options.add(" --logged-until '{writer.any_time(tick)}'") }
  if case.max_silence is some(seconds) { options.add(" --max-silence {seconds}s") }
  if case.max_pause is some(seconds) {
    options.add(" --max-pause {seconds}{["s", ".0s", "000ms"][writer.choose(3)]}")
  }

  if case.shows_gain { options.add(" --gain") }
  options
}
