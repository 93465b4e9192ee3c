// What the program should print, according to the model.
import csv
import ./model {
  Case, Column, Scheduled, Scope, Section, Written, is_beyond_doubt, leaders_at, runners_up_at,
}
import ./model_gain { advice_in, arms_of, saving_in, top_savers }

// They aren't in the alphabet's order, so that sorting by name would show.
pub const stations: List<Text> = ["Weld", "Måling", "Load"]

fn names(chosen: [Int], joint: Str) -> Text { chosen.map(station => stations[station]).join(joint) }

// The writer may quote cells that don't need it, so its output is read back. No drawn name has a
// comma.
pub fn without_quotes(output: Str, separator: csv.Separator = ',') -> Text {
  var reader = csv.reader(output, separator), rows = List<Text>()
  while reader.next() {
    expect reader.row.all(cell => not cell.has(','))
    rows.push(reader.row.map(cell => "{cell}").join(","))
  }

  rows.join("\n")
}

fn scope_cells(scope: Scope) -> Text {
  match (scope.product, scope.shift) {
    (none, none) => "all,,"
    (some(product), none) => "product,{product},"
    (none, some(shift)) => "shift,,{shift}"
    (some(product), some(shift)) => "product_shift,{product},{shift}"
  }
}

// Returns what --gain adds to each station's row.
fn gain_cells(case: Case, scope: Scope) -> List<Text> {
  if not case.shows_gain { return ["", "", ""] }
  advice = advice_in(case, scope)
  [0, 1, 2].map(station => {
    saving = saving_in(case, case.scheduled(), scope, station)
    word = if advice is some(given) and given.named.has(station) { given.standing.name } else { "" }
    next_limit = names(saving.next_limits, " + ")
    ",{arms_of(case, station)},{saving.limiting},{saving.saved},{next_limit},{word}"
  })
}

fn verdict_cells(case: Case, section: Section) -> List<Text> {
  leaders = leaders_of(section)
  word: Text = match leaders {
    [leader] if is_beyond_doubt(case, case.scheduled(), section.scope, leader) => "main"
    [_] => "doubtful"
    else => "tie"
  }

  [0, 1, 2].map(station => if leaders.has(station) { ",{word}" } else { "," })
}

pub fn expected_totals(case: Case) -> Text {
  columns = Column.all.filter(column => column.is_in_csv)
  var rows: List<Text> = [
    "scope,product,shift,station" + columns.map(column => ",{column.name}").join(""),
  ]
  if case.shows_gain { rows[0].add(",arms,limiting,saved,next_limit,advice") }
  rows[0].add(",verdict")
  for section in case.sections() {
    gains = gain_cells(case, section.scope)
    verdicts = verdict_cells(case, section)
    for station, name in stations {
      numbers = columns.map(column => ",{section.seconds(station, column)}")
      ending = gains[station] + verdicts[station]
      rows.push("{scope_cells(section.scope)},{name}{numbers.join("")}{ending}")
    }
  }

  rows.join("\n")
}

fn timeline_cells(case: Case, ticks: [Scheduled], now: Int) -> Text {
  leaders = names(leaders_at(case, ticks, now), " + ")
  "{ticks[now].product},{ticks[now].shift},{leaders},{names(runners_up_at(case, ticks, now), " + ")}"
}

// Ticks share a row if they follow each other on the clock, and would read the same.
pub fn expected_timeline(case: Case) -> Text {
  ticks = case.scheduled()
  cells = List.filled_by(ticks.size, now => timeline_cells(case, ticks, now))
  var rows: List<Text> = ["start,end,seconds,product,shift,bottleneck,runner_up"], first = 0
  for now, tick in ticks {
    end = tick.position + 1
    if ticks.get(now + 1)?.position == end and cells[now + 1] == cells[now] { continue }
    start = ticks[first].position
    seconds = (end - start) * case.tick_seconds
    rows.push("{case.time_at(start)},{case.time_at(end)},{seconds},{cells[now]}")
    first = now + 1
  }

  rows.join("\n")
}

fn minutes(seconds: Int) -> Text { "{seconds / 60}:{seconds % 60 / 10}{seconds % 10}" }

fn scheduled_between(case: Case, start: Int, end: Int) -> Int {
  case.ticks.first_items(end)[start..].count(tick => tick.shift is not none and not tick.is_break)
    * case.tick_seconds
}

fn is_long_silence(case: Case, station: Int, start: Int, end: Int) -> Bool {
  scheduled = scheduled_between(case, start, end)
  match case.ticks[start].marks[station] else panic("it has a row then") {
    :working | :down | :changeover => scheduled > 0 and (end - start) * case.tick_seconds > 3600
    :waiting | :blocked => scheduled > 3600
    :unlogged => false
  }
}

fn warnings_of(case: Case, station: Int) -> List<Text> {
  name = stations[station]
  rows = case.rows_of(station)
  last = rows.last() else return ["{name} has no rows, so all its time is unlogged."]
  end = max(last, case.logged_until else last)
  silences = rows.filter(
    row => is_long_silence(case, station, row, rows.first_where(next => next > row) else end)
  )
  var warnings = List<Text>()
  if case.max_silence is none and silences.first() is some(first) {
    times = if silences.size == 1 { "time" } else { "times" }
    warnings.push(
      "{name} was silent for over an hour {silences.size} {times}, first from {case.time_at(first)}, "
        + "and is taken to have kept its state. If its logger was off, use --max-silence."
    )
  }

  after = scheduled_between(case, last, case.ticks.size)
  if end == last and after > 0 and case.ticks[last].marks[station] != :unlogged {
    warnings.push(
      "{name}'s last row is at {case.time_at(last)}, so the {minutes(after)} scheduled after it is "
        + "unlogged. If it kept its state, use --logged-until."
    )
  }

  warnings
}

pub const lost_seconds_warning: Str = "Every time in states.csv is a whole minute, and a station "
  + "has two states in the same minute, so the ranking may be wrong. "
  + "If a spreadsheet dropped the seconds, use the logger's own file."

pub fn break_warning(count: Int, first_line: Int) -> Text {
  "Check the dates of any break that touches no shift or covers a whole one. "
    + "breaks.csv has {count}, first at line {first_line}."
}

pub fn buffer_warning(later: Str, advised: Str, share: Str) -> Text {
  "{later} comes after {advised}, and was active for {share} of the scheduled time. "
    + "If parts piled up between them, the limit may be {later}."
}

fn expected_buffer_warning(case: Case) -> Text? {
  first = case.sections()[0]
  named = if case.shows_gain {
    top_savers(case, case.scheduled(), first.scope)
  } else {
    leaders_of(first)
  }

  [advised] = named else return none
  scheduled = first.seconds(0, :scheduled)
  active = [0, 1, 2].map(station => {
    [Column.working, :down, :changeover].sum(column => first.seconds(station, column))
  })

  busy = [0, 1, 2].filter(station => station > advised and active[station] * 100 >= scheduled * 90)
  later = try busy.sorted_by(station => (-active[station], station)).first()
  buffer_warning(stations[later], stations[advised], percent(active[later], scheduled))
}

fn expected_break_warning(written: Written) -> Text? {
  first = try written.breaks.find_where(row => written.is_misplaced(row))
  count = written.breaks.count(row => written.is_misplaced(row))
  break_warning(count, first_line: first + 2)  // The header is line 1.
}

// The order of the warnings is a rule.
pub fn expected_warnings(case: Case, written: Written, is_timeline: Bool = false) -> List<Text> {
  var warnings = List<Text>()
  if case.has_lost_seconds(written.log) { warnings.push(lost_seconds_warning) }
  if expected_break_warning(written) is some(warning) { warnings.push(warning) }
  for station in 0..3 { warnings.append(warnings_of(case, station)) }
  if not is_timeline and expected_buffer_warning(case) is some(warning) { warnings.push(warning) }
  warnings
}

fn title(scope: Scope) -> Text {
  product = scope.product
    else return if scope.shift is some(shift) {
      "All products, shift {shift}"
    } else {
      "All products and shifts"
    }

  start: Text = if product == "" { "Outside product runs" } else { "Product {product}" }
  if scope.shift is some(shift) { "{start}, shift {shift}" } else { "{start}, all shifts" }
}

fn rank(section: Section, station: Int) -> Int {
  1 + [0, 1, 2].count(
    other => section.seconds(other, :bottleneck) > section.seconds(station, :bottleneck)
  )
}

fn leaders_of(section: Section) -> List<Int> {
  [0, 1, 2].filter(
    station => rank(section, station) == 1 and section.seconds(station, :bottleneck) > 0
  )
}

data Wording { advice: Text, main_bottleneck: Text }

fn wording(case: Case, ticks: [Scheduled], section: Section) -> Wording {
  leaders = leaders_of(section)
  named = names(leaders, " and ")
  match leaders {
    [] => Wording {
      advice: "The log doesn't show where one more arm would help.",
      main_bottleneck: "none, as no station was logged as active",
    }
    [leader] if is_beyond_doubt(case, ticks, section.scope, leader) => Wording {
      advice: "One more arm should help most at {named}.",
      main_bottleneck: named,
    }
    [_] => Wording {
      advice: "{named} leads, but too much is unlogged to be sure that an arm belongs there.",
      main_bottleneck: "{named}, though the unlogged time could hide another",
    }
    else => Wording {
      advice: "{named} tie, so one more arm at just one of them may help little.",
      main_bottleneck: "{named}, in a tie",
    }
  }
}

fn times(section: Section, station: Int, columns: [Column]) -> Text {
  columns.map(column => minutes(section.seconds(station, column))).join(" ")
}

fn findings(case: Case, ticks: [Scheduled], section: Section) -> List<Text> {
  var lines: List<Text> = ["Main bottleneck: {wording(case, ticks, section).main_bottleneck}."]
  if leaders_of(section) is [leader] and section.seconds(leader, :stopped) > 0 {
    stopped = times(section, leader, [:stopped])
    lines.push("For {stopped} of its time as the bottleneck, it was down or being changed over.")
  }

  idle = times(section, 0, [:no_bottleneck])
  lines.push("Scheduled {times(section, 0, [:scheduled])}, of which {idle} had no bottleneck.")
  if section.seconds(0, :partly_unlogged) > 0 {
    unlogged = times(section, 0, [:partly_unlogged])
    lines.push("For {unlogged}, at least one station was unlogged and couldn't be compared.")
  }

  lines
}

fn percent(seconds: Int, whole: Int) -> Text {
  tenths = (seconds * 2000 / whole + 1) / 2
  "{tenths / 10}.{tenths % 10}%"
}

fn ranking_table(section: Section) -> List<Text> {
  var lines: List<Text> = ["Station Rank Bottleneck Share Sole Shifting Runner-up"]
  for place in 1..=3 {
    for station in [0, 1, 2].filter(station => rank(section, station) == place) {
      seconds = section.seconds(station, :bottleneck)
      cells: List<Text> = [
        stations[station],
        if seconds == 0 { "-" } else { "{place}" },
        minutes(seconds),
        percent(seconds, section.seconds(station, :scheduled)),
        times(section, station, [:sole, :shifting, :runner_up]),
      ]
      lines.push(cells.join(" "))
    }
  }

  lines
}

fn states_table(section: Section) -> List<Text> {
  var lines: List<Text> = [
    "Station Working Waiting Blocked Down Changeover Unlogged | Lost Held up",
  ]
  for station, name in stations {
    states = times(section, station, [:working, :waiting, :blocked, :down, :changeover, :unlogged])
    lines.push("{name} {states} | {times(section, station, [:lost, :held_up])}")
  }

  lines
}

fn gain_of(section: Section, saved: Int) -> Text {
  percent(saved, section.seconds(0, :scheduled) - saved)
}

fn gain_table(case: Case, section: Section) -> List<Text> {
  savings = [0, 1, 2].map(station => saving_in(case, case.scheduled(), section.scope, station))
  var lines: List<Text> = ["Station Arms Limiting Saved Gain Next limit"]
  for station in [0, 1, 2].sorted_by(station => (-savings[station].saved, station)) {
    saving = savings[station]
    cells: List<Text> = [
      stations[station],
      "{arms_of(case, station)}",
      minutes(saving.limiting),
      minutes(saving.saved),
      gain_of(section, saving.saved),
      if saving.next_limits.is_empty() { "-" } else { names(saving.next_limits, " + ") },
    ]
    lines.push(cells.join(" "))
  }

  lines
}

fn gain_advice(case: Case, section: Section) -> Text {
  advice =
    advice_in(case, section.scope) else return "The log doesn't show where one more arm would help."
  named = names(advice.named, " and ")
  gain = gain_of(section, saving_in(case, case.scheduled(), section.scope, advice.named[0]).saved)
  match advice.standing {
    :best => "One more arm should help most at {named}, for about {gain} more output."
    :doubtful => "{named} leads with about {gain} more output, but too much is unlogged to be sure."
    :tie => "{named} tie, each with about {gain} more output."
  }
}

// This has one space between a table's cells. The example's report shows how they're lined up.
pub fn expected_text(case: Case, written: Written) -> Text {
  ticks = case.scheduled()
  sections = case.sections()
  var lines: List<Text> = [
    "Shifting bottleneck report. Times are minutes:seconds.",
    if case.shows_gain {
      gain_advice(case, sections[0])
    } else {
      wording(case, ticks, sections[0]).advice
    },
  ]
  lines.append(expected_warnings(case, written).map(warning => "Warning: {warning}"))
  for section in sections {
    lines.append(["", "== {title(section.scope)} =="])
    lines.append(findings(case, ticks, section))
    lines.push("")
    lines.append(ranking_table(section))
    lines.push("")
    lines.append(states_table(section))
    if case.shows_gain {
      lines.push("")
      lines.append(gain_table(case, section))
      lines.push(gain_advice(case, section))
    }
  }

  lines.join("\n")
}

pub fn without_padding(text: Str) -> Text {
  text.lines().map(line => line.words().list().join(" ")).join("\n")
}
