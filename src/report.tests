// Compares the whole program, from CSV text to its report, with the model.
import ./factories {
  ArmCount, Cycle, Factory, Lapse, Pauses, Silences, buffered_ticks, busy_ticks, ticks_of,
  with_gain, with_pauses, with_silences,
}
import ./model { Case, Mark, Tick, guessed, sole_leader }
import ./model_gain { top_savers }
import ./model_input { Style, files_of, written_of }
import ./model_output {
  expected_text, expected_timeline, expected_totals, expected_warnings, stations, without_padding,
  without_quotes,
}
import ./sheet { InputError }

fn sheets_of(case: Case) -> Sheets {
  [line, shifts, breaks, runs, states] = files_of(case, Style {})
      .map(file => Sheet { name: file.name, text: file.text() })
    else panic("there are five files")
  Sheets { line, shifts, breaks, runs, states }
}

fn report_on(case: Case, format: Format) -> Report {
  trust = Trust {
    logged_until: case.logged_until.map(tick => case.second_at(tick)),
    max_silence: case.max_silence,
  }

  make(sheets_of(case), Settings {
    local: Zone.new_utc(),
    trust,
    max_pause: case.max_pause else 0,
    format,
    shows_gain: case.shows_gain,
  })
}

fn expect_model(case: Case) {
  if case.scheduled().is_empty() {
    expect report_on(case, :csv) fails InputError { problem: "no time is scheduled", .. }
    return
  }

  totals = report_on(case, :csv)
  timeline = report_on(case, :timeline)
  made = report_on(case, :text)
  written = written_of(case, Style {})
  expect without_quotes(totals.text) == expected_totals(case)
  expect without_quotes(timeline.text) == expected_timeline(case)
  expect without_padding(made.text) == expected_text(case, written)
  expect made.warnings == expected_warnings(case, written) and totals.warnings == made.warnings
  expect timeline.warnings == expected_warnings(case, written, is_timeline: true)
}

test "any schedule matches the model" (ticks: List<Tick>) { expect_model(Case { ticks }) }

// Most seconds of a generated schedule are off or in a break, which leaves few long stretches.
test "one unbroken shift matches the model" (seconds: [[Mark?; 3]; 24]) {
  ticks = seconds.map(marks => Tick { shift: :a, is_break: false, product: :a, marks })
  expect_model(Case { ticks })
}

test "short dropouts match the model" (factory: Factory) {
  expect_model(Case { ticks: ticks_of(factory) })
}

// Returns each section's scope, and what the text report says that its main bottleneck is.
fn printed_verdicts(case: Case) -> List<(model.Scope, Text)> {
  scopes = case.sections().map(section => section.scope)
  if scopes.is_empty() { return [] }
  output = report_on(case, :text).text
  verdicts = output.lines().filter_map(line => line.strip_prefix("Main bottleneck: "))
  expect verdicts.size == scopes.size
  List.filled_by(scopes.size, index => (scopes[index], "{verdicts[index]}"))
}

// Returns some columns of the CSV, without their headings.
fn printed_columns(case: Case, headings: [Str]) -> List<List<Text>> {
  output = without_quotes(report_on(case, :csv).text)
  rows = output.lines().map(row => row.split(',').list())
  headings.map(heading => {
    column = rows[0].find(heading) else panic("the CSV has no such column")
    rows[1..].map(cells => "{cells[column]}")
  })
}

fn printed_column(case: Case, heading: Str) -> List<Text> { printed_columns(case, [heading])[0] }

test "the CSV names the same stations as the text report, with the same doubts" (
  factory: Factory,
  silences: Silences,
  pauses: Pauses?,
  shows_gain: Bool,
) {
  plain = Case { ..with_silences(ticks_of(factory), silences), shows_gain }
  case = if pauses is some(limit) { with_pauses(plain, limit) } else { plain }
  expect printed_column(case, "verdict") == printed_verdicts(case).flat_map(((_, printed)) => {
    word: Text = match printed.cut(',').1 {
      none => "main"
      some(" in a tie.") => "tie"
      some(_) => "doubtful"
    }

    stations.map(name => if printed.contains(name) { word } else { Text("") })
  })
}

// Each guess says who was active in an unlogged tick, and repeats after five ticks.
fn expect_plain_leaders_lead(case: Case, guesses: [[[Bool; 3]; 5]]) {
  verdicts = printed_verdicts(case)
  cells = printed_column(case, "verdict")
  for is_active in guesses {
    truth = guessed(case.scheduled(), (station, now) => {
      if is_active[now % is_active.size][station] { :down } else { :blocked }
    })

    for index, (scope, printed) in verdicts {
      for station in 0..3 {
        if printed == "{stations[station]}." or cells[3 * index + station] == "main" {
          expect sole_leader(case, truth, scope) == station
        }
      }
    }
  }
}

test "a station that's named plainly leads alone, whatever went unlogged" (
  factory: Factory,
  guesses: [[[Bool; 3]; 5]; 4],
) {
  expect_plain_leaders_lead(Case { ticks: ticks_of(factory) }, guesses)
}

test "the options for silences match the model" (factory: Factory, silences: Silences) {
  expect_model(with_silences(ticks_of(factory), silences))
}

test "a station that's named plainly leads alone, whatever the options dropped" (
  factory: Factory,
  silences: Silences,
  guesses: [[[Bool; 3]; 5]; 4],
) {
  expect_plain_leaders_lead(with_silences(ticks_of(factory), silences), guesses)
}

test "the gains match the model, in any schedule" (ticks: List<Tick>, arms: [ArmCount; 3]?) {
  expect_model(with_gain(Case { ticks, tick_seconds: 7 }, arms))
}

test "the gains match the model, with every state in one unbroken shift" (
  seconds: [[Mark?; 3]; 24],
  arms: [ArmCount; 3]?,
) {
  ticks = seconds.map(marks => Tick { shift: :a, is_break: false, product: :a, marks })
  expect_model(with_gain(Case { ticks, tick_seconds: 7 }, arms))
}

test "the gains match the model, with short dropouts" (factory: Factory, arms: [ArmCount; 3]?) {
  expect_model(with_gain(Case { ticks: ticks_of(factory) }, arms))
}

// Each guess has a state for each station in an unlogged tick, and repeats after five ticks.
fn expect_plain_advice_holds(case: Case, guesses: [[[Mark; 3]; 5]]) {
  sections = case.sections()
  for index, advice in printed_column(case, "advice") {
    if advice != "best" { continue }
    for marks in guesses {
      truth = guessed(case.scheduled(), (station, now) => marks[now % marks.size][station])
      expect top_savers(case, truth, sections[index / 3].scope) == [index % 3]
    }
  }
}

test "a station that's advised plainly saves the most alone, whatever went unlogged" (
  factory: Factory,
  arms: [ArmCount; 3]?,
  guesses: [[[Mark; 3]; 5]; 4],
) {
  expect_plain_advice_holds(with_gain(Case { ticks: ticks_of(factory) }, arms), guesses)
}

test "pauses match the model, in any schedule" (ticks: List<Tick>, pauses: Pauses) {
  expect_model(with_pauses(Case { ticks, tick_seconds: 7 }, pauses))
}

test "pauses match the model, with every state in one unbroken shift" (
  seconds: [[Mark?; 3]; 24],
  pauses: Pauses,
  shows_gain: Bool,
) {
  ticks = seconds.map(marks => Tick { shift: :a, is_break: false, product: :a, marks })
  expect_model(with_pauses(Case { ticks, shows_gain }, pauses))
}

test "plain leaders and advice hold under the same --max-pause, whatever went unlogged" (
  factory: Factory,
  pauses: Pauses,
  arms: [ArmCount; 3]?,
  activity: [[[Bool; 3]; 5]; 4],
  marks: [[[Mark; 3]; 5]; 4],
) {
  case = with_pauses(Case { ticks: ticks_of(factory) }, pauses)
  expect_plain_leaders_lead(case, activity)
  expect_plain_advice_holds(with_gain(case, arms), marks)
}

test "--max-pause changes no time in any state, and no Lost time" (
  factory: Factory,
  silences: Silences,
  pauses: Pauses,
) {
  case = with_silences(ticks_of(factory), silences)
  headings = ["working", "waiting", "blocked", "down", "changeover", "unlogged", "lost"]
  expect printed_columns(with_pauses(case, pauses), headings) == printed_columns(case, headings)
}

test "a line that's nearly always busy matches the model" (lapses: [Lapse; 8], shows_gain: Bool) {
  expect_model(Case { ticks: busy_ticks(lapses), tick_seconds: 7, shows_gain })
}

test "while buffers fill, only the slowest station is advised without a warning" (
  cycles: [Cycle; 3],
  shows_gain: Bool,
) {
  made = report_on(Case { ticks: buffered_ticks(cycles), shows_gain }, :text)
  advised = stations.find_where(name => made.text.lines()[1].contains(name)) else return
  if cycles.any(cycle => cycle > cycles[advised]) {
    expect made.warnings.any(warning => warning.contains("If parts piled up"))
  }
}
