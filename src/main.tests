// These tests run the real main on a simulated machine, which starts with the example's files.
import sim
import server/scenarios { CommandResult, run_command, start_command, write_file }
import ./factories {
  ArmCount, Factory, Pauses, Silences, ticks_of, with_gain, with_pauses, with_silences,
}
import ./model { Calendar, Case, Name, Tick }
import ./model_input { File, Order, Style, files_of, written_of, options_of }
import ./model_output {
  break_warning, buffer_warning, expected_text, expected_timeline, expected_totals,
  expected_warnings, lost_seconds_warning, without_padding, without_quotes,
}
import ./scenes/inputs { example }
import ./scenes/outputs {
  clash_refusal, example_report, plainly, refusal, short_timeline, verdict_lines, warning_lines,
  whole_report,
}

// Only this module can name main, so the tests in scenes/ start it through here.
pub fn with_folder(files: [(Str, [u8])], scene: fn()) {
  scenarios.run(main, autostart: false, files: files, scene: scene)
}

test "the example gives its report" with scenarios {
  example.install(() => {
    expect run_command("in") == CommandResult { stdout: example_report }
  })
}

test "a mistake in a file exits with 1, and prints no report" with scenarios {
  example.install(() => {
    write_file("in/shifts.csv", "shift,start,end\n")
    expect run_command("in") == refusal(1, "shifts.csv, line 1: no time is scheduled")
    write_file("in/line.csv", "station\nLoad\nPack\n")
    expect run_command("in") == refusal(1, `states.csv, line 3: "Weld" isn't a station on the line`)
    write_file("in/line.csv", concat(["station\nM", [0xe5], "ling\n"]))
    expect run_command("in")
      == refusal(1, "line.csv, line 2: this isn't UTF-8, so save the file as CSV UTF-8")
  })
}

test "a missing file or a wrong option exits with 2" with scenarios {
  example.install(() => {
    expect run_command("x") == refusal(2, `"x/line.csv": no such file or folder`)
    expect run_command("").exit_code == 2
    expect run_command("in --zone Jutland").exit_code == 2
  })
}

test "a reader that goes away ends the tool with 141" with scenarios {
  example.install(() => {
    process = start_command("in")
    process.close_output()
    expect process.wait_for_exit(1m) == 141
  })
}

// Replaces the example with one shift from 06:00 until `end`. The rows are given without a date.
fn write_minutes(end: Str, log: [Text], is_danish: Bool = false) {
  (date, separator) = if is_danish { ("04-01-2027", ";") } else { ("2027-01-04", ",") }
  span = "{date} 06:00,{date} {end}"
  rows = log.map(row => "{date} {row}\n")
  write_file("in/line.csv", "station\nLoad\nWeld\n")
  write_file("in/shifts.csv", "shift,start,end\nDay,{span}\n".replace(",", separator))
  write_file("in/breaks.csv", "break,start,end\n".replace(",", separator))
  write_file("in/runs.csv", "product,start,end\nHinge,{span}\n".replace(",", separator))
  write_file("in/states.csv", "time,station,state\n{rows.join("")}".replace(",", separator))
}

fn write_three_stations(end: Str, log: [Text]) {
  write_minutes(end, log)
  write_file("in/line.csv", "station\nLoad\nWeld\nPack\n")
}

test "a newest-first log with two states in one second is told to reverse its rows" with scenarios {
  example.install(() => {
    write_minutes("06:02", [
      "06:02:00,Pack,unlogged", "06:02:00,Weld,unlogged", "06:01:40,Pack,waiting",
      "06:01:30,Pack,working", "06:01:30,Weld,working", "06:01:30,Weld,waiting",
      "06:01:10,Pack,waiting", "06:01:00,Pack,working", "06:01:00,Weld,working",
      "06:01:00,Weld,waiting", "06:00:40,Pack,waiting", "06:00:30,Pack,working",
      "06:00:30,Weld,working", "06:00:30,Weld,waiting", "06:00:10,Pack,waiting",
      "06:00:00,Pack,working", "06:00:00,Weld,working", "06:00:00,Weld,waiting",
    ])
    write_file("in/line.csv", "station\nWeld\nPack\n")
    expect run_command("in") == clash_refusal(line: 19, other_line: 18)
  })
}

fn with_files(files: [File], scene: fn()) {
  scenarios.run(main, autostart: false, scene: () => {
    for file in files { write_file("in/{file.name}", file.text()) }
    scene()
  })
}

fn printed(case: Case, style: Style, format: Str) -> Text {
  outcome = run_command("in{options_of(case, style)} {format}")
  warnings = expected_warnings(case, written_of(case, style), format.contains("timeline"))
  expect outcome.stderr == warning_lines(warnings) and outcome.exit_code == 0
  outcome.stdout
}

test "the command matches the model, in any zone and however its files are written" (
  factory: Factory,
  silences: Silences,
  calendar: Calendar,
  order: Order,
  is_from_excel: Bool,
  seed: u64,
) with scenarios {
  case = Case { ..with_silences(ticks_of(factory), silences), calendar }
  style = Style { order, is_from_excel, seed }
  with_files(files_of(case, style), () => {
    expect without_padding(printed(case, style, "")) == expected_text(case, written_of(case, style))
    expect without_quotes(printed(case, style, "--format timeline")) == expected_timeline(case)
    expect without_quotes(printed(case, style, "--format csv --semicolons"), separator: ';')
      == expected_totals(case)
  })
}

test "--gain matches the model, with every other option" (
  factory: Factory,
  silences: Silences,
  calendar: Calendar,
  arms: [ArmCount; 3]?,
  style: Style,
) with scenarios {
  case = with_gain(Case { ..with_silences(ticks_of(factory), silences), calendar }, arms)
  with_files(files_of(case, style), () => {
    expect without_padding(printed(case, style, "")) == expected_text(case, written_of(case, style))
    expect without_quotes(printed(case, style, "--format csv --semicolons"), separator: ';')
      == expected_totals(case)
  })
}

test "--max-pause matches the model, in every format and with every other option" (
  factory: Factory,
  silences: Silences,
  pauses: Pauses,
  calendar: Calendar,
  arms: [ArmCount; 3]?,
  style: Style,
) with scenarios {
  plain = with_pauses(Case { ..with_silences(ticks_of(factory), silences), calendar }, pauses)
  case = if arms is none { plain } else { with_gain(plain, arms) }
  with_files(files_of(case, style), () => {
    expect without_padding(printed(case, style, "")) == expected_text(case, written_of(case, style))
    expect without_quotes(printed(plain, style, "--format timeline")) == expected_timeline(plain)
    expect without_quotes(printed(case, style, "--format csv --semicolons"), separator: ';')
      == expected_totals(case)
  })
}

test "any shifts and breaks get the model's warnings, in any order and every format" (
  plan: [(Name?, Bool); 12],
  style: Style,
) with scenarios {
  ticks = plan.map(((shift, is_break)) => Tick { shift, is_break, product: none, marks: [none; 3] })
  case = Case { ticks }
  if case.scheduled().is_empty() { return }
  with_files(files_of(case, style), () => {
    expect without_padding(printed(case, style, "")) == expected_text(case, written_of(case, style))
    expect without_quotes(printed(case, style, "--format timeline")) == expected_timeline(case)
    expect without_quotes(printed(case, style, "--format csv")) == expected_totals(case)
  })
}

type Damage = emptied | garbled | date_only | short_row | long_row | open_quote

// Returns a row with a mistake in one cell, or none if it would still make sense.
fn damaged(header: [Text], take row: List<Text>, column: Int, damage: Damage) -> List<Text>? {
  name = header[column].trim().lower_ascii()
  is_time = ["time", "start", "end"].has(name)
  match damage {
    // A row with nothing in it is passed over.
    :emptied if name != "note" and row.size > 1 => row[column] = " "
    :garbled if is_time or name == "state" or (name == "station" and row.size > 2) =>
      row[column].add("x")
    :date_only if is_time => row[column] = "2027-01-04"
    :short_row if row.size > 1 => { _ = row.remove(column) }
    :long_row if row.size > 1 => row.push("x")
    :open_quote => row[column] = "\"{row[column]}"
    else => return none
  }

  row
}

test "a mistake in any cell is refused, with its file and line" (
  factory: Factory,
  order: Order,
  is_from_excel: Bool,
  seed: u64,
  damage: Damage,
) with scenarios {
  var files = files_of(Case { ticks: ticks_of(factory) }, Style { order, is_from_excel, seed })
  edit file = files[Sim.below(files.size)]
  if file.rows.size == 1 { return }
  index = 1 + Sim.below(file.rows.size - 1)
  file.rows[index] =
    damaged(file.rows[0], file.rows[index], Sim.below(file.rows[0].size), damage) else return

  // Blank lines count too.
  blank_lines = Sim.below(3)
  for _ in 0..blank_lines { file.rows.insert(Sim.below(index + 1), []) }
  place = "bottleneck: {file.name}, line {index + blank_lines + 1}: "
  with_files(files, () => {
    outcome = run_command("in --zone UTC")
    expect outcome.stderr.first_bytes(place.size) == place
    expect outcome.exit_code == 1 and outcome.stdout == "" and outcome.stderr.lines().size == 1
  })
}
