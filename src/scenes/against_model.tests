// The command's whole output is compared with the slow model's, on generated factories.
import csv
import server/scenarios
import ../factories {
  ArmCount, Factory, Pauses, Silences, ticks_of, with_gain, with_pauses, with_silences,
}
import ../model { Calendar, Case, Name, Tick }
import ../model_input { Order, Style, files_of, options_of, written_of }
import ../model_output {
  expected_text, expected_timeline, expected_totals, expected_warnings, without_padding,
  without_quotes,
}
import ./inputs { Files }
import ./outputs { warning_lines }

// Expects the model's warnings, and returns the standard output.
fn printed(files: Files, case: Case, style: Style, format: Str) -> Text {
  outcome = files.run("{options_of(case, style)} {format}")
  warnings = expected_warnings(case, written_of(case, style), format.contains("timeline"))
  expect outcome.stderr == warning_lines(warnings) and outcome.exit_code == 0
  outcome.stdout
}

fn expect_model(case: Case, style: Style, separator: csv.Separator = ';') {
  files = Files.of(files_of(case, style))
  expect without_padding(printed(files, case, style, ""))
    == expected_text(case, written_of(case, style))

  csv_options = if separator == ';' { "--format csv --semicolons" } else { "--format csv" }
  expect without_quotes(printed(files, case, style, csv_options), separator)
    == expected_totals(case)

  // The timeline can't be asked for with --gain.
  plain = Case { ..case, shows_gain: false }
  expect without_quotes(printed(files, plain, style, "--format timeline"))
    == expected_timeline(plain)
}

test "the command matches the model, in any zone and however its files are written" (
  factory: Factory,
  silences: Silences,
  calendar: Calendar,
  order: Order,
  is_from_excel: Bool,
  seed: u64,
) with scenarios {
  case = Case { ..with_silences(ticks_of(factory), silences), calendar }
  expect_model(case, Style { order, is_from_excel, seed })
}

test "--gain matches the model, with every other option" (
  factory: Factory,
  silences: Silences,
  calendar: Calendar,
  arms: [ArmCount; 3]?,
  style: Style,
) with scenarios {
  case = with_gain(Case { ..with_silences(ticks_of(factory), silences), calendar }, arms)
  expect_model(case, style)
}

test "--max-pause matches the model, in every format and with every other option" (
  factory: Factory,
  silences: Silences,
  pauses: Pauses,
  calendar: Calendar,
  arms: [ArmCount; 3]?,
  style: Style,
) with scenarios {
  plain = with_pauses(Case { ..with_silences(ticks_of(factory), silences), calendar }, pauses)
  case = if arms is none { plain } else { with_gain(plain, arms) }
  expect_model(case, style)
}

test "any shifts and breaks get the model's warnings, in any order and every format" (
  plan: [(Name?, Bool); 12],
  style: Style,
) with scenarios {
  ticks = plan.map(((shift, is_break)) => Tick { shift, is_break, product: none, marks: [none; 3] })
  case = Case { ticks }
  if case.scheduled().is_empty() { return }
  expect_model(case, style, separator: ',')
}
