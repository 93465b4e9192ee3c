// Builds what the command should print, or picks out a part of what it did print.
import server/scenarios { CommandResult }

pub const example_report: Str = embed "../../example/report.txt"

pub fn refusal(exit_code: u8, message: Str) -> CommandResult {
  CommandResult { exit_code, stderr: "bottleneck: {message}\n" }
}

pub fn clash_refusal(line: Int, other_line: Int) -> CommandResult {
  refusal(
    1,
    "states.csv, line {line}: line {other_line} has another state at the same time, and this "
      + "station's rows are out of order. If the newest come first, reverse the rows, since sorting "
      + "by time would leave these two backwards",
  )
}

pub fn warning_lines(warnings: [Text]) -> Text {
  warnings.map(warning => "bottleneck: warning: {warning}\n").join("")
}

// Each section is given as its title and its text.
pub fn report_of(advice: Str, warnings: [Text], sections: [(Str, Str)]) -> CommandResult {
  CommandResult {
    stdout: "Shifting bottleneck report. Times are minutes:seconds.\n{advice}\n"
      + warnings.map(warning => "Warning: {warning}\n").join("")
      + sections.map(((title, text)) => "\n== {title} ==\n{text}\n").join(""),
    stderr: warning_lines(warnings),
  }
}

// What's printed for one product and one shift, when all four sections read the same.
pub fn whole_report(advice: Str, warnings: [Text], section: Str) -> CommandResult {
  report_of(advice, warnings, [
    ("All products and shifts", section),
    ("Product Hinge, all shifts", section),
    ("All products, shift Day", section),
    ("Product Hinge, shift Day", section),
  ])
}

// Returns the timeline without its dates and offsets.
pub fn short_timeline(outcome: CommandResult) -> Text {
  expect outcome.exit_code == 0 and outcome.stderr == ""
  outcome.stdout.replace("2027-01-04 ", "").replace("+01:00", "")
}

// Returns the advice, and then the line that names the main bottleneck in each section.
pub fn verdict_lines(outcome: CommandResult, warnings: [Text] = []) -> List<Text> {
  expect outcome.exit_code == 0 and outcome.stderr == warning_lines(warnings)
  lines = outcome.stdout.lines().map(line => "{line}")
  [lines[1]] + lines.filter(line => line.starts_with("Main bottleneck: "))
}

pub fn plainly(name: Str, sections: Size = 4) -> List<Text> {
  ["One more arm should help most at {name}."] + List.filled(sections, "Main bottleneck: {name}.")
}

pub fn doubtfully(name: Str, sections: Size = 4) -> List<Text> {
  ["{name} leads, but too much is unlogged to be sure that an arm belongs there."]
    + List.filled(sections, "Main bottleneck: {name}, though the unlogged time could hide another.")
}
