// Goes from the five files' contents to the finished report, without using any ports.
import zone { Zone }
import ./analysis { analyze }
import ./plan_files
import ./sections { sections_of }
import ./sheet { Sheet }
import ./state_log
import ./states { history_of }
import ./text_report

pub data Sheets { line: Sheet, shifts: Sheet, breaks: Sheet, runs: Sheet, states: Sheet }

pub fn make(sheets: Sheets, local: Zone) -> Text {
  stations = plan_files.read_line(sheets.line)
  schedule = plan_files.read_schedule(sheets.shifts, sheets.breaks, sheets.runs, local)
  logs = state_log.read_changes(sheets.states, stations, local)
  analysis = analyze(schedule, logs.map(changes => history_of(changes)))
  if analysis.periods.spans.is_empty() { fail sheets.shifts.error(1, "no time is scheduled") }
  text_report.render(sections_of(analysis), stations)
}
