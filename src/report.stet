// Goes from the five files' contents to the finished report, without using any ports.
import csv
import zone { Zone }
import ./analysis { analyze }
import ./csv_report
import ./plan_files
import ./sections { sections_of }
import ./sheet { Sheet }
import ./silences { Trust }
import ./state_log
import ./states { history_of }
import ./text_report

pub data Sheets { line: Sheet, shifts: Sheet, breaks: Sheet, runs: Sheet, states: Sheet }

pub type Format = text | csv | timeline

pub data Settings {
  local: Zone,
  trust: Trust = Trust {},
  format: Format = :text,
  separator: csv.Separator = ',',
}

pub data Report { text: Text, warnings: List<Text> }

pub fn make(sheets: Sheets, settings: Settings) -> Report {
  stations = plan_files.read_line(sheets.line)
  schedule = plan_files.read_schedule(sheets.shifts, sheets.breaks, sheets.runs, settings.local)
  var logs = state_log.read_changes(sheets.states, stations, settings.local)
  for edit changes in logs { settings.trust.apply(edit changes) }

  analysis = analyze(schedule, logs.map(changes => history_of(changes)))
  if analysis.periods.spans.is_empty() { fail sheets.shifts.error(1, "no time is scheduled") }

  var warnings = List<Text>()
  for station, name in stations {
    warnings.append(settings.trust.warnings(name, logs[station], analysis.periods, settings.local))
  }

  text = match settings.format {
    :text => text_report.render(analysis.grid, sections_of(analysis), stations, warnings)
    :csv => csv_report.totals(sections_of(analysis), stations, settings.separator)
    :timeline => csv_report.timeline(analysis, stations, settings.local, settings.separator)
  }

  Report { text, warnings }
}
