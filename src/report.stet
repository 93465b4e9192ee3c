// Goes from the five files' contents to the finished report, without using any ports.
import csv
import zone { Zone }
import ./analysis { Analysis, analyze }
import ./buffers
import ./csv_report
import ./findings { Finding, findings_of, overall }
import ./gain { Arms }
import ./lost_seconds
import ./misplaced_breaks
import ./plan_files
import ./schedule { Schedule }
import ./sheet { Sheet }
import ./silences { Trust }
import ./state_log
import ./states { Change, History, is_in_order, state_at }
import ./text_report

pub data Sheets { line: Sheet, shifts: Sheet, breaks: Sheet, runs: Sheet, states: Sheet }

pub type Format = text | csv | timeline

pub data Settings {
  local: Zone,
  trust: Trust = Trust {},
  max_pause: Size = 0,  // This is in seconds. With 0, every pause ends a stretch.
  format: Format = :text,
  separator: csv.Separator = ',',
  shows_gain: Bool = false,
}

pub data Report { text: Text, warnings: List<Text> }

// A row says that the station was active, and the options don't rule out that it still was.
spec fn is_vouched_for(rows: [Change], second: Int, trust: Trust) -> Bool {
  (any row in rows {
    row.state.is_active
      and row.second <= second
      and if trust.max_silence is some(limit) { second < row.second + limit }
  })
    and ((any row in rows { second < row.second })
      or (trust.logged_until is some(end) and second < end))
}

fn analyze_logs(
  schedule: Schedule,
  take logs: List<List<Change>>,
  trust: Trust,
  max_pause: Size,
) -> Analysis {
  proved require every rows in logs { is_in_order(rows) }
  claim result.roles.size == (old logs).size
  claim result.grid.max_pause == max_pause

  // The slices are this schedule's. The claims after these would hold of no slices at all.
  claim every second: Int {
    if schedule.is_scheduled(second) { result.slices.held_at(second) is not none }
  }

  claim every slice in result.slices.spans {
    every second in slice.start..slice.end {
      schedule.counts_under(second, result.periods.spans[slice.value].value)
    }
  }

  // What the options drop is unlogged in the grid, which the totals and the doubts are made from.
  claim every station, rows in old logs {
    every index, slice in result.slices.spans {
      every second in slice.start..slice.end {
        result.grid.states[station][index] == trust.state_in(rows, second)
      }
    }
  }

  // Nobody is blamed once they've been silent for too long, or after their log has ended.
  claim every station, rows in old logs {
    every index, slice in result.slices.spans {
      every second in slice.start..slice.end {
        if result.roles[station][index] is not :bystander { is_vouched_for(rows, second, trust) }
      }
    }
  }

  var histories = List<History>()
  for changes in take logs { histories.push(trust.history(changes)) }
  analyze(schedule, histories, max_pause)
}

// The five files, as they were read. The logs are in the line's order.
data Input {
  stations: List<Text>,
  arms: List<Arms>?,  // These are only read for --gain.
  schedule: Schedule,
  logs: List<List<Change>>,
}

fn read_input(sheets: Sheets, settings: Settings) -> Input {
  claim if succeeds {
    every rows in result.logs { is_in_order(rows) }
  }

  stations = plan_files.read_line(sheets.line)
  arms = if settings.shows_gain { some(plan_files.read_arms(sheets.line, stations)) } else { none }
  schedule = plan_files.read_schedule(sheets.shifts, sheets.breaks, sheets.runs, settings.local)
  logs = state_log.read_changes(sheets.states, stations, settings.local)
  if schedule.is_empty() { fail sheets.shifts.error(1, "no time is scheduled") }
  Input { stations, arms, schedule, logs }
}

// Returns the warnings that every format gets, in the order that they're given.
fn Input.warnings(self, trust: Trust, local: Zone) -> List<Text> {
  proved require every rows in @logs { is_in_order(rows) }

  var warnings = List<Text>()
  if lost_seconds.is_suspected(@logs, local) { warnings.push(lost_seconds.warning) }
  if misplaced_breaks.warning(@schedule) is some(warning) { warnings.push(warning) }

  for station, name in @stations {
    warnings.append(trust.warnings(name, @logs[station], @schedule, local))
  }

  warnings
}

// The text and the CSV have sections, and so advice, which can bring one more warning.
fn report_by_section(
  findings: [Finding],
  stations: [Text],
  take warnings: List<Text>,
  settings: Settings,
) -> Report {
  first = overall(findings)
  if buffers.warning(first.advice(), first.summary, stations) is some(warning) {
    warnings.push(warning)
  }

  text = if settings.format is :text {
    text_report.render(findings, stations, warnings)
  } else {
    csv_report.totals(findings, stations, settings.separator)
  }

  Report { text, warnings }
}

pub fn make(sheets: Sheets, settings: Settings) -> Report {
  input = read_input(sheets, settings)
  warnings = input.warnings(settings.trust, settings.local)
  analysis = analyze_logs(input.schedule, take input.logs, settings.trust, settings.max_pause)
  match settings.format {
    :text | :csv =>
      report_by_section(findings_of(analysis, input.arms), input.stations, warnings, settings)
    :timeline => Report {
      text: csv_report.timeline(analysis, input.stations, settings.local, settings.separator),
      warnings,
    }
  }
}
