// The command line, the files and the exit codes.
import cli
import csv
import io
import system
import tzdata
import ./local_time
import ./report { Sheets }
import ./sheet { InputError, Sheet }
import ./silences { Trust }

type Length = Duration where it >= 1s, "has to be at least 1s"

// The log's times lose their fractions, so a pause of 1.2 seconds may count as two.
type WholeSeconds = Duration where it.micros() % 1_000_000 == 0, "round up to whole seconds"
type PauseLength = WholeSeconds where it >= 1s, "has to be at least 1s"

// Shows which station limits a line's output, for each product and shift.
data Options {
  folder: cli.File,  // has line.csv, shifts.csv, breaks.csv, runs.csv and states.csv
  format: report.Format = :text,  // what to print
  gain: Bool,  // estimate what one more arm would gain at each station
  semicolons: Bool,  // separate CSV output with semicolons, as Danish Excel expects
  logged_until: Text?,  // each station kept its last state until this time
  max_silence: Length?,  // treat a longer gap between a station's rows as unlogged
  max_pause: PauseLength?,  // let an active stretch go on past a pause of up to this long
  zone: Text = "Europe/Copenhagen",  // the time zone of the factory's clocks
}

Options is cli.Cli {
  folder as "FOLDER",
  format as "--format",
  logged_until as "--logged-until TIME",
  max_silence as "--max-silence LENGTH",
  max_pause as "--max-pause LENGTH"
}

const bad_data: u8 = 1
const cannot_start: u8 = 2
const lost_output: u8 = 3

fn read_sheet(folder: Path, name: Str) -> Sheet { Sheet.decode(name, io.read("{folder}/{name}")) }

fn read_sheets(folder: Path) -> Sheets {
  Sheets {
    line: read_sheet(folder, "line.csv"),
    shifts: read_sheet(folder, "shifts.csv"),
    breaks: read_sheet(folder, "breaks.csv"),
    runs: read_sheet(folder, "runs.csv"),
    states: read_sheet(folder, "states.csv"),
  }
}

fn stop(exit_code: u8, message: Str) -> u8 {
  io.report(exit_code, "bottleneck: {system.unquoted_line(message)}")
}

type BadOption { message: Text }

fn settings_of(options: Options) -> report.Settings {
  // A pause that --max-pause covers in the log is still covered once its times lose their
  // fractions.
  claim if succeeds and options.max_pause is some(limit) {
    every start: Moment {
      every end: Moment {
        if end.micros() - start.micros() <= limit.micros() {
          local_time.second_of(end) - local_time.second_of(start) <= result.max_pause
        }
      }
    }
  }

  if options.gain and options.format is :timeline {
    fail BadOption { message: "--gain can't be used with --format timeline" }
  }

  local = tzdata.load(options.zone)
    else fail BadOption { message: "--zone needs a name like Europe/Copenhagen" }
  var trust = Trust { max_silence: options.max_silence?.seconds() }
  if options.logged_until is some(written) {
    moment = local_time.parse(written, local) catch problem {
      fail BadOption { message: "--logged-until {problem.message()}" }
    }

    trust.logged_until = local_time.second_of(moment)
  }

  separator: csv.Separator = if options.semicolons { ';' } else { ',' }
  report.Settings {
    local,
    trust,
    max_pause: options.max_pause?.seconds() else 0,
    format: options.format,
    separator,
    shows_gain: options.gain,
  }
}

fn main() -> u8 {
  options = cli.read<Options>("bottleneck") catch e { return cli.report(e) }
  settings = settings_of(options) catch e { return stop(cannot_start, e.message) }
  made = report.make(read_sheets(options.folder.path()), settings) catch e {
    return match e {
      InputError(mistake) => stop(bad_data, mistake.message())
      io.Error(reason) => stop(cannot_start, "{reason}")
    }
  }

  for warning in made.warnings {
    Log.line("bottleneck: warning: {system.unquoted_line(warning)}")
  }

  io.with_stdout(add => add(made.text)) catch e { return stop(lost_output, "output was lost: {e}") }

  0
}
