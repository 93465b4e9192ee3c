// The command line, the files and the exit codes.
import cli
import io
import system
import tzdata
import ./report { Sheets }
import ./sheet { InputError, Sheet }

// Shows which station limits a line's output, for each product and shift.
data Options {
  folder: cli.File,  // has line.csv, shifts.csv, breaks.csv, runs.csv and states.csv
  format: report.Format = :text,  // what to print
  semicolons: Bool,  // separate CSV output with semicolons, as Danish Excel expects
  zone: Text = "Europe/Copenhagen",  // the time zone of the factory's clocks
}

Options is cli.Cli { folder as "FOLDER", format as "--format" }

const bad_data: u8 = 1
const unreadable_file: u8 = 2
const lost_output: u8 = 3

fn read_sheet(folder: Path, name: Str) -> Sheet { Sheet.decode(name, io.read("{folder}/{name}")) }

fn read_sheets(folder: Path) -> Sheets {
  Sheets {
    line: read_sheet(folder, "line.csv"),
    shifts: read_sheet(folder, "shifts.csv"),
    breaks: read_sheet(folder, "breaks.csv"),
    runs: read_sheet(folder, "runs.csv"),
    states: read_sheet(folder, "states.csv"),
  }
}

fn stop(exit_code: u8, message: Str) -> u8 {
  io.report(exit_code, "bottleneck: {system.unquoted_line(message)}")
}

fn main() -> u8 {
  options = cli.read<Options>("bottleneck") catch e { return cli.report(e) }
  local = tzdata.load(options.zone)
    else return cli.report(cli.invalid("bottleneck", "--zone needs a name like Europe/Copenhagen"))
  settings = report.Settings {
    local,
    format: options.format,
    separator: if options.semicolons { ';' } else { ',' },
  }

  output = report.make(read_sheets(options.folder.path()), settings) catch e {
    return match e {
      InputError(mistake) => stop(bad_data, mistake.message())
      io.Error(reason) => stop(unreadable_file, "{reason}")
    }
  }

  io.with_stdout(add => add(output)) catch e { return stop(lost_output, "output was lost: {e}") }

  0
}
