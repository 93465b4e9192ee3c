// Runs the real main on the files that a test describes. This folder has those tests, with a file
// for each of the command's rules.
import server/scenarios { CommandResult, run_command }
import ../main { with_folder }
import ../model_input { File }

// The text of each of the five files.
pub data Files { line: Text, shifts: Text, breaks: Text, runs: Text, states: Text }

// Puts the files in the folder `in` of a simulated machine.
pub fn Files.install(self, scene: fn()) {
  with_folder(
    [
      ("in/line.csv", @line),
      ("in/shifts.csv", @shifts),
      ("in/breaks.csv", @breaks),
      ("in/runs.csv", @runs),
      ("in/states.csv", @states),
    ],
    scene,
  )
}

pub fn Files.run(self, options: Str = "") -> CommandResult {
  var outcome = CommandResult {}
  @install(() => { outcome = run_command("in {options}") })
  outcome
}

// Takes the files that the model's writer made.
pub fn Files.of(written: [File]) -> Files {
  [line, shifts, breaks, runs, states] =
    written.map(file => file.text()) else panic("there are five files")
  Files { line, shifts, breaks, runs, states }
}

const line_csv: Str = embed "../../example/line.csv"
const shifts_csv: Str = embed "../../example/shifts.csv"
const breaks_csv: Str = embed "../../example/breaks.csv"
const runs_csv: Str = embed "../../example/runs.csv"
const states_csv: Str = embed "../../example/states.csv"

pub const example = Files {
  line: line_csv,
  shifts: shifts_csv,
  breaks: breaks_csv,
  runs: runs_csv,
  states: states_csv,
}

// A short way to write the five files. A time that has no date is on 2027-01-04.
pub data Morning {
  stations: List<Text>,
  arms: List<Text>? = none,
  end: Text = "07:00",
  shifts: List<Text>? = none,  // Without these, the shift Day lasts from 06:00 until `end`.
  runs: List<Text>? = none,    // Without these, so does a run of Hinge.
  breaks: List<Text> = [],
  log: List<Text>,
  is_danish: Bool = false,  // The day comes first, and the cells have semicolons between them.
}

fn Morning.file(self, header: Str, rows: [Text]) -> Text {
  (date, separator) = if @is_danish { ("04-01-2027", ";") } else { ("2027-01-04", ",") }
  var text = "{header.replace(",", separator)}\n"
  for row in rows {
    cells = row.split(',').map(cell => if cell.find(':') == 2 { "{date} {cell}" } else { "{cell}" })
    text.add("{cells.join(separator)}\n")
  }

  text
}

fn Morning.line_file(self) -> Text {
  arms = @arms else return @file("station", @stations)
  @file("station,arms", List.filled_by(arms.size, index => "{@stations[index]},{arms[index]}"))
}

pub fn Morning.run(self, options: Str = "") -> CommandResult {
  files = Files {
    line: @line_file(),
    shifts: @file("shift,start,end", @shifts else ["Day,06:00,{@end}"]),
    breaks: @file("break,start,end", @breaks),
    runs: @file("product,start,end", @runs else ["Hinge,06:00,{@end}"]),
    states: @file("time,station,state", @log),
  }

  files.run(options)
}
