// A mistake in a file is refused, with its file and line.
import sim
import server/scenarios
import ../factories { Factory, ticks_of }
import ../model { Case }
import ../model_input { Order, Style, files_of }
import ./inputs { Files, Morning }
import ./outputs { clash_refusal, refusal }

const sound_input = Morning {
  stations: ["Weld", "Pack"],
  shifts: ["Dag,06:00:00,06:20:00"],
  runs: ["P1,06:00:00,06:12:00", "P2,06:12:00,06:20:00"],
  breaks: ["Kaffe,06:08:00,06:10:00"],
  log: [
    "06:00:00,Weld,working", "06:00:00,Pack,waiting", "06:11:30,Pack,working",
    "06:13:00,Weld,blocked", "06:20:00,Weld,unlogged", "06:20:00,Pack,unlogged",
  ],
}

test "runs that overlap by a second are refused, at the one that starts later" with scenarios {
  morning = Morning { ..sound_input, runs: ["Lid,06:11:59,06:20:00", "Hinge,06:00:00,06:12:00"] }
  expect morning.run() == refusal(1, "runs.csv, line 2: this overlaps line 3")
}

test "breaks that cover every shift are refused, with no warning of them" with scenarios {
  morning = Morning { ..sound_input, breaks: ["Holiday,00:00:00,2027-01-05 00:00:00"] }
  expect morning.run() == refusal(1, "shifts.csv, line 1: no time is scheduled")
}

test "a newest-first log with two states in one second is told to reverse its rows" with scenarios {
  morning = Morning {
    stations: ["Weld", "Pack"],
    end: "06:02",
    log: [
      "06:02:00,Pack,unlogged", "06:02:00,Weld,unlogged", "06:01:40,Pack,waiting",
      "06:01:30,Pack,working", "06:01:30,Weld,working", "06:01:30,Weld,waiting",
      "06:01:10,Pack,waiting", "06:01:00,Pack,working", "06:01:00,Weld,working",
      "06:01:00,Weld,waiting", "06:00:40,Pack,waiting", "06:00:30,Pack,working",
      "06:00:30,Weld,working", "06:00:30,Weld,waiting", "06:00:10,Pack,waiting",
      "06:00:00,Pack,working", "06:00:00,Weld,working", "06:00:00,Weld,waiting",
    ],
  }

  expect morning.run() == clash_refusal(line: 19, other_line: 18)
}

type Damage = emptied | garbled | date_only | short_row | long_row | open_quote

// Returns a row with a mistake in one cell, or none if it would still make sense.
fn damaged(header: [Text], take row: List<Text>, column: Int, damage: Damage) -> List<Text>? {
  name = header[column].trim().lower_ascii()
  is_time = ["time", "start", "end"].has(name)
  match damage {
    // A row with nothing in it is passed over.
    :emptied if name != "note" and row.size > 1 => row[column] = " "
    :garbled if is_time or name == "state" or (name == "station" and row.size > 2) =>
      row[column].add("x")
    :date_only if is_time => row[column] = "2027-01-04"
    :short_row if row.size > 1 => { _ = row.remove(column) }
    :long_row if row.size > 1 => row.push("x")
    :open_quote => row[column] = "\"{row[column]}"
    else => return none
  }

  row
}

test "a mistake in any cell is refused, with its file and line" (
  factory: Factory,
  order: Order,
  is_from_excel: Bool,
  seed: u64,
  damage: Damage,
) with scenarios {
  var files = files_of(Case { ticks: ticks_of(factory) }, Style { order, is_from_excel, seed })
  edit file = files[Sim.below(files.size)]
  if file.rows.size == 1 { return }
  index = 1 + Sim.below(file.rows.size - 1)
  file.rows[index] =
    damaged(file.rows[0], file.rows[index], Sim.below(file.rows[0].size), damage) else return

  // Blank lines count too.
  blank_lines = Sim.below(3)
  for _ in 0..blank_lines { file.rows.insert(Sim.below(index + 1), []) }
  place = "bottleneck: {file.name}, line {index + blank_lines + 1}: "
  outcome = Files.of(files).run("--zone UTC")
  expect outcome.stderr.first_bytes(place.size) == place
  expect outcome.exit_code == 1 and outcome.stdout == "" and outcome.stderr.lines().size == 1
}
