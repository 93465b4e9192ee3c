// A break that may have the wrong date is warned of.
import server/scenarios { CommandResult }
import ../model_output { break_warning, buffer_warning, lost_seconds_warning }
import ./inputs { Morning }
import ./outputs { warning_lines, whole_report }

test "a lunch in the wrong year is warned of, and still applies as written" with scenarios {
  morning = Morning {
    stations: ["Weld", "Pack"],
    breaks: ["Lunch,2026-01-04 06:20:00,2026-01-04 06:50:00"],
    log: [
      "06:00,Weld,working", "06:00,Pack,waiting", "06:20,Weld,waiting", "06:20,Pack,down",
      "06:50,Weld,working", "06:50,Pack,waiting", "06:55,Weld,waiting", "07:00,Weld,unlogged",
      "07:00,Pack,unlogged",
    ],
  }

  section = """
    Main bottleneck: Pack.
    For 30:00 of its time as the bottleneck, it was down or being changed over.
    Scheduled 60:00, of which 5:00 had no bottleneck.

    Station  Rank  Bottleneck  Share   Sole  Shifting  Runner-up
    Pack        1       30:00  50.0%  30:00      0:00       0:00
    Weld        2       25:00  41.7%  25:00      0:00       0:00

    Station  Working  Waiting  Blocked   Down  Changeover  Unlogged  |   Lost  Held up
    Weld       25:00    35:00     0:00   0:00        0:00      0:00  |  35:00     0:00
    Pack        0:00    30:00     0:00  30:00        0:00      0:00  |  60:00    25:00
    """
  warning = break_warning(count: 1, first_line: 2)
  expect morning.run() == whole_report("One more arm should help most at Pack.", [warning], section)
}

test "a break that swallows a shift counts, and so does one that ends as a shift starts"
    with scenarios {
  morning = Morning {
    stations: ["Weld", "Pack"],
    shifts: ["Day,06:00:00,06:30:00", "Evening,06:30:00,07:00:00"],
    breaks: [
      "Coffee,06:11:40,06:13:20",
      "Lunch,06:25:00,2027-01-05 06:30:00",
      "Early,05:30:00,06:00:00",
    ],
    log: [
      "06:00,Weld,working", "06:00,Pack,working", "06:10,Weld,blocked", "06:10,Pack,waiting",
      "06:15,Pack,working", "07:00,Weld,unlogged", "07:00,Pack,unlogged",
    ],
  }

  stdout = """
    \u{feff}start,end,seconds,product,shift,bottleneck,runner_up
    "2027-01-04 06:00:00+01:00","2027-01-04 06:10:00+01:00","600","Hinge","Day","Weld + Pack",""
    2027-01-04 06:10:00+01:00,2027-01-04 06:11:40+01:00,100,Hinge,Day,,
    2027-01-04 06:13:20+01:00,2027-01-04 06:15:00+01:00,100,Hinge,Day,,
    2027-01-04 06:15:00+01:00,2027-01-04 06:25:00+01:00,600,Hinge,Day,Pack,

    """
  stderr = warning_lines([break_warning(count: 2, first_line: 3)])
  expect morning.run("--max-pause 2s --format timeline") == CommandResult { stdout, stderr }
}

test "breaks are warned of after lost seconds, and ahead of silences and buffers" with scenarios {
  morning = Morning {
    stations: ["Load", "Weld", "Pack"],
    breaks: ["", "Tea,07:00,07:10"],
    log: [
      "06:00,Load,waiting", "06:00,Load,working", "06:01,Weld,working", "07:00,Load,unlogged",
      "07:00,Weld,unlogged",
    ],
  }

  expect morning.run("--format {each("text", "csv")}").stderr == warning_lines([
    lost_seconds_warning,
    break_warning(count: 1, first_line: 3),
    "Pack has no rows, so all its time is unlogged.",
    buffer_warning("Weld", "Load", "98.3%"),
  ])
}
