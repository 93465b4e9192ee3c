// A log whose times may have lost their seconds is warned of.
import server/scenarios { CommandResult }
import ../model_output { lost_seconds_warning }
import ./inputs { Morning }
import ./outputs { clash_refusal, refusal, warning_lines, whole_report }

const log_with_seconds: List<Text> = [
  "06:00:00,Load,blocked", "06:00:00,Weld,waiting", "06:00:05,Weld,working",
  "06:00:40,Load,working", "06:00:55,Weld,waiting", "06:01:05,Weld,working",
  "06:01:10,Load,blocked", "06:01:40,Load,working", "06:01:55,Weld,waiting",
  "06:02:05,Weld,working", "06:02:10,Load,blocked", "06:02:40,Load,working",
  "06:02:55,Weld,waiting", "06:03:00,Load,unlogged", "06:03:00,Weld,unlogged",
]

test "a log that has its seconds names Weld, with no warning" with scenarios {
  morning = Morning {
    stations: ["Load", "Weld"],
    end: "06:03:00",
    log: log_with_seconds,
    is_danish: true,
  }

  section = """
    Main bottleneck: Weld.
    Scheduled 3:00, of which 0:05 had no bottleneck.

    Station  Rank  Bottleneck  Share  Sole  Shifting  Runner-up
    Weld        1        2:30  83.3%  1:35      0:55       0:00
    Load        2        0:25  13.9%  0:25      0:00       0:55

    Station  Working  Waiting  Blocked  Down  Changeover  Unlogged  |  Lost  Held up
    Load        1:20     0:00     1:40  0:00        0:00      0:00  |  1:40     1:35
    Weld        2:30     0:30     0:00  0:00        0:00      0:00  |  0:30     0:25
    """
  expect morning.run() == whole_report("One more arm should help most at Weld.", [], section)
}

test "the same log without its seconds names Load, with a warning" with scenarios {
  morning = Morning {
    stations: ["Load", "Weld"],
    end: "06:03",
    log: log_with_seconds.map(row => "{row[..5]}{row[8..]}"),
    is_danish: true,
  }

  section = """
    Main bottleneck: Load.
    Scheduled 3:00, of which 0:00 had no bottleneck.

    Station  Rank  Bottleneck   Share  Sole  Shifting  Runner-up
    Load        1        3:00  100.0%  3:00      0:00       0:00
    Weld        -        0:00    0.0%  0:00      0:00       0:00

    Station  Working  Waiting  Blocked  Down  Changeover  Unlogged  |  Lost  Held up
    Load        3:00     0:00     0:00  0:00        0:00      0:00  |  0:00     0:00
    Weld        0:00     3:00     0:00  0:00        0:00      0:00  |  3:00     3:00
    """
  expect morning.run()
    == whole_report("One more arm should help most at Load.", [lost_seconds_warning], section)
}

test "a repeated row, or two stations in one minute, is no sign of lost seconds" with scenarios {
  morning = Morning {
    stations: ["Load", "Weld"],
    end: "06:10",
    log: [
      "06:00,Load,blocked", "06:00,Weld,working", "06:04,Load,working", "06:04,Load,working",
      "06:07,Load,blocked", "06:07,Weld,down", "06:10,Load,unlogged", "06:10,Weld,unlogged",
    ],
    is_danish: true,
  }

  section = """
    Main bottleneck: Weld.
    For 3:00 of its time as the bottleneck, it was down or being changed over.
    Scheduled 10:00, of which 0:00 had no bottleneck.

    Station  Rank  Bottleneck   Share   Sole  Shifting  Runner-up
    Weld        1       10:00  100.0%  10:00      0:00       0:00
    Load        -        0:00    0.0%   0:00      0:00       0:00

    Station  Working  Waiting  Blocked  Down  Changeover  Unlogged  |  Lost  Held up
    Load        3:00     0:00     7:00  0:00        0:00      0:00  |  7:00     7:00
    Weld        7:00     0:00     0:00  3:00        0:00      0:00  |  3:00     0:00
    """
  expect morning.run() == whole_report("One more arm should help most at Weld.", [], section)
}

// Load has two states at 06:07.
const whole_minutes = Morning {
  stations: ["Load", "Weld"],
  end: "06:10:00",
  log: [
    "06:00:00,Load,blocked", "06:00:00,Weld,working", "06:04:00,Load,working",
    "06:07:00,Load,waiting", "06:07:00,Load,blocked", "06:10:00,Load,unlogged",
    "06:10:00,Weld,unlogged",
  ],
}

test "a log in which one time kept its seconds gets no warning" with scenarios {
  var morning = whole_minutes
  morning.log.insert(5, "06:08:30,Weld,down")
  section = """
    Main bottleneck: Weld.
    For 1:30 of its time as the bottleneck, it was down or being changed over.
    Scheduled 10:00, of which 0:00 had no bottleneck.

    Station  Rank  Bottleneck   Share   Sole  Shifting  Runner-up
    Weld        1       10:00  100.0%  10:00      0:00       0:00
    Load        -        0:00    0.0%   0:00      0:00       0:00

    Station  Working  Waiting  Blocked  Down  Changeover  Unlogged  |  Lost  Held up
    Load        3:00     0:00     7:00  0:00        0:00      0:00  |  7:00     7:00
    Weld        8:30     0:00     0:00  1:30        0:00      0:00  |  1:30     0:00
    """
  expect morning.run() == whole_report("One more arm should help most at Weld.", [], section)
}

test "CSV output has the warning on standard error only, and its names as given" with scenarios {
  timeline = """
    \u{feff}start,end,seconds,product,shift,bottleneck,runner_up
    2027-01-04 06:00:00+01:00,2027-01-04 06:10:00+01:00,600,Hinge,Day,Weld,

    """
  expect whole_minutes.run("--format timeline")
    == CommandResult { stdout: timeline, stderr: warning_lines([lost_seconds_warning]) }

  name = each("007", "3-4")
  renamed = Morning { ..whole_minutes, runs: ["{name},06:00:00,06:10:00"] }
  totals = """
    \u{feff}scope,product,shift,station,scheduled,bottleneck,sole,shifting,runner_up,working,waiting,blocked,down,changeover,unlogged,lost,held_up,verdict
    all,,,Load,600,0,0,0,0,180,0,420,0,0,0,420,420,
    all,,,Weld,600,600,600,0,0,600,0,0,0,0,0,0,0,main
    product,{name},,Load,600,0,0,0,0,180,0,420,0,0,0,420,420,
    product,{name},,Weld,600,600,600,0,0,600,0,0,0,0,0,0,0,main
    shift,,Day,Load,600,0,0,0,0,180,0,420,0,0,0,420,420,
    shift,,Day,Weld,600,600,600,0,0,600,0,0,0,0,0,0,0,main
    product_shift,{name},Day,Load,600,0,0,0,0,180,0,420,0,0,0,420,420,
    product_shift,{name},Day,Weld,600,600,600,0,0,600,0,0,0,0,0,0,0,main

    """
  expect renamed.run("--format csv")
    == CommandResult { stdout: totals, stderr: warning_lines([lost_seconds_warning]) }
}

test "lost seconds are warned of first, even from rows outside the schedule" with scenarios {
  morning = Morning {
    stations: ["Load", "Weld", "Pack"],
    end: "06:10:00",
    log: [
      "05:58:00,Load,waiting", "05:58:00,Load,blocked", "06:00:00,Weld,working",
      "06:04:00,Load,working", "06:05:00,Weld,working", "06:07:00,Load,blocked",
    ],
  }

  section = """
    Main bottleneck: Weld, though the unlogged time could hide another.
    Scheduled 10:00, of which 0:30 had no bottleneck.
    For 10:00, at least one station was unlogged and couldn't be compared.

    Station  Rank  Bottleneck  Share  Sole  Shifting  Runner-up
    Weld        1        9:30  95.0%  9:30      0:00       0:00
    Load        -        0:00   0.0%  0:00      0:00       0:00
    Pack        -        0:00   0.0%  0:00      0:00       0:00

    Station  Working  Waiting  Blocked  Down  Changeover  Unlogged  |  Lost  Held up
    Load        3:00     0:00     2:30  0:00        0:00      4:30  |  2:30     2:30
    Weld        9:30     0:00     0:00  0:00        0:00      0:30  |  0:00     0:00
    Pack        0:00     0:00     0:00  0:00        0:00     10:00  |  0:00     0:00
    """
  expect morning.run("--logged-until '2027-01-04 06:09:30' --max-silence 5m") == whole_report(
    "Weld leads, but too much is unlogged to be sure that an arm belongs there.",
    [lost_seconds_warning, "Pack has no rows, so all its time is unlogged."],
    section,
  )
}

// The option drops the state in the second row, which is then like the first or unlike it.
test "--max-silence neither brings nor hides the warning of lost seconds" with scenarios {
  rest: List<Text> = ["06:00,Load,down", "06:10,Load,unlogged", "06:10,Weld,unlogged"]
  repeated = Morning { stations: ["Load", "Weld"], end: "06:10", log: ["06:00,Load,down"] + rest }
  expect repeated.run("--max-silence 5m").stderr == ""
  overruled = Morning { ..repeated, log: ["06:00,Load,unlogged"] + rest }
  expect overruled.run("--max-silence 5m").stderr == warning_lines([lost_seconds_warning])
}

test "seconds in the other files don't hide the warning of lost seconds" with scenarios {
  morning = Morning { ..whole_minutes, end: "06:09:30", breaks: ["Tea,06:06:10,06:08:20"] }
  expect morning.run().stderr == warning_lines([lost_seconds_warning])
}

test "a log that's refused gets no warning of lost seconds" with scenarios {
  newest_first = Morning { ..whole_minutes, log: whole_minutes.log.reversed() }
  expect newest_first.run() == clash_refusal(line: 5, other_line: 4)
  unscheduled = Morning { ..whole_minutes, shifts: [] }
  expect unscheduled.run() == refusal(1, "shifts.csv, line 1: no time is scheduled")
}
