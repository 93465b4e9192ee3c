// A busy station after the advised one is a sign that parts piled up between them.
import server/scenarios
import ../model_output { buffer_warning }
import ./inputs { Morning }
import ./outputs { plainly, verdict_lines, warning_lines, whole_report }

test "a busy station after the advised one is warned of, except in the timeline" with scenarios {
  morning = Morning {
    stations: ["Weld", "Pack"],
    log: [
      "06:00,Weld,working", "06:00,Pack,waiting", "06:00:30,Pack,working", "07:00,Weld,unlogged",
      "07:00,Pack,unlogged",
    ],
  }

  warning = buffer_warning("Pack", "Weld", "99.2%")
  section = """
    Main bottleneck: Weld.
    Scheduled 60:00, of which 0:00 had no bottleneck.

    Station  Rank  Bottleneck   Share   Sole  Shifting  Runner-up
    Weld        1       60:00  100.0%  60:00      0:00       0:00
    Pack        -        0:00    0.0%   0:00      0:00       0:00

    Station  Working  Waiting  Blocked  Down  Changeover  Unlogged  |  Lost  Held up
    Weld       60:00     0:00     0:00  0:00        0:00      0:00  |  0:00     0:00
    Pack       59:30     0:30     0:00  0:00        0:00      0:00  |  0:30     0:30
    """
  expect morning.run() == whole_report("One more arm should help most at Weld.", [warning], section)
  expect morning.run("--format csv").stderr == warning_lines([warning])
  expect morning.run("--format timeline").stderr == ""
}

test "the warning of a buffer goes by --gain's advice, and names the first that ties"
    with scenarios {
  morning = Morning {
    stations: ["Load", "Weld", "Drill", "Pack"],
    arms: ["0", "1", "1", "1"],
    log: [
      "06:00,Load,working", "06:33:20,Load,blocked", "06:33:21,Load,working",
      "06:50,Load,blocked",
      "06:55,Load,working", "07:00,Load,unlogged", "06:00,Weld,waiting", "06:33:20,Weld,working",
      "07:00,Weld,unlogged", "06:00,Drill,waiting", "06:00:10,Drill,working", "06:25,Drill,down",
      "06:30,Drill,working", "06:31:40,Drill,waiting", "06:35,Drill,working",
      "06:50,Drill,waiting",
      "06:52:30,Drill,working", "07:00,Drill,unlogged", "06:00,Pack,waiting",
      "06:03:20,Pack,working", "06:30,Pack,waiting", "06:31:40,Pack,working",
      "06:45,Pack,waiting",
      "06:46,Pack,working", "07:00,Pack,unlogged",
    ],
  }

  advice = "One more arm should help most at Weld, for about 1.7% more output."
  section = """
    Main bottleneck: Load.
    Scheduled 60:00, of which 0:00 had no bottleneck.

    Station  Rank  Bottleneck  Share   Sole  Shifting  Runner-up
    Load        1       33:20  55.6%  33:20      0:00       0:00
    Weld        2       26:40  44.4%  26:40      0:00       0:00
    Drill       -        0:00   0.0%   0:00      0:00       0:00
    Pack        -        0:00   0.0%   0:00      0:00       0:00

    Station  Working  Waiting  Blocked  Down  Changeover  Unlogged  |   Lost  Held up
    Load       54:59     0:00     5:01  0:00        0:00      0:00  |   5:01     5:01
    Weld       26:40    33:20     0:00  0:00        0:00      0:00  |  33:20    33:20
    Drill      49:00     6:00     0:00  5:00        0:00      0:00  |  11:00     6:00
    Pack       54:00     6:00     0:00  0:00        0:00      0:00  |   6:00     6:00

    Station  Arms  Limiting  Saved  Gain  Next limit
    Weld        1     26:40   1:00  1.7%        Pack
    Load        0     33:20   0:00  0.0%           -
    Drill       1      0:00   0:00  0.0%           -
    Pack        1      0:00   0:00  0.0%           -
    {advice}
    """
  expect morning.run("--gain")
    == whole_report(advice, [buffer_warning("Drill", "Weld", "90.0%")], section)
  expect verdict_lines(morning.run(), [buffer_warning("Drill", "Load", "90.0%")]) == plainly("Load")
}

// Each break also comes within a second of touching no shift, or of covering a whole one.
test "a busy earlier station, or a later one that only rounds to 90%, is no sign" with scenarios {
  morning = Morning {
    stations: ["Load", "Weld", "Pack"],
    shifts: ["Day,06:00:00,06:50:01", "Evening,06:50:01,07:00:00"],
    breaks: ["Early,05:30:00,06:00:01", "Repair,06:50:01,06:59:59"],
    log: [
      "06:00,Load,working", "06:00,Weld,working", "06:00,Pack,waiting", "06:05:02,Pack,working",
      "06:58:20,Load,blocked", "07:00,Load,unlogged", "07:00,Weld,unlogged",
      "07:00,Pack,unlogged",
    ],
  }

  expect verdict_lines(morning.run()) == plainly("Weld", sections: 6)
  expect morning.run().stdout.contains("Pack       45:00     5:01     0:00  0:00")
}
