// A leader is doubted when the unlogged time could hide another.
import server/scenarios
import ../model_output { buffer_warning }
import ./inputs { Morning }
import ./outputs { doubtfully, plainly, verdict_lines, whole_report }

// Weld works for the whole hour, but its logger misses one second. Load works for a part of it.
fn dropout(load_starts: Str, load_stops: Str) -> Morning {
  Morning {
    stations: ["Load", "Weld"],
    log: [
      "06:00,Load,blocked",
      "{load_starts},Load,working",
      "{load_stops},Load,blocked",
      "07:00,Load,unlogged",
      "06:00,Weld,working",
      "06:30,Weld,unlogged",
      "06:30:01,Weld,working",
      "07:00,Weld,unlogged",
    ],
  }
}

test "a lead that comes from a rival's one-second dropout is doubted" with scenarios {
  warning = buffer_warning("Weld", "Load", "100.0%")
  section = """
    Main bottleneck: Load, though the unlogged time could hide another.
    Scheduled 60:00, of which 0:00 had no bottleneck.
    For 0:01, at least one station was unlogged and couldn't be compared.

    Station  Rank  Bottleneck  Share   Sole  Shifting  Runner-up
    Load        1       40:00  66.7%   0:01     39:59       0:00
    Weld        2       20:00  33.3%  20:00      0:00      39:59

    Station  Working  Waiting  Blocked  Down  Changeover  Unlogged  |   Lost  Held up
    Load       40:00     0:00    20:00  0:00        0:00      0:00  |  20:00    20:00
    Weld       59:59     0:00     0:00  0:00        0:00      0:01  |   0:00     0:00
    """
  advice = "Load leads, but too much is unlogged to be sure that an arm belongs there."
  expect dropout("06:10", "06:50").run() == whole_report(advice, [warning], section)
}

test "a dropout that can't change the leader casts no doubt" with scenarios {
  expect verdict_lines(dropout("06:25", "06:35").run()) == plainly("Weld")
}

test "a dropout in one shift casts doubt on another that's fully logged" with scenarios {
  morning = Morning {
    ..dropout("06:10", "06:50"),
    shifts: ["Night,06:00,06:30", "Day,06:30,07:00"],
  }

  expect verdict_lines(morning.run(), [buffer_warning("Weld", "Load", "100.0%")])
    == doubtfully("Load", sections: 6)
}

// Weld works until its log ends at 06:30, and Load is blocked until its own log ends.
fn short_logs(load_ends: Str) -> Morning {
  Morning {
    stations: ["Load", "Weld"],
    log: [
      "06:00,Load,blocked",
      "{load_ends},Load,unlogged",
      "06:00,Weld,working",
      "06:30,Weld,unlogged",
    ],
  }
}

test "the leader's least has to be more than a rival's most, and not just equal" with scenarios {
  expect verdict_lines(short_logs("07:00").run()) == plainly("Weld")
  expect verdict_lines(short_logs("06:30:01").run()) == plainly("Weld")
  expect verdict_lines(short_logs("06:30").run()) == doubtfully("Weld")
}

test "time that --max-silence drops casts doubt too" with scenarios {
  morning = Morning {
    stations: ["Load", "Weld"],
    log: ["05", "15", "25", "35", "45"].map(minute => "06:{minute},Load,working")
      + ["00", "10", "20", "31", "40", "50"].map(minute => "06:{minute},Weld,working")
      + ["06:00,Load,blocked", "06:55,Load,blocked", "07:00,Load,unlogged", "07:00,Weld,unlogged"],
  }

  expect verdict_lines(morning.run()) == plainly("Weld")
  expect verdict_lines(morning.run("--max-silence 10m")) == doubtfully("Load")
}

test "a third station's dropout could hand the lead to one that's fully logged" with scenarios {
  morning = Morning {
    stations: ["Load", "Weld", "Pack"],
    log: [
      "06:00,Load,working", "06:15,Load,blocked", "06:16,Load,working", "06:26,Load,blocked",
      "07:00,Load,unlogged", "06:00,Weld,waiting", "06:30,Weld,working", "06:50,Weld,waiting",
      "07:00,Weld,unlogged", "06:00,Pack,waiting", "06:15,Pack,working", "06:21,Pack,unlogged",
      "06:21:01,Pack,working", "06:27,Pack,waiting", "07:00,Pack,unlogged",
    ],
  }

  expect verdict_lines(morning.run()) == doubtfully("Load")
}
