// --max-pause lets a stretch go on past short pauses.
import server/scenarios { CommandResult }
import ./inputs { Morning, example }
import ./outputs { plainly, refusal, short_timeline, verdict_lines, whole_report }

// Load works for the first five minutes. These rows say what Weld does before it stops at 06:06:40.
fn weld_pauses(weld: [Text]) -> Morning {
  Morning {
    stations: ["Load", "Weld", "Pack"],
    end: "06:15",
    log: ["06:00,Weld,waiting"] + weld + [
      "06:06:40,Weld,blocked", "06:08:20,Weld,working", "06:13,Weld,blocked", "06:15,Weld,unlogged",
      "06:00,Load,working", "06:05,Load,blocked", "06:15,Load,unlogged", "06:00,Pack,waiting",
      "06:04:50,Pack,working", "06:08:20,Pack,waiting", "06:13,Pack,working", "06:15,Pack,unlogged",
    ],
  }
}

const two_short_pauses: List<Text> = [
  "06:01:40,Weld,working", "06:03:20,Weld,waiting", "06:03:22,Weld,working",
  "06:04:40,Weld,blocked", "06:04:42,Weld,working",
]

test "--max-pause names the station whose work was chopped up" with scenarios {
  morning = weld_pauses(two_short_pauses)
  section = """
    Main bottleneck: Weld.
    Scheduled 15:00, of which 0:00 had no bottleneck.

    Station  Rank  Bottleneck  Share  Sole  Shifting  Runner-up
    Weld        1        6:20  42.2%  4:40      1:40       3:16
    Load        2        5:00  33.3%  1:44      3:16       0:00
    Pack        3        3:40  24.4%  3:40      0:00       1:50

    Station  Working  Waiting  Blocked  Down  Changeover  Unlogged  |   Lost  Held up
    Load        5:00     0:00    10:00  0:00        0:00      0:00  |  10:00    10:00
    Weld        9:36     1:42     3:42  0:00        0:00      0:00  |   5:24     5:22
    Pack        5:30     9:30     0:00  0:00        0:00      0:00  |   9:30     9:30
    """
  expect morning.run("--max-pause 2s")
    == whole_report("One more arm should help most at Weld.", [], section)
  expect verdict_lines(morning.run()) == plainly("Pack")
}

test "--max-pause 1s doesn't cover two seconds" with scenarios {
  morning = weld_pauses(two_short_pauses)
  stdout = """
    \u{feff}scope,product,shift,station,scheduled,bottleneck,sole,shifting,runner_up,working,waiting,blocked,down,changeover,unlogged,lost,held_up,verdict
    all,,,Load,900,300,290,10,0,300,0,600,0,0,0,600,600,
    all,,,Weld,900,280,280,0,0,576,102,222,0,0,0,324,322,
    all,,,Pack,900,320,320,0,10,330,570,0,0,0,0,570,570,main
    product,Hinge,,Load,900,300,290,10,0,300,0,600,0,0,0,600,600,
    product,Hinge,,Weld,900,280,280,0,0,576,102,222,0,0,0,324,322,
    product,Hinge,,Pack,900,320,320,0,10,330,570,0,0,0,0,570,570,main
    shift,,Day,Load,900,300,290,10,0,300,0,600,0,0,0,600,600,
    shift,,Day,Weld,900,280,280,0,0,576,102,222,0,0,0,324,322,
    shift,,Day,Pack,900,320,320,0,10,330,570,0,0,0,0,570,570,main
    product_shift,Hinge,Day,Load,900,300,290,10,0,300,0,600,0,0,0,600,600,
    product_shift,Hinge,Day,Weld,900,280,280,0,0,576,102,222,0,0,0,324,322,
    product_shift,Hinge,Day,Pack,900,320,320,0,10,330,570,0,0,0,0,570,570,main

    """
  expect morning.run("--max-pause 1s --format csv") == CommandResult { stdout }
}

test "a pause of two states ends a stretch if they're too long together" with scenarios {
  morning = weld_pauses([
    "06:01:40,Weld,working", "06:03:20,Weld,blocked", "06:03:21,Weld,waiting",
    "06:03:23,Weld,working", "06:04:38,Weld,blocked", "06:04:40,Weld,waiting",
    "06:04:42,Weld,working",
  ])
  expect short_timeline(morning.run("--max-pause 3s --format timeline")) == """
    \u{feff}start,end,seconds,product,shift,bottleneck,runner_up
    06:00:00,06:04:50,290,Hinge,Day,Load,
    06:04:50,06:05:00,10,Hinge,Day,Load,Pack
    06:05:00,06:08:20,200,Hinge,Day,Pack,
    06:08:20,06:13:00,280,Hinge,Day,Weld,
    06:13:00,06:15:00,120,Hinge,Day,Pack,

    """
}

test "a pause adds nothing to a stretch, so it can't break a tie" with scenarios {
  morning = weld_pauses([
    "06:03:07,Weld,down", "06:04:10,Weld,blocked", "06:04:11,Weld,waiting",
    "06:04:13,Weld,working",
  ])
  expect short_timeline(morning.run("--max-pause 3s --format timeline")) == """
    \u{feff}start,end,seconds,product,shift,bottleneck,runner_up
    06:00:00,06:03:07,187,Hinge,Day,Load,
    06:03:07,06:04:10,63,Hinge,Day,Load,Weld
    06:04:10,06:04:13,3,Hinge,Day,Load,
    06:04:13,06:04:50,37,Hinge,Day,Load,Weld
    "06:04:50","06:05:00","10","Hinge","Day","Load","Weld + Pack"
    "06:05:00","06:06:40","100","Hinge","Day","Weld + Pack",""
    06:06:40,06:08:20,100,Hinge,Day,Pack,
    06:08:20,06:13:00,280,Hinge,Day,Weld,
    06:13:00,06:15:00,120,Hinge,Day,Pack,

    """
}

test "a stretch goes on past a pause that has a break and a new product in it" with scenarios {
  morning = Morning {
    ..weld_pauses(["06:01:40,Weld,working", "06:03:19,Weld,waiting", "06:04:21,Weld,working"]),
    runs: ["Hinge,06:00:00,06:03:50", "Lid,06:03:50,06:15:00"],
    breaks: ["Tea,06:03:20,06:04:20"],
  }

  expect short_timeline(morning.run("--max-pause 2s --format timeline")) == """
    \u{feff}start,end,seconds,product,shift,bottleneck,runner_up
    06:00:00,06:01:40,100,Hinge,Day,Load,
    06:01:40,06:03:19,99,Hinge,Day,Load,Weld
    06:03:19,06:03:20,1,Hinge,Day,Load,
    06:04:20,06:04:21,1,Lid,Day,Load,
    06:04:21,06:04:50,29,Lid,Day,Load,Weld
    "06:04:50","06:05:00","10","Lid","Day","Load","Weld + Pack"
    06:05:00,06:06:40,100,Lid,Day,Weld,Pack
    06:06:40,06:08:20,100,Lid,Day,Pack,
    06:08:20,06:13:00,280,Lid,Day,Weld,
    06:13:00,06:15:00,120,Lid,Day,Pack,

    """
}

test "--gain goes by the longer stretches, and a pause is still slack" with scenarios {
  morning = Morning { ..weld_pauses(two_short_pauses), arms: ["1", "1", "2"] }
  stdout = """
    \u{feff}scope,product,shift,station,scheduled,bottleneck,sole,shifting,runner_up,working,waiting,blocked,down,changeover,unlogged,lost,held_up,arms,limiting,saved,next_limit,advice,verdict
    all,,,Load,900,300,104,196,0,300,0,600,0,0,0,600,600,1,300,104,Weld,,
    all,,,Weld,900,380,280,100,196,576,102,222,0,0,0,324,322,1,380,190,,best,main
    all,,,Pack,900,220,220,0,110,330,570,0,0,0,0,570,570,2,220,73,,,
    product,Hinge,,Load,900,300,104,196,0,300,0,600,0,0,0,600,600,1,300,104,Weld,,
    product,Hinge,,Weld,900,380,280,100,196,576,102,222,0,0,0,324,322,1,380,190,,best,main
    product,Hinge,,Pack,900,220,220,0,110,330,570,0,0,0,0,570,570,2,220,73,,,
    shift,,Day,Load,900,300,104,196,0,300,0,600,0,0,0,600,600,1,300,104,Weld,,
    shift,,Day,Weld,900,380,280,100,196,576,102,222,0,0,0,324,322,1,380,190,,best,main
    shift,,Day,Pack,900,220,220,0,110,330,570,0,0,0,0,570,570,2,220,73,,,
    product_shift,Hinge,Day,Load,900,300,104,196,0,300,0,600,0,0,0,600,600,1,300,104,Weld,,
    product_shift,Hinge,Day,Weld,900,380,280,100,196,576,102,222,0,0,0,324,322,1,380,190,,best,main
    product_shift,Hinge,Day,Pack,900,220,220,0,110,330,570,0,0,0,0,570,570,2,220,73,,,

    """
  expect morning.run("--max-pause 2s --gain --format csv") == CommandResult { stdout }
}

// Each of Weld's pauses lasts 1.2 seconds.
const pauses_with_fractions = Morning {
  stations: ["Weld", "Pack"],
  end: "06:04:30",
  log: [
    "06:00:00,Weld,working", "06:00:00,Pack,working", "06:00:30,Weld,waiting",
    "06:00:31.2,Weld,working", "06:01:01.2,Weld,waiting", "06:01:02.4,Weld,working",
    "06:01:32.4,Weld,waiting", "06:01:33.6,Weld,working", "06:02:03.6,Weld,waiting",
    "06:02:04.8,Weld,working", "06:02:34.8,Weld,waiting", "06:02:36,Weld,working",
    "06:03:06,Weld,waiting", "06:03:07.2,Weld,working", "06:03:20,Pack,waiting",
    "06:03:37.2,Weld,waiting", "06:03:38.4,Weld,working", "06:04:08.4,Weld,waiting",
    "06:04:09.6,Weld,working", "06:04:39.6,Weld,waiting", "06:04:40,Weld,unlogged",
    "06:04:40,Pack,unlogged",
  ],
}

test "--max-pause 2s covers pauses of 1.2 seconds, however it's written" with scenarios {
  for length in ["2s", "2.0s", "2000ms", "0.5m"] {
    expect verdict_lines(pauses_with_fractions.run("--max-pause {length}")) == plainly("Weld")
  }
}

test "a --max-pause with a fraction of a second is told to round up" with scenarios {
  format = each("", "--format csv")
  for length in ["1.2s", "1.5s", "1999ms", "2.000001s", "0.5s", "999ms", "0.01m"] {
    expect pauses_with_fractions.run("--max-pause {length} {format}")
      == refusal(2, "--max-pause: round up to whole seconds (see --help)")
  }
}

test "unlike --max-pause, --max-silence may have a fraction of a second" with scenarios {
  expect pauses_with_fractions.run("--max-silence 200.5s")
    == pauses_with_fractions.run("--max-silence 200s")
}

test "a --max-pause that's 0, or can't be read, is a wrong option" with scenarios {
  expect example.run("--max-pause 0s")
    == refusal(2, "--max-pause: has to be at least 1s (see --help)")

  unreadable = "--max-pause has to be a length of time, such as 250ms, 30s or 1h30m (see --help)"
  for length in ["2", "-2s", "short", "''"] {
    expect example.run("--max-pause {length}") == refusal(2, unreadable)
  }
}
