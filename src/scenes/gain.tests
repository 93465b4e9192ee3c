// --gain estimates what one more arm would add at each station.
import server/scenarios { CommandResult }
import ./inputs { Files, Morning, example }
import ./outputs { example_report, refusal, report_of, whole_report }

const fault_at_load = Morning {
  stations: ["Load", "Weld", "Pack"],
  end: "06:30",
  log: [
    "06:00,Load,down", "06:00,Weld,waiting", "06:00,Pack,waiting", "06:18,Load,working",
    "06:20,Load,blocked", "06:20,Weld,working", "06:22,Pack,working", "06:23,Load,working",
    "06:25,Pack,waiting", "06:29,Load,blocked", "06:30,Load,unlogged", "06:30,Weld,unlogged",
    "06:30,Pack,unlogged",
  ],
}

test "--gain advises Weld, when the main bottleneck was mostly down" with scenarios {
  advice = "One more arm should help most at Weld, for about 15.4% more output."
  section = """
    Main bottleneck: Load.
    For 18:00 of its time as the bottleneck, it was down or being changed over.
    Scheduled 30:00, of which 0:00 had no bottleneck.

    Station  Rank  Bottleneck  Share   Sole  Shifting  Runner-up
    Load        1       20:00  66.7%  20:00      0:00       0:00
    Weld        2       10:00  33.3%  10:00      0:00       0:00
    Pack        -        0:00   0.0%   0:00      0:00       0:00

    Station  Working  Waiting  Blocked   Down  Changeover  Unlogged  |   Lost  Held up
    Load        8:00     0:00     4:00  18:00        0:00      0:00  |  22:00     4:00
    Weld       10:00    20:00     0:00   0:00        0:00      0:00  |  20:00    20:00
    Pack        3:00    27:00     0:00   0:00        0:00      0:00  |  27:00    27:00

    Station  Arms  Limiting  Saved   Gain  Next limit
    Weld        1     10:00   4:00  15.4%        Load
    Load        1      2:00   1:00   3.4%           -
    Pack        1      0:00   0:00   0.0%           -
    {advice}
    """
  expect fault_at_load.run("--gain") == whole_report(advice, [], section)
}

test "--gain adds up the products' savings, and names the next limit of each" with scenarios {
  morning = Morning {
    stations: ["Load", "Weld", "Pack"],
    end: "06:45",
    runs: ["Hinge,06:00:00,06:25:00", "Bracket,06:25:00,06:45:00"],
    breaks: ["Coffee,06:10,06:15"],
    log: [
      "06:00,Load,blocked", "06:00,Weld,working", "06:00,Pack,waiting", "06:02,Load,working",
      "06:05,Pack,working", "06:08,Pack,waiting", "06:24,Load,blocked", "06:29,Pack,working",
      "06:30,Load,working", "06:35,Load,blocked", "06:45,Load,unlogged", "06:45,Weld,unlogged",
      "06:45,Pack,unlogged",
    ],
  }

  both = """
    Main bottleneck: Weld.
    Scheduled 40:00, of which 0:00 had no bottleneck.

    Station  Rank  Bottleneck   Share   Sole  Shifting  Runner-up
    Weld        1       40:00  100.0%  40:00      0:00       0:00
    Load        -        0:00    0.0%   0:00      0:00       0:00
    Pack        -        0:00    0.0%   0:00      0:00       0:00

    Station  Working  Waiting  Blocked  Down  Changeover  Unlogged  |   Lost  Held up
    Load       22:00     0:00    18:00  0:00        0:00      0:00  |  18:00    18:00
    Weld       40:00     0:00     0:00  0:00        0:00      0:00  |   0:00     0:00
    Pack       19:00    21:00     0:00  0:00        0:00      0:00  |  21:00    21:00

    Station  Arms  Limiting  Saved   Gain   Next limit
    Weld        1     40:00   7:00  21.2%  Load + Pack
    Load        1      0:00   0:00   0.0%            -
    Pack        1      0:00   0:00   0.0%            -
    One more arm should help most at Weld, for about 21.2% more output.
    """
  hinge = """
    Main bottleneck: Weld.
    Scheduled 20:00, of which 0:00 had no bottleneck.

    Station  Rank  Bottleneck   Share   Sole  Shifting  Runner-up
    Weld        1       20:00  100.0%  20:00      0:00       0:00
    Load        -        0:00    0.0%   0:00      0:00       0:00
    Pack        -        0:00    0.0%   0:00      0:00       0:00

    Station  Working  Waiting  Blocked  Down  Changeover  Unlogged  |   Lost  Held up
    Load       17:00     0:00     3:00  0:00        0:00      0:00  |   3:00     3:00
    Weld       20:00     0:00     0:00  0:00        0:00      0:00  |   0:00     0:00
    Pack        3:00    17:00     0:00  0:00        0:00      0:00  |  17:00    17:00

    Station  Arms  Limiting  Saved   Gain  Next limit
    Weld        1     20:00   3:00  17.6%        Load
    Load        1      0:00   0:00   0.0%           -
    Pack        1      0:00   0:00   0.0%           -
    One more arm should help most at Weld, for about 17.6% more output.
    """
  bracket = """
    Main bottleneck: Weld.
    Scheduled 20:00, of which 0:00 had no bottleneck.

    Station  Rank  Bottleneck   Share   Sole  Shifting  Runner-up
    Weld        1       20:00  100.0%  20:00      0:00       0:00
    Load        -        0:00    0.0%   0:00      0:00       0:00
    Pack        -        0:00    0.0%   0:00      0:00       0:00

    Station  Working  Waiting  Blocked  Down  Changeover  Unlogged  |   Lost  Held up
    Load        5:00     0:00    15:00  0:00        0:00      0:00  |  15:00    15:00
    Weld       20:00     0:00     0:00  0:00        0:00      0:00  |   0:00     0:00
    Pack       16:00     4:00     0:00  0:00        0:00      0:00  |   4:00     4:00

    Station  Arms  Limiting  Saved   Gain  Next limit
    Weld        1     20:00   4:00  25.0%        Pack
    Load        1      0:00   0:00   0.0%           -
    Pack        1      0:00   0:00   0.0%           -
    One more arm should help most at Weld, for about 25.0% more output.
    """
  advice = "One more arm should help most at Weld, for about 21.2% more output."
  expect morning.run("--gain") == report_of(
    advice,
    [],
    [
      ("All products and shifts", both),
      ("Product Hinge, all shifts", hinge),
      ("Product Bracket, all shifts", bracket),
      ("All products, shift Day", both),
      ("Product Hinge, shift Day", hinge),
      ("Product Bracket, shift Day", bracket),
    ],
  )
}

test "--gain may doubt its leader, even where the main bottleneck is plain" with scenarios {
  morning = Morning {
    stations: ["Load", "Weld", "Pack"],
    end: "06:25",
    log: [
      "06:00,Load,down", "06:00,Weld,waiting", "06:00,Pack,waiting", "06:15,Load,working",
      "06:19,Load,unlogged", "06:20,Load,blocked", "06:20,Weld,working", "06:25,Load,unlogged",
      "06:25,Weld,unlogged", "06:25,Pack,unlogged",
    ],
  }

  advice = "Weld leads with about 11.1% more output, but too much is unlogged to be sure."
  section = """
    Main bottleneck: Load.
    For 15:00 of its time as the bottleneck, it was down or being changed over.
    Scheduled 25:00, of which 1:00 had no bottleneck.
    For 1:00, at least one station was unlogged and couldn't be compared.

    Station  Rank  Bottleneck  Share   Sole  Shifting  Runner-up
    Load        1       19:00  76.0%  19:00      0:00       0:00
    Weld        2        5:00  20.0%   5:00      0:00       0:00
    Pack        -        0:00   0.0%   0:00      0:00       0:00

    Station  Working  Waiting  Blocked   Down  Changeover  Unlogged  |   Lost  Held up
    Load        4:00     0:00     5:00  15:00        0:00      1:00  |  20:00     5:00
    Weld        5:00    20:00     0:00   0:00        0:00      0:00  |  20:00    19:00
    Pack        0:00    25:00     0:00   0:00        0:00      0:00  |  25:00    24:00

    Station  Arms  Limiting  Saved   Gain  Next limit
    Weld        1      5:00   2:30  11.1%           -
    Load        1      4:00   2:00   8.7%           -
    Pack        1      0:00   0:00   0.0%           -
    {advice}
    """
  expect morning.run("--gain") == whole_report(advice, [], section)
}

test "--gain finds a tie between stations with different numbers of arms" with scenarios {
  morning = Morning {
    stations: ["Load", "Weld", "Pack"],
    arms: ["1", "2", "1"],
    end: "06:15",
    log: [
      "06:00,Load,working", "06:00,Weld,waiting", "06:00,Pack,waiting", "06:06,Load,blocked",
      "06:06,Weld,working", "06:15,Load,unlogged", "06:15,Weld,unlogged", "06:15,Pack,unlogged",
    ],
  }

  advice = "Load and Weld tie, each with about 25.0% more output."
  section = """
    Main bottleneck: Weld.
    Scheduled 15:00, of which 0:00 had no bottleneck.

    Station  Rank  Bottleneck  Share  Sole  Shifting  Runner-up
    Weld        1        9:00  60.0%  9:00      0:00       0:00
    Load        2        6:00  40.0%  6:00      0:00       0:00
    Pack        -        0:00   0.0%  0:00      0:00       0:00

    Station  Working  Waiting  Blocked  Down  Changeover  Unlogged  |   Lost  Held up
    Load        6:00     0:00     9:00  0:00        0:00      0:00  |   9:00     9:00
    Weld        9:00     6:00     0:00  0:00        0:00      0:00  |   6:00     6:00
    Pack        0:00    15:00     0:00  0:00        0:00      0:00  |  15:00    15:00

    Station  Arms  Limiting  Saved   Gain  Next limit
    Load        1      6:00   3:00  25.0%           -
    Weld        2      9:00   3:00  25.0%           -
    Pack        1      0:00   0:00   0.0%           -
    {advice}
    """
  expect morning.run("--gain") == whole_report(advice, [], section)
}

test "--gain advises nobody, when two stations limit the line together" with scenarios {
  morning = Morning {
    stations: ["Load", "Weld", "Pack"],
    end: "06:10",
    log: [
      "06:00,Load,working", "06:00,Weld,working", "06:00,Pack,waiting", "06:04,Pack,working",
      "06:10,Load,unlogged", "06:10,Weld,unlogged", "06:10,Pack,unlogged",
    ],
  }

  advice = "The log doesn't show where one more arm would help."
  section = """
    Main bottleneck: Load and Weld, in a tie.
    Scheduled 10:00, of which 0:00 had no bottleneck.

    Station  Rank  Bottleneck   Share  Sole  Shifting  Runner-up
    Load        1       10:00  100.0%  0:00     10:00       0:00
    Weld        1       10:00  100.0%  0:00     10:00       0:00
    Pack        -        0:00    0.0%  0:00      0:00       0:00

    Station  Working  Waiting  Blocked  Down  Changeover  Unlogged  |  Lost  Held up
    Load       10:00     0:00     0:00  0:00        0:00      0:00  |  0:00     0:00
    Weld       10:00     0:00     0:00  0:00        0:00      0:00  |  0:00     0:00
    Pack        6:00     4:00     0:00  0:00        0:00      0:00  |  4:00     4:00

    Station  Arms  Limiting  Saved  Gain  Next limit
    Load        1     10:00   0:00  0.0%        Weld
    Weld        1     10:00   0:00  0.0%        Load
    Pack        1      0:00   0:00  0.0%           -
    {advice}
    """
  expect morning.run("--gain") == whole_report(advice, [], section)
}

test "--gain adds five columns to the CSV, ahead of the verdict" with scenarios {
  morning = Morning {
    stations: ["Load", "Weld", "Oven"],
    arms: ["1", "2", "0"],
    end: "06:30",
    shifts: ["Day,06:00:00,06:15:00", "Evening,06:15:00,06:40:00"],
    log: [
      "06:00,Load,working", "06:00,Weld,waiting", "06:00,Oven,waiting", "06:08:01,Load,blocked",
      "06:08:01,Weld,changeover", "06:10,Weld,working", "06:20,Weld,blocked",
      "06:20,Oven,working", "06:40,Load,unlogged", "06:40,Weld,unlogged", "06:40,Oven,unlogged",
    ],
  }

  stdout = """
    \u{feff}scope;product;shift;station;scheduled;bottleneck;sole;shifting;runner_up;working;waiting;blocked;down;changeover;unlogged;lost;held_up;arms;limiting;saved;next_limit;advice;verdict
    all;;;Load;2400;481;481;0;0;481;0;1919;0;0;0;1919;1919;1;481;240;;best;
    all;;;Weld;2400;719;719;0;0;600;481;1200;0;119;0;1800;1681;2;600;200;;;
    all;;;Oven;2400;1200;1200;0;0;1200;1200;0;0;0;0;1200;1200;0;1200;0;;;main
    product;Hinge;;Load;1800;481;481;0;0;481;0;1319;0;0;0;1319;1319;1;481;240;;best;
    product;Hinge;;Weld;1800;719;719;0;0;600;481;600;0;119;0;1200;1081;2;600;200;;;main
    product;Hinge;;Oven;1800;600;600;0;0;600;1200;0;0;0;0;1200;1200;0;600;0;;;
    product;;;Load;600;0;0;0;0;0;0;600;0;0;0;600;600;1;0;0;;;
    product;;;Weld;600;0;0;0;0;0;0;600;0;0;0;600;600;2;0;0;;;
    product;;;Oven;600;600;600;0;0;600;0;0;0;0;0;0;0;0;600;0;;;main
    shift;;Day;Load;900;481;481;0;0;481;0;419;0;0;0;419;419;1;481;240;;best;main
    shift;;Day;Weld;900;419;419;0;0;300;481;0;0;119;0;600;481;2;300;100;;;
    shift;;Day;Oven;900;0;0;0;0;0;900;0;0;0;0;900;900;0;0;0;;;
    shift;;Evening;Load;1500;0;0;0;0;0;0;1500;0;0;0;1500;1500;1;0;0;;;
    shift;;Evening;Weld;1500;300;300;0;0;300;0;1200;0;0;0;1200;1200;2;300;100;;best;
    shift;;Evening;Oven;1500;1200;1200;0;0;1200;300;0;0;0;0;300;300;0;1200;0;;;main
    product_shift;Hinge;Day;Load;900;481;481;0;0;481;0;419;0;0;0;419;419;1;481;240;;best;main
    product_shift;Hinge;Day;Weld;900;419;419;0;0;300;481;0;0;119;0;600;481;2;300;100;;;
    product_shift;Hinge;Day;Oven;900;0;0;0;0;0;900;0;0;0;0;900;900;0;0;0;;;
    product_shift;Hinge;Evening;Load;900;0;0;0;0;0;0;900;0;0;0;900;900;1;0;0;;;
    product_shift;Hinge;Evening;Weld;900;300;300;0;0;300;0;600;0;0;0;600;600;2;300;100;;best;
    product_shift;Hinge;Evening;Oven;900;600;600;0;0;600;300;0;0;0;0;300;300;0;600;0;;;main
    product_shift;;Evening;Load;600;0;0;0;0;0;0;600;0;0;0;600;600;1;0;0;;;
    product_shift;;Evening;Weld;600;0;0;0;0;0;0;600;0;0;0;600;600;2;0;0;;;
    product_shift;;Evening;Oven;600;600;600;0;0;600;0;0;0;0;0;0;0;0;600;0;;;main

    """
  expect morning.run("--gain --format csv --semicolons") == CommandResult { stdout }
}

test "a wrong number of arms is refused with --gain, and ignored without it" with scenarios {
  morning = Morning { ..fault_at_load, arms: ["1", "two", "1"] }
  expect morning.run("--gain")
    == refusal(1, `line.csv, line 3: "two" isn't a whole number of arms from 0 to 99`)
  stdout = """
    \u{feff}scope,product,shift,station,scheduled,bottleneck,sole,shifting,runner_up,working,waiting,blocked,down,changeover,unlogged,lost,held_up,verdict
    all,,,Load,1800,1200,1200,0,0,480,0,240,1080,0,0,1320,240,main
    all,,,Weld,1800,600,600,0,0,600,1200,0,0,0,0,1200,1200,
    all,,,Pack,1800,0,0,0,0,180,1620,0,0,0,0,1620,1620,
    product,Hinge,,Load,1800,1200,1200,0,0,480,0,240,1080,0,0,1320,240,main
    product,Hinge,,Weld,1800,600,600,0,0,600,1200,0,0,0,0,1200,1200,
    product,Hinge,,Pack,1800,0,0,0,0,180,1620,0,0,0,0,1620,1620,
    shift,,Day,Load,1800,1200,1200,0,0,480,0,240,1080,0,0,1320,240,main
    shift,,Day,Weld,1800,600,600,0,0,600,1200,0,0,0,0,1200,1200,
    shift,,Day,Pack,1800,0,0,0,0,180,1620,0,0,0,0,1620,1620,
    product_shift,Hinge,Day,Load,1800,1200,1200,0,0,480,0,240,1080,0,0,1320,240,main
    product_shift,Hinge,Day,Weld,1800,600,600,0,0,600,1200,0,0,0,0,1200,1200,
    product_shift,Hinge,Day,Pack,1800,0,0,0,0,180,1620,0,0,0,0,1620,1620,

    """
  expect morning.run("--format csv") == CommandResult { stdout }
}

test "without --gain, the arms may be empty or come twice" with scenarios {
  files = Files { ..example, line: "arms,station,arms\n0,Load,\n,Weld,0\n100,Pack,3\n" }
  expect files.run() == CommandResult { stdout: example_report }
}

test "--gain with the timeline is a wrong option" with scenarios {
  expect example.run("--gain --format timeline")
    == refusal(2, "--gain can't be used with --format timeline")
}
