// A station's log may fall silent or stop early, and two options say what that means.
import server/scenarios
import ./inputs { Files, Morning, example }
import ./outputs { refusal, report_of }

test "silences are warned of, and the options settle them" with scenarios {
  files = Files {
    ..example,
    line: "station\nWeld\n",
    states: "time,station,state\n2027-01-04 13:00,Weld,working\n",
  }

  warning = "Weld's last row is at 2027-01-04 13:00:00+01:00, so the 110:00 scheduled after it "
    + "is unlogged. If it kept its state, use --logged-until.\n"
  plain = files.run()
  expect plain.exit_code == 0 and plain.stderr == "bottleneck: warning: {warning}"
  expect plain.stdout.contains(warning) and plain.stdout.contains("which 110:00 had no")

  vouched = "--logged-until 2027-01-04T14:50"
  expect files.run("{vouched} --max-silence 110m").stdout.contains("which 10:00 had no")
  expect files.run("{vouched} --max-silence 109m").stdout.contains("which 110:00 had no")
  expect files.run("--logged-until 14:50")
    == refusal(2, "--logged-until isn't a date and time like 2027-01-04 06:00:00")
  expect files.run("--max-silence 0s").exit_code == 2
}

test "a silence of an hour and a second is warned of, and one of an hour isn't" with scenarios {
  morning = Morning {
    stations: ["Load", "Weld"],
    end: "09:00:00",
    runs: [],
    log: [
      "06:00:00,Load,working", "06:00:00,Weld,waiting", "07:00:00,Weld,waiting",
      "07:00:01,Load,blocked", "07:30:00,Weld,working", "08:00:00,Load,blocked",
      "08:00:00,Weld,changeover", "08:30:01,Weld,waiting", "09:00:00,Load,unlogged",
    ],
  }

  advice = "Load and Weld tie, so one more arm at just one of them may help little."
  warnings: List<Text> = [
    "Load was silent for over an hour 1 time, first from 2027-01-04 06:00:00+00:00, and is taken "
      + "to have kept its state. If its logger was off, use --max-silence.",
    "Weld's last row is at 2027-01-04 08:30:01+00:00, so the 29:59 scheduled after it is "
      + "unlogged. If it kept its state, use --logged-until.",
  ]
  section = """
    Main bottleneck: Load and Weld, in a tie.
    Scheduled 180:00, of which 59:58 had no bottleneck.
    For 29:59, at least one station was unlogged and couldn't be compared.

    Station  Rank  Bottleneck  Share   Sole  Shifting  Runner-up
    Load        1       60:01  33.3%  60:01      0:00       0:00
    Weld        1       60:01  33.3%  60:01      0:00       0:00

    Station  Working  Waiting  Blocked  Down  Changeover  Unlogged  |    Lost  Held up
    Load       60:01     0:00   119:59  0:00        0:00      0:00  |  119:59    60:01
    Weld       30:00    90:00     0:00  0:00       30:01     29:59  |  120:01    60:01
    """
  expect morning.run("--zone Europe/London") == report_of(advice, warnings, [
    ("All products and shifts", section),
    ("Outside product runs, all shifts", section),
    ("All products, shift Day", section),
    ("Outside product runs, shift Day", section),
  ])
}
