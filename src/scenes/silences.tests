// A station's log may fall silent or stop early, and two options say what that means.
import server/scenarios
import ./inputs { Files, example }
import ./outputs { refusal }

test "silences are warned of, and the options settle them" with scenarios {
  files = Files {
    ..example,
    line: "station\nWeld\n",
    states: "time,station,state\n2027-01-04 13:00,Weld,working\n",
  }

  warning = "Weld's last row is at 2027-01-04 13:00:00+01:00, so the 110:00 scheduled after it "
    + "is unlogged. If it kept its state, use --logged-until.\n"
  plain = files.run()
  expect plain.exit_code == 0 and plain.stderr == "bottleneck: warning: {warning}"
  expect plain.stdout.contains(warning) and plain.stdout.contains("which 110:00 had no")

  vouched = "--logged-until 2027-01-04T14:50"
  expect files.run("{vouched} --max-silence 110m").stdout.contains("which 10:00 had no")
  expect files.run("{vouched} --max-silence 109m").stdout.contains("which 110:00 had no")
  expect files.run("--logged-until 14:50")
    == refusal(2, "--logged-until isn't a date and time like 2027-01-04 06:00:00")
  expect files.run("--max-silence 0s").exit_code == 2
}
