// These tests run the real main on the example's files, and cover its exit codes. Those of each
// rule are in scenes/.
import server/scenarios { CommandResult, run_command, start_command, write_file }
import ./scenes/inputs { example }
import ./scenes/outputs { example_report, refusal }

// Only this module can name main, so the tests in scenes/ start it through here.
pub fn with_folder(files: [(Str, [u8])], scene: fn()) {
  scenarios.run(main, autostart: false, files: files, scene: scene)
}

test "the example gives its report" with scenarios {
  expect example.run() == CommandResult { stdout: example_report }
}

test "a mistake in a file exits with 1, and prints no report" with scenarios {
  example.install(() => {
    write_file("in/shifts.csv", "shift,start,end\n")
    expect run_command("in") == refusal(1, "shifts.csv, line 1: no time is scheduled")
    write_file("in/line.csv", "station\nLoad\nPack\n")
    expect run_command("in") == refusal(1, `states.csv, line 3: "Weld" isn't a station on the line`)
    write_file("in/line.csv", concat(["station\nM", [0xe5], "ling\n"]))
    expect run_command("in")
      == refusal(1, "line.csv, line 2: this isn't UTF-8, so save the file as CSV UTF-8")
  })
}

test "a missing file or a wrong option exits with 2" with scenarios {
  example.install(() => {
    expect run_command("x") == refusal(2, `"x/line.csv": no such file or folder`)
    expect run_command("").exit_code == 2
    expect run_command("in --zone Jutland").exit_code == 2
  })
}

test "a reader that goes away ends the tool with 141" with scenarios {
  example.install(() => {
    process = start_command("in")
    process.close_output()
    expect process.wait_for_exit(1m) == 141
  })
}
