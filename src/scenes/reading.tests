// The files may be written in several ways, and their times in any zone.
import server/scenarios
import ./inputs { Files, example }
import ./outputs { example_report }

test "a time with no offset is in the chosen zone" with scenarios {
  files = Files {
    ..example,
    breaks: "break,start,end\nCoffee,2027-01-04T13:30Z,2027-01-04T13:40Z\n",
  }

  expect files.run("--zone UTC").stdout == example_report
  expect files.run().stdout != example_report
}
