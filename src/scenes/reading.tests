// The files may be written in several ways, and their times in any zone.
import server/scenarios { CommandResult }
import ./inputs { Files, Morning, example }
import ./outputs { example_report, refusal, report_of }

test "a time with no offset is in the chosen zone" with scenarios {
  files = Files {
    ..example,
    breaks: "break,start,end\nCoffee,2027-01-04T13:30Z,2027-01-04T13:40Z\n",
  }

  expect files.run("--zone UTC").stdout == example_report
  expect files.run().stdout != example_report
}

// The clocks go back from 03:00 to 02:00 during this shift.
fn autumn_night(pack_starts: Str) -> Morning {
  Morning {
    stations: ["Weld", "Pack"],
    shifts: ["Night,2027-10-31 01:45,2027-10-31 03:00"],
    runs: ["Hinge,2027-10-31 01:45,2027-10-31 03:00"],
    log: [
      "2027-10-31 01:45,Weld,working",
      "2027-10-31 01:45,Pack,waiting",
      "2027-10-31 02:30+02:00,Weld,working",
      "2027-10-31 02:30+02:00,Pack,waiting",
      "{pack_starts},Pack,working",
      "2027-10-31 02:10+01:00,Weld,blocked",
      "2027-10-31T01:30Z,Pack,down",
      "2027-10-31 03:00,Weld,unlogged",
      "2027-10-31 03:00,Pack,unlogged",
    ],
  }
}

test "offsets tell the two hours apart when the clocks go back" with scenarios {
  stdout = """
    \u{feff}start,end,seconds,product,shift,bottleneck,runner_up
    2027-10-31 01:45:00+02:00,2027-10-31 02:50:00+02:00,3900,Hinge,Night,Weld,
    2027-10-31 02:50:00+02:00,2027-10-31 02:10:00+01:00,1200,Hinge,Night,Weld,Pack
    2027-10-31 02:10:00+01:00,2027-10-31 03:00:00+01:00,3000,Hinge,Night,Pack,

    """
  expect autumn_night("2027-10-31 02:50+02:00").run("--format timeline") == CommandResult { stdout }
}

test "a time that came twice is refused without its offset" with scenarios {
  expect autumn_night("2027-10-31 02:50").run() == refusal(
    1,
    `states.csv, line 6: "2027-10-31 02:50" came twice as the clocks went back, so write `
      + `"2027-10-31 02:50:00+02:00" for the first or "2027-10-31 02:50:00+01:00" for the second`,
  )
}

test "each file may have its own separator, form of time and spelling of names" with scenarios {
  files = Files {
    line: "\u{feff}Station\r\nSvejs, venstre\r\nMåling\r\n",
    shifts: "\u{feff}Start;End;Note;Shift\r\n04.01.2027 06.00;04.01.2027 06.20;a, b;Dag\r\n;;;\r\n",
    breaks: "break|start|end\nKaffe|04-01-2027 06:08|04-01-2027 06:10\n",
    runs: """
      product,start,end
      Plade;-A,2027-01-04 06:12,2027-01-04 06:20
      =Låg,2027-01-04 06:00,2027-01-04 06:12

      """,
    states: """
      time\tstation\tstate
      2027-01-04T06:00:00\tSvejs, venstre\tWorking
      2027-01-04T06:00:00\tMÅLING\twaiting
      2027-01-04T06:11:30.9\t måling \tWORKING
      2027-01-04T06:13:00\tsvejs, venstre\tblocked
      2027-01-04T06:20:00\tSvejs, venstre\tunlogged
      2027-01-04T06:20:00\tMåling\tunlogged

      """,
  }

  both = """
    Main bottleneck: Svejs, venstre.
    Scheduled 18:00, of which 0:00 had no bottleneck.

    Station         Rank  Bottleneck  Share  Sole  Shifting  Runner-up
    Svejs, venstre     1       11:00  61.1%  9:30      1:30       0:00
    Måling             2        7:00  38.9%  7:00      0:00       1:30

    Station         Working  Waiting  Blocked  Down  Changeover  Unlogged  |  Lost  Held up
    Svejs, venstre    11:00     0:00     7:00  0:00        0:00      0:00  |  7:00     7:00
    Måling             8:30     9:30     0:00  0:00        0:00      0:00  |  9:30     9:30
    """
  lid = """
    Main bottleneck: Svejs, venstre.
    Scheduled 10:00, of which 0:00 had no bottleneck.

    Station         Rank  Bottleneck   Share  Sole  Shifting  Runner-up
    Svejs, venstre     1       10:00  100.0%  9:30      0:30       0:00
    Måling             -        0:00    0.0%  0:00      0:00       0:30

    Station         Working  Waiting  Blocked  Down  Changeover  Unlogged  |  Lost  Held up
    Svejs, venstre    10:00     0:00     0:00  0:00        0:00      0:00  |  0:00     0:00
    Måling             0:30     9:30     0:00  0:00        0:00      0:00  |  9:30     9:30
    """
  plate = """
    Main bottleneck: Måling.
    Scheduled 8:00, of which 0:00 had no bottleneck.

    Station         Rank  Bottleneck  Share  Sole  Shifting  Runner-up
    Måling             1        7:00  87.5%  7:00      0:00       1:00
    Svejs, venstre     2        1:00  12.5%  0:00      1:00       0:00

    Station         Working  Waiting  Blocked  Down  Changeover  Unlogged  |  Lost  Held up
    Svejs, venstre     1:00     0:00     7:00  0:00        0:00      0:00  |  7:00     7:00
    Måling             8:00     0:00     0:00  0:00        0:00      0:00  |  0:00     0:00
    """
  expect files.run() == report_of(
    "One more arm should help most at Svejs, venstre.",
    [],
    [
      ("All products and shifts", both),
      ("Product =Låg, all shifts", lid),
      ("Product Plade;-A, all shifts", plate),
      ("All products, shift Dag", both),
      ("Product =Låg, shift Dag", lid),
      ("Product Plade;-A, shift Dag", plate),
    ],
  )
}
