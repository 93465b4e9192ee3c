// --format csv and --format timeline write rows for a spreadsheet.
import server/scenarios { CommandResult }
import ./inputs { Morning, example }
import ./outputs { short_timeline }

test "the totals can be printed as CSV, in seconds" with scenarios {
  output = example.run("--format csv").stdout
  rows = output.lines()
  expect rows.size == 1 + 8 * 3
  expect output.starts_with("\u{feff}scope,product,shift,station,scheduled,bottleneck,")
  expect rows[2] == "all,,,Weld,6600,4800,3960,840,0,4800,120,1080,360,240,0,1800,1200,main"
  expect example.run("--format csv --semicolons").stdout == output.replace(",", ";")
}

test "the timeline shows each move of the bottleneck, and leaves out the break" with scenarios {
  output = example.run("--format timeline").stdout
  expect output.replace("2027-01-04 ", "").replace(":00+01:00", "") == """
    \u{feff}start,end,seconds,product,shift,bottleneck,runner_up
    13:00,13:02,120,Hinge,Day,Load,
    13:02,13:10,480,Hinge,Day,Weld,Load
    13:10,13:30,1200,Hinge,Day,Weld,
    13:40,14:00,1200,Hinge,Day,Weld,
    14:00,14:20,1200,Hinge,Evening,Weld,
    14:20,14:26,360,Bracket,Evening,Weld,
    14:26,14:32,360,Bracket,Evening,Weld,Pack
    14:32,15:00,1680,Bracket,Evening,Pack,

    """
}

test "each row of the CSV ends with its station's part in the section's verdict" with scenarios {
  morning = Morning {
    stations: ["Weld", "Pack"],
    end: "07:30",
    shifts: [
      "Day,06:00:00,07:00:00", "Evening,07:00:00,07:10:00", "Night,07:10:00,07:20:00",
      "Spare,07:20:00,07:30:00",
    ],
    log: [
      "06:00,Weld,working", "06:00,Pack,working", "06:25,Weld,unlogged", "06:25:01,Weld,working",
      "06:33:20,Pack,waiting", "06:50,Weld,waiting", "07:00,Weld,working", "07:00,Pack,working",
      "07:05,Weld,waiting", "07:05,Pack,waiting", "07:10,Weld,working", "07:11:40,Weld,waiting",
      "07:30,Weld,unlogged", "07:30,Pack,unlogged",
    ],
  }

  stdout = """
    \u{feff}scope,product,shift,station,scheduled,bottleneck,sole,shifting,runner_up,working,waiting,blocked,down,changeover,unlogged,lost,held_up,verdict
    all,,,Weld,5400,1400,1100,300,499,3399,2000,0,0,0,1,2000,0,
    all,,,Pack,5400,2300,1501,799,0,2300,3100,0,0,0,0,3100,1100,doubtful
    product,Hinge,,Weld,5400,1400,1100,300,499,3399,2000,0,0,0,1,2000,0,
    product,Hinge,,Pack,5400,2300,1501,799,0,2300,3100,0,0,0,0,3100,1100,doubtful
    shift,,Day,Weld,3600,1000,1000,0,499,2999,600,0,0,0,1,600,0,
    shift,,Day,Pack,3600,2000,1501,499,0,2000,1600,0,0,0,0,1600,1000,doubtful
    shift,,Evening,Weld,600,300,0,300,0,300,300,0,0,0,0,300,0,tie
    shift,,Evening,Pack,600,300,0,300,0,300,300,0,0,0,0,300,0,tie
    shift,,Night,Weld,600,100,100,0,0,100,500,0,0,0,0,500,0,main
    shift,,Night,Pack,600,0,0,0,0,0,600,0,0,0,0,600,100,
    shift,,Spare,Weld,600,0,0,0,0,0,600,0,0,0,0,600,0,
    shift,,Spare,Pack,600,0,0,0,0,0,600,0,0,0,0,600,0,
    product_shift,Hinge,Day,Weld,3600,1000,1000,0,499,2999,600,0,0,0,1,600,0,
    product_shift,Hinge,Day,Pack,3600,2000,1501,499,0,2000,1600,0,0,0,0,1600,1000,doubtful
    product_shift,Hinge,Evening,Weld,600,300,0,300,0,300,300,0,0,0,0,300,0,tie
    product_shift,Hinge,Evening,Pack,600,300,0,300,0,300,300,0,0,0,0,300,0,tie
    product_shift,Hinge,Night,Weld,600,100,100,0,0,100,500,0,0,0,0,500,0,main
    product_shift,Hinge,Night,Pack,600,0,0,0,0,0,600,0,0,0,0,600,100,
    product_shift,Hinge,Spare,Weld,600,0,0,0,0,0,600,0,0,0,0,600,0,
    product_shift,Hinge,Spare,Pack,600,0,0,0,0,0,600,0,0,0,0,600,0,

    """
  expect morning.run("--format csv") == CommandResult { stdout }
}

test "joined names put a CSV row in quotes, with or without --max-pause" with scenarios {
  stations: List<Text> = ["Load", "Weld", "Pack"]
  log = stations.flat_map(name => ["06:00,{name},working", "06:01,{name},unlogged"])
  morning = Morning { stations, end: "06:01", log }
  pause = each("", "--max-pause 1s")
  expect short_timeline(morning.run("--format timeline {pause}")).lines()[1]
    == `"06:00:00","06:01:00","60","Hinge","Day","Load + Weld + Pack",""`

  gain = "--gain --format csv --semicolons {pause}"
  expect morning.run(gain).stdout.lines()[1].ends_with(`;"60";"0";"Weld + Pack";"";"tie"`)

  // A name that needs quotes, or could run as a formula, is guarded in the same way too.
  for product in ["A, B", "A; + 1", "A + =1", `A ""B""`] {
    renamed = Morning { ..morning, runs: ["\"{product}\",06:00,06:01"] }
    expect short_timeline(renamed.run("--format timeline --max-pause 1s"))
      == short_timeline(renamed.run("--format timeline"))
  }
}

test "a name that could run as a formula gets a ', ahead of it or inside it" with scenarios {
  morning = Morning {
    stations: ["Weld", "Pack"],
    shifts: ["Dag,06:00:00,06:20:00"],
    runs: ["=Lid,06:00:00,06:12:00", "Plade;-A,06:12:00,06:20:00"],
    breaks: ["Kaffe,06:08:00,06:10:00"],
    log: [
      "06:00:00,Weld,working", "06:00:00,Pack,waiting", "06:11:30,Pack,working",
      "06:13:00,Weld,blocked", "06:20:00,Weld,unlogged", "06:20:00,Pack,unlogged",
    ],
  }

  stdout = """
    \u{feff}scope,product,shift,station,scheduled,bottleneck,sole,shifting,runner_up,working,waiting,blocked,down,changeover,unlogged,lost,held_up,verdict
    all,,,Weld,1080,660,570,90,0,660,0,420,0,0,0,420,420,main
    all,,,Pack,1080,420,420,0,90,510,570,0,0,0,0,570,570,
    "product","'=Lid","","Weld","600","600","570","30","0","600","0","0","0","0","0","0","0","main"
    "product","'=Lid","","Pack","600","0","0","0","30","30","570","0","0","0","0","570","570",""
    "product","Plade;'-A","","Weld","480","60","0","60","0","60","0","420","0","0","0","420","420",""
    "product","Plade;'-A","","Pack","480","420","420","0","60","480","0","0","0","0","0","0","0","main"
    shift,,Dag,Weld,1080,660,570,90,0,660,0,420,0,0,0,420,420,main
    shift,,Dag,Pack,1080,420,420,0,90,510,570,0,0,0,0,570,570,
    "product_shift","'=Lid","Dag","Weld","600","600","570","30","0","600","0","0","0","0","0","0","0","main"
    "product_shift","'=Lid","Dag","Pack","600","0","0","0","30","30","570","0","0","0","0","570","570",""
    "product_shift","Plade;'-A","Dag","Weld","480","60","0","60","0","60","0","420","0","0","0","420","420",""
    "product_shift","Plade;'-A","Dag","Pack","480","420","420","0","60","480","0","0","0","0","0","0","0","main"

    """
  expect morning.run("--format csv") == CommandResult { stdout }
}
