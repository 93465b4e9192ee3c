import tzdata
import ./sheet { Sheet }
import ./state_log { read_changes }

fn suspects(rows: [Text], zone_name: Str = "Europe/Copenhagen") -> Bool {
  local = tzdata.load(zone_name) else panic("it's built in")
  sheet = Sheet { name: "f", text: "time,station,state\n{rows.join("\n")}" }
  is_suspected(read_changes(sheet, ["Load", "Weld", "Pack"], local), local)
}

// The rows are given without a date.
fn suspects_today(rows: [Text]) -> Bool { suspects(rows.map(row => "2027-01-04 {row}")) }

test "it takes two different states of one station, in one minute" {
  expect suspects_today(["06:07,Weld,working", "06:07,Weld,blocked"])
  expect suspects_today(["06:07,Weld,working", "06:07,Weld,unlogged"])
  expect suspects_today(["06:07,Weld,down", "06:07,Weld,working", "06:07,Weld,down"])
  expect not suspects_today(["06:07,Weld,working", "06:07,Weld,working"])
  expect not suspects_today(["06:07,Weld,working", "06:07,Load,blocked"])
  expect not suspects_today(["06:07,Weld,working", "06:08,Weld,blocked"])
  expect not suspects_today([])
}

test "one time with seconds, at any station, clears the log" {
  other = each("06:00:01,Load,down", "06:07:30,Weld,down", "06:08:59,Pack,unlogged")
  expect not suspects_today(["06:07,Weld,working", "06:07,Weld,blocked", other])
}

test "fractions of a second, and how a time is written, make no difference" {
  time = each(
    "2027-01-04 06:07:00",
    "2027-01-04 06:07:00.999999",
    "04.01.2027 06.07",
    "2027-01-04T05:07Z",
  )
  expect suspects(["04-01-2027 06:07,Weld,working", "{time},Weld,blocked"])
}

test "rows that are out of order still count, if their fractions let them be read" {
  expect suspects_today(["06:07:00.5,Weld,down", "06:09,Weld,down", "06:07,Weld,working"])
}

test "a minute that the clocks repeat is two minutes" {
  expect not suspects(["2027-10-31 02:30+02:00,Weld,working", "2027-10-31 02:30+01:00,Weld,down"])
}

// Liberia's clocks were 44 minutes and 30 seconds behind UTC until 1972.
test "a whole minute is one on the factory's clocks, in any zone and year" {
  zone_name = each("UTC", "Europe/Copenhagen", "Asia/Kathmandu", "Africa/Monrovia")
  minute = "{each("1880", "1969", "2027", "9999")}-01-04 06:07"
  expect suspects(["{minute},Weld,working", "{minute},Weld,down"], zone_name)
  expect not suspects(["{minute}:30,Weld,working", "{minute}:30,Weld,down"], zone_name)
}
