import tzdata
import ./fixtures { denmark }
import ./model { Calendar }

fn shifts_in(text: Str) -> Text {
  shifts = read_spans(Sheet { name: "f", text }, "shift", denmark()) catch e { return e.message() }

  shifts.spans.map(span => "{span.value.name} {span.seconds()}").join(", ")
}

fn stations_in(text: Str) -> Text {
  read_line(Sheet { name: "f", text }).join(", ") catch e { e.message() }
}

const header: Str = "shift,start,end\n"
const day: Str = "Day,2027-01-04 06:00,2027-01-04 14:00\n"

test "stations keep their order" {
  expect stations_in("station\nSvejsning\n Måling \n") == "Svejsning, Måling"
}

test "a line needs stations, each with its own name" {
  expect stations_in("station\n") == "f, line 1: there are no stations"
  expect stations_in("station\nMåling\nMÅLING\n") == `f, line 3: "MÅLING" is listed twice`
}

test "a file from a Danish spreadsheet is read" {
  text = "\u{feff}Start;End;Note;Shift\r\n04-01-2027 06:00;04-01-2027 07:00;a, b;Dag\r\n;;;\r\n"
  expect shifts_in(text) == "Dag 3600"
}

test "rows may come in any order, and a name keeps its first spelling" {
  expect shifts_in("{header}{day}DAY,2027-01-04 05:00,2027-01-04 06:00") == "Day 3600, Day 28800"
}

test "rows that overlap are refused" {
  expect shifts_in("{header}Late,2027-01-04 13:59:59,2027-01-04 22:00\n{day}")
    == "f, line 2: this overlaps line 3"
}

test "a mistake is reported with its line" {
  expect shifts_in("") == `f, line 1: the header has no column "shift"`
  expect shifts_in("shift,start\n") == `f, line 1: the header has no column "end"`
  expect shifts_in("{header}{day}Night,2027-01-04 22:00,2027-01-04 06:00")
    == "f, line 3: the end isn't after the start"
  expect shifts_in("{header},2027-01-04 06:00,2027-01-04 14:00") == "f, line 2: the shift is empty"
  expect shifts_in("{header}Day,06:00,14:00")
    == `f, line 2: "06:00" isn't a date and time like 2027-01-04 06:00:00`
  expect shifts_in("{header}{day}Day,06:00")
    == "f, line 3: a row has a different number of cells than the header"
}

test "a header's line is counted past the blank lines above it" {
  expect shifts_in("\n\nshift,start\n") == `f, line 3: the header has no column "end"`
}

test "a column that's needed is refused if it comes twice, in any case" {
  expect shifts_in("shift,start,end,End\n") == "f, line 1: two columns have the same name"
}

test "a time that came twice is refused with the two ways to write it" {
  expect shifts_in("{header}Night,30-10-2027 22:00,31-10-2027 02:30")
    == `f, line 2: "31-10-2027 02:30" came twice as the clocks went back, so write `
      + `"2027-10-31 02:30:00+02:00" for the first or "2027-10-31 02:30:00+01:00" for the second`
}

type FromChange = Int where -3600 <= it < 3600

test "following the advice on a time that came twice gives the moment that was meant" (
  from_change: FromChange,
) {
  calendar: Calendar = each(:danish_autumn, :newfoundland_autumn)
  local = tzdata.load(calendar.zone) else panic("it's built in")
  meant = Moment.from_seconds(calendar.middle + from_change) + each(0s, 250ms, 1us)
  written = local.format(each("%F %T%.f", "%d-%m-%Y %T%.f"), meant)
  sheet = Sheet { name: "f", text: "{header}Night,{written},2028-01-01 00:00" }
  var message = ""
  _ = read_spans(sheet, "shift", local) catch e { message = e.problem }

  // The message quotes what was written, and then each choice.
  parts = message.split('"').list()
  expect parts.size == 7
  expect local_time.parse(parts[if from_change < 0 { 3 } else { 5 }], local) == meant
}

test "extra columns are ignored even if they have the same name" {
  expect stations_in("station,note,note\nWeld,a,b\n") == "Weld"
}

test "a Danish spreadsheet's cells may have commas, which it doesn't quote" {
  expect stations_in("station\r\nSvejs, venstre\r\n") == "Svejs, venstre"
  expect stations_in("station;mærke, model, år\r\nSvejs;UR, 5e, 2020\r\n") == "Svejs"
}

fn arms_in(text: Str) -> Text {
  sheet = Sheet { name: "f", text }
  read_arms(sheet, read_line(sheet)).map(arms => "{arms}").join(", ") catch e { e.message() }
}

test "each station has one arm, unless there's a column for them" {
  expect arms_in("station\nLoad\nWeld, 2\n") == "1, 1"
  expect arms_in("station;note, arms\nLoad;a, 2\n") == "1"
  expect arms_in("station,arms\nOven,0\n,\nLoad, 02 \nWeld,99\n") == "0, 2, 99"
  expect arms_in(
    "\u{feff} ARMS ;note;Station\r\n3;a, b;Svejs\r\n".replace(";", each(";", "\t", "|"))
  ) == "3"
}

test "any other number of arms is refused, with its line" {
  written = each("two", "100", "-1", "-0", "+2", "2.0", "1,5", "1 2", "1e1", "99999999999999999999")
  expect arms_in("station;arms\nLoad;1\n\nWeld;{written}\n")
    == "f, line 4: \"{written}\" isn't a whole number of arms from 0 to 99"
}

test "a number of arms has to be given, and only once" {
  expect arms_in("station,arms\nLoad,{each("", " ")}\n") == "f, line 2: the number of arms is empty"
  expect arms_in("station,arms,Arms\nLoad,1,1\n") == "f, line 1: two columns have the same name"
}
