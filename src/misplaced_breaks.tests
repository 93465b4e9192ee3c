import ./fixtures { named }

fn count_in(shifts: Str, breaks: Str) -> Int {
  schedule = Schedule { shifts: named(shifts), breaks: named(breaks), runs: named("") }
  find(schedule, List.filled(schedule.breaks.spans.size, 2))?.count else 0
}

test count_in {
  "  dddd  ", "bb    bb" => 2
  "  dddd  ", "bbb  bbb" => 0
  "  dddd  ", "  bbbb  " => 1
  "ddeenn  ", " bbbbbbb" => 1
  "ddd  eee", " bbbbbb " => 0
  "dddd    ", "aabb    " => 0
}

test "rows of one shift are judged apart, even where one starts as the other ends" {
  var shifts = Timeline<Text>()
  for start in [0, 10] { shifts.push(Span { start, end: start + 10, value: "Day" }) }
  expect is_misplaced(Span { start: 10, end: 20, value: "Lunch" }, shifts)
}
