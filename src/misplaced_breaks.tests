import ./fixtures { schedule_of }

fn count_in(shifts: Str, breaks: Str) -> Int { find(schedule_of(shifts, breaks))?.count else 0 }

test count_in {
  "  dddd  ", "bb    bb" => 2
  "  dddd  ", "bbb  bbb" => 0
  "  dddd  ", "  bbbb  " => 1
  "ddeenn  ", " bbbbbbb" => 1
  "ddd  eee", " bbbbbb " => 0
  "dddd    ", "aabb    " => 0
}

test "rows of one shift are judged apart, even where one starts as the other ends" {
  var shifts = Timeline<PlanEntry>()
  for (start, line) in [(0, 2), (10, 3)] {
    shifts.push(Span { start, end: start + 10, value: PlanEntry { name: "Day", line } })
  }

  expect is_misplaced(
    Span { start: 10, end: 20, value: PlanEntry { name: "Lunch", line: 2 } },
    shifts,
  )
}
