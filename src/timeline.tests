import ./fixtures { named, timeline_of }

test "a span has its start but not its end" {
  shifts = named(" aab c")
  expect shifts.at(0) is none
  expect shifts.at(1) == "a"
  expect shifts.at(3) == "b"
  expect shifts.at(4) is none
  expect shifts.at(6) is none
}

test "a timeline is steady until a span starts or ends" {
  shifts = named("  aaab")
  expect shifts.steady_until(0, 99) == 2
  expect shifts.steady_until(2, 99) == 5
  expect shifts.steady_until(2, 4) == 4
  expect shifts.steady_until(6, 99) == 99
}

test "each second reads back as it was drawn" (seconds: List<Bool?>) {
  drawn = timeline_of(seconds)
  for second, held in seconds { expect drawn.at(second) == held }
}

test "only the seconds in a span are counted" {
  expect named("aaa  bbb c").seconds_between(1, 7) == 4
  expect named("aaa  bbb c").seconds_between(3, 5) == 0
}
