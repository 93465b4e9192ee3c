import ./fixtures { schedule_of }

fn periods_of(shifts: Str, breaks: Str, runs: Str) -> Text {
  schedule_of(shifts, breaks, runs)
    .periods().spans
    .map(period => {
      product = period.value.product else "none"
      "{period.start}-{period.end} {period.value.shift} {product}"
    })
    .join(", ")
}

test "a break is cut out of its shift" {
  expect periods_of("dddddd", "  bb", "pppppp") == "0-2 d p, 4-6 d p"
}

test "a run that crosses a change of shift is split between the shifts" {
  expect periods_of("dddeee", "", "ppppqq") == "0-3 d p, 3-4 e p, 4-6 e q"
}

test "time between runs is still scheduled" {
  expect periods_of("dddd", "", "p  q") == "0-1 d p, 1-3 d none, 3-4 d q"
}

test "breaks and runs may reach outside the shifts" {
  expect periods_of("  dd  ee", "bbb    bb", "pppppppppp") == "3-4 d p, 6-7 e p"
}

test "nothing is scheduled without a shift, or in one that's all break" {
  expect periods_of("", "b", "pp") == ""
  expect periods_of("dd", "bb", "pp") == ""
}

test "the seconds that are counted as scheduled are those in the periods" (
  seconds: List<(Bool, Bool)>,
  start: u8,
  length: u8,
) {
  shifts = seconds.map(((is_shift, _)) => if is_shift { "d" } else { " " }).join("")
  breaks = seconds.map(((_, is_break)) => if is_break { "b" } else { " " }).join("")
  schedule = schedule_of(shifts, breaks)
  end = Int(start) + length
  expect schedule.seconds_between(start, end) == schedule.periods().seconds_between(start, end)
  expect schedule.is_empty() == schedule.periods().spans.is_empty()
}
