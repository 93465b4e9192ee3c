import ./fixtures { history, schedule_of }

fn slices_of(shifts: Str, breaks: Str, histories: [History]) -> Timeline<Size> {
  cut(schedule_of(shifts, breaks).periods(), histories)
}

test "a slice ends when any station changes its state" {
  slices = slices_of("dddddd", "", [history("##>>>>"), history("....##")])
  expect slices.spans.map(slice => (slice.start, slice.end)) == [(0, 2), (2, 4), (4, 6)]
}

test "a change in a break only shows once the break is over" {
  arm = history("###!..")
  slices = slices_of("dddddd", "  bbb", [arm])
  expect slices.spans.map(slice => (slice.start, slice.end)) == [(0, 2), (5, 6)]
  expect states_in(slices.spans, arm) == [:working, :waiting]
}

test "a station is unlogged wherever its history has a gap" {
  arm = history(" # # ")
  expect states_in(slices_of("ddddd", "", [arm]).spans, arm)
    == [:unlogged, :working, :unlogged, :working, :unlogged]
}
