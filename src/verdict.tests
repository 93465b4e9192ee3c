import ./fixtures { summary_of }

fn verdict_on(stations: [Str]) -> Verdict { verdict_of(summary_of("dddd", "", stations)) }

test "the station with the most bottleneck time is named" {
  expect verdict_on(["#>>>", ".###"]) == :clear(1)
}

test "an idle or unlogged line has no winner" { expect verdict_on(["....", "    "]) == :nobody }

test "a tie isn't settled by the line's order" {
  expect verdict_on(["##>>", "....", "..##"]) == :tie([0, 2])
}

test "a lead is doubted if the unlogged time could close it" {
  expect verdict_on(["###>", "?..#"]) == :doubtful(0)
  expect verdict_on(["###>", "?..."]) == :clear(0)
}
