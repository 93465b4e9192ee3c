import ./fixtures { summary_of }

test "each state is counted, and the break is left out" {
  summary = summary_of("dddddddddddd", "          b", ["###..>!!c?!"])
  expect summary.scheduled == 11
  expect summary.no_bottleneck == 5
  expect summary.partly_unlogged == 2
  expect summary.tallies == [
    Tally {
      working: 3,
      waiting: 2,
      blocked: 1,
      down: 2,
      changeover: 1,
      unlogged: 2,
      sole: 6,
      stopped: 3,
    },
  ]
  expect summary.tallies[0].lost() == 6
}

test "an overlap is bottleneck time only for the longer stretch" {
  summary = summary_of("ddddddddd", "", ["######>>>", "....#####"])
  expect summary.tallies.map(tally => (tally.bottleneck(), tally.shifting, tally.runner_up))
    == [(6, 2, 0), (3, 0, 2)]
}

test "a station is held up only by a bottleneck on the side that it's waiting on" {
  summary = summary_of("ddd", "", [">>.", "###", ">>."])
  expect summary.tallies.map(tally => tally.held_up) == [2, 0, 1]
}

test "stations are ranked by bottleneck time, and a tie shares its rank" {
  summary = summary_of("ddddd", "", ["#>>>>", ".##>>", "...##"])
  expect summary.ranking() == [1, 2, 0]
  expect summary.tallies.map(tally => summary.rank(tally)) == [3, 1, 1]
}
