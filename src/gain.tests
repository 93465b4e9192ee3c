import ./fixtures { analysis_of }
import ./sections { sections_of }

// Returns the first section's estimate, for one shift that's as long as the pictures.
fn estimate_on(stations: [Str], arms: [Arms], runs: Str = "", breaks: Str = "") -> Estimate {
  analysis = analysis_of("d".repeat(stations[0].size), breaks, runs, stations)
  estimates_of(analysis.grid, sections_of(analysis), arms)[0]
}

test "the arms share the work evenly, in whole seconds, unless the station can't take one" {
  (arms, saved) = each((0, 0), (1, 3), (2, 2), (6, 1), (99, 0))
  expect estimate_on(["#######"], [arms]).savings == [Saving { arms, limiting: 7, saved }]
}

test "a fault, a changeover or a break isn't limiting time" {
  expect estimate_on(["!!cc####", "........"], [1, 1], breaks: "     bb").savings
    == [Saving { arms: 1, limiting: 2, saved: 1 }, Saving { arms: 1 }]
}

test "only waiting or being blocked during the limiting time is slack" {
  expect estimate_on(["########!>", "#!c?.>##.."], [1, 0]).savings[0]
    == Saving { arms: 1, limiting: 8, saved: 2, next_limits: [1] }
}

test "every station with the least slack is a next limit, unless the whole cut is saved" {
  expect estimate_on([">#####", "######", "..####", "#####."], [1, 1, 1, 1]).savings[1]
    == Saving { arms: 1, limiting: 6, saved: 1, next_limits: [0, 3] }
  expect estimate_on(["####", "..##"], [1, 1]).savings[0]
    == Saving { arms: 1, limiting: 4, saved: 2 }
}

test "stations that tie as the bottleneck are each other's next limit" {
  expect estimate_on(["####", "####"], [1, 1]).savings == [
    Saving { arms: 1, limiting: 4, next_limits: [1] },
    Saving { arms: 1, limiting: 4, next_limits: [0] },
  ]
}

test "a wider section adds up its parts, and names their next limits once, in the line's order" {
  stations = [">>>>>###>>>>", "############", ".###....###."]
  expect estimate_on(stations, [1, 1, 1]).savings[1] == Saving { arms: 1, limiting: 12, saved: 6 }
  expect estimate_on(stations, [1, 1, 1], runs: "ppppqqqq").savings[1]
    == Saving { arms: 1, limiting: 12, saved: 3, next_limits: [0, 2] }
}

test "a cut is rounded down once for each product and shift, and not for each run" {
  expect estimate_on(["######"], [1], runs: "pppqqq").savings[0].saved == 2
  expect estimate_on(["######"], [1], runs: "pqpqqq").savings[0].saved == 3
}

test "the advice passes over a bottleneck that was mostly down, or can't take an arm" {
  expect estimate_on(["######>>>>", "......####"], [1, 1]).advice == :clear(0)
  expect estimate_on(["!!!!##>>>>", "......####"], [1, 1]).advice == :clear(1)
  expect estimate_on(["######>>>>", "......####"], [0, 1]).advice == :clear(1)
  expect estimate_on(["######>>>>", "......####"], [0, 0]).advice == :nobody
}

test "the leader's least Saved has to be more than a rival's most, and not just equal" {
  expect estimate_on(["####>>>>", ".....?##"], [1, 1]).advice == :clear(0)
  expect estimate_on(["####>>>>", "....??##"], [1, 1]).advice == :doubtful(0)
}

test "a third station's dropout casts doubt if it could have been a rival's slack" {
  expect estimate_on(["####>>>>>>", "....######", ".....##.##"], [1, 1, 0]).advice == :tie([0, 1])
  expect estimate_on(["####>>>>>>", "....######", ".....##?##"], [1, 1, 0]).advice == :doubtful(0)
  expect estimate_on(["####>>>>>>", "....######", ".....#####"], [1, 1, 0]).advice == :clear(0)
}

test "a tie is never doubted, and nor is a station with no rival" {
  expect estimate_on(["##>>??", "..##.."], [1, 1]).advice == :tie([0, 1])
  expect estimate_on(["##??"], [1]).advice == :clear(0)
}
