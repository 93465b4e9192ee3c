import ./fixtures { analysis_of }
import ./sections { sections_of }

fn verdict_on(stations: [Str], breaks: Str = "") -> Verdict {
  analysis = analysis_of("dddd", breaks, "", stations)
  verdicts_of(analysis.grid, sections_of(analysis))[0]
}

test "the station with the most bottleneck time is named" {
  expect verdict_on(["#>>>", ".###"]) == :clear(1)
}

test "an idle or unlogged line has no winner" { expect verdict_on(["....", "    "]) == :nobody }

test "a tie isn't settled by the line's order" {
  expect verdict_on(["##>>", "....", "..##"]) == :tie([0, 2])
}

test "a lead is doubted if the unlogged time could close it" {
  expect verdict_on(["##>>", "..?#"]) == :doubtful(0)
  expect verdict_on(["###>", "?..#"]) == :clear(0)
  expect verdict_on(["###>", "?..."]) == :clear(0)
}

test "a dropout in a break casts no doubt" {
  expect verdict_on(["##>>", ".??."], breaks: " bb") == :clear(0)
  expect verdict_on(["##>>", ".??."]) == :doubtful(0)
}

test "a station with no rival is never doubted" { expect verdict_on(["#???"]) == :clear(0) }

test "a tie stays a tie, whatever is unlogged" {
  expect verdict_on(["#>??", ".#.."]) == :tie([0, 1])
}
