import ./fixtures { history }

table mark(role: Role) -> Str {
  :sole      => "B"
  :shifting  => "S"
  :runner_up => "r"
  :bystander => "-"
}

// Each picture is a station, with a slice for each second.
fn drawn_roles(pictures: [Str], max_pause: Size = 0) -> List<Text> {
  size = pictures[0].size
  states = pictures.map(picture => {
    arm = history(picture)
    List.filled_by(size, second => arm.at(second) else State.unlogged)
  })

  Grid(List.filled(size, 1), states, max_pause)
    .roles()
    .map(row => row.map(role => mark(role)).join(""))
}

test "the role moves through an overlap" {
  expect drawn_roles(["######>>>", "....#####"]) == ["BBBBSS---", "----rrBBB"]
}

test "a stretch is judged by its whole length, and not by how long it has run so far" {
  expect drawn_roles(["####>>>>>", "..#######"]) == ["BBrr-----", "--SSBBBBB"]
}

test "a stretch that's never the longest makes no overlap" {
  expect drawn_roles(["#######", ".##.##."]) == ["BBBBBBB", "-------"]
}

test "stations that tie are both the bottleneck" {
  expect drawn_roles(["###>", ".###"]) == ["BSS-", "-SSB"]
}

test "nobody is the bottleneck while nobody is active" {
  expect drawn_roles(["#>>? ", "....."]) == ["B----", "-----"]
}

test "a station that's down can be the bottleneck" {
  expect drawn_roles(["#>>>#", "#!!!#"]) == ["-----", "BBBBB"]
}

test "stretches are compared in seconds, and not in slices" {
  grid = Grid(
    [9, 1, 1, 1],
    [[:working, :working, :blocked, :blocked], [:waiting, :working, :down, :working]],
    max_pause: 0,
  )
  expect grid.roles()[0] == [:sole, :shifting, :bystander, :bystander]
}

test "a stretch that goes on past its pauses can beat one that has none" {
  pictures = ["##.##.##", "###>>>>>"]
  expect drawn_roles(pictures) == ["---BB-BB", "BBB-----"]

  // The second is still the bottleneck while the first waits, so its stretch has a turn.
  expect drawn_roles(pictures, max_pause: 1) == ["SS-BB-BB", "rrB-----"]
}

test "a pause is no part of an overlap" {
  expect drawn_roles(["######>", "..#.###"], max_pause: 1) == ["BBSBSS-", "--r-rrB"]
}
