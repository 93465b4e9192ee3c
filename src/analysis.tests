import ./fixtures { analysis_of }

// Returns the first station's role in each slice.
fn first_roles(shifts: Str, breaks: Str, stations: [Str], max_pause: Size = 0) -> List<Role> {
  analysis_of(shifts, breaks, "", stations, max_pause).roles[0]
}

test "a stretch goes on after a break, whatever was logged in it" {
  expect first_roles("dddddd", "  bb", ["##..##", "#####."]) == [:sole, :sole, :sole]
}

test "a break doesn't make a stretch longer" {
  expect first_roles("dddddddd", "   bbbbb", ["###.....", ".#######"]) == [:sole, :sole]
}

test "the clock stops between shifts as it does in a break" {
  expect first_roles("dd    ee", "", ["##????##", "#######."]) == [:sole, :sole, :sole]
}

test "a change of shift or product doesn't end a stretch" {
  analysis = analysis_of("ddddee", "", "ppppqq", ["#####>", "....##"])
  expect analysis.roles[0] == [:sole, :shifting, :bystander]
}

test "unlogged time ends a stretch" {
  expect first_roles("ddddd", "", ["## ##", "###.."]) == [:bystander, :bystander, :sole]
}

test "a break or a night stops a pause's clock, whatever was logged in it" {
  (shifts, breaks) = each(("ddddddddd", "   bbb"), ("ddd   eee", ""))
  stations = [each("##.....##", "##.###.##"), "###>>>>>>"]
  expect first_roles(shifts, breaks, stations, max_pause: 2)[0] == :shifting
  expect first_roles(shifts, breaks, stations, max_pause: 1)[0] == :bystander
}

test "a change of shift or product doesn't start a new pause" {
  (shifts, runs) = each(("dddeee", ""), ("dddddd", "pppqqq"))
  stations = ["##..##", "###>>>"]
  expect analysis_of(shifts, "", runs, stations, max_pause: 2).roles[0][0] == :shifting
  expect analysis_of(shifts, "", runs, stations, max_pause: 1).roles[0][0] == :bystander
}
