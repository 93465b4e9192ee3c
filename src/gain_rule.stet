// The rule for what one more arm would save, as claims state it. Nothing here is built into the
// program.
import ./bounds { is_longest_if }
import ./guesses { Guess }
import ./roles { Grid, has_slices }
import ./sections { Scope, Section, has_sections, parts_in }
import ./states { State }

pub spec fn cut_of(arms: Int, limiting: Int) -> Int {
  if arms <= 0 { 0 } else { limiting / (arms + 1) }
}

// The smallest of the station's cut and every other station's slack.
pub spec fn saved_from(station: Int, arms: Int, limiting: Int, slacks: [Int]) -> Int {
  claim result <= cut_of(arms, limiting)
  claim every other, slack in slacks { other == station or result <= slack }
  claim result == cut_of(arms, limiting)
    or any other in 0..slacks.size { other != station and result == slacks[other] }

  last = slacks.last() else return cut_of(arms, limiting)
  rest = saved_from(station, arms, limiting, slacks[..slacks.size - 1])
  if station == slacks.size - 1 { rest } else { min(rest, last) }
}

pub spec fn is_next_limit(
  station: Int,
  arms: Int,
  limiting: Int,
  slacks: [Int],
  other: Int,
) -> Bool {
  saved = saved_from(station, arms, limiting, slacks)
  other != station and slacks.get(other) == saved and saved < cut_of(arms, limiting)
}

spec fn state_if(grid: Grid, station: Int, slice: Int, filling: State) -> State {
  if grid.states[station][slice] is :unlogged { filling } else { grid.states[station][slice] }
}

pub spec fn is_limiting_if(grid: Grid, station: Int, slice: Int, guess: Guess) -> Bool {
  is_longest_if(grid, station, slice, guess)
    and state_if(grid, station, slice, guess.own) is :working
}

pub spec fn has_slack_if(grid: Grid, station: Int, other: Int, slice: Int, guess: Guess) -> Bool {
  is_limiting_if(grid, station, slice, guess)
    and state_if(grid, other, slice, guess.others) is :waiting | :blocked
}

pub spec fn limiting_if(grid: Grid, chosen: [Size], station: Int, guess: Guess) -> Int {
  require has_slices(grid, chosen), 0 <= station < grid.states.size

  chosen.sum(slice => if is_limiting_if(grid, station, slice, guess) {
    grid.seconds[slice]
  } else {
    0
  })
}

pub spec fn slack_if(grid: Grid, chosen: [Size], station: Int, other: Int, guess: Guess) -> Int {
  require has_slices(grid, chosen), 0 <= station < grid.states.size, 0 <= other < grid.states.size

  chosen.sum(slice => if has_slack_if(grid, station, other, slice, guess) {
    grid.seconds[slice]
  } else {
    0
  })
}

pub spec fn slacks_if(grid: Grid, chosen: [Size], station: Int, guess: Guess) -> [Int] {
  require has_slices(grid, chosen), 0 <= station < grid.states.size

  range_list(0, grid.states.size).map(other => slack_if(grid, chosen, station, other, guess))
}

// The chosen slices are those of one product and one shift.
pub spec fn saved_in_part_if(
  grid: Grid,
  chosen: [Size],
  station: Int,
  arms: Int,
  guess: Guess,
) -> Int {
  require has_slices(grid, chosen), 0 <= station < grid.states.size

  limiting = limiting_if(grid, chosen, station, guess)
  saved_from(station, arms, limiting, slacks_if(grid, chosen, station, guess))
}

pub spec fn is_next_limit_if(
  grid: Grid,
  chosen: [Size],
  station: Int,
  arms: Int,
  guess: Guess,
  other: Int,
) -> Bool {
  require has_slices(grid, chosen), 0 <= station < grid.states.size

  limiting = limiting_if(grid, chosen, station, guess)
  is_next_limit(station, arms, limiting, slacks_if(grid, chosen, station, guess), other)
}

pub spec fn saved_if(
  grid: Grid,
  sections: [Section],
  scope: Scope,
  station: Int,
  arms: Int,
  guess: Guess,
) -> Int {
  require has_sections(grid, sections), 0 <= station < grid.states.size

  parts_in(sections, scope)
    .sum(part => saved_in_part_if(grid, sections[part].slices, station, arms, guess))
}
