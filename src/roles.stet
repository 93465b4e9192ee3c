// Decides which station is the bottleneck in each slice, by the active period method.
import ./states { State }
import ./stretches { stretch_total, stretch_totals }

// A stretch that's the longest at some time has a turn as the bottleneck. Where two such stretches
// overlap, the role is moving: the longest is `shifting`, and the other is a `runner_up`.
pub table Role | is_bottleneck: Bool {
  sole         | true
  shifting     | true
  runner_up    | false
  bystander    | false
}

// The length of each slice, and each station's state in it, as `states[station][slice]`.
pub type Grid {
  pub readonly seconds: List<Int>,
  pub readonly states: List<List<State>>,
  pub readonly max_pause: Size,  // A stretch goes on past a pause of at most this many seconds.
}
  claim every length in @seconds { length > 0 }
  claim every row in @states { row.size == @seconds.size }

pub fn Grid.new(take seconds: List<Int>, take states: List<List<State>>, max_pause: Size) -> Grid {
  proved require every length in seconds { length > 0 }
  proved require every row in states { row.size == seconds.size }

  Grid { seconds, states, max_pause }
}

// The chosen positions are all those of slices in this grid.
pub spec fn has_slices(grid: Grid, chosen: [Size]) -> Bool {
  every slice in chosen { slice < grid.seconds.size }
}

// `row` is one station's states, as logged or with guesses in them.
pub spec fn Grid.stretch_in(self, row: [State], slice: Int) -> Int {
  stretch_total(@seconds, row, @seconds, @max_pause, slice)
}

pub fn Grid.stretches_in(self, row: [State]) -> List<Int> {
  require row.size == @seconds.size
  claim result.size == row.size
  claim every slice, length in result { length == @stretch_in(row, slice) }

  stretch_totals(@seconds, row, @seconds, @max_pause)
}

pub spec fn Grid.stretch(self, station: Int, slice: Int) -> Int {
  @stretch_in(@states[station], slice)
}

// The station is active, and no other is in a longer stretch.
pub spec fn Grid.is_longest(self, station: Int, slice: Int) -> Bool {
  @states[station][slice].is_active
    and every other in 0..@states.size { @stretch(other, slice) <= @stretch(station, slice) }
}

// Returns the length of the longest stretch in each slice.
fn Grid.longest_stretches(self) -> List<Int> {
  claim result.size == @seconds.size
  claim every slice, length in result {
    every station in 0..@states.size { @stretch(station, slice) <= length }
  }

  claim every slice, length in result {
    length == 0 or any station in 0..@states.size { @stretch(station, slice) == length }
  }

  var longest = List.filled(@seconds.size, 0)
  for row in @states {
    lengths = @stretches_in(row)
    for slice, length in lengths { longest[slice] = max(longest[slice], length) }
  }

  longest
}

// A station's part in one slice, before it's known whether another station has a turn there too.
type Standing = longest | has_turn | out

fn Grid.standings(self, row: [State], longest: [Int]) -> List<Standing> {
  require @seconds.size == row.size == longest.size
  claim result.size == row.size
  claim every slice, standing in result {
    (standing is :longest) == (row[slice].is_active and @stretch_in(row, slice) == longest[slice])
  }

  claim every slice, standing in result { standing is :out or row[slice].is_active }

  lengths = @stretches_in(row)
  wins = List.filled_by(row.size, slice => {
    if row[slice].is_active and lengths[slice] == longest[slice] { 1 } else { 0 }
  })

  wins_in_stretch = stretch_totals(wins, row, @seconds, @max_pause)
  List.filled_by(row.size, slice => {
    if wins[slice] > 0 {
      Standing.longest
    } else if wins_in_stretch[slice] > 0 {
      Standing.has_turn
    } else {
      Standing.out
    }
  })
}

table role_of(standing: Standing, is_overlap: Bool) -> Role {
  :longest  | false => :sole
  :longest  | true  => :shifting
  :has_turn | _     => :runner_up
  :out      | _     => :bystander
}

// Returns each station's role in each slice. Stations that tie are all the bottleneck.
pub fn Grid.roles(self) -> List<List<Role>> {
  claim result.size == @states.size
  claim every row in result { row.size == @seconds.size }
  claim every station, row in result {
    every slice, role in row { role.is_bottleneck == @is_longest(station, slice) }
  }

  claim every station, row in result {
    every slice, role in row {
      if @states[station][slice] is :waiting | :blocked | :unlogged { role is :bystander }
    }
  }

  longest = @longest_stretches()
  rows = @states.map(row => @standings(row, longest))
  overlaps = List.filled_by(@seconds.size, slice => rows.count(row => row[slice] is not :out) > 1)
  rows.map(row => List.filled_by(row.size, slice => role_of(row[slice], overlaps[slice])))
}
