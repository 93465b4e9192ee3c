// Finds the least and the most bottleneck time that each station could have had, given what went
// unlogged. An unlogged second may be all that parts two stretches, so they're measured again.
import ./roles { Grid }
import ./sections { Section }
import ./states { State }
import ./stretches { stretch_totals }

pub data Bounds { least: Int, most: Int }

fn filled_in(row: [State], guess: State) -> List<State> {
  row.map(state => if state is :unlogged { guess } else { state })
}

// The lengths of the two longest stretches in a slice, and the station that has the first.
data TopTwo { holder: Int = 0, first: Int = 0, second: Int = 0 }

fn TopTwo.add(edit self, station: Int, length: Int) {
  if length > @first {
    self = TopTwo { holder: station, first: length, second: @first }
  } else {
    @second = max(@second, length)
  }
}

fn TopTwo.longest_except(self, station: Int) -> Int {
  if station == @holder { @second } else { @first }
}

fn top_stretches(grid: Grid, guess: State) -> List<TopTwo> {
  var tops = List.filled(grid.seconds.size, TopTwo {})
  for station, row in grid.states {
    lengths = stretch_totals(grid.seconds, filled_in(row, guess))
    for slice, length in lengths { tops[slice].add(station, length) }
  }

  tops
}

// Says where each station would be the bottleneck, if its unlogged time had been in the state `own`
// and every other station's in `others`.
fn bottlenecks_if(grid: Grid, own: State, others: State) -> List<List<Bool>> {
  tops = top_stretches(grid, others)
  List.filled_by(grid.states.size, station => {
    row = filled_in(grid.states[station], own)
    lengths = stretch_totals(grid.seconds, row)
    List.filled_by(row.size, slice => {
      row[slice].is_active and lengths[slice] >= tops[slice].longest_except(station)
    })
  })
}

fn seconds_where(grid: Grid, chosen: [Size], counts: [Bool]) -> Int {
  chosen.sum(slice => if counts[slice] { grid.seconds[slice] } else { 0 })
}

// This is indexed as `bounds[section][station]`.
pub fn bounds_in(grid: Grid, sections: [Section]) -> List<List<Bounds>> {
  worst = bottlenecks_if(grid, own: :waiting, others: :working)
  best = bottlenecks_if(grid, own: :working, others: :waiting)
  sections.map(section => {
    List.filled_by(grid.states.size, station => Bounds {
      least: seconds_where(grid, section.slices, worst[station]),
      most: seconds_where(grid, section.slices, best[station]),
    })
  })
}
