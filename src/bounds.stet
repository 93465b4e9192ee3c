// Finds the least and the most bottleneck time that each station could have had, given what went
// unlogged. An unlogged second may be all that parts two stretches, so they're measured again.
import ./guesses { Guess, at_best, at_worst, filled_in }
import ./roles { Grid }
import ./sections { Section, has_sections }
import ./states { State }

pub data Bounds { least: Int, most: Int }

pub spec fn stretch_if(grid: Grid, station: Int, slice: Int, filling: State) -> Int {
  grid.stretch_in(filled_in(grid.states[station], filling), slice)
}

// The station would be the bottleneck, if the unlogged time had been as guessed.
pub spec fn is_longest_if(grid: Grid, station: Int, slice: Int, guess: Guess) -> Bool {
  filled_in(grid.states[station], guess.own)[slice].is_active
    and every other in 0..grid.states.size {
      other == station
        or stretch_if(grid, other, slice, guess.others)
          <= stretch_if(grid, station, slice, guess.own)
    }
}

pub spec fn time_if(grid: Grid, chosen: [Size], station: Int, guess: Guess) -> Int {
  chosen.sum(slice => if is_longest_if(grid, station, slice, guess) {
    grid.seconds[slice]
  } else {
    0
  })
}

// This and `most` spell out their guesses, so that a slip in `at_worst` or `at_best` can't change
// the rule along with the code.
pub spec fn least(grid: Grid, chosen: [Size], station: Int) -> Int {
  time_if(grid, chosen, station, Guess { own: :waiting, others: :working })
}

pub spec fn most(grid: Grid, chosen: [Size], station: Int) -> Int {
  time_if(grid, chosen, station, Guess { own: :working, others: :waiting })
}

// The lengths of the two longest stretches in a slice, and the station that has the first.
data TopTwo { holder: Int = 0, first: Int = 0, second: Int = 0 }

fn TopTwo.add(edit self, station: Int, length: Int) {
  if length > @first {
    self = TopTwo { holder: station, first: length, second: @first }
  } else {
    @second = max(@second, length)
  }
}

fn TopTwo.longest_except(self, station: Int) -> Int {
  if station == @holder { @second } else { @first }
}

// These are the top two among the first `count` stations.
spec fn TopTwo.is_top_of(self, grid: Grid, count: Int, slice: Int, filling: State) -> Bool {
  0 <= @second <= @first
    and (@first == 0
      or (0 <= @holder < count and stretch_if(grid, @holder, slice, filling) == @first))
    and (@second == 0 or any other in 0..count {
      other != @holder and stretch_if(grid, other, slice, filling) == @second
    })
    and every station in 0..count {
      stretch_if(grid, station, slice, filling) <= if station == @holder { @first } else { @second }
    }
}

fn top_stretches(grid: Grid, filling: State) -> List<TopTwo> {
  claim result.size == grid.seconds.size
  claim every slice, top in result { top.is_top_of(grid, grid.states.size, slice, filling) }

  var tops = List.filled(grid.seconds.size, TopTwo {})
  for station, row in grid.states {
    invariant every slice, top in tops { top.is_top_of(grid, station, slice, filling) }

    lengths = grid.stretches_in(filled_in(row, filling))
    for slice, length in lengths {
      invariant every done in 0..slice { tops[done].is_top_of(grid, station + 1, done, filling) }

      tops[slice].add(station, length)
    }
  }

  tops
}

pub fn bottlenecks_if(grid: Grid, guess: Guess) -> List<List<Bool>> {
  claim result.size == grid.states.size
  claim every row in result { row.size == grid.seconds.size }
  claim every station, row in result {
    every slice, is_bottleneck in row {
      is_bottleneck == is_longest_if(grid, station, slice, guess)
    }
  }

  tops = top_stretches(grid, guess.others)
  List.filled_by(grid.states.size, station => {
    row = filled_in(grid.states[station], guess.own)
    lengths = grid.stretches_in(row)
    List.filled_by(row.size, slice => {
      row[slice].is_active and lengths[slice] >= tops[slice].longest_except(station)
    })
  })
}

fn seconds_where(grid: Grid, chosen: [Size], counts: [Bool]) -> Int {
  chosen.sum(slice => if counts[slice] { grid.seconds[slice] } else { 0 })
}

// This is indexed as `bounds[section][station]`.
pub fn bounds_in(grid: Grid, sections: [Section]) -> List<List<Bounds>> {
  proved require has_sections(grid, sections)

  claim result.size == sections.size
  claim every row in result { row.size == grid.states.size }
  claim every index, section in sections {
    every station, found in result[index] {
      found.least == least(grid, section.slices, station)
        and found.most == most(grid, section.slices, station)
    }
  }

  worst = bottlenecks_if(grid, at_worst)
  best = bottlenecks_if(grid, at_best)
  sections.map(section => {
    List.filled_by(grid.states.size, station => Bounds {
      least: seconds_where(grid, section.slices, worst[station]),
      most: seconds_where(grid, section.slices, best[station]),
    })
  })
}
