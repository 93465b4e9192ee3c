// Decides what each section says about where one more arm should go.
import ./bounds { Bounds, bounds_in, least, most }
import ./roles { Grid }
import ./sections { Section }
import ./summary { Summary }

// A station is given by its position on the line.
pub type Verdict =
  | nobody
  | tie(List<Int>)
  | clear(Int)
  | doubtful(Int)  // It leads as logged, but the unlogged time could hide another winner.

spec fn logged_time(summary: Summary, station: Int) -> Int {
  require 0 <= station < summary.tallies.size

  summary.tallies[station].sole + summary.tallies[station].shifting
}

// The station has been the bottleneck, and no other has been for longer.
spec fn has_most_time(summary: Summary, station: Int) -> Bool {
  0 <= station < summary.tallies.size
    and logged_time(summary, station) > 0
    and every other in 0..summary.tallies.size {
      logged_time(summary, other) <= logged_time(summary, station)
    }
}

// The verdict names exactly the stations with the most logged time, in the line's order.
spec fn Verdict.names_the_leaders(self, summary: Summary) -> Bool {
  count = summary.tallies.size
  match self {
    :nobody => every station in 0..count { logged_time(summary, station) <= 0 }
    :tie(tied) => tied.size >= 2
      and tied == range_list(0, count).filter(station => has_most_time(summary, station))
    :clear(leader) | :doubtful(leader) => has_most_time(summary, leader)
      and every rival in 0..count {
        rival == leader or logged_time(summary, rival) < logged_time(summary, leader)
      }
  }
}

fn verdict_of(summary: Summary, bounds: [Bounds]) -> Verdict {
  require bounds.size == summary.tallies.size
  claim result.names_the_leaders(summary)
  claim if result is :clear(winner) | :doubtful(winner) {
    0 <= winner < bounds.size
      and (result is :clear(_)) == every rival in 0..bounds.size {
        rival == winner or bounds[winner].least > bounds[rival].most
      }
  }

  times = summary.tallies.map(tally => tally.bottleneck())
  leader = times.find_max_by(time => time) else return :nobody
  if times[leader] <= 0 { return :nobody }
  stations = List.filled_by(times.size, station => station)
  rivals = stations.filter(station => station != leader)
  if rivals.any(rival => times[rival] == times[leader]) {
    tied = stations.filter(station => times[station] == times[leader])
    prove stations[leader] == leader
    prove tied.has(leader)
    prove stations == range_list(0, times.size)
    prove every station in stations {
      (times[station] == times[leader]) == has_most_time(summary, station)
    }

    return :tie(tied)
  }

  is_certain = rivals.all(rival => bounds[leader].least > bounds[rival].most)
  if is_certain { :clear(leader) } else { :doubtful(leader) }
}

spec fn is_beyond_doubt(grid: Grid, chosen: [Size], leader: Int) -> Bool {
  every rival in 0..grid.states.size {
    rival == leader or least(grid, chosen, leader) > most(grid, chosen, rival)
  }
}

// Returns a verdict for each section. The grid has the whole schedule, since a dropout in one
// section can cut a stretch that reaches into another.
pub fn verdicts_of(grid: Grid, sections: [Section]) -> List<Verdict> {
  claim result.size == sections.size
  claim every index, found in result { found.names_the_leaders(sections[index].summary) }
  claim every index, found in result {
    if found is :clear(leader) | :doubtful(leader) {
      0 <= leader < grid.states.size
        and (found is :clear(_)) == is_beyond_doubt(grid, sections[index].slices, leader)
    }
  }

  bounds = bounds_in(grid, sections)
  List.filled_by(sections.size, index => verdict_of(sections[index].summary, bounds[index]))
}
