// Decides what each section says about where one more arm should go.
import ./bounds { Bounds, bounds_in, least, most }
import ./roles { Grid }
import ./sections { Section }
import ./summary { Summary }

// A station is given by its position on the line.
pub type Verdict =
  | nobody
  | tie(List<Int>)
  | clear(Int)
  | doubtful(Int)  // It leads as logged, but the unlogged time could hide another winner.

fn verdict_of(summary: Summary, bounds: [Bounds]) -> Verdict {
  require bounds.size == summary.tallies.size
  claim (result is :nobody) == summary.tallies.all(tally => tally.bottleneck() <= 0)
  claim if result is :clear(winner) | :doubtful(winner) {
    every station, tally in summary.tallies {
      station == winner or tally.bottleneck() < summary.tallies[winner].bottleneck()
    }
  }

  claim if result is :clear(winner) | :doubtful(winner) {
    0 <= winner < bounds.size
      and (result is :clear(_)) == every rival in 0..bounds.size {
        rival == winner or bounds[winner].least > bounds[rival].most
      }
  }

  times = summary.tallies.map(tally => tally.bottleneck())
  leader = times.find_max_by(time => time) else return :nobody
  if times[leader] <= 0 { return :nobody }
  stations = List.filled_by(times.size, station => station)
  rivals = stations.filter(station => station != leader)
  if rivals.any(rival => times[rival] == times[leader]) {
    return :tie(stations.filter(station => times[station] == times[leader]))
  }

  is_certain = rivals.all(rival => bounds[leader].least > bounds[rival].most)
  if is_certain { :clear(leader) } else { :doubtful(leader) }
}

spec fn is_beyond_doubt(grid: Grid, chosen: [Size], leader: Int) -> Bool {
  every rival in 0..grid.states.size {
    rival == leader or least(grid, chosen, leader) > most(grid, chosen, rival)
  }
}

// Returns a verdict for each section. The grid has the whole schedule, since a dropout in one
// section can cut a stretch that reaches into another.
pub fn verdicts_of(grid: Grid, sections: [Section]) -> List<Verdict> {
  claim result.size == sections.size
  claim every index, found in result {
    if found is :clear(leader) | :doubtful(leader) {
      0 <= leader < grid.states.size
        and (found is :clear(_)) == is_beyond_doubt(grid, sections[index].slices, leader)
    }
  }

  bounds = bounds_in(grid, sections)
  List.filled_by(sections.size, index => verdict_of(sections[index].summary, bounds[index]))
}
