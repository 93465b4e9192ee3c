// Decides what each section says about where one more arm should go.
import ./bounds { Bounds, bounds_in, least, most }
import ./roles { Grid }
import ./sections { Section, has_sections }

// A station is given by its position on the line.
pub type Verdict =
  | nobody
  | tie(List<Int>)
  | clear(Int)
  | doubtful(Int)  // It leads as logged, but the unlogged time could hide another winner.

// The station has some time, and no other has more.
spec fn has_most_time(times: [Int], station: Int) -> Bool {
  0 <= station < times.size
    and times[station] > 0
    and every other in 0..times.size { times[other] <= times[station] }
}

// The verdict names exactly the stations with the most time, in the line's order.
pub spec fn Verdict.names_the_leaders(self, times: [Int]) -> Bool {
  count = times.size
  match self {
    :nobody => every station in 0..count { times[station] <= 0 }
    :tie(tied) => tied.size >= 2
      and tied == range_list(0, count).filter(station => has_most_time(times, station))
    :clear(leader) | :doubtful(leader) => has_most_time(times, leader)
      and every rival in 0..count { rival == leader or times[rival] < times[leader] }
  }
}

// `times` has the seconds that the stations are compared by, as logged.
pub fn verdict_of(times: [Int], bounds: [Bounds]) -> Verdict {
  require bounds.size == times.size
  claim result.names_the_leaders(times)
  claim if result is :clear(winner) | :doubtful(winner) {
    0 <= winner < bounds.size
      and (result is :clear(_)) == every rival in 0..bounds.size {
        rival == winner or bounds[winner].least > bounds[rival].most
      }
  }

  leader = times.find_max_by(time => time) else return :nobody
  if times[leader] <= 0 { return :nobody }
  stations = List.filled_by(times.size, station => station)
  rivals = stations.filter(station => station != leader)
  if rivals.any(rival => times[rival] == times[leader]) {
    tied = stations.filter(station => times[station] == times[leader])
    prove stations[leader] == leader
    prove tied.has(leader)
    prove stations == range_list(0, times.size)
    prove every station in stations {
      (times[station] == times[leader]) == has_most_time(times, station)
    }

    return :tie(tied)
  }

  is_certain = rivals.all(rival => bounds[leader].least > bounds[rival].most)
  if is_certain { :clear(leader) } else { :doubtful(leader) }
}

spec fn is_beyond_doubt(grid: Grid, chosen: [Size], leader: Int) -> Bool {
  every rival in 0..grid.states.size {
    rival == leader or least(grid, chosen, leader) > most(grid, chosen, rival)
  }
}

// Returns a verdict for each section. The grid has the whole schedule, since a dropout in one
// section can cut a stretch that reaches into another.
pub fn verdicts_of(grid: Grid, sections: [Section]) -> List<Verdict> {
  proved require has_sections(grid, sections)
  claim result.size == sections.size
  claim every index, found in result {
    found.names_the_leaders(
      sections[index].summary.tallies.map(tally => tally.sole + tally.shifting)
    )
  }

  claim every index, found in result {
    if found is :clear(leader) | :doubtful(leader) {
      0 <= leader < grid.states.size
        and (found is :clear(_)) == is_beyond_doubt(grid, sections[index].slices, leader)
    }
  }

  bounds = bounds_in(grid, sections)
  List.filled_by(sections.size, index => {
    verdict_of(sections[index].summary.tallies.map(tally => tally.bottleneck()), bounds[index])
  })
}
