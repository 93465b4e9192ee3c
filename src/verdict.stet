// Decides what a summary says about where one more arm should go.
import ./summary { Summary }

// A station is given by its position on the line.
pub type Verdict =
  | nobody
  | tie(List<Int>)
  | clear(Int)
  | doubtful(Int)  // It leads by so little that the unlogged time could hide another winner.

pub fn verdict_of(summary: Summary) -> Verdict {
  claim (result is :nobody) == summary.tallies.all(tally => tally.bottleneck() <= 0)
  claim if result is :clear(winner) | :doubtful(winner) {
    every station, tally in summary.tallies {
      station == winner or tally.bottleneck() < summary.tallies[winner].bottleneck()
    }
  }

  times = summary.tallies.map(tally => tally.bottleneck())
  leader = times.find_max_by(time => time) else return :nobody
  if times[leader] <= 0 { return :nobody }
  stations = List.filled_by(times.size, station => station)
  rivals = stations.filter(station => station != leader)
  if rivals.any(rival => times[rival] == times[leader]) {
    return :tie(stations.filter(station => times[station] == times[leader]))
  }

  // A second that was really a rival's would cut the lead by two.
  is_close = rivals.any(rival => times[leader] - times[rival] <= 2 * summary.partly_unlogged)
  if is_close { :doubtful(leader) } else { :clear(leader) }
}
