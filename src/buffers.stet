// While a buffer fills, the faster station ahead of it never stops, and so looks like the
// bottleneck. A log can't show a buffer, so this is a warning.
import ./summary { Summary }
import ./verdict { Verdict }
import ./wording { percent }

spec fn active_time(summary: Summary, station: Int) -> Int {
  tally = summary.tallies[station]
  tally.working + tally.down + tally.changeover
}

// Returns the later station that may be the real limit.
fn hidden_limit(advised: Size, summary: Summary) -> Int? {
  require advised < summary.tallies.size

  // It's the most active of the later stations, or the earliest of those that tie.
  claim if result is some(named) {
    advised < named < summary.tallies.size
      and (every other in advised + 1..named {
        active_time(summary, other) < active_time(summary, named)
      })
      and every other in named..summary.tallies.size {
        active_time(summary, other) <= active_time(summary, named)
      }
  }

  times = summary.tallies[advised + 1..].map(tally => tally.active())
  busiest = try times.find_max_by(time => time)
  if 10 * times[busiest] >= 9 * summary.scheduled { advised + 1 + busiest } else { none }
}

// The advice and the summary are the first section's.
pub fn warning(advice: Verdict, summary: Summary, stations: [Text]) -> Text? {
  claim (result is not none)
    == (advice is :clear(advised) | :doubtful(advised)
      and any later in advised + 1..summary.tallies.size {
        100 * active_time(summary, later) >= 90 * summary.scheduled
      })

  :clear(advised) | :doubtful(advised) = advice else return none
  later = try hidden_limit(advised, summary)
  share = percent(summary.tallies[later].active(), summary.scheduled)
  "{stations[later]} comes after {stations[advised]}, and was active for {share} of the scheduled "
    + "time. If parts piled up between them, the limit may be {stations[later]}."
}
