// Estimates how much time one more arm would save at each station.
import ./bounds { Bounds, bottlenecks_if, filled }
import ./roles { Grid }
import ./sections { Section, parts_of }
import ./states { State }
import ./verdict { Verdict, verdict_of }

// How many arms a station has now. With 0, it can't take one.
pub type Arms = Int where 0 <= it <= 99

// What one more arm would do for one station in one section, in seconds.
pub data Saving {
  arms: Arms,
  limiting: Int = 0,  // It was both working and the bottleneck.
  saved: Int = 0,
  next_limits: List<Int> = [],  // These stations had too little slack for it to save its whole cut.
}

pub fn Saving.next_limit_names(self, stations: [Text]) -> Text {
  @next_limits.map(station => stations[station]).join(" + ")
}

// The states to put in place of a station's own unlogged time, and of every other station's.
data Guess { own: State, others: State }

const as_logged = Guess { own: :unlogged, others: :unlogged }
const at_worst = Guess { own: :waiting, others: :working }
const at_best = Guess { own: :working, others: :waiting }

fn slack_of(grid: Grid, chosen: [Size], station: Size, guess: State) -> Int {
  chosen.sum(slice => if filled(grid.states[station][slice], guess) is :waiting | :blocked {
    grid.seconds[slice]
  } else {
    0
  })
}

// `slacks` has each station's slack during this one's limiting time.
fn saving_from(station: Size, arms: Arms, limiting: Int, slacks: [Int]) -> Saving {
  cut = if arms == 0 { 0 } else { limiting / (arms + 1) }
  others = List.filled_by(slacks.size, other => other).filter(other => other != station)
  var saved = cut
  for other in others { saved = min(saved, slacks[other]) }
  next_limits = others.filter(other => saved < cut and slacks[other] == saved)
  Saving { arms, limiting, saved, next_limits }
}

// The chosen slices are those of one product and one shift.
fn saving_in_part(
  grid: Grid,
  chosen: [Size],
  station: Size,
  arms: Arms,
  is_bottleneck: [Bool],
  guess: Guess,
) -> Saving {
  limiting = chosen.filter(slice => {
    is_bottleneck[slice] and filled(grid.states[station][slice], guess.own) is :working
  })

  slacks = List.filled_by(grid.states.size, other => slack_of(grid, limiting, other, guess.others))
  saving_from(station, arms, limiting.sum(slice => grid.seconds[slice]), slacks)
}

fn total_of(savings: [Saving], parts: [Int], arms: Arms, station_count: Size) -> Saving {
  stations = List.filled_by(station_count, station => station)
  Saving {
    arms,
    limiting: parts.sum(part => savings[part].limiting),
    saved: parts.sum(part => savings[part].saved),
    next_limits: stations.filter(other => parts.any(part => savings[part].next_limits.has(other))),
  }
}

// Returns a station's saving in each section. A wider section only adds up its parts, since slack
// in one product or shift is of no use in another.
fn savings_at(
  grid: Grid,
  sections: [Section],
  station: Size,
  arms: Arms,
  is_bottleneck: [Bool],
  guess: Guess,
) -> List<Saving> {
  in_parts = sections.map(section => if section.scope is :product_in_shift(_) {
    saving_in_part(grid, section.slices, station, arms, is_bottleneck, guess)
  } else {
    Saving { arms }
  })

  parts_of(sections).map(parts => total_of(in_parts, parts, arms, grid.states.size))
}

// This is indexed as `savings[station][section]`.
fn savings_if(grid: Grid, sections: [Section], arms: [Arms], guess: Guess) -> List<List<Saving>> {
  bottlenecks = bottlenecks_if(grid, guess.own, guess.others)
  List.filled_by(arms.size, station => {
    savings_at(grid, sections, station, arms[station], bottlenecks[station], guess)
  })
}

// One section's savings, in the line's order, and the station that saves the most.
pub data Estimate { savings: List<Saving>, advice: Verdict }

// Returns the stations' positions, with the most saved first. A tie keeps the line's order.
pub fn Estimate.ranking(self) -> List<Int> {
  stations = List.filled_by(@savings.size, station => station)
  stations.sorted_by(station => -@savings[station].saved)
}

// Returns an estimate for each section.
pub fn estimates_of(grid: Grid, sections: [Section], arms: [Arms]) -> List<Estimate> {
  require arms.size == grid.states.size

  logged = savings_if(grid, sections, arms, as_logged)
  worst = savings_if(grid, sections, arms, at_worst)
  best = savings_if(grid, sections, arms, at_best)
  List.filled_by(sections.size, index => {
    savings = logged.map(row => row[index])
    bounds = List.filled_by(arms.size, station => Bounds {
      least: worst[station][index].saved,
      most: best[station][index].saved,
    })

    advice = verdict_of(savings.map(saving => saving.saved), bounds)
    Estimate { savings, advice }
  })
}
