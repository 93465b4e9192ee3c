// Estimates how much time one more arm would save at each station.
import ./bounds { Bounds, bottlenecks_if, is_longest_if }
import ./gain_rule {
  is_next_limit, is_next_limit_if, limiting_if, saved_from, saved_if, saved_in_part_if, slack_if,
  slacks_if,
}
import ./guesses { Guess, as_logged, at_best, at_worst, filled }
import ./roles { Grid, has_slices }
import ./sections { Scope, Section, has_sections, parts_in, parts_of }
import ./states { State }
import ./verdict { Verdict, verdict_of }

// How many arms a station has now. With 0, it can't take one.
pub type Arms = Int where 0 <= it <= 99

// What one more arm would do for one station in one section, in seconds.
pub data Saving {
  arms: Arms,
  limiting: Int = 0,  // It was both working and the bottleneck.
  saved: Int = 0,
  next_limits: List<Int> = [],  // These stations had too little slack for it to save its whole cut.
}

spec fn Saving.is_of_part(self, grid: Grid, chosen: [Size], station: Int, guess: Guess) -> Bool {
  @limiting == limiting_if(grid, chosen, station, guess)
    and @saved == saved_in_part_if(grid, chosen, station, @arms, guess)
    and every other in 0..grid.states.size {
      @next_limits.has(other) == is_next_limit_if(grid, chosen, station, @arms, guess, other)
    }
}

pub spec fn Saving.is_of(
  self,
  grid: Grid,
  sections: [Section],
  scope: Scope,
  station: Int,
  guess: Guess,
) -> Bool {
  require has_sections(grid, sections), 0 <= station < grid.states.size

  parts = parts_in(sections, scope)
  @limiting == parts.sum(part => limiting_if(grid, sections[part].slices, station, guess))
    and @saved == saved_if(grid, sections, scope, station, @arms, guess)
    and @next_limits == range_list(0, grid.states.size).filter(other => {
      parts.any(part => is_next_limit_if(grid, sections[part].slices, station, @arms, guess, other))
    })
}

fn slack_of(grid: Grid, chosen: [Size], station: Size, filling: State) -> Int {
  chosen.sum(slice => if filled(grid.states[station][slice], filling) is :waiting | :blocked {
    grid.seconds[slice]
  } else {
    0
  })
}

// `slacks` has each station's slack during this one's limiting time.
fn saving_from(station: Size, arms: Arms, limiting: Int, slacks: [Int]) -> Saving {
  claim result.arms == arms and result.limiting == limiting
  claim result.saved == saved_from(station, arms, limiting, slacks)
  claim every other in 0..slacks.size {
    result.next_limits.has(other) == is_next_limit(station, arms, limiting, slacks, other)
  }

  cut = if arms == 0 { 0 } else { limiting / (arms + 1) }
  var saved = cut
  for other, slack in slacks {
    if other != station { saved = min(saved, slack) }
  }

  stations = List.filled_by(slacks.size, other => other)
  next_limits =
    stations.filter(other => other != station and slacks[other] == saved and saved < cut)
  Saving { arms, limiting, saved, next_limits }
}

// The chosen slices are those of one product and one shift.
fn saving_in_part(
  grid: Grid,
  chosen: [Size],
  station: Size,
  arms: Arms,
  is_bottleneck: [Bool],
  guess: Guess,
) -> Saving {
  proved require is_bottleneck.size == grid.seconds.size, station < grid.states.size
  proved require every slice, found in is_bottleneck {
    found == is_longest_if(grid, station, slice, guess)
  }

  proved require has_slices(grid, chosen)
  claim result.arms == arms and result.is_of_part(grid, chosen, station, guess)

  limiting = chosen.filter(slice => {
    is_bottleneck[slice] and filled(grid.states[station][slice], guess.own) is :working
  })

  slacks = List.filled_by(grid.states.size, other => slack_of(grid, limiting, other, guess.others))
  prove every other, slack in slacks { slack == slack_if(grid, chosen, station, other, guess) }
  prove slacks == slacks_if(grid, chosen, station, guess)
  saving_from(station, arms, limiting.sum(slice => grid.seconds[slice]), slacks)
}

spec fn Saving.is_total_of(self, savings: [Saving], parts: [Int], station_count: Int) -> Bool {
  require every part in parts { 0 <= part < savings.size }

  @limiting == parts.sum(part => savings[part].limiting)
    and @saved == parts.sum(part => savings[part].saved)
    and @next_limits == range_list(0, station_count)
      .filter(other => parts.any(part => savings[part].next_limits.has(other)))
}

fn total_of(savings: [Saving], parts: [Int], arms: Arms, station_count: Size) -> Saving {
  proved require every part in parts { 0 <= part < savings.size }
  claim result.arms == arms and result.is_total_of(savings, parts, station_count)

  stations = List.filled_by(station_count, station => station)
  prove stations == range_list(0, station_count)
  Saving {
    arms,
    limiting: parts.sum(part => savings[part].limiting),
    saved: parts.sum(part => savings[part].saved),
    next_limits: stations.filter(other => parts.any(part => savings[part].next_limits.has(other))),
  }
}

// Returns a station's saving in each section. A wider section only adds up its parts, since slack
// in one product or shift is of no use in another.
fn savings_at(
  grid: Grid,
  sections: [Section],
  station: Size,
  arms: Arms,
  is_bottleneck: [Bool],
  guess: Guess,
) -> List<Saving> {
  proved require is_bottleneck.size == grid.seconds.size, station < grid.states.size
  proved require every slice, found in is_bottleneck {
    found == is_longest_if(grid, station, slice, guess)
  }

  proved require has_sections(grid, sections)
  claim result.size == sections.size
  claim every index, saving in result {
    saving.arms == arms and saving.is_of(grid, sections, sections[index].scope, station, guess)
  }

  in_parts = sections.map(section => if section.scope is :product_in_shift(_) {
    saving_in_part(grid, section.slices, station, arms, is_bottleneck, guess)
  } else {
    Saving { arms }
  })

  var totals = List<Saving>()
  for index, parts in parts_of(sections) {
    total = total_of(in_parts, parts, arms, grid.states.size)
    proof parts_add_up(total, in_parts, grid, sections, sections[index].scope, station, guess)
    totals.push(total)
  }

  totals
}

// This is indexed as `savings[station][section]`.
fn savings_if(grid: Grid, sections: [Section], arms: [Arms], guess: Guess) -> List<List<Saving>> {
  proved require arms.size == grid.states.size
  proved require has_sections(grid, sections)
  claim result.size == arms.size
  claim every station, row in result {
    row.size == sections.size and every index, saving in row {
      saving.arms == arms[station]
        and saving.is_of(grid, sections, sections[index].scope, station, guess)
    }
  }

  bottlenecks = bottlenecks_if(grid, guess)
  List.filled_by(arms.size, station => {
    savings_at(grid, sections, station, arms[station], bottlenecks[station], guess)
  })
}

// One section's savings, in the line's order, and the station that saves the most.
pub data Estimate { savings: List<Saving>, advice: Verdict }

// Returns the stations' positions, with the most saved first. A tie keeps the line's order.
pub fn Estimate.ranking(self) -> List<Int> {
  claim is_permutation(result, range_list(0, @savings.size))
  claim every place in 1..result.size {
    @savings[result[place - 1]].saved >= @savings[result[place]].saved
  }

  stations = List.filled_by(@savings.size, station => station)
  stations.sorted_by(station => -@savings[station].saved)
}

// Returns an estimate for each section.
pub fn estimates_of(grid: Grid, sections: [Section], arms: [Arms]) -> List<Estimate> {
  require arms.size == grid.states.size
  proved require has_sections(grid, sections)

  claim result.size == sections.size
  claim every index, estimate in result {
    estimate.savings.size == arms.size and every station, saving in estimate.savings {
      saving.arms == arms[station]
        and saving.is_of(grid, sections, sections[index].scope, station, as_logged)
    }
  }

  claim every estimate in result {
    estimate.advice.names_the_leaders(estimate.savings.map(saving => saving.saved))
  }

  claim every index, estimate in result {
    scope = sections[index].scope
    if estimate.advice is :clear(leader) | :doubtful(leader) {
      0 <= leader < arms.size
        and (estimate.advice is :clear(_)) == every rival in 0..arms.size {
          rival == leader
            or saved_if(grid, sections, scope, leader, arms[leader], at_worst)
              > saved_if(grid, sections, scope, rival, arms[rival], at_best)
        }
    }
  }

  logged = savings_if(grid, sections, arms, as_logged)
  worst = savings_if(grid, sections, arms, at_worst)
  best = savings_if(grid, sections, arms, at_best)
  List.filled_by(sections.size, index => {
    savings = logged.map(row => row[index])
    bounds = List.filled_by(arms.size, station => Bounds {
      least: worst[station][index].saved,
      most: best[station][index].saved,
    })

    advice = verdict_of(savings.map(saving => saving.saved), bounds)
    Estimate { savings, advice }
  })
}

proof fn parts_add_up(
  total: Saving,
  in_parts: [Saving],
  grid: Grid,
  sections: [Section],
  scope: Scope,
  station: Size,
  guess: Guess,
) {
  require has_sections(grid, sections), station < grid.states.size, in_parts.size == sections.size
  require every part in parts_in(sections, scope) {
    in_parts[part].arms == total.arms
      and in_parts[part].is_of_part(grid, sections[part].slices, station, guess)
  }

  require total.is_total_of(in_parts, parts_in(sections, scope), grid.states.size)
  claim total.is_of(grid, sections, scope, station, guess)

  spec parts = parts_in(sections, scope)
  sum_same(
    parts,
    part => in_parts[part].limiting,
    part => limiting_if(grid, sections[part].slices, station, guess),
  )
  sum_same(
    parts,
    part => in_parts[part].saved,
    part => saved_in_part_if(grid, sections[part].slices, station, total.arms, guess),
  )
  filter_same(
    range_list(0, grid.states.size),
    other => parts.any(part => in_parts[part].next_limits.has(other)),
    other => parts.any(
      part => is_next_limit_if(grid, sections[part].slices, station, total.arms, guess, other)
    ),
  )
}
