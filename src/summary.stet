// Adds up each station's seconds over a chosen set of slices.
import ./analysis { Analysis }
import ./roles { Role, has_slices }
import ./states { State }

// One station's seconds. The first six are its states.
pub data Tally {
  working: Int = 0,
  waiting: Int = 0,
  blocked: Int = 0,
  down: Int = 0,
  changeover: Int = 0,
  unlogged: Int = 0,
  sole: Int = 0,
  shifting: Int = 0,
  runner_up: Int = 0,
  stopped: Int = 0,  // It was the bottleneck while it was down or being changed over.
  held_up: Int = 0,  // It waited for a bottleneck upstream, or was blocked by one downstream.
}

pub fn Tally.bottleneck(self) -> Int { @sole + @shifting }

pub fn Tally.active(self) -> Int { @working + @down + @changeover }

pub fn Tally.lost(self) -> Int { @waiting + @blocked + @down + @changeover }

pub spec fn Tally.seconds_in(self, state: State) -> Int {
  match state {
    :working => @working
    :waiting => @waiting
    :blocked => @blocked
    :down => @down
    :changeover => @changeover
    :unlogged => @unlogged
  }
}

spec fn Tally.adds_up_to(self, scheduled: Int) -> Bool {
  @working + @waiting + @blocked + @down + @changeover + @unlogged == scheduled
}

spec fn Tally.is_blamed_only_while_active(self) -> Bool {
  @sole + @shifting <= @working + @down + @changeover
}

fn Tally.add(edit self, seconds: Int, state: State, role: Role, is_held_up: Bool) {
  match state {
    :working => @working += seconds
    :waiting => @waiting += seconds
    :blocked => @blocked += seconds
    :down => @down += seconds
    :changeover => @changeover += seconds
    :unlogged => @unlogged += seconds
  }

  match role {
    :sole => @sole += seconds
    :shifting => @shifting += seconds
    :runner_up => @runner_up += seconds
    :bystander => {}
  }

  if role.is_bottleneck and state is :down | :changeover { @stopped += seconds }
  if is_held_up { @held_up += seconds }
}

fn is_held_up(analysis: Analysis, station: Size, slice: Size) -> Bool {
  match analysis.grid.states[station][slice] {
    :waiting => analysis.roles[..station].any(row => row[slice].is_bottleneck)
    :blocked => analysis.roles[station + 1..].any(row => row[slice].is_bottleneck)
    :working | :down | :changeover | :unlogged => false
  }
}

spec fn is_tally_of(tally: Tally, analysis: Analysis, station: Int, chosen: [Size]) -> Bool {
  seconds = analysis.grid.seconds
  states = analysis.grid.states[station]
  roles = analysis.roles[station]
  tally.adds_up_to(chosen.sum(slice => seconds[slice]))
    and tally.is_blamed_only_while_active()
    and tally.sole + tally.shifting
      == chosen.sum(slice => if roles[slice].is_bottleneck { seconds[slice] } else { 0 })
    and every state: State {
      tally.seconds_in(state)
        == chosen.sum(slice => if states[slice] == state { seconds[slice] } else { 0 })
    }
}

fn tally_station(analysis: Analysis, station: Size, chosen: [Size]) -> Tally {
  proved require station < analysis.roles.size
  proved require has_slices(analysis.grid, chosen)
  claim is_tally_of(result, analysis, station, chosen)

  var tally = Tally {}
  for done, slice in chosen {
    invariant is_tally_of(tally, analysis, station, chosen[..done])

    tally.add(
      analysis.grid.seconds[slice],
      analysis.grid.states[station][slice],
      analysis.roles[station][slice],
      is_held_up(analysis, station, slice),
    )
  }

  tally
}

pub type Summary {
  pub readonly scheduled: Int,
  pub readonly no_bottleneck: Int,    // No station was known to be active.
  pub readonly partly_unlogged: Int,  // At least one station was unlogged.
  pub readonly tallies: List<Tally>,  // These are in the line's order.
}
  claim every tally in @tallies { tally.adds_up_to(@scheduled) }
  claim every tally in @tallies { tally.is_blamed_only_while_active() }

pub spec fn Summary.is_total_of(self, analysis: Analysis, chosen: [Size]) -> Bool {
  has_slices(analysis.grid, chosen)
    and @scheduled == chosen.sum(slice => analysis.grid.seconds[slice])
    and @tallies.size == analysis.roles.size
    and every station, tally in @tallies { is_tally_of(tally, analysis, station, chosen) }
}

// `chosen` has the positions of the slices to count.
pub fn summarize(analysis: Analysis, chosen: [Size]) -> Summary {
  proved require has_slices(analysis.grid, chosen)
  claim result.is_total_of(analysis, chosen)

  var scheduled = 0, no_bottleneck = 0, partly_unlogged = 0
  for slice in chosen {
    seconds = analysis.grid.seconds[slice]
    scheduled += seconds
    if not analysis.roles.any(row => row[slice].is_bottleneck) { no_bottleneck += seconds }
    if analysis.grid.states.any(row => row[slice] is :unlogged) { partly_unlogged += seconds }
  }

  tallies = List.filled_by(analysis.roles.size, station => tally_station(analysis, station, chosen))
  Summary { scheduled, no_bottleneck, partly_unlogged, tallies }
}

// Returns the stations' positions, with the most bottleneck time first. A tie keeps the line's
// order.
pub fn Summary.ranking(self) -> List<Int> {
  claim is_permutation(result, range_list(0, @tallies.size))
  claim every place in 1..result.size {
    @tallies[result[place - 1]].bottleneck() >= @tallies[result[place]].bottleneck()
  }

  stations = List.filled_by(@tallies.size, station => station)
  stations.sorted_by(station => -@tallies[station].bottleneck())
}

// Stations that tie share a rank.
pub fn Summary.rank(self, tally: Tally) -> Int {
  1 + @tallies.count(other => other.bottleneck() > tally.bottleneck())
}
