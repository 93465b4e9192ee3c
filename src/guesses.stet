// Ways to fill in the unlogged time. Both kinds of doubt, by bottleneck time and by Saved, compare
// a leader at its worst with its rivals at their best.
import ./states { State }

// The states to put in place of a station's own unlogged time, and of every other station's.
pub data Guess { own: State, others: State }

pub const as_logged = Guess { own: :unlogged, others: :unlogged }
pub const at_worst = Guess { own: :waiting, others: :working }
pub const at_best = Guess { own: :working, others: :waiting }

pub fn filled(state: State, filling: State) -> State {
  if state is :unlogged { filling } else { state }
}

pub fn filled_in(row: [State], filling: State) -> List<State> {
  row.map(state => filled(state, filling))
}
