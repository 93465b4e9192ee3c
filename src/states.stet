// What a station can be doing.
import ./timeline { Timeline }

// A station is active when it isn't waiting for another one, so a fault and a changeover count.
// It's `waiting` for parts, and `blocked` for want of room downstream.
pub table State | is_active: Bool {
  working       | true
  waiting       | false
  blocked       | false
  down          | true
  changeover    | true
  unlogged      | false
}

// One station's states. It's unlogged wherever this has a gap.
pub type History = Timeline<State>

pub spec fn state_at(history: History, second: Int) -> State {
  history.held_at(second) else :unlogged
}
