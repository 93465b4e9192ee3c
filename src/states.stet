// What a station can be doing, and how long each logged state lasts.
import ./timeline { Second, Span, Timeline }

// A station is active when it isn't waiting for another one, so a fault and a changeover count.
// It's `waiting` for parts, and `blocked` for want of room downstream.
pub table State | is_active: Bool {
  working       | true
  waiting       | false
  blocked       | false
  down          | true
  changeover    | true
  unlogged      | false
}

// One station's states. It's unlogged wherever this has a gap.
pub type History = Timeline<State>

pub spec fn state_at(history: History, second: Int) -> State {
  history.held_at(second) else :unlogged
}

pub data Change { second: Second, state: State }

pub spec fn is_in_order(changes: [Change]) -> Bool {
  every later in 0..changes.size {
    every earlier in 0..later { changes[earlier].second <= changes[later].second }
  }
}

// A state lasts until the station's next change. The last one has no known end, so it isn't
// counted: a logger that died in the middle of a cycle would otherwise make the longest stretch.
pub fn history_of(changes: [Change]) -> History {
  require every next in 1..changes.size { changes[next - 1].second <= changes[next].second }
  claim every next in 1..changes.size {
    every second in changes[next - 1].second..changes[next].second {
      state_at(result, second) == changes[next - 1].state
    }
  }

  claim every second: Int {
    if changes.is_empty() or not changes[0].second <= second < changes[changes.size - 1].second {
      state_at(result, second) is :unlogged
    }
  }

  var history = Timeline<State>()
  for next in 1..changes.size {
    change = changes[next - 1]
    end = changes[next].second
    if change.second < end {
      history.push(Span { start: change.second, end, value: change.state })
    }
  }

  history
}
