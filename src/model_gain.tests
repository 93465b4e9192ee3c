// The slow model of --gain. It's written from the rules' words, and calls none of the program's
// code.
import ./model { Case, Mark, Scheduled, Scope, guessed, leaders_at, scopes_of }

pub fn arms_of(case: Case, station: Int) -> Int {
  if case.arms is some(column) { column[station] } else { 1 }
}

pub data Saving { limiting: Int, saved: Int, next_limits: List<Int> }

// The scope is one product and one shift.
fn saving_in_part(case: Case, ticks: [Scheduled], scope: Scope, station: Int) -> Saving {
  var limiting = 0, slacks = [0, 0, 0]
  for now, tick in ticks {
    if not scopes_of(tick).has(scope) or tick.marks[station] is not :working { continue }
    if not leaders_at(case, ticks, now).has(station) { continue }
    limiting += case.tick_seconds
    for other, mark in tick.marks {
      if mark is :waiting | :blocked { slacks[other] += case.tick_seconds }
    }
  }

  arms = arms_of(case, station)
  cut = if arms > 0 { limiting.floor_div(arms + 1) } else { 0 }
  saved = [cut, slacks[(station + 1) % 3], slacks[(station + 2) % 3]].sorted()[0]
  next_limits =
    [0, 1, 2].filter(other => other != station and slacks[other] == saved and saved < cut)
  Saving { limiting, saved, next_limits }
}

// `ticks` is the case's scheduled time, as logged or with guesses in it.
pub fn saving_in(case: Case, ticks: [Scheduled], scope: Scope, station: Int) -> Saving {
  var parts = List<Scope>()
  for tick in ticks {
    if scopes_of(tick).has(scope) {
      parts.push_unique(Scope { product: tick.product, shift: tick.shift })
    }
  }

  savings = parts.map(part => saving_in_part(case, ticks, part, station))
  Saving {
    limiting: savings.sum(saving => saving.limiting),
    saved: savings.sum(saving => saving.saved),
    next_limits: Set.of(savings.flat_map(saving => saving.next_limits)).keys().sorted(),
  }
}

// The stations with the most Saved, unless that's 0.
pub fn top_savers(case: Case, ticks: [Scheduled], scope: Scope) -> List<Int> {
  saved = [0, 1, 2].map(station => saving_in(case, ticks, scope, station).saved)
  [0, 1, 2].filter(station => saved[station] > 0 and saved.max() == saved[station])
}

fn saved_if(case: Case, scope: Scope, station: Int, own: Mark, others: Mark) -> Int {
  supposed = guessed(case.scheduled(), (whose, _) => if whose == station { own } else { others })
  saving_in(case, supposed, scope, station).saved
}

// These are named as in the CSV.
pub type Standing = best | doubtful | tie

pub data Advice { named: List<Int>, standing: Standing }

pub fn advice_in(case: Case, scope: Scope) -> Advice? {
  named = top_savers(case, case.scheduled(), scope)
  leader = try named.first()
  if named.size > 1 { return Advice { named, standing: :tie } }
  least = saved_if(case, scope, leader, own: :waiting, others: :working)
  is_doubted = [0, 1, 2].any(rival => {
    rival != leader and saved_if(case, scope, rival, own: :working, others: :waiting) >= least
  })

  Advice { named, standing: if is_doubted { :doubtful } else { :best } }
}
