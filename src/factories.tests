// Turns generated values into cases for the model.
import ./model { Case, Mark, Name, Tick }

// A Factory has long states with short dropouts in them.
pub type Station = Int where 0 <= it < 3
pub type SpellLength = Int where 1 <= it <= 6
pub type DropoutLength = Int where 0 <= it <= 3

pub data Spell { length: SpellLength, shift: Name, product: Name?, is_working: [Bool; 3] }
pub data Dropout { station: Station, start: u8, length: DropoutLength }
pub data Factory { spells: [Spell; 6], dropouts: [Dropout; 2], break_at: u8 }

pub fn ticks_of(factory: Factory) -> List<Tick> {
  var ticks = List<Tick>()
  for spell in factory.spells {
    var tick = Tick {
      shift: spell.shift,
      is_break: false,
      product: spell.product,
      marks: [none; 3],
    }

    for station, is_working in spell.is_working {
      tick.marks[station] = if is_working { :working } else { :blocked }
    }

    ticks.grow_by(spell.length, tick)
  }

  for dropout in factory.dropouts {
    for offset in 0..dropout.length {
      ticks[(dropout.start + offset) % ticks.size].marks[dropout.station] = :unlogged
    }
  }

  ticks[factory.break_at % ticks.size].is_break = true
  ticks.push(Tick { shift: none, is_break: false, product: none, marks: [some(Mark.unlogged); 3] })
  ticks
}

// A log that only has its changes, and may stop early, gives the two options something to do.
pub type TickLength = second | odd | third_of_hour
pub type TickCount = Int where 0 <= it <= 12
pub type LogEnd = Int where 0 <= it <= 40

pub data Silences {
  tick_length: TickLength,
  stops_early_by: [TickCount; 3],
  logged_until: LogEnd?,
  max_silence: TickCount?,
  is_second_short: Bool,  // The limit is a second under a whole number of ticks.
}

pub fn with_silences(ticks: [Tick], silences: Silences) -> Case {
  var terse = copy ticks
  for now, edit tick in terse {
    for station in 0..3 {
      is_repeat = now > 0 and ticks[now - 1].marks[station] == ticks[now].marks[station]
      has_stopped = now >= ticks.size - silences.stops_early_by[station]
      if is_repeat or has_stopped { tick.marks[station] = none }
    }
  }

  tick_seconds = match silences.tick_length {
    :second => 1
    :odd => 37
    :third_of_hour => 1200
  }

  shortfall = if silences.is_second_short { 1 } else { 0 }
  Case {
    ticks: terse,
    tick_seconds,
    logged_until: silences.logged_until.map(tick => Int(tick)),
    max_silence: silences.max_silence.map(count => (count + 2) * tick_seconds - shortfall),
  }
}

// With more arms than this, a short case would seldom save a second.
pub type ArmCount = Int where 0 <= it <= 3

pub fn with_gain(case: Case, arms: [ArmCount; 3]?) -> Case {
  Case { ..case, arms: arms.map(column => column.map(count => Int(count))), shows_gain: true }
}

pub type PauseLength = Int where 1 <= it <= 6

pub data Pauses {
  max_ticks: PauseLength,
  is_almost_more: Bool,  // The limit is a second short of covering one more tick.
}

pub fn with_pauses(case: Case, pauses: Pauses) -> Case {
  extra = if pauses.is_almost_more { case.tick_seconds - 1 } else { 0 }
  Case { ..case, max_pause: pauses.max_ticks * case.tick_seconds + extra }
}

// Each station works for all but a few of 20 ticks, so it's often active for just about 90%.
pub data Lapse { station: Station, tick: u8, mark: Mark }

pub fn busy_ticks(lapses: [Lapse]) -> List<Tick> {
  tick = Tick { shift: :a, is_break: false, product: :a, marks: [some(Mark.working); 3] }
  var ticks = List.filled(20, tick)
  for lapse in lapses { ticks[lapse.tick % 20].marks[lapse.station] = lapse.mark }
  ticks + [Tick { ..tick, shift: none, marks: [some(Mark.unlogged); 3] }]
}

// How many ticks a station takes for each part.
pub type Cycle = Int where 1 <= it <= 5

// A line that starts empty, and whose buffers never fill up.
pub fn buffered_ticks(cycles: [Cycle; 3]) -> List<Tick> {
  tick = Tick { shift: :a, is_break: false, product: :a, marks: [some(Mark.waiting); 3] }
  var ticks = List.filled(120, tick), free_at = [0, 0, 0]
  while free_at[0] < ticks.size {
    var arrival = 0
    for station, cycle in cycles {
      start = max(arrival, free_at[station])
      arrival = start + cycle
      free_at[station] = arrival
      for now in start..min(arrival, ticks.size) { ticks[now].marks[station] = :working }
    }
  }

  ticks + [Tick { ..tick, shift: none, marks: [some(Mark.unlogged); 3] }]
}
