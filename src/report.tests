// Compares the whole program, from CSV text to its report, with the model.
import ./model { Case, Mark, Name, Tick, guessed, sole_leader }
import ./model_output {
  expected_text, expected_timeline, expected_totals, expected_warnings, stations, without_padding,
  without_quotes,
}
import ./sheet { InputError }

fn stamp(case: Case, tick: Int) -> Text { "{Moment.from_seconds(case.second_at(tick))}" }

// Joins the ticks that have the same name into one row.
fn span_sheet(case: Case, column: Str, name_of: fn(Tick) -> Name?) -> Sheet {
  names = case.ticks.map(name_of)
  var text = "{column},start,end\n", start = 0
  for now, found in names {
    end = now + 1
    if end < names.size and names[end] == found { continue }
    if found is some(name) {
      text.add("{name.name},{stamp(case, start)},{stamp(case, end)}\n")
    }

    start = end
  }

  Sheet { name: column, text }
}

fn sheets_of(case: Case) -> Sheets {
  var log = "time,station,state\n"
  for now, tick in case.ticks {
    for station, found in tick.marks {
      if found is some(mark) {
        log.add("{stamp(case, now)},{stations[station]},{mark.name}\n")
      }
    }
  }

  Sheets {
    line: Sheet { name: "line", text: "station\n{stations.join("\n")}\n" },
    shifts: span_sheet(case, "shift", tick => tick.shift),
    breaks: span_sheet(case, "break", tick => if tick.is_break { some(Name.a) } else { none }),
    runs: span_sheet(case, "product", tick => tick.product),
    states: Sheet { name: "states", text: log },
  }
}

fn report_on(case: Case, format: Format) -> Report {
  trust = Trust {
    logged_until: case.logged_until.map(tick => case.second_at(tick)),
    max_silence: case.max_silence,
  }

  make(sheets_of(case), Settings { local: Zone.new_utc(), trust, format })
}

fn expect_model(case: Case) {
  if case.scheduled().is_empty() {
    expect report_on(case, :csv) fails InputError { problem: "no time is scheduled", .. }
    return
  }

  expect without_quotes(report_on(case, :csv).text) == expected_totals(case)
  expect without_quotes(report_on(case, :timeline).text) == expected_timeline(case)
  made = report_on(case, :text)
  expect without_padding(made.text) == expected_text(case)
  expect made.warnings == expected_warnings(case)
}

test "any schedule matches the model" (ticks: List<Tick>) { expect_model(Case { ticks }) }

// Most seconds of a generated schedule are off or in a break, which leaves few long stretches.
test "one unbroken shift matches the model" (seconds: [[Mark?; 3]; 24]) {
  ticks = seconds.map(marks => Tick { shift: :a, is_break: false, product: :a, marks })
  expect_model(Case { ticks })
}

// A Factory has long states with short dropouts in them.
type Station = Int where 0 <= it < 3
type SpellLength = Int where 1 <= it <= 6
type DropoutLength = Int where 0 <= it <= 3

data Spell { length: SpellLength, shift: Name, product: Name?, is_working: [Bool; 3] }
data Dropout { station: Station, start: u8, length: DropoutLength }
data Factory { spells: [Spell; 6], dropouts: [Dropout; 2], break_at: u8 }

fn ticks_of(factory: Factory) -> List<Tick> {
  var ticks = List<Tick>()
  for spell in factory.spells {
    var tick = Tick {
      shift: spell.shift,
      is_break: false,
      product: spell.product,
      marks: [none; 3],
    }

    for station, is_working in spell.is_working {
      tick.marks[station] = if is_working { :working } else { :blocked }
    }

    ticks.grow_by(spell.length, tick)
  }

  for dropout in factory.dropouts {
    for offset in 0..dropout.length {
      ticks[(dropout.start + offset) % ticks.size].marks[dropout.station] = :unlogged
    }
  }

  ticks[factory.break_at % ticks.size].is_break = true
  ticks.push(Tick { shift: none, is_break: false, product: none, marks: [some(Mark.unlogged); 3] })
  ticks
}

test "short dropouts match the model" (factory: Factory) {
  expect_model(Case { ticks: ticks_of(factory) })
}

// Returns each section's scope, and what the text report says that its main bottleneck is.
fn printed_verdicts(case: Case) -> List<(model.Scope, Text)> {
  scopes = case.sections().map(section => section.scope)
  if scopes.is_empty() { return [] }
  output = report_on(case, :text).text
  verdicts = output.lines().filter_map(line => line.strip_prefix("Main bottleneck: "))
  expect verdicts.size == scopes.size
  List.filled_by(scopes.size, index => (scopes[index], "{verdicts[index]}"))
}

// Each guess says who was active in an unlogged tick, and repeats after five ticks.
fn expect_plain_leaders_lead(case: Case, guesses: [[[Bool; 3]; 5]]) {
  verdicts = printed_verdicts(case)
  for is_active in guesses {
    truth = guessed(case.scheduled(), (station, now) => {
      if is_active[now % is_active.size][station] { :down } else { :blocked }
    })

    for (scope, printed) in verdicts {
      for station in 0..3 {
        if printed == "{stations[station]}." { expect sole_leader(truth, scope) == station }
      }
    }
  }
}

test "a station that's named plainly leads alone, whatever went unlogged" (
  factory: Factory,
  guesses: [[[Bool; 3]; 5]; 4],
) {
  expect_plain_leaders_lead(Case { ticks: ticks_of(factory) }, guesses)
}

// A log that only has its changes, and may stop early, gives the two options something to do.
type TickLength = second | odd | third_of_hour
type TickCount = Int where 0 <= it <= 12
type LogEnd = Int where 0 <= it <= 40

data Silences {
  tick_length: TickLength,
  stops_early_by: [TickCount; 3],
  logged_until: LogEnd?,
  max_silence: TickCount?,
  is_second_short: Bool,  // The limit is a second under a whole number of ticks.
}

fn with_silences(ticks: [Tick], silences: Silences) -> Case {
  var terse = copy ticks
  for now, edit tick in terse {
    for station in 0..3 {
      is_repeat = now > 0 and ticks[now - 1].marks[station] == ticks[now].marks[station]
      has_stopped = now >= ticks.size - silences.stops_early_by[station]
      if is_repeat or has_stopped { tick.marks[station] = none }
    }
  }

  tick_seconds = match silences.tick_length {
    :second => 1
    :odd => 37
    :third_of_hour => 1200
  }

  shortfall = if silences.is_second_short { 1 } else { 0 }
  Case {
    ticks: terse,
    tick_seconds,
    logged_until: silences.logged_until.map(tick => Int(tick)),
    max_silence: silences.max_silence.map(count => (count + 2) * tick_seconds - shortfall),
  }
}

test "the options for silences match the model" (factory: Factory, silences: Silences) {
  expect_model(with_silences(ticks_of(factory), silences))
}

test "a station that's named plainly leads alone, whatever the options dropped" (
  factory: Factory,
  silences: Silences,
  guesses: [[[Bool; 3]; 5]; 4],
) {
  expect_plain_leaders_lead(with_silences(ticks_of(factory), silences), guesses)
}
