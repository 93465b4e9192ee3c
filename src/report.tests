// Compares the whole program, from CSV text to its report, with a slow model that looks at one
// second at a time. The model calls none of the program's code.
import ./sheet { InputError }

type Mark = working | waiting | blocked | down | changeover | unlogged
type Name = a | b

// One second at a factory with three stations. A station with no mark logs nothing then.
data Tick { shift: Name?, is_break: Bool, product: Name?, marks: [Mark?; 3] }

fn stamp(second: Int) -> Text { "{Moment.from_seconds(1_800_000_000 + second)}" }

// Joins the seconds that have the same name into one row.
fn span_sheet(column: Str, names: [Name?]) -> Sheet {
  var text = "{column},start,end\n", start = 0
  for second, found in names {
    end = second + 1
    if end < names.size and names[end] == found { continue }
    if found is some(name) { text.add("{name.name},{stamp(start)},{stamp(end)}\n") }
    start = end
  }

  Sheet { name: column, text }
}

fn sheets_of(ticks: [Tick]) -> Sheets {
  var log = "time,station,state\n"
  for second, tick in ticks {
    for station, found in tick.marks {
      if found is some(mark) { log.add("{stamp(second)},s{station},{mark.name}\n") }
    }
  }

  Sheets {
    line: Sheet { name: "line", text: "station\ns0\ns1\ns2\n" },
    shifts: span_sheet("shift", ticks.map(tick => tick.shift)),
    breaks: span_sheet("break", ticks.map(tick => if tick.is_break { some(Name.a) } else { none })),
    runs: span_sheet("product", ticks.map(tick => tick.product)),
    states: Sheet { name: "states", text: log },
  }
}

data Scheduled { shift: Text, product: Text, marks: List<Mark> }

fn mark_at(ticks: [Tick], station: Int, second: Int) -> Mark {
  if ticks[second + 1..].all(tick => tick.marks[station] is none) { return :unlogged }
  ticks[..second + 1].filter_map(tick => tick.marks[station]).last() else :unlogged
}

fn scheduled_seconds(ticks: [Tick]) -> List<Scheduled> {
  var seconds = List<Scheduled>()
  for second, tick in ticks {
    if tick.shift is some(shift) and not tick.is_break {
      marks = List.filled_by(3, station => mark_at(ticks, station, second))
      seconds.push(Scheduled { shift: shift.name, product: tick.product?.name else "", marks })
    }
  }

  seconds
}

// Returns the positions of the seconds in the station's active stretch.
fn stretch(seconds: [Scheduled], station: Int, now: Int) -> List<Int> {
  active = seconds.map(second => second.marks[station] is :working | :down | :changeover)
  if not active[now] { return [] }
  var first = now, end = now
  while first > 0 and active[first - 1] { first -= 1 }
  while end < active.size and active[end] { end += 1 }
  List.filled_by(end - first, offset => first + offset)
}

fn leads(seconds: [Scheduled], station: Int, now: Int) -> Bool {
  length = stretch(seconds, station, now).size
  length > 0 and [0, 1, 2].all(other => stretch(seconds, other, now).size <= length)
}

fn has_turn(seconds: [Scheduled], station: Int, now: Int) -> Bool {
  stretch(seconds, station, now).any(then => leads(seconds, station, then))
}

// Says which of the CSV's columns this second is counted in.
fn columns_at(seconds: [Scheduled], station: Int, now: Int) -> List<Bool> {
  mark = seconds[now].marks[station]
  leaders = [0, 1, 2].filter(other => leads(seconds, other, now))
  turns = [0, 1, 2].filter(other => has_turn(seconds, other, now))
  is_leader = leaders.has(station)
  var columns: List<Bool> = [
    true,
    is_leader,
    is_leader and turns.size == 1,
    is_leader and turns.size > 1,
  ]
  columns.push(turns.has(station) and not is_leader)
  columns.append(Mark.all.map(other => other == mark))
  columns.push(mark is not :working and mark is not :unlogged)
  columns.push(
    leaders.any(
      leader => (mark is :waiting and leader < station) or (mark is :blocked and leader > station)
    )
  )
  columns
}

fn scopes_of(second: Scheduled) -> List<Text> {
  [
    "all,,",
    "product,{second.product},",
    "shift,,{second.shift}",
    "product_shift,{second.product},{second.shift}",
  ]
}

fn model_rows(ticks: [Tick]) -> List<Text> {
  seconds = scheduled_seconds(ticks)
  var totals = Map<Text, List<Int>>()
  for now, second in seconds {
    for station in 0..3 {
      columns = columns_at(seconds, station, now)
      for scope in scopes_of(second) {
        edit row = totals.get_or_insert("{scope},s{station}", List.filled(columns.size, 0))
        for column, counts in columns {
          if counts { row[column] += 1 }
        }
      }
    }
  }

  totals.map((key, row) => key + row.map(total => ",{total}").join(""))
}

fn expect_model(ticks: [Tick]) {
  expected = model_rows(ticks)
  settings = Settings { local: Zone.new_utc(), format: :csv }
  if expected.is_empty() {
    expect make(sheets_of(ticks), settings) fails InputError { problem: "no time is scheduled", .. }
    return
  }

  output = make(sheets_of(ticks), settings).text
  expect output.lines()[1..].sorted().join("\n") == expected.sorted().join("\n")
}

test "any schedule matches the model" (ticks: List<Tick>) { expect_model(ticks) }

// Most seconds of a generated schedule are off or in a break, which leaves few long stretches.
test "one unbroken shift matches the model" (seconds: [[Mark?; 3]; 24]) {
  expect_model(seconds.map(marks => Tick { shift: :a, is_break: false, product: :a, marks }))
}

// The rest is about the text report's verdicts. It draws long states with short dropouts in them.
type Station = Int where 0 <= it < 3
type SpellLength = Int where 1 <= it <= 6
type DropoutLength = Int where 0 <= it <= 3

data Spell { length: SpellLength, shift: Name, product: Name?, is_working: [Bool; 3] }
data Dropout { station: Station, start: u8, length: DropoutLength }
data Factory { spells: [Spell; 6], dropouts: [Dropout; 2], break_at: u8 }

fn ticks_of(factory: Factory) -> List<Tick> {
  var ticks = List<Tick>()
  for spell in factory.spells {
    var tick = Tick {
      shift: spell.shift,
      is_break: false,
      product: spell.product,
      marks: [none; 3],
    }

    for station, is_working in spell.is_working {
      tick.marks[station] = if is_working { :working } else { :blocked }
    }

    ticks.grow_by(spell.length, tick)
  }

  for dropout in factory.dropouts {
    for offset in 0..dropout.length {
      ticks[(dropout.start + offset) % ticks.size].marks[dropout.station] = :unlogged
    }
  }

  ticks[factory.break_at % ticks.size].is_break = true
  ticks.push(Tick { shift: none, is_break: false, product: none, marks: [some(Mark.unlogged); 3] })
  ticks
}

// Puts a guess, by station and second, in place of each unlogged mark.
fn guessed(seconds: [Scheduled], guess: fn(Int, Int) -> Mark) -> List<Scheduled> {
  var filled = copy seconds
  for now, edit second in filled {
    for station, edit mark in second.marks {
      if mark is :unlogged { mark = guess(station, now) }
    }
  }

  filled
}

fn bottleneck_time(seconds: [Scheduled], scope: Text, station: Int) -> Int {
  List
    .filled_by(seconds.size, now => now)
    .count(now => scopes_of(seconds[now]).has(scope) and leads(seconds, station, now))
}

fn sole_leader(seconds: [Scheduled], scope: Text) -> Int? {
  times = [0, 1, 2].map(station => bottleneck_time(seconds, scope, station))
  times.find_where(time => times.count(other => other >= time) == 1)
}

// Returns each section's scope, and what the text report says that its main bottleneck is.
fn printed_verdicts(ticks: [Tick]) -> List<(Text, Text)> {
  seconds = scheduled_seconds(ticks)
  if seconds.is_empty() { return [] }
  var scopes = List<Text>()
  for grouping in 0..4 {
    for second in seconds { scopes.push_unique(scopes_of(second)[grouping]) }
  }

  output = make(sheets_of(ticks), Settings { local: Zone.new_utc() }).text
  verdicts = output.lines().filter_map(line => line.strip_prefix("Main bottleneck: "))
  expect verdicts.size == scopes.size
  List.filled_by(scopes.size, index => (scopes[index], "{verdicts[index]}"))
}

test "a station that's named plainly leads alone, whatever went unlogged" (
  factory: Factory,
  guesses: [[[Bool; 3]; 5]; 4],
) {
  ticks = ticks_of(factory)
  verdicts = printed_verdicts(ticks)
  for is_active in guesses {
    truth = guessed(scheduled_seconds(ticks), (station, now) => {
      if is_active[now % is_active.size][station] { :down } else { :blocked }
    })

    for (scope, printed) in verdicts {
      for station in 0..3 {
        if printed == "s{station}." { expect sole_leader(truth, scope) == station }
      }
    }
  }
}

fn time_if(seconds: [Scheduled], scope: Text, station: Int, own: Mark, others: Mark) -> Int {
  supposed = guessed(seconds, (whose, _) => if whose == station { own } else { others })
  bottleneck_time(supposed, scope, station)
}

fn expect_model_doubts(ticks: [Tick]) {
  seconds = scheduled_seconds(ticks)
  for (scope, printed) in printed_verdicts(ticks) {
    leader = sole_leader(seconds, scope) else {
      expect printed.ends_with(", in a tie.") or printed.starts_with("none, ")
      continue
    }

    least = time_if(seconds, scope, leader, own: :waiting, others: :working)
    is_plain = [0, 1, 2].all(rival => {
      rival == leader or least > time_if(seconds, scope, rival, own: :working, others: :waiting)
    })

    doubt = if is_plain { "" } else { ", though the unlogged time could hide another" }
    expect printed == "s{leader}{doubt}."
  }
}

test "the doubts match the model's on any schedule" (ticks: List<Tick>) {
  expect_model_doubts(ticks)
}

test "the doubts match the model's when dropouts are short" (factory: Factory) {
  expect_model_doubts(ticks_of(factory))
}
