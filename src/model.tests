// A slow model of the program, which looks at one tick of the clock at a time. It's written from
// SPEC.md, README.md and NOTES.md, and calls none of the program's code.

pub type Mark = working | waiting | blocked | down | changeover | unlogged
pub type Name = a | b

// One tick at a factory with three stations. A station with no mark logs nothing then.
pub data Tick { shift: Name?, is_break: Bool, product: Name?, marks: [Mark?; 3] }

// A zone, a second since 1970 to draw the ticks around, and the zone's offsets before and after it.
pub table Calendar    | zone: Str           | middle: Int   | before: Int | after: Int {
  utc                 | "UTC"               | 1_800_000_000 | 0           | 0
  new_year_1970       | "UTC"               | 0             | 0           | 0
  danish_spring       | "Europe/Copenhagen" | 1_806_195_600 | 3600        | 7200
  danish_autumn       | "Europe/Copenhagen" | 1_824_944_400 | 7200        | 3600
  newfoundland_autumn | "America/St_Johns"  | 1_825_561_800 | -9000       | -12_600
}

pub fn Calendar.offset_at(self, second: Int) -> Int {
  if second < @middle { @before } else { @after }
}

// The clocks show the same time at another second.
pub fn Calendar.repeats(self, second: Int) -> Bool {
  @middle - (@before - @after) <= second < @middle + (@before - @after)
}

// What the clocks show, as in 2027-01-04 06:00:00.
pub fn Calendar.local_time(self, second: Int) -> Text {
  "{Moment.from_seconds(second + @offset_at(second))}".first_bytes(19).replace("T", " ")
}

pub fn Calendar.offset_text(self, second: Int) -> Text {
  minutes = @offset_at(second) / 60
  sign = if minutes < 0 { "-" } else { "+" }
  "{sign}{(minutes.abs() / 60).zero_pad(2)}:{(minutes.abs() % 60).zero_pad(2)}"
}

// What happened, and the options that the report is asked for with.
pub data Case {
  ticks: List<Tick>,
  calendar: Calendar = :utc,
  tick_seconds: Int = 1,
  logged_until: Int? = none,  // This is a tick's position.
  max_silence: Int? = none,   // This is in seconds.
  max_pause: Int? = none,     // So is this.
  arms: List<Int>? = none,    // This is a column of line.csv.
  shows_gain: Bool = false,
}

pub fn Case.second_at(self, tick: Int) -> Int { @calendar.middle + (tick - 8) * @tick_seconds }

// The time at the start of a tick, as the program prints it.
pub fn Case.time_at(self, tick: Int) -> Text {
  @calendar.local_time(@second_at(tick)) + @calendar.offset_text(@second_at(tick))
}

// A row of states.csv. A tick may have several for one station, and the last gives its mark.
pub data LogRow { tick: Int, fraction: Text, station: Int, mark: Mark }

// A row of shifts.csv, breaks.csv or runs.csv. Its start and end are ticks.
pub data PlanRow { name: Name, start: Int, end: Int }

// The rows that the warnings depend on. The breaks are in their file's order.
pub data Written { log: List<LogRow>, shifts: List<PlanRow>, breaks: List<PlanRow> }

pub fn Written.is_misplaced(self, row: PlanRow) -> Bool {
  ticks = List.filled_by(row.end - row.start, offset => row.start + offset)
  shared = @shifts.map(shift => (shift, ticks.count(now => shift.start <= now < shift.end)))
  shared.all(((_, count)) => count == 0)
    or shared.any(((shift, count)) => count == shift.end - shift.start)
}

pub fn Case.has_lost_seconds(self, log: [LogRow]) -> Bool {
  log.all(row => @calendar.local_time(@second_at(row.tick)).ends_with(":00"))
    and log.any(row => log.any(other => {
      other.station == row.station
        and other.mark != row.mark
        and @second_at(other.tick).floor_div(60) == @second_at(row.tick).floor_div(60)
    }))
}

// `position` is among all the ticks. The product is empty between two runs.
pub data Scheduled { position: Int, shift: Text, product: Text, marks: List<Mark> }

// Returns the positions of the ticks at which the station has a row.
pub fn Case.rows_of(self, station: Int) -> List<Int> {
  List.filled_by(@ticks.size, now => now).filter(now => @ticks[now].marks[station] is not none)
}

fn Case.mark_at(self, station: Int, now: Int) -> Mark {
  rows = @rows_of(station)
  since = rows.filter(row => row <= now).last() else return :unlogged
  until = rows.first_where(row => row > now) else @logged_until else return :unlogged
  is_too_long = @max_silence is some(limit) and (until - since) * @tick_seconds > limit
  if until <= now or is_too_long { return :unlogged }
  @ticks[since].marks[station] else panic("it has a row then")
}

pub fn Case.scheduled(self) -> List<Scheduled> {
  var ticks = List<Scheduled>()
  for now, tick in @ticks {
    if tick.shift is some(shift) and not tick.is_break {
      marks = List.filled_by(3, station => @mark_at(station, now))
      ticks.push(Scheduled {
        position: now,
        shift: shift.name,
        product: tick.product?.name else "",
        marks,
      })
    }
  }

  ticks
}

// Returns the positions of the active ticks in the station's stretch.
fn stretch(case: Case, ticks: [Scheduled], station: Int, now: Int) -> List<Int> {
  var found = List<Int>()
  for then, tick in ticks {
    if tick.marks[station] is :waiting | :blocked | :unlogged { continue }
    if found.last() is some(last)
        and (then - last - 1) * case.tick_seconds > (case.max_pause else 0) {
      if then > now { break }
      found.clear()
    }

    found.push(then)
  }

  if found.has(now) { found } else { [] }
}

fn leads(case: Case, ticks: [Scheduled], station: Int, now: Int) -> Bool {
  length = stretch(case, ticks, station, now).size
  length > 0 and [0, 1, 2].all(other => stretch(case, ticks, other, now).size <= length)
}

fn has_turn(case: Case, ticks: [Scheduled], station: Int, now: Int) -> Bool {
  stretch(case, ticks, station, now).any(then => leads(case, ticks, station, then))
}

pub fn leaders_at(case: Case, ticks: [Scheduled], now: Int) -> List<Int> {
  [0, 1, 2].filter(station => leads(case, ticks, station, now))
}

pub fn runners_up_at(case: Case, ticks: [Scheduled], now: Int) -> List<Int> {
  [0, 1, 2].filter(
    station => has_turn(case, ticks, station, now) and not leads(case, ticks, station, now)
  )
}

// Those that the CSV has are in its order.
pub table Column  | is_in_csv: Bool {
  scheduled       | true
  bottleneck      | true
  sole            | true
  shifting        | true
  runner_up       | true
  working         | true
  waiting         | true
  blocked         | true
  down            | true
  changeover      | true
  unlogged        | true
  lost            | true
  held_up         | true
  stopped         | false
  no_bottleneck   | false
  partly_unlogged | false
}

// Says which columns this tick is counted in.
fn columns_at(case: Case, ticks: [Scheduled], station: Int, now: Int) -> List<Column> {
  mark = ticks[now].marks[station]
  leaders = leaders_at(case, ticks, now)
  runners_up = runners_up_at(case, ticks, now)
  is_leader = leaders.has(station)
  is_overlap = leaders.size + runners_up.size > 1
  Column.all.filter(column => match column {
    :scheduled => true
    :bottleneck => is_leader
    :sole => is_leader and not is_overlap
    :shifting => is_leader and is_overlap
    :runner_up => runners_up.has(station)
    :working | :waiting | :blocked | :down | :changeover | :unlogged => column.name == mark.name
    :lost => mark is not :working and mark is not :unlogged
    :held_up => leaders.any(
      leader => (mark is :waiting and leader < station) or (mark is :blocked and leader > station)
    )
    :stopped => is_leader and mark is not :working
    :no_bottleneck => leaders.is_empty()
    :partly_unlogged => ticks[now].marks.has(:unlogged)
  })
}

// A section's product or shift is none if it covers them all.
pub data Scope { product: Text?, shift: Text? }

pub fn scopes_of(tick: Scheduled) -> List<Scope> {
  [
    Scope { product: none, shift: none },
    Scope { product: tick.product, shift: none },
    Scope { product: none, shift: tick.shift },
    Scope { product: tick.product, shift: tick.shift },
  ]
}

// `totals` has each station's seconds in each column.
pub data Section { scope: Scope, totals: List<Map<Column, Int>> }

pub fn Section.seconds(self, station: Int, column: Column) -> Int {
  @totals[station].get(column) else 0
}

// Returns the sections of each kind in the order that they first appear.
pub fn Case.sections(self) -> List<Section> {
  ticks = @scheduled()
  counted = List.filled_by(
    ticks.size,
    now => List.filled_by(3, station => columns_at(self, ticks, station, now)),
  )
  var sections = Map<Scope, List<Map<Column, Int>>>()
  for kind in 0..4 {
    for now, tick in ticks {
      edit totals =
        sections.get_or_insert(scopes_of(tick)[kind], List.filled(3, Map<Column, Int>()))
      for station, columns in counted[now] {
        for column in columns { totals[station].get_or_insert(column, 0) += @tick_seconds }
      }
    }
  }

  sections.map((scope, totals) => Section { scope, totals })
}

// Puts a guess, by station and tick, in place of each unlogged mark.
pub fn guessed(ticks: [Scheduled], guess: fn(Int, Int) -> Mark) -> List<Scheduled> {
  var filled = copy ticks
  for now, edit tick in filled {
    for station, edit mark in tick.marks {
      if mark is :unlogged { mark = guess(station, now) }
    }
  }

  filled
}

fn bottleneck_time(case: Case, ticks: [Scheduled], scope: Scope, station: Int) -> Int {
  List
    .filled_by(ticks.size, now => now)
    .count(now => scopes_of(ticks[now]).has(scope) and leads(case, ticks, station, now))
}

pub fn sole_leader(case: Case, ticks: [Scheduled], scope: Scope) -> Int? {
  times = [0, 1, 2].map(station => bottleneck_time(case, ticks, scope, station))
  times.find_where(time => times.count(other => other >= time) == 1)
}

fn time_if(
  case: Case,
  ticks: [Scheduled],
  scope: Scope,
  station: Int,
  own: Mark,
  others: Mark,
) -> Int {
  supposed = guessed(ticks, (whose, _) => if whose == station { own } else { others })
  bottleneck_time(case, supposed, scope, station)
}

pub fn is_beyond_doubt(case: Case, ticks: [Scheduled], scope: Scope, leader: Int) -> Bool {
  least = time_if(case, ticks, scope, leader, own: :waiting, others: :working)
  [0, 1, 2].all(rival => {
    rival == leader or least > time_if(case, ticks, scope, rival, own: :working, others: :waiting)
  })
}
