// A slow model of the program, which looks at one tick of the clock at a time. It's written from
// SPEC.md, README.md and NOTES.md, and calls none of the program's code.

pub type Mark = working | waiting | blocked | down | changeover | unlogged
pub type Name = a | b

// One tick at a factory with three stations. A station with no mark logs nothing then.
pub data Tick { shift: Name?, is_break: Bool, product: Name?, marks: [Mark?; 3] }

// What happened, and the options that the report is asked for with.
pub data Case {
  ticks: List<Tick>,
  tick_seconds: Int = 1,
  logged_until: Int? = none,  // This is a tick's position.
  max_silence: Int? = none,   // This is in seconds.
}

pub data Scheduled { shift: Text, product: Text, marks: List<Mark> }

// Returns the positions of the ticks at which the station has a row.
fn Case.rows_of(self, station: Int) -> List<Int> {
  List.filled_by(@ticks.size, now => now).filter(now => @ticks[now].marks[station] is not none)
}

fn Case.mark_at(self, station: Int, now: Int) -> Mark {
  rows = @rows_of(station)
  since = rows.filter(row => row <= now).last() else return :unlogged
  until = rows.first_where(row => row > now) else @logged_until else return :unlogged
  is_too_long = @max_silence is some(limit) and (until - since) * @tick_seconds > limit
  if until <= now or is_too_long { return :unlogged }
  @ticks[since].marks[station] else panic("it has a row then")
}

pub fn Case.scheduled(self) -> List<Scheduled> {
  var ticks = List<Scheduled>()
  for now, tick in @ticks {
    if tick.shift is some(shift) and not tick.is_break {
      marks = List.filled_by(3, station => @mark_at(station, now))
      ticks.push(Scheduled { shift: shift.name, product: tick.product?.name else "", marks })
    }
  }

  ticks
}

// Returns the positions of the ticks in the station's active stretch.
fn stretch(ticks: [Scheduled], station: Int, now: Int) -> List<Int> {
  active = ticks.map(tick => tick.marks[station] is :working | :down | :changeover)
  if not active[now] { return [] }
  var first = now, end = now
  while first > 0 and active[first - 1] { first -= 1 }
  while end < active.size and active[end] { end += 1 }
  List.filled_by(end - first, offset => first + offset)
}

fn leads(ticks: [Scheduled], station: Int, now: Int) -> Bool {
  length = stretch(ticks, station, now).size
  length > 0 and [0, 1, 2].all(other => stretch(ticks, other, now).size <= length)
}

fn has_turn(ticks: [Scheduled], station: Int, now: Int) -> Bool {
  stretch(ticks, station, now).any(then => leads(ticks, station, then))
}

// Says which of the CSV's columns this tick is counted in.
fn columns_at(ticks: [Scheduled], station: Int, now: Int) -> List<Bool> {
  mark = ticks[now].marks[station]
  leaders = [0, 1, 2].filter(other => leads(ticks, other, now))
  turns = [0, 1, 2].filter(other => has_turn(ticks, other, now))
  is_leader = leaders.has(station)
  var columns: List<Bool> = [
    true,
    is_leader,
    is_leader and turns.size == 1,
    is_leader and turns.size > 1,
  ]
  columns.push(turns.has(station) and not is_leader)
  columns.append(Mark.all.map(other => other == mark))
  columns.push(mark is not :working and mark is not :unlogged)
  columns.push(
    leaders.any(
      leader => (mark is :waiting and leader < station) or (mark is :blocked and leader > station)
    )
  )
  columns
}

pub fn scopes_of(tick: Scheduled) -> List<Text> {
  [
    "all,,",
    "product,{tick.product},",
    "shift,,{tick.shift}",
    "product_shift,{tick.product},{tick.shift}",
  ]
}

pub fn Case.csv_rows(self) -> List<Text> {
  ticks = @scheduled()
  var totals = Map<Text, List<Int>>()
  for now, tick in ticks {
    for station in 0..3 {
      columns = columns_at(ticks, station, now)
      for scope in scopes_of(tick) {
        edit row = totals.get_or_insert("{scope},s{station}", List.filled(columns.size, 0))
        for column, counts in columns {
          if counts { row[column] += @tick_seconds }
        }
      }
    }
  }

  totals.map((key, row) => key + row.map(total => ",{total}").join(""))
}

// Puts a guess, by station and tick, in place of each unlogged mark.
pub fn guessed(ticks: [Scheduled], guess: fn(Int, Int) -> Mark) -> List<Scheduled> {
  var filled = copy ticks
  for now, edit tick in filled {
    for station, edit mark in tick.marks {
      if mark is :unlogged { mark = guess(station, now) }
    }
  }

  filled
}

fn bottleneck_time(ticks: [Scheduled], scope: Text, station: Int) -> Int {
  List
    .filled_by(ticks.size, now => now)
    .count(now => scopes_of(ticks[now]).has(scope) and leads(ticks, station, now))
}

pub fn sole_leader(ticks: [Scheduled], scope: Text) -> Int? {
  times = [0, 1, 2].map(station => bottleneck_time(ticks, scope, station))
  times.find_where(time => times.count(other => other >= time) == 1)
}

pub fn time_if(ticks: [Scheduled], scope: Text, station: Int, own: Mark, others: Mark) -> Int {
  supposed = guessed(ticks, (whose, _) => if whose == station { own } else { others })
  bottleneck_time(supposed, scope, station)
}
