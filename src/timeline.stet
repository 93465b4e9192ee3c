// What held when: a station's states, the shifts, the breaks or the product runs.

// A whole second, counted from the start of 1970 in UTC.
pub type Second = Int

// A span includes its start and leaves out its end.
pub data Span<T> { start: Second, end: Second, value: T } where start < end

pub fn Span.seconds(self) -> Int { @end - @start }

pub spec fn Span.covers(self, second: Int) -> Bool { @start <= second < @end }

pub type Timeline<T> { pub readonly spans: List<Span<T>> }
  // The spans are in order, and no two overlap.
  claim every later in 0..@spans.size {
    every earlier in 0..later { @spans[earlier].end <= @spans[later].start }
  }

pub fn Timeline.new() -> Timeline<T> { Timeline { spans: [] } }

pub fn Timeline.ends_by(self, second: Second) -> Bool {
  @spans.is_empty() or @spans[@spans.size - 1].end <= second
}

pub fn Timeline.push(edit self, take span: Span<T>) {
  require @ends_by(span.start)
  claim identical(@spans, old @spans + [old span])
  claim every second: Int {
    if (old span).covers(second) {
      identical(@held_at(second), some(old span.value))
    } else {
      identical(@held_at(second), (old self).held_at(second))
    }
  }

  @spans.push(span)
}

// What held at this second, found the obvious way.
pub spec fn Timeline.held_at(self, second: Int) -> T? {
  index = try @spans.find_where(span => span.covers(second))
  @spans[index].value
}

// Returns the position of the first span that isn't over at this second.
fn Timeline.first_unfinished(self, second: Second) -> Size {
  claim result <= @spans.size
  claim every index, span in @spans { (span.end <= second) == (index < result) }

  @spans.partition_point(span => span.end <= second)
}

pub fn Timeline.at<T: Copy>(self, second: Second) -> T? {
  claim identical(result, @held_at(second))

  span = try @spans.get(@first_unfinished(second))
  if span.start <= second { span.value } else { none }
}

// Returns when a span next starts or ends after `start`, or `limit` if that's sooner.
pub fn Timeline.steady_until(self, start: Second, limit: Second) -> Second {
  require start < limit
  claim start < result <= limit
  claim every second in start..result { identical(@held_at(second), @held_at(start)) }

  span = @spans.get(@first_unfinished(start)) else return limit
  min(limit, if span.start <= start { span.end } else { span.start })
}

// Returns the spans that aren't over by `start`, and that begin before `end`.
pub fn Timeline.spans_between(self, start: Second, end: Second) -> [Span<T>] {
  unfinished = @spans[@first_unfinished(start)..]
  unfinished[..unfinished.partition_point(span => span.start < end)]
}

// Returns how many of the seconds from `start` up to `end` are in a span.
pub fn Timeline.seconds_between(self, start: Second, end: Second) -> Int {
  require start <= end

  @spans_between(start, end).sum(span => min(span.end, end) - max(span.start, start))
}
