// A stretch of time, in any type that has an order.

import bytes { Bytes }
import json { Json }

// A period includes its start and not its end, so one can end on the date when the next begins. If
// it has no end, it lasts forever. It's never empty, and neither of its times is a float's NaN.
pub data Period<Time: Ordered + Copy + Owned> { start: Time, end: Time? }
  where is_before_end(start, end) and start == start and end == end

// Without this, a caller couldn't save anything that holds a period, since it has its own text.
pub Period<Time: Json> is Json
pub Period<Time: Bytes<For>> is Bytes

// A period was asked for that has no dates in it.
pub data EmptyPeriod {}

EmptyPeriod is Shown {
  fn text(self) -> Text { "a period has to start before it ends" }
}

Period<Time: Ordered + Copy + Owned + Shown> is Shown {
  fn text(self) -> Text {
    if @end is some(end) { "from {@start} until {end}" } else { "from {@start} on" }
  }
}

// The period that begins at `start` and never ends.
pub fn Period.since(start: Time) -> Period<Time> {
  claim every date: Time { result.has(date) == (start <= date) }

  Period { start, end: none }
}

// The period from `start` up to `end`, which it doesn't include.
pub fn Period.between(start: Time, end: Time) -> Period<Time> fails EmptyPeriod {
  claim succeeds == (start < end)
  claim if succeeds {
    every date: Time { result.has(date) == (start <= date < end) }
  }

  if not start < end { fail EmptyPeriod {} }
  Period { start, end }
}

pub fn Period.has(self, date: Time) -> Bool { @start <= date and is_before_end(date, @end) }

// The dates that are in both periods, or none if there aren't any.
pub fn Period.overlap(self, other: Period<Time>) -> Period<Time>? {
  claim every date: Time {
    (result is some(both) and both.has(date)) == (@has(date) and other.has(date))
  }

  start = if @start < other.start { other.start } else { @start }
  end = earlier_end(@end, other.end)
  if is_before_end(start, end) { Period { start, end } } else { none }
}

internal fn is_before_end<Time: Ordered>(date: Time, end: Time?) -> Bool {
  end is none or (end is some(limit) and date < limit)
}

internal fn earlier_end<Time: Ordered + Copy + Owned>(a: Time?, b: Time?) -> Time? {
  if a is some(date) and is_before_end(date, b) { a } else { b }
}

internal fn later_end<Time: Ordered + Copy + Owned>(a: Time?, b: Time?) -> Time? {
  if a is some(date) and is_before_end(date, b) { b } else { a }
}

// The end itself is neither before the end nor past it.
internal spec fn is_past_end<Time: Ordered + Copy + Owned>(date: Time, end: Time?) -> Bool {
  end is some(limit) and limit < date
}

internal spec fn covers<Time: Ordered + Copy + Owned>(periods: [Period<Time>], date: Time) -> Bool {
  any period in periods { period.has(date) }
}

// The periods are in order, with a gap between each and the next.
internal spec fn are_apart<Time: Ordered + Copy + Owned>(periods: [Period<Time>]) -> Bool {
  every j in 0..periods.size {
    every i in 0..j { periods[i].end is some(end) and end < periods[j].start }
  }
}
