// The times that a log can hold, and how people write them.
import time { Timestamp }

// A scan lasts for its millisecond, and this is the last one that ends within the year 9999.
pub const max_time = 253_402_300_799_998

// Milliseconds since 1970, in UTC.
pub type Time = Int where 0 <= it <= max_time

pub const expected_form = "a time from 1970 on, in whole milliseconds, such as 2027-01-08T09:30:00Z"

const digits = ascii_set("0123456789")

// Reads an RFC 3339 timestamp. One that falls between milliseconds is refused, and not rounded.
pub fn parse(text: Str) -> Time? {
  timestamp = Timestamp.parse(text) catch _ { return none }

  // The Timestamp has dropped any digits after the ninth, so this looks at the text.
  if text.cut('.').1 is some(rest) {
    fraction = rest.bytes[..rest.bytes.skip(0, digits)]
    if fraction.find_last_where(digit => digit != '0') is some(place) and place >= 3 { return none }
  }

  (seconds, nanoseconds) = timestamp.to_parts()
  Time.of(seconds * 1000 + nanoseconds / 1_000_000)
}

pub fn format(ms: Int) -> Text { time.format_ms(Moment.from_ms(ms)) }

test parse {
  "1970-01-01T00:00:01.5Z"    => 1500
  "1970-01-01T01:00:00+01:00" => 0
  "9999-12-31T23:59:59.998Z"  => max_time
  "9999-12-31T23:59:59.999Z"  => none
  "1969-12-31T23:59:59.999Z"  => none
  "1970-01-01T00:00:00.0005Z" => none
  "1970-01-01T00:00:00"       => none
}

test "a time between milliseconds is refused, however many digits it takes" {
  expect parse("1970-01-01T00:00:00.0010000001Z") is none
  for zeros in 0..20 {
    start = "1970-01-01T00:00:00.001{"0".repeat(zeros)}"
    for offset in ["Z", "+00:00", "-00:00"] {
      expect parse("{start}{offset}") == 1
      for digit in 1..=9 { expect parse("{start}{digit}{offset}") is none }
    }
  }

  expect parse("1970-01-01T01:30:00.0010+01:30") == 1
}

// The milliseconds from `start` up to `end`, which is left out.
pub data Span { start: Int, end: Int }

pub fn Span.at(ms: Int) -> Span { Span { start: ms, end: ms + 1 } }
pub fn Span.has(self, ms: Int) -> Bool { @start <= ms < @end }

pub fn Span.widened_to(self, ms: Int) -> Span {
  Span { start: min(@start, ms), end: max(@end, ms + 1) }
}

// How many milliseconds from `start` up to `end` pass the test.
pub spec fn time_where(start: Int, end: Int, passes: fn(Int) -> Bool) -> Int {
  range_list(start, end).count(passes)
}

// A stretch that passes throughout adds its length, and one that never does adds nothing.
pub proof fn time_adds_up(start: Int, middle: Int, end: Int, passes: fn(Int) -> Bool) {
  require start <= middle <= end
  decreases end - middle
  claim if every ms in middle..end { passes(ms) } {
    time_where(start, end, passes) == time_where(start, middle, passes) + end - middle
  }

  claim if every ms in middle..end { not passes(ms) } {
    time_where(start, end, passes) == time_where(start, middle, passes)
  }

  if middle < end { time_adds_up(start, middle, end - 1, passes) }
}

// Returns how many of the period's milliseconds are in at least one of the spans.
pub fn time_covered(spans: [Span], period: Span) -> Int {
  claim result == time_where(period.start, period.end, ms => is_covered(spans, ms))

  in_order = spans.sorted_by(span => span.start)
  var total = 0, counted_until = period.start
  for at, span in in_order {
    invariant period.start <= counted_until <= max(period.start, period.end)
    invariant total == time_where(period.start, counted_until, ms => is_covered(spans, ms))
    invariant every i in 0..at {
      every ms in counted_until..period.end { not in_order[i].has(ms) }
    }

    (start, end) = (max(span.start, counted_until), min(span.end, period.end))
    if start < end {
      proof time_adds_up(period.start, counted_until, start, ms => is_covered(spans, ms))

      // Nothing covers the gap before `start`, and this span covers all from there to `end`.
      proof time_adds_up(period.start, start, end, ms => is_covered(spans, ms))
      total += end - start
      counted_until = end
    }
  }

  proof time_adds_up(
    period.start,
    counted_until,
    max(period.start, period.end),
    ms => is_covered(spans, ms),
  )
  total
}

pub spec fn is_covered(spans: [Span], ms: Int) -> Bool {
  any span in spans { span.start <= ms < span.end }
}

type Tick = Int where 0 <= it <= 9

test "each millisecond that's covered counts once" (
  ends: List<(Tick, Tick)>,
  start: Tick,
  end: Tick,
) {
  spans = ends.map(pair => Span { start: pair.0, end: pair.1 })
  var expected = 0
  for time in start..end {
    if spans.any(span => span.has(time)) { expected += 1 }
  }

  expect time_covered(spans, Span { start, end }) == expected
}
