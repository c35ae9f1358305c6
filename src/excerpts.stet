// Copies a stretch of a log as a log of its own, with the C writer.
import ./legacy { Scan, SnapshotInterval, Writer }
import ./reader { ValveLog }
import ./timeline { State, Timeline }
import ./times { Span, Time }

pub type Refusal = outside_log(Time) | backward | unknown_valves(Time)

spec fn is_stretch_of(log: ValveLog, first: Time, last: Time) -> Bool {
  log.period.start <= first <= last < log.period.end
}

spec fn is_known(timeline: Timeline, first: Time, last: Int) -> Bool {
  every valve in 0..timeline.valve_count() {
    every time in first..=last { timeline.state_at(valve, time) != :unknown }
  }
}

// Returns the bytes of a log that runs from `first` through `last`.
pub fn cut(log: ValveLog, first: Time, last: Time, snapshot_every: SnapshotInterval) -> List<u8> {
  proved require log.lists_every_change()

  // Any stretch of the log is copied if its valves are known throughout, and no other is.
  claim succeeds == (is_stretch_of(log, first, last) and is_known(log.timeline, first, last))

  // Each record holds the valves as they were at its time.
  claim before Writer.write(_, written) {
    written.is_open.size == log.timeline.valve_count() and every valve, is_open in written.is_open {
      log.timeline.state_at(valve, written.time) == if is_open { :open } else { :closed }
    }
  }

  var writer = Writer.start(log.timeline.valve_count(), snapshot_every), bytes = List<u8>()
  var playback = log.timeline.play_from(first)
  chosen = record_times(log, first, last)
  for at, time in chosen {
    invariant at == 0 or is_known(log.timeline, first, chosen[at - 1])

    scan = scan_of(time, playback.advance_to(time))
    bytes.append(writer.write(scan) catch _ {
      panic("a log's scans are in order, and of one size")
    })
  }

  bytes
}

fn record_times(log: ValveLog, first: Time, last: Time) -> List<Int> {
  proved require log.lists_every_change()
  claim succeeds == is_stretch_of(log, first, last)
  claim if succeeds {
    result.first() == first and result.last() == last and every j in 0..result.size {
      every i in 0..j { result[i] < result[j] }
    }
  }

  claim if succeeds {
    every time: Int {
      result.has(time)
        == (time == first
          or time == last
          or (first < time < last and (log.record_times.has(time) or log.lapses.has(time))))
    }
  }

  // Nothing that the log shows between two of the records is lost, be it a change or damage.
  claim if succeeds {
    every i in 1..result.size {
      every valve: Size, time: Int {
        if result[i - 1] <= time < result[i] {
          log.timeline.state_at(valve, time) == log.timeline.state_at(valve, result[i - 1])
        }
      }
    }
  }

  if not log.period.has(first) { fail Refusal.outside_log(first) }
  if not log.period.has(last) { fail Refusal.outside_log(last) }
  if first > last { fail Refusal.backward }
  log.times_in(Span { start: first, end: last + 1 })
}

// A record can't say that a valve is unknown, and a guess would pass for evidence. A log has a
// lapse for each damaged run, so this also refuses damage that lies between two good records.
fn scan_of(time: Time, states: [State]) -> Scan {
  if states.has(:unknown) { fail Refusal.unknown_valves(time) }
  Scan { time, is_open: states.map(state => state == :open) }
}
