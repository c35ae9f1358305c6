// Copies a stretch of a log as a log of its own, with the C writer.
import ./legacy { Scan, SnapshotInterval, Writer }
import ./reader { ValveLog }
import ./timeline { State }
import ./times { Time }

pub type Refusal = outside_log(Time) | backward | unknown_valves(Time)

// Returns the bytes of a log that runs from `first` through `last`.
pub fn cut(log: ValveLog, first: Time, last: Time, snapshot_every: SnapshotInterval) -> List<u8> {
  var writer = Writer.start(log.timeline.valve_count(), snapshot_every), bytes = List<u8>()
  var playback = log.timeline.play_from(first)
  for time in record_times(log, first, last) {
    scan = scan_of(time, playback.advance_to(time))
    bytes.append(writer.write(scan) catch _ {
      panic("a log's scans are in order, and of one size")
    })
  }

  bytes
}

fn record_times(log: ValveLog, first: Time, last: Time) -> List<Time> {
  if not log.period().has(first) { fail Refusal.outside_log(first) }
  if not log.period().has(last) { fail Refusal.outside_log(last) }
  if first > last { fail Refusal.backward }

  var chosen: List<Time> = [first]
  for time in log.times {
    if first < time < last { chosen.push(time) }
  }

  if first < last { chosen.push(last) }
  chosen
}

// A record can't say that a valve is unknown, and a guess would pass for evidence. A log has a time
// for each damaged run, so this also refuses damage that lies between two good records.
fn scan_of(time: Time, states: [State]) -> Scan {
  if states.has(:unknown) { fail Refusal.unknown_valves(time) }
  Scan { time, is_open: states.map(state => state == :open) }
}
