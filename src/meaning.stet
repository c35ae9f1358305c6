// What a log's records say about the valves. The reader is proved to agree with these definitions,
// so they use none of its code. Throughout, a record that's none is one that couldn't be decoded.
import ./records { Record }
import ./timeline { State }

pub spec fn records_in(bytes: [u8]) -> [Record?] { decoded(bytes.parts(0xc0)) }

pub spec fn decoded(frames: [[u8]]) -> [Record?] {
  frame = frames.last() else return []
  earlier = decoded(frames[..frames.size - 1])
  if frame.size == 0 { earlier } else { earlier + [records.decode(frame)] }
}

// Where a log stands after some records. `time` is that of the last good one, and `is_damaged` says
// whether there has been damage since.
pub spec data Position { time: Int, next_sequence: Int, valve_count: Int, is_damaged: Bool }

// Whether nothing was lost between the last good record and this one.
pub spec fn is_next(at: Position, record: Record) -> Bool {
  not at.is_damaged and record.sequence == at.next_sequence
}

// A snapshot stands by itself, but toggles need the record before them.
pub spec fn is_good(at: Position, record: Record) -> Bool {
  record.time > at.time and match record.body {
    :snapshot(is_open) => at.valve_count == 0 or at.valve_count == is_open.size
    :toggles(valves) => is_next(at, record)
      and at.valve_count > 0
      and every valve in valves { valve < at.valve_count }
  }
}

pub spec fn position(log: [Record?]) -> Position {
  if log.size == 0 {
    return Position { time: -1, next_sequence: 0, valve_count: 0, is_damaged: false }
  }

  at = position(log[..log.size - 1])
  if log[log.size - 1] is not some(record) or not is_good(at, record) {
    return Position { ..at, is_damaged: true }
  }

  Position {
    time: record.time,
    next_sequence: (Int(record.sequence) + 1) % (1 << 32),
    valve_count: if record.body is :snapshot(is_open) { is_open.size } else { at.valve_count },
    is_damaged: false,
  }
}

// A snapshot gives every valve's state. Toggles flip the valves that they list, and no others.
pub spec fn state_after(record: Record, valve: Int, before: State) -> State {
  match record.body {
    :snapshot(is_open) => match is_open.get(valve) {
      some(true) => :open
      some(false) => :closed
      none => :unknown
    }
    :toggles(valves) => match (before, any listed in valves { listed == valve }) {
      (:open, true) => :closed
      (:closed, true) => :open
      else => before
    }
  }
}

// A good record's states last until the next record, if nothing was lost between the two. At any
// other time, the valves are unknown.
pub spec fn state_in(log: [Record?], valve: Int, time: Int) -> State {
  if log.size == 0 { return :unknown }
  earlier = log[..log.size - 1]
  at = position(earlier)
  if time <= at.time or log[log.size - 1] is not some(record) or not is_good(at, record) {
    return state_in(earlier, valve, time)
  }

  latest = state_in(earlier, valve, at.time)
  if time == record.time {
    state_after(record, valve, latest)
  } else if time < record.time and is_next(at, record) {
    latest
  } else {
    :unknown
  }
}

// Whether every record is good, and none was lost before it.
pub spec fn is_whole(log: [Record?]) -> Bool {
  if log.size == 0 { return true }
  earlier = log[..log.size - 1]
  is_whole(earlier)
    and log[log.size - 1] is some(record)
    and is_good(position(earlier), record)
    and is_next(position(earlier), record)
}
