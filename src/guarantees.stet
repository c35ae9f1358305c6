// What a lab relies on when it reads a log. These are worded from the spec, and not in the terms of
// meaning.stet, so a mistake in those definitions would show up here.
import ./meaning { is_whole, position, records_in, state_in }
import ./reader { read }
import ./records { Record }
import ./timeline { State }

// The records as the C writer wrote them, by the rules in legacy/valvelog.h.
spec fn is_intact(written: [Record], valve_count: Int) -> Bool {
  valve_count > 0
    and written.size > 0
    and written[0].body is :snapshot(_)
    and every i, record in written {
      record.sequence == i % (1 << 32) and match record.body {
        :snapshot(is_open) => is_open.size == valve_count
        :toggles(valves) => every valve in valves { valve < valve_count }
      }
    }
    and every j in 0..written.size {
      every i in 0..j { written[i].time < written[j].time }
    }
}

// The valve's bit after record `index`, worked out as the old reader does.
spec fn bit_after(written: [Record], index: Int, valve: Int) -> Bool {
  if not (0 <= index < written.size) { return false }
  match written[index].body {
    :snapshot(is_open) => is_open.get(valve) == true
    :toggles(valves) => bit_after(written, index - 1, valve)
      != any listed in valves { listed == valve }
  }
}

spec fn true_state(written: [Record], index: Int, valve: Int) -> State {
  if bit_after(written, index, valve) { :open } else { :closed }
}

// Whether record `index` is the latest at this time. The last record lasts for one millisecond.
spec fn is_current(written: [Record], index: Int, time: Int) -> Bool {
  0 <= index < written.size
    and written[index].time <= time
    and time
      < if index + 1 < written.size { written[index + 1].time } else { written[index].time + 1 }
}

spec fn is_copy(log: [Record?], written: [Record]) -> Bool {
  log.size <= written.size and every i, entry in log { entry == written[i] }
}

pub proof fn an_intact_log_gives_every_state(bytes: [u8], written: [Record], valve_count: Size) {
  require is_intact(written, valve_count)
  require records_in(bytes).size == written.size and is_copy(records_in(bytes), written)
  claim read(bytes).damage.is_empty()
  claim read(bytes).record_times.size == written.size
  claim every index, record in written { read(bytes).record_times[index] == record.time }
  claim every time: Int {
    read(bytes).times_in(read(bytes).period).has(time)
      == any record in written { record.time == time }
  }

  claim every index: Size, valve: Size, time: Int {
    if valve < valve_count and is_current(written, index, time) {
      read(bytes).timeline.state_at(valve, time) == true_state(written, index, valve)
    }
  }

  intact_states(records_in(bytes), written, valve_count)
}

// Records may be unreadable, lost, repeated or out of order. But damage mustn't make a new record
// with a right checksum, and the log has to be too short for its sequence numbers to wrap.
spec fn is_damaged_copy(log: [Record?], written: [Record]) -> Bool {
  written.size < 1 << 32 and every entry in log {
    if entry is some(record) { written.get(record.sequence) == record }
  }
}

pub proof fn damage_never_gives_a_wrong_state(bytes: [u8], written: [Record], valve_count: Size) {
  require is_intact(written, valve_count) and is_damaged_copy(records_in(bytes), written)
  claim if read(bytes) returns log {
    every index: Size, valve: Size, time: Int {
      if valve < valve_count and is_current(written, index, time) {
        log.timeline.state_at(valve, time) == :unknown
          or log.timeline.state_at(valve, time) == true_state(written, index, valve)
      }
    }
  }

  damaged_states(records_in(bytes), written, valve_count)
}

// Whether this record is unreadable, or isn't the one that comes after the record before it.
spec fn is_break(log: [Record?], index: Int) -> Bool {
  0 <= index < log.size and match log[index] {
    none => true
    some(record) => index > 0
      and log[index - 1] is some(before)
      and (record.sequence != (Int(before.sequence) + 1) % (1 << 32) or record.time <= before.time)
  }
}

// Whether the time is after every record before `index`, and before every snapshot from there on.
spec fn is_in_gap(log: [Record?], index: Int, time: Int) -> Bool {
  every i, entry in log {
    if entry is some(record) {
      if i < index { record.time < time } else { record.body is :toggles(_) or time < record.time }
    }
  }
}

pub proof fn damage_lasts_until_a_snapshot(bytes: [u8], index: Size, valve: Size, time: Int) {
  require is_break(records_in(bytes), index) and is_in_gap(records_in(bytes), index, time)
  claim if read(bytes) returns log { log.timeline.state_at(valve, time) == :unknown }

  gap_states(records_in(bytes), index, valve, time)
}

// Whether this record is a snapshot of these valves, is later than every record before it, and has
// as many valves as the snapshots before it.
spec fn is_fresh_snapshot(log: [Record?], index: Int, time: Int, is_open: [Bool]) -> Bool {
  0 <= index < log.size
    and log[index] is some(record)
    and record.time == time
    and record.body is :snapshot(bits)
    and bits == is_open
    and every i in 0..index {
      if log[i] is some(before) {
        before.time < time and if before.body is :snapshot(others) { others.size == is_open.size }
      }
    }
}

// No damage before a snapshot spoils it, and no record after it rewrites what it said.
pub proof fn a_snapshot_gives_every_state(bytes: [u8], index: Size, time: Int, is_open: [Bool]) {
  require is_fresh_snapshot(records_in(bytes), index, time, is_open)
  claim if read(bytes) returns log {
    every valve in 0..is_open.size {
      log.timeline.state_at(valve, time) == if is_open[valve] { :open } else { :closed }
    }
  }

  snapshot_states(records_in(bytes), index, time, is_open)
}

proof fn intact_states(log: [Record?], written: [Record], valve_count: Int) {
  require is_intact(written, valve_count) and is_copy(log, written) and log.size > 0
  claim is_whole(log)
  claim position(log) == meaning.Position {
    time: written[log.size - 1].time,
    next_sequence: log.size % (1 << 32),
    valve_count,
    is_damaged: false,
  }

  claim every index: Size, valve: Size, time: Int {
    if valve < valve_count and is_current(written, index, time) and time <= position(log).time {
      state_in(log, valve, time) == true_state(written, index, valve)
    }
  }

  if log.size > 1 { intact_states(log[..log.size - 1], written, valve_count) }
}

proof fn damaged_states(log: [Record?], written: [Record], valve_count: Int) {
  require is_intact(written, valve_count) and is_damaged_copy(log, written)

  spec at = position(log)
  claim if at.valve_count == 0 {
    at.time == -1
  } else {
    at.valve_count == valve_count
      and 1 <= at.next_sequence <= written.size
      and at.time == written[at.next_sequence - 1].time
      and every valve in 0..valve_count {
        state_in(log, valve, at.time) == true_state(written, at.next_sequence - 1, valve)
      }
  }

  claim every index: Size, valve: Size, time: Int {
    if valve < valve_count and is_current(written, index, time) {
      state_in(log, valve, time) == :unknown
        or state_in(log, valve, time) == true_state(written, index, valve)
    }
  }

  if log.size > 0 { damaged_states(log[..log.size - 1], written, valve_count) }
}

proof fn gap_states(log: [Record?], index: Int, valve: Int, time: Int) {
  require is_break(log, index) and is_in_gap(log, index, time)
  claim state_in(log, valve, time) == :unknown
  claim position(log).is_damaged or time < position(log).time

  if log.size > index + 1 { gap_states(log[..log.size - 1], index, valve, time) }
}

proof fn snapshot_states(log: [Record?], index: Int, time: Int, is_open: [Bool]) {
  require is_fresh_snapshot(log, index, time, is_open)
  claim time <= position(log).time
  claim every valve in 0..is_open.size {
    state_in(log, valve, time) == if is_open[valve] { :open } else { :closed }
  }

  if log.size > index + 1 {
    snapshot_states(log[..log.size - 1], index, time, is_open)
  } else {
    is_ready_for_snapshot(log[..index], time, is_open.size)
  }
}

proof fn is_ready_for_snapshot(log: [Record?], time: Int, valve_count: Int) {
  require time >= 0
  require every entry in log {
    if entry is some(record) {
      record.time < time and if record.body is :snapshot(is_open) { is_open.size == valve_count }
    }
  }

  claim position(log).time < time
  claim position(log).valve_count == 0 or position(log).valve_count == valve_count

  if log.size > 0 {
    is_ready_for_snapshot(log[..log.size - 1], time, valve_count)
  }
}
