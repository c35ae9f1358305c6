// What a lab relies on when it reads a log. These are worded from the spec, and not in the terms of
// meaning.stet, so a mistake in those definitions would show up here.
import ./meaning { is_whole, position, records_in, state_in }
import ./reader { read }
import ./records { Record }
import ./timeline { State }

// The records as the C writer wrote them, by the rules in legacy/valvelog.h.
spec fn is_intact(written: [Record], valve_count: Int) -> Bool {
  valve_count > 0
    and written.size > 0
    and written[0].body is :snapshot(_)
    and every i, record in written {
      record.sequence == i % (1 << 32) and match record.body {
        :snapshot(is_open) => is_open.size == valve_count
        :toggles(valves) => every valve in valves { valve < valve_count }
      }
    }
    and every j in 0..written.size {
      every i in 0..j { written[i].time < written[j].time }
    }
}

// The valve's bit after record `index`, worked out as the old reader does.
spec fn bit_after(written: [Record], index: Int, valve: Int) -> Bool {
  if not (0 <= index < written.size) { return false }
  match written[index].body {
    :snapshot(is_open) => is_open.get(valve) == true
    :toggles(valves) => bit_after(written, index - 1, valve)
      != any listed in valves { listed == valve }
  }
}

spec fn true_state(written: [Record], index: Int, valve: Int) -> State {
  if bit_after(written, index, valve) { :open } else { :closed }
}

// Whether record `index` is the latest at this time. The last record lasts for one millisecond.
spec fn is_current(written: [Record], index: Int, time: Int) -> Bool {
  0 <= index < written.size
    and written[index].time <= time
    and time
      < if index + 1 < written.size { written[index + 1].time } else { written[index].time + 1 }
}

spec fn is_copy(log: [Record?], written: [Record]) -> Bool {
  log.size <= written.size and every i, entry in log { entry == written[i] }
}

pub proof fn an_intact_log_gives_every_state(bytes: [u8], written: [Record], valve_count: Size) {
  require is_intact(written, valve_count)
  require records_in(bytes).size == written.size and is_copy(records_in(bytes), written)
  claim read(bytes).damage.is_empty()
  claim read(bytes).times.size == written.size
  claim every index, record in written { read(bytes).times[index] == record.time }
  claim every index: Size, valve: Size, time: Int {
    if valve < valve_count and is_current(written, index, time) {
      read(bytes).timeline.state_at(valve, time) == true_state(written, index, valve)
    }
  }

  intact_states(records_in(bytes), written, valve_count)
}

proof fn intact_states(log: [Record?], written: [Record], valve_count: Int) {
  require is_intact(written, valve_count) and is_copy(log, written) and log.size > 0
  claim is_whole(log)
  claim position(log) == meaning.Position {
    time: written[log.size - 1].time,
    next_sequence: log.size % (1 << 32),
    valve_count,
    is_damaged: false,
  }

  claim every index: Size, valve: Size, time: Int {
    if valve < valve_count and is_current(written, index, time) and time <= position(log).time {
      state_in(log, valve, time) == true_state(written, index, valve)
    }
  }

  if log.size > 1 { intact_states(log[..log.size - 1], written, valve_count) }
}
