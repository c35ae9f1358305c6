// Checks the new reader against the old one, on a real log.
import ./legacy { OldReader }
import ./reader { ValveLog }
import ./timeline { State }

// What a reader found at one point in a log.
pub type Finding = scan(Int, List<State>) | damage(Size) | end

// `records` counts the ones that both read alike. The old reader stops at the first damage, so
// nothing after that can be compared.
pub data Comparison { records: Size, old_reader: Finding, new_reader: Finding }

pub fn Comparison.agrees(self) -> Bool { @old_reader == @new_reader }

// Steps through `bytes` with the old reader, until it stops or differs from `log`.
pub fn compare(bytes: [u8], log: ValveLog) -> Comparison {
  var old_reader = OldReader.open(bytes), records = 0
  loop {
    comparison = Comparison {
      records,
      old_reader: next_finding(edit old_reader),
      new_reader: finding_at(log, records),
    }

    if not comparison.agrees() or comparison.old_reader is not :scan(_, _) { return comparison }
    records += 1
  }
}

fn next_finding(edit old_reader: OldReader) -> Finding {
  next = old_reader.read() catch damaged { return :damage(damaged.offset) }
  scan = next else return :end
  :scan(scan.time, scan.is_open.map(is_open => State.of(is_open)))
}

fn finding_at(log: ValveLog, index: Size) -> Finding {
  next = log.record_times.get(index)
  if log.damage.first() is some(damage) {
    is_before_damage =
      damage.last_good is some(last_good) and next is some(time) and time <= last_good
    if not is_before_damage { return :damage(damage.offset) }
  }

  time = next else return :end
  :scan(time, log.timeline.states_at(time))
}
