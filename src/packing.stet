// Turns lines of text into a log, with the C writer. Each line is a scan: a time, and then a digit
// for each valve, as in `2027-01-08T09:30:00Z 0110`.
import ./legacy { Scan, SnapshotInterval, ValveCount, Writer }
import ./times

pub data Error { line: Int, problem: Problem }

pub table Problem   | message: Str {
  not_a_scan        | "expected a time, and then a 0 or a 1 for each valve"
  bad_time          | "expected {times.expected_form}"
  time_not_later    | "the time isn't later than the one before"
  too_many_valves   | "a log holds at most 65,535 valves"
  other_valve_count | "the number of valves differs from the first scan's"
}

pub type NoScans {}

fn parse_scan(line: Str) -> Scan {
  [timestamp, digits] = line.words().list() else fail Problem.not_a_scan
  if not digits.bytes.all(digit => digit is '0' | '1') { fail Problem.not_a_scan }
  time = times.parse(timestamp) else fail Problem.bad_time
  Scan { time, is_open: digits.bytes.map(digit => digit == '1') }
}

// The first scan starts the writer, since it says how many valves there are.
fn write_scan(edit writer: Writer?, scan: Scan, snapshot_every: SnapshotInterval) -> List<u8> {
  if writer is none {
    valve_count = ValveCount.of(scan.is_open.size) else fail Problem.too_many_valves
    writer = Writer.start(valve_count, snapshot_every)
  }

  edit started = writer else panic("the writer was just started")
  started.write(scan) catch e {
    fail match e {
      :time_not_later => Problem.time_not_later
      :wrong_valve_count => Problem.other_valve_count
    }
  }
}

pub fn pack(text: Str, snapshot_every: SnapshotInterval) -> List<u8> {
  var writer: Writer? = none, log = List<u8>()
  for index, line in text.lines() {
    (content, _comment) = line.cut('#')
    if content.is_blank() { continue }
    frame = write_scan(edit writer, parse_scan(content), snapshot_every) catch problem {
      fail Error { line: index + 1, problem }
    }

    log.append(frame)
  }

  if log.is_empty() { fail NoScans {} }
  log
}
