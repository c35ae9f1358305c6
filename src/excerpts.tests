import ./packing
import ./samples { History, ShortInterval, broken_off, frames_of, joined, read_all, scan }
import ./times { max_time }

// There are snapshots at 10, 40 and 70.
fn seven_frames() -> List<List<u8>> {
  rows: List<Str> = ["00", "10", "10", "01", "11", "00", "01"]
  frames_of(List.filled_by(7, index => scan(10 * (index + 1), rows[index])), 3)
}

test "an excerpt has a record at each end, and keeps those between" {
  log = reader.read(joined(seven_frames()))
  expect read_all(cut(log, 15, 45, 2))
    == [scan(15, "00"), scan(20, "10"), scan(30, "10"), scan(40, "01"), scan(45, "01")]
  expect read_all(cut(log, 41, 49, 2)) == [scan(41, "01"), scan(49, "01")]
}

test "no time gets two records" {
  log = reader.read(joined(seven_frames()))
  expect read_all(cut(log, 20, 40, 2)) == [scan(20, "10"), scan(30, "10"), scan(40, "01")]
  expect read_all(cut(log, 45, 45, 2)) == [scan(45, "01")]
  expect read_all(cut(log, 10, 10, 2)) == [scan(10, "00")]
  expect read_all(cut(log, 70, 70, 2)) == [scan(70, "01")]
}

test "an excerpt can span all the times that a log can hold" {
  scans = [scan(0, "01"), scan(max_time, "10")]
  log = reader.read(joined(frames_of(scans, 3)))
  expect read_all(cut(log, 0, max_time, 9)) == scans
}

test "the ends have to be in the log, and in order" {
  log = reader.read(joined(seven_frames()))
  expect cut(log, 9, 70, 2) fails :outside_log(9)
  expect cut(log, 10, 71, 2) fails :outside_log(71)
  expect cut(log, 71, 10, 2) fails :outside_log(71)
  expect cut(log, 21, 20, 2) fails :backward
}

test "damage is refused if it reaches into the excerpt, even by a millisecond" {
  frames = seven_frames()
  log = reader.read(joined(frames[..2] + frames[3..]))
  expect cut(log, 10, 70, 2) fails :unknown_valves(21)
  expect cut(log, 10, 21, 2) fails :unknown_valves(21)
  expect cut(log, 39, 70, 2) fails :unknown_valves(39)
  expect cut(log, 25, 25, 2) fails :unknown_valves(25)
  expect read_all(cut(log, 10, 20, 2)) == [scan(10, "00"), scan(20, "10")]
  expect read_all(cut(log, 40, 41, 2)) == [scan(40, "01"), scan(41, "01")]
}

test "damage at a log's ends isn't copied" {
  frames = seven_frames()
  log = reader.read(joined(frames[1..5]) + broken_off(frames[5]))
  expect cut(log, 19, 50, 2) fails :outside_log(19)
  expect cut(log, 20, 50, 2) fails :unknown_valves(20)
  expect cut(log, 38, 50, 2) fails :unknown_valves(38)
  expect cut(log, 39, 50, 2) fails :unknown_valves(39)
  expect cut(log, 40, 51, 2) fails :unknown_valves(51)
  expect cut(log, 40, 52, 2) fails :outside_log(52)
  expect read_all(cut(log, 40, 50, 2)) == [scan(40, "01"), scan(50, "11")]
}

test "noise that leaves no time unknown is left behind" {
  scans = [scan(1, "0"), scan(2, "1")]
  frames = frames_of(scans, 1)
  log = reader.read(concat([frames[0], "noise", frames[1]]))
  expect cut(log, 1, 2, 1) == joined(frames)
}

// The model. It goes through the scans that were really taken, a millisecond at a time, and keeps
// the two ends and each scan between them.
fn true_excerpt(scans: [Scan], first: Time, last: Time) -> List<Scan> {
  var expected = List<Scan>()
  for time in first..=last {
    latest = scans.last_where(taken => taken.time <= time) else panic("{time} is too early")
    if time == first or time == last or time == latest.time {
      expected.push(Scan { time, is_open: latest.is_open })
    }
  }

  expected
}

// A time that's at one of the scans, or just after it.
data Near { index: u8, delay: Delay }
type Delay = Int where 0 <= it <= 2

fn Near.time_in(self, scans: [Scan]) -> Time {
  min(scans[Int(@index) % scans.size].time + @delay, scans[scans.size - 1].time)
}

test "an excerpt is what pack writes from the true scans, unless damage hides some of them" (
  history: History,
  ends: (Near, Near),
  lost: List<u8>,
  snapshot_every: ShortInterval,
) {
  scans = history.scans()
  (one, other) = (ends.0.time_in(scans), ends.1.time_in(scans))
  (first, last) = (min(one, other), max(one, other))
  expected = true_excerpt(scans, first, last)
  lines = expected.map(taken => {
    digits = taken.is_open.map(is_open => if is_open { "1" } else { "0" })
    "{times.format(taken.time)} {digits.join("")}"
  })

  var frames = history.frames()
  excerpt = cut(reader.read(joined(frames)), first, last, snapshot_every)
  expect excerpt == packing.pack(lines.join("\n"), snapshot_every)
  expect read_all(excerpt) == expected

  // The first record is spared, so that there's always a snapshot to read.
  for index in lost.first_items(2) {
    if frames.size == 1 { break }
    edit frame = frames[1 + Int(index) % (frames.size - 1)]
    frame = broken_off(frame)
  }

  damaged = reader.read(joined(frames))
  var is_known = true
  for time in first..=last {
    if damaged.timeline.state_at(0, time) == :unknown { is_known = false }
  }

  if is_known {
    expect cut(damaged, first, last, snapshot_every) == excerpt
  } else {
    expect cut(damaged, first, last, snapshot_every) fails :unknown_valves(_) | :outside_log(_)
  }
}
