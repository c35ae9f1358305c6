import ./legacy { OldReader, Scan }
import ./samples { History, Pick, broken_off, forged, frames_of, joined, read_all, scan }

// Reads digits as `scan` does, and `?` as unknown.
fn states(symbols: Str) -> List<State> {
  symbols.bytes.map(b => if b == '?' { State.unknown } else { State.of(b == '1') })
}

fn states_of(each_scan: Scan) -> List<State> { each_scan.is_open.map(is_open => State.of(is_open)) }

fn all_times(log: ValveLog) -> List<Int> { log.times_in(log.period) }

test "on an intact log, every state matches the old reader's" (history: History) {
  bytes = joined(history.frames())
  log = read(bytes)
  old_scans = read_all(bytes)

  expect log.damage == []
  expect log.record_times == old_scans.map(each_scan => Int(each_scan.time))
  expect all_times(log) == log.record_times
  for index, old_scan in old_scans {
    end = old_scans.get(index + 1)?.time else (old_scan.time + 1)
    expect log.timeline.states_at(old_scan.time) == states_of(old_scan)
    expect log.timeline.states_at(end - 1) == states_of(old_scan)
  }
}

type Harm = change_byte(at: u8, difference: Difference) | drop | cut_short(at: u8)
type Difference = u8 where it != 0

fn harmed(frame: [u8], harm: Harm) -> List<u8> {
  var bytes = copy frame
  match harm {
    :change_byte(at, difference) => bytes[Int(at) % bytes.size] ^= difference
    :drop => bytes.clear()

    // A frame that lacks only its last byte still has its whole record.
    :cut_short(at) => bytes.truncate(Int(at) % (bytes.size - 1))
  }

  bytes
}

test "damage leaves the valves unknown until the next snapshot, and every other state right" (
  history: History,
  harms: List<(u8, Harm)>,
) {
  scans = history.scans()
  harm_of = Map.of(harms.first_items(4), ((at, harm)) => (Int(at) % scans.size, harm))
  var bytes = List<u8>(), is_known = List<Bool>()
  for index, frame in history.frames() {
    bytes.append(if harm_of.get(index) is some(harm) { harmed(frame, harm) } else { frame })
    is_snapshot = index % history.snapshot_every == 0
    is_known.push(not harm_of.has(index) and (is_snapshot or is_known[index - 1]))
  }

  if not is_known.has(true) {
    expect read(bytes) fails NoSnapshot {}
    return
  }

  log = read(bytes)
  unknown = List.filled(history.valve_count, State.unknown)
  for index, written in scans {
    expect log.timeline.states_at(written.time)
      == if is_known[index] { states_of(written) } else { unknown }

    // A state only lasts until the next record if that one can be read too.
    lasts = is_known[index] and is_known.get(index + 1) == true
    end = scans.get(index + 1)?.time else (written.time + 9)
    for time in written.time + 1..end {
      expect log.timeline.states_at(time) == if lasts { states_of(written) } else { unknown }
    }
  }

  // The listed damage is just where the valves are unknown, and the times have every change.
  listed = all_times(log)
  expect listed == listed.sorted() and Set.of(listed).size == listed.size
  for time in log.period.start..log.period.end {
    is_listed =
      log.damage.any(run => (run.last_good else -2) < time < (run.next_snapshot else max_time))
    expect is_listed == (log.timeline.state_at(0, time) == :unknown)
    expect listed.has(time) or log.timeline.states_at(time) == log.timeline.states_at(time - 1)
  }
}

test "a log is just wide enough for its sound records, and lists where each unknown stretch begins" (
  history: History,
  picks: List<Pick>,
) {
  log = read(history.jumbled(picks)) catch _ { return }
  scans = history.scans()
  sound = picks.filter_map(pick => {
    :sound(index) = pick else return none
    Int(scans[Int(index) % scans.size].time)
  })

  // Damage at either end takes a millisecond, unless a sound record lies further out.
  used = sound.filter(time => log.timeline.state_at(0, time) != :unknown).sorted()
  var covered = copy sound
  if log.damage.any(run => run.last_good is none) { covered.push(used[0] - 1) }
  if log.damage.any(run => run.next_snapshot is none) { covered.push(used[used.size - 1] + 1) }
  covered.sort()
  (first, last) = (covered[0], covered[covered.size - 1])
  expect log.period == Span { start: first, end: last + 1 }

  var expected = List<Int>()
  for time in first..=last {
    is_listed = if log.timeline.state_at(0, time) == :unknown {
      time == first or time == last or log.timeline.state_at(0, time - 1) != :unknown
    } else {
      log.record_times.has(time) and sound.has(time)
    }

    if is_listed { expected.push(time) }
  }

  expect all_times(log) == expected
}

fn six_frames() -> List<List<u8>> {
  scans = [scan(10, "00"), scan(20, "10"), scan(30, "11"), scan(40, "01"), scan(50, "00")]
  frames_of(scans + [scan(60, "10")], 3)
}

test "damage is listed with its place and the times around it" {
  frames = six_frames()
  middle = read(joined([frames[0], frames[2], frames[3]]))
  expect middle.damage == [Damage { offset: frames[0].size + 1, last_good: 10, next_snapshot: 40 }]
  expect all_times(middle) == [10, 11, 40]

  start = read(joined(frames[1..]))
  expect start.damage == [Damage { offset: 1, last_good: none, next_snapshot: 40 }]
  expect start.period == Span { start: 20, end: 61 }

  end = read(frames[0] + broken_off(frames[1]))
  expect end.damage == [Damage { offset: frames[0].size + 1, last_good: 10, next_snapshot: none }]
  expect end.period == Span { start: 10, end: 12 }
}

test "noise between records a millisecond apart leaves no time unknown" {
  frames = frames_of([scan(1, "0"), scan(2, "1")], 1)
  log = read(concat([frames[0], "noise", frames[1]]))
  expect log.damage.size == 1 and all_times(log) == [1, 2]
  expect log.timeline.states_at(1) == states("0") and log.timeline.states_at(2) == states("1")
}

test "a record that doesn't fit its place in the log counts as damaged" {
  frames = six_frames()
  misfit = each(
    frames[1],
    frames[0],
    forged('T', 2, 20, []),
    forged('T', 2, 30, [2, 0]),
    forged('S', 2, 30, [3, 0, 0]),
  )

  bytes = joined([frames[0], frames[1], misfit, frames[2], frames[3]])
  log = read(bytes)
  expect all_times(log) == [10, 20, 21, 40]
  expect log.timeline.states_at(20) == states("10")
  expect log.timeline.states_at(39) == states("??")
  expect log.timeline.states_at(40) == states("01")

  var old_reader = OldReader.open(bytes)
  expect old_reader.read() is not none and old_reader.read() is not none
  offset = log.damage[0].offset
  expect old_reader.read() fails legacy.DamagedRecord { offset }
}

test "the sequence number wraps" {
  log = read(forged('S', 0xffff_ffff, 10, [1, 0, 0]) + forged('T', 0, 20, [0, 0]))
  expect log.timeline.states_at(20) == states("1")
}

test "a log with no snapshot can't be read" {
  expect read([]) fails NoSnapshot {}
  expect read(forged('T', 0, 1, [])) fails NoSnapshot {}
}
