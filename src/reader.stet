// The new reader. Unlike the old one, it gets past damage, and starts again at the next snapshot.
import ./meaning { is_whole, position, records_in, state_in }
import ./records { Record }
import ./timeline { State, Timeline, toggled }
import ./times { Span, Time, max_time }

// A run of damaged or missing records, which is first noticed at byte `offset`. A damaged record's
// own time can't be trusted, so the valves are unknown right after the last good one.
pub data Damage { offset: Size, last_good: Time?, next_snapshot: Time? }

pub type ValveLog {
  pub readonly timeline: Timeline,
  pub readonly damage: List<Damage>,

  // In order, the time of each record that was used, of the start of each unknown stretch, and of
  // the log's end.
  pub readonly times: List<Int>,
}

// The time that the log covers. That includes every sound record, which is one that can be decoded,
// and at least a millisecond for any damage at either end.
pub fn ValveLog.period(self) -> Span { Span { start: @times[0], end: @times[@times.size - 1] + 1 } }

// Whether `times` is in order, and misses no change of state within the log.
pub spec fn ValveLog.lists_every_change(self) -> Bool {
  @times.size > 0
    and are_rising(@times)
    and changes_only_at(@timeline, @times, @times[@times.size - 1])
}

spec fn are_rising(times: [Int]) -> Bool {
  every j in 0..times.size {
    every i in 0..j { times[i] < times[j] }
  }
}

// Whether, up to `last`, no valve changes or becomes unknown except at one of the times.
spec fn changes_only_at(timeline: Timeline, times: [Int], last: Int) -> Bool {
  every valve: Size, earlier: Int, later: Int {
    if earlier <= later <= last and every time in times { not (earlier < time <= later) } {
      timeline.state_at(valve, earlier) == timeline.state_at(valve, later)
    }
  }
}

pub type NoSnapshot {}

pub fn read(bytes: [u8]) -> ValveLog {
  spec log = records_in(bytes)

  // Only a log with no good snapshot is refused. Of any other, each state is what its records say.
  claim fails == (position(log).valve_count == 0)
  claim if succeeds {
    result.timeline.valve_count() == position(log).valve_count and every valve: Size, time: Int {
      result.timeline.state_at(valve, time) == state_in(log, valve, time)
    }
  }

  // A damaged log never passes for a whole one, and a whole one has a time for each record.
  claim if succeeds { result.damage.is_empty() == is_whole(log) }
  claim if succeeds and is_whole(log) { are_times_of(result.times, log) }
  claim if succeeds { result.lists_every_change() }

  // The log covers every sound record, used or not, and ends within a millisecond of one each way.
  claim if succeeds {
    are_within(log, result.times[0], result.times[result.times.size - 1])
  }

  claim if succeeds {
    has_record_at(log, result.times[0]) or has_record_at(log, result.times[0] + 1)
  }

  claim if succeeds {
    last = result.times[result.times.size - 1]
    has_record_at(log, last) or has_record_at(log, last - 1)
  }

  spec frames = bytes.parts(0xc0)
  var reader = Reader.new(), offset = 0, earliest = max_time + 1, latest = -1
  for frame in bytes.split(records.frame_end) {
    invariant _rest.remaining() == frames[frames.size - _rest.remaining().size..]
    invariant reader.log == meaning.decoded(frames[..frames.size - _rest.remaining().size])
    invariant reader.agrees_with_log() and reader.has_noted_damage()
    invariant reader.has_noted_changes()
    invariant are_within(reader.log, earliest, latest) and reader.is_within(earliest, latest)
    invariant (earliest == max_time + 1 and latest == -1)
      or (has_record_at(reader.log, earliest) and has_record_at(reader.log, latest))

    if not frame.is_empty() {
      decoded = records.decode(frame)
      reader.add(offset, decoded)
      if decoded is some(record) {
        earliest = min(earliest, record.time)
        latest = max(latest, record.time)
      }
    }

    offset += frame.size + 1
  }

  reader.finish(earliest, latest)
}

type Reader {
  timeline: Timeline,
  damage: List<Damage> = [],
  times: List<Int> = [],

  // The time of the last record that was used, or -1 before the first.
  last_time: Int = -1,
  next_sequence: u32 = 0,

  // Where the damage began, if there has been any since that record.
  damage_offset: Size? = none,

  // The records so far.
  log: ProofOnly<List<Record?>> = proof_only([]),
} where -1 <= last_time <= max_time
  claim if @damage_offset is not none {
    every valve: Size, time: Int {
      if time > @last_time { @timeline.state_at(valve, time) == :unknown }
    }
  }

fn Reader.new() -> Reader { Reader { timeline: Timeline.new(0) } }

// The timeline runs on past the last record, until there's damage or the log ends.
spec fn Reader.agrees_with_log(self) -> Bool {
  position(@log) == meaning.Position {
    time: @last_time,
    next_sequence: @next_sequence,
    valve_count: @timeline.valve_count(),
    is_damaged: @damage_offset is not none,
  }
    and every valve: Size, time: Int {
      @timeline.state_at(valve, time)
        == state_in(@log, valve, if @damage_offset is none { min(time, @last_time) } else { time })
    }
}

spec fn Reader.has_noted_damage(self) -> Bool {
  (@damage.is_empty() and @damage_offset is none) == is_whole(@log)
    and if is_whole(@log) { are_times_of(@times, @log) }
}

spec fn Reader.has_noted_changes(self) -> Bool {
  are_rising(@times)
    and changes_only_at(@timeline, @times, @last_time)
    and (@last_time >= 0 or @timeline.valve_count() == 0)
    and (@times.last() else -1) == @last_time
    and (@last_time >= 0 or @times.is_empty())
    and if @damage_offset is none {
      every valve: Size, time: Int {
        if time > @last_time {
          @timeline.state_at(valve, time) == @timeline.state_at(valve, @last_time)
        }
      }
    }
}

spec fn Reader.is_within(self, first: Int, last: Int) -> Bool {
  every time in @times { first <= time <= last }
}

pub spec fn are_times_of(times: [Int], log: [Record?]) -> Bool {
  times.size == log.size
    and every i, entry in log { entry is some(record) and record.time == times[i] }
}

pub spec fn are_within(log: [Record?], first: Int, last: Int) -> Bool {
  every entry in log {
    if entry is some(record) { first <= record.time <= last }
  }
}

pub spec fn has_record_at(log: [Record?], time: Int) -> Bool {
  any entry in log { entry is some(record) and record.time == time }
}

// Whether the record can come after the last one that was used, perhaps with others lost between.
fn Reader.can_follow(self, record: Record) -> Bool {
  valve_count = @timeline.valve_count()
  record.time > @last_time and match record.body {
    :snapshot(is_open) => valve_count == 0 or is_open.size == valve_count
    :toggles(valves) => valve_count > 0 and valves.all(valve => valve < valve_count)
  }
}

// Takes the log's next record, which is none if it was damaged.
fn Reader.add(edit self, offset: Size, decoded: Record?) {
  spec before = old self
  claim @log == before.log + [decoded]
  claim if before.agrees_with_log() { @agrees_with_log() }
  claim if before.agrees_with_log() and before.has_noted_damage() { @has_noted_damage() }
  claim if before.has_noted_changes() { @has_noted_changes() }

  @log = proof_only(@log + [decoded])
  if decoded is not some(record) or not @can_follow(record) {
    @note_damage(offset)
    return
  }

  if record.sequence != @next_sequence { @note_damage(offset) }
  match record.body {
    :snapshot(is_open) => {
      @end_damage(record.time)
      apply_snapshot(edit @timeline, record.time, is_open)
    }
    :toggles(valves) => {
      if @damage_offset is not none { return }
      apply_toggles(edit @timeline, record.time, valves)
    }
  }

  @times.push(record.time)
  @last_time = record.time
  @next_sequence = record.sequence +% 1
}

fn Reader.note_damage(edit self, offset: Size) {
  if @damage_offset is not none { return }
  forget_from(edit @timeline, @last_time + 1)
  @damage_offset = offset
}

fn Reader.end_damage(edit self, next_snapshot: Time?) {
  offset = @damage_offset.take() else return
  last_good = Time.of(@last_time)
  @damage.push(Damage { offset, last_good, next_snapshot })

  // Two records that are a millisecond apart leave no time unknown between them.
  if last_good is some(time) and next_snapshot != time + 1 { @times.push(time + 1) }
}

// `earliest` and `latest` are the extremes among the times of all the sound records.
fn Reader.finish(take self, earliest: Int, latest: Int) -> ValveLog {
  claim if succeeds and (old self).has_noted_changes() and (old self).is_within(earliest, latest) {
    earliest - 1 <= result.times[0] <= earliest
      and latest <= result.times[result.times.size - 1] <= latest + 1
  }

  claim if succeeds and (old self).has_noted_changes() { result.lists_every_change() }
  claim fails == ((old @timeline).valve_count() == 0)
  claim if succeeds {
    result.timeline.valve_count() == (old @timeline).valve_count()
  }

  claim if succeeds {
    every valve: Size, time: Int {
      result.timeline.state_at(valve, time)
        == if time <= old @last_time { (old @timeline).state_at(valve, time) } else { :unknown }
    }
  }

  if @timeline.valve_count() == 0 { fail NoSnapshot {} }
  @end_damage(none)

  // The log is widened to take in the records that couldn't be used.
  starts_damaged = @damage.first() is some(run) and run.last_good is none
  start = if starts_damaged { min(earliest, @times[0] - 1) } else { earliest }
  if start < @times[0] { @times.insert(0, start) }
  if latest > @times[@times.size - 1] {
    if @times.last() == @last_time and latest > @last_time + 1 { @times.push(@last_time + 1) }
    @times.push(latest)
  }

  // A log that was cut between two records looks whole, so nothing is known after its last one.
  forget_from(edit @timeline, @last_time + 1)
  ValveLog { timeline: take @timeline, damage: take @damage, times: take @times }
}

fn forget_from(edit timeline: Timeline, start: Int) {
  claim timeline.valve_count() == (old timeline).valve_count()
  claim every valve: Size, time: Int {
    timeline.state_at(valve, time)
      == if time < start { (old timeline).state_at(valve, time) } else { :unknown }
  }

  for next in 0..timeline.valve_count() { timeline.set_from(next, start, :unknown) }
}

// The first snapshot says how many valves there are.
fn apply_snapshot(edit timeline: Timeline, start: Time, is_open: [Bool]) {
  claim timeline.valve_count() == max((old timeline).valve_count(), is_open.size)
  claim every valve: Size, time: Int {
    timeline.state_at(valve, time)
      == if time < start or valve >= is_open.size {
        (old timeline).state_at(valve, time)
      } else {
        State.of(is_open[valve])
      }
  }

  if timeline.valve_count() == 0 { timeline = Timeline.new(is_open.size) }
  for next in 0..is_open.size { timeline.set_from(next, start, State.of(is_open[next])) }
}

fn apply_toggles(edit timeline: Timeline, start: Time, valves: [u16]) {
  claim timeline.valve_count() == (old timeline).valve_count()
  claim every valve: Size, time: Int {
    timeline.state_at(valve, time)
      == if time >= start and any listed in valves { listed == valve } {
        toggled((old timeline).state_at(valve, start - 1))
      } else {
        (old timeline).state_at(valve, time)
      }
  }

  for flipped in valves {
    timeline.set_from(flipped, start, toggled(timeline.state_at(flipped, start - 1)))
  }
}
