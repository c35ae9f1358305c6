// The new reader. Unlike the old one, it gets past damage, and starts again at the next snapshot.
import ./meaning { is_whole, position, records_in, state_in }
import ./records { Record }
import ./timeline { State, Timeline, toggled }
import ./times { Span, Time, max_time }

// A run of damaged or missing records, which is first noticed at byte `offset`. A damaged record's
// own time can't be trusted, so the valves are unknown right after the last good one.
pub data Damage { offset: Size, last_good: Time?, next_snapshot: Time? }

pub type ValveLog {
  pub readonly timeline: Timeline,
  pub readonly damage: List<Damage>,

  // The time that the log covers. That includes every sound record, which is one that can be
  // decoded, and at least a millisecond for any damage at either end.
  pub readonly period: Span,

  // The time of each record that was used, in order.
  pub readonly record_times: List<Int>,

  // The millisecond after each of those records that's followed by damage, or is the last. The
  // valves are unknown from then until the next snapshot.
  pub readonly lapses: List<Int>,
}

// Returns the span's first and last times, and each record and lapse between them, in order.
pub fn ValveLog.times_in(self, span: Span) -> List<Int> {
  require span.start < span.end
  claim every j in 0..result.size {
    every i in 0..j { result[i] < result[j] }
  }

  claim every time: Int {
    result.has(time)
      == (span.has(time)
        and (time == span.start
          or time == span.end - 1
          or @record_times.has(time)
          or @lapses.has(time)))
  }

  var listed: List<Int> = [span.start]
  listed.append(@record_times.filter(time => span.has(time)))
  listed.append(@lapses.filter(time => span.has(time)))
  listed.push(span.end - 1)
  listed.sort()
  listed.dedup()
  listed
}

pub spec fn ValveLog.lists_every_change(self) -> Bool {
  changes_only_at(@timeline, @record_times, @lapses)
}

// Whether no valve changes or becomes unknown except at a record or a lapse.
spec fn changes_only_at(timeline: Timeline, record_times: [Int], lapses: [Int]) -> Bool {
  every valve: Size, earlier: Int, later: Int {
    if earlier <= later
        and every time in record_times { not (earlier < time <= later) }
        and every time in lapses { not (earlier < time <= later) } {
      timeline.state_at(valve, earlier) == timeline.state_at(valve, later)
    }
  }
}

pub type NoSnapshot {}

pub fn read(bytes: [u8]) -> ValveLog {
  spec log = records_in(bytes)

  // Only a log with no good snapshot is refused. Of any other, each state is what its records say.
  claim fails == (position(log).valve_count == 0)
  claim if succeeds {
    result.timeline.valve_count() == position(log).valve_count and every valve: Size, time: Int {
      result.timeline.state_at(valve, time) == state_in(log, valve, time)
    }
  }

  // A damaged log never passes for a whole one. A whole one uses every record, runs from the first
  // to the last, and has no lapse within that.
  claim if succeeds { result.damage.is_empty() == is_whole(log) }
  claim if succeeds and is_whole(log) {
    are_times_of(result.record_times, log)
      and has_record_at(log, result.period.start)
      and has_record_at(log, result.period.end - 1)
      and result.lapses == [result.period.end]
  }

  claim if succeeds { result.lists_every_change() }

  // The log covers every sound record, used or not, and ends within a millisecond of one each way.
  claim if succeeds { are_within(log, result.period) }
  claim if succeeds {
    has_record_at(log, result.period.start) or has_record_at(log, result.period.start + 1)
  }

  claim if succeeds {
    has_record_at(log, result.period.end - 1) or has_record_at(log, result.period.end - 2)
  }

  spec frames = bytes.parts(0xc0)
  var reader = Reader.new(), offset = 0
  for frame in bytes.split(records.frame_end) {
    invariant _rest.remaining() == frames[frames.size - _rest.remaining().size..]
    invariant reader.log == meaning.decoded(frames[..frames.size - _rest.remaining().size])
    invariant reader.agrees_with_log() and reader.has_noted_damage()
    invariant reader.has_noted_changes() and reader.has_noted_ends()

    if not frame.is_empty() { reader.add(offset, records.decode(frame)) }
    offset += frame.size + 1
  }

  reader.finish()
}

type Reader {
  timeline: Timeline,
  damage: List<Damage> = [],
  record_times: List<Int> = [],
  lapses: List<Int> = [],

  // The shortest span that has every sound record so far, used or not.
  sound: Span? = none,

  // The time of the last record that was used, or -1 before the first.
  last_time: Int = -1,
  next_sequence: u32 = 0,

  // Where the damage began, if there has been any since that record.
  damage_offset: Size? = none,

  // The records so far.
  log: ProofOnly<List<Record?>> = proof_only([]),
} where -1 <= last_time <= max_time
  claim if @damage_offset is not none {
    every valve: Size, time: Int {
      if time > @last_time { @timeline.state_at(valve, time) == :unknown }
    }
  }

fn Reader.new() -> Reader { Reader { timeline: Timeline.new(0) } }

// The timeline runs on past the last record, until there's damage or the log ends.
spec fn Reader.agrees_with_log(self) -> Bool {
  position(@log) == meaning.Position {
    time: @last_time,
    next_sequence: @next_sequence,
    valve_count: @timeline.valve_count(),
    is_damaged: @damage_offset is not none,
  }
    and every valve: Size, time: Int {
      @timeline.state_at(valve, time)
        == state_in(@log, valve, if @damage_offset is none { min(time, @last_time) } else { time })
    }
}

spec fn Reader.has_noted_damage(self) -> Bool {
  (@damage.is_empty() and @damage_offset is none) == is_whole(@log)
    and if is_whole(@log) {
      are_times_of(@record_times, @log)
        and @lapses.is_empty()
        and if @sound is some(span) { span.end == @last_time + 1 }
    }
}

spec fn Reader.has_noted_changes(self) -> Bool {
  changes_only_at(@timeline, @record_times, @lapses)
}

spec fn Reader.has_noted_ends(self) -> Bool {
  span = @sound else return @record_times.is_empty() and every entry in @log { entry is none }
  are_within(@log, span)
    and has_record_at(@log, span.start)
    and has_record_at(@log, span.end - 1)
    and every time in @record_times { span.has(time) }
}

pub spec fn are_times_of(times: [Int], log: [Record?]) -> Bool {
  times.size == log.size
    and every i, entry in log { entry is some(record) and record.time == times[i] }
}

pub spec fn are_within(log: [Record?], span: Span) -> Bool {
  every entry in log {
    if entry is some(record) { span.has(record.time) }
  }
}

pub spec fn has_record_at(log: [Record?], time: Int) -> Bool {
  any entry in log { entry is some(record) and record.time == time }
}

// Whether the record can come after the last one that was used, perhaps with others lost between.
fn Reader.can_follow(self, record: Record) -> Bool {
  valve_count = @timeline.valve_count()
  record.time > @last_time and match record.body {
    :snapshot(is_open) => valve_count == 0 or is_open.size == valve_count
    :toggles(valves) => valve_count > 0 and valves.all(valve => valve < valve_count)
  }
}

// Takes the log's next record, which is none if it was damaged.
fn Reader.add(edit self, offset: Size, decoded: Record?) {
  spec before = old self
  claim @log == before.log + [decoded]
  claim if before.agrees_with_log() { @agrees_with_log() }
  claim if before.agrees_with_log() and before.has_noted_damage() { @has_noted_damage() }
  claim if before.has_noted_changes() { @has_noted_changes() }
  claim if before.has_noted_ends() { @has_noted_ends() }

  @log = proof_only(@log + [decoded])
  record = decoded else return @note_damage(offset)
  @sound = (@sound else Span.at(record.time)).widened_to(record.time)
  if not @can_follow(record) {
    @note_damage(offset)
    return
  }

  if record.sequence != @next_sequence { @note_damage(offset) }
  match record.body {
    :snapshot(is_open) => {
      @end_damage(record.time)
      apply_snapshot(edit @timeline, record.time, is_open)
    }
    :toggles(valves) => {
      if @damage_offset is not none { return }
      apply_toggles(edit @timeline, record.time, valves)
    }
  }

  @record_times.push(record.time)
  @last_time = record.time
  @next_sequence = record.sequence +% 1
}

fn Reader.note_damage(edit self, offset: Size) {
  if @damage_offset is not none { return }
  @lapse()
  @damage_offset = offset
}

fn Reader.end_damage(edit self, next_snapshot: Time?) {
  offset = @damage_offset.take() else return
  @damage.push(Damage { offset, last_good: Time.of(@last_time), next_snapshot })
}

// Makes the valves unknown after the last record that was used, if there has been one.
fn Reader.lapse(edit self) {
  if @timeline.valve_count() == 0 { return }
  forget_from(edit @timeline, @last_time + 1)
  @lapses.push(@last_time + 1)
}

// Damage before the first good record, or after the last, takes up the millisecond next to it.
fn Reader.period(self) -> Span {
  (first, last) = (@record_times[0], @record_times[@record_times.size - 1])
  starts_damaged = @damage.first() is some(run) and run.last_good is none
  var period = @sound else panic("a record that was used is sound")
  if starts_damaged { period = period.widened_to(first - 1) }
  if @damage_offset is not none { period = period.widened_to(last + 1) }
  period
}

fn Reader.finish(take self) -> ValveLog {
  claim if succeeds and (old self).has_noted_ends() {
    old @sound is some(span)
      and span.start - 1 <= result.period.start <= span.start
      and span.end <= result.period.end <= span.end + 1
  }

  claim if succeeds and (old self).has_noted_changes() { result.lists_every_change() }
  claim fails == ((old @timeline).valve_count() == 0)
  claim if succeeds {
    result.timeline.valve_count() == (old @timeline).valve_count()
  }

  claim if succeeds {
    every valve: Size, time: Int {
      result.timeline.state_at(valve, time)
        == if time <= old @last_time { (old @timeline).state_at(valve, time) } else { :unknown }
    }
  }

  if @timeline.valve_count() == 0 { fail NoSnapshot {} }
  period = @period()

  // A log that was cut between two records looks whole, so nothing is known after its last one.
  if @damage_offset is none { @lapse() } else { @end_damage(none) }
  ValveLog {
    timeline: take @timeline,
    damage: take @damage,
    period,
    record_times: take @record_times,
    lapses: take @lapses,
  }
}

fn forget_from(edit timeline: Timeline, start: Int) {
  claim timeline.valve_count() == (old timeline).valve_count()
  claim every valve: Size, time: Int {
    timeline.state_at(valve, time)
      == if time < start { (old timeline).state_at(valve, time) } else { :unknown }
  }

  for next in 0..timeline.valve_count() { timeline.set_from(next, start, :unknown) }
}

// The first snapshot says how many valves there are.
fn apply_snapshot(edit timeline: Timeline, start: Time, is_open: [Bool]) {
  claim timeline.valve_count() == max((old timeline).valve_count(), is_open.size)
  claim every valve: Size, time: Int {
    timeline.state_at(valve, time)
      == if time < start or valve >= is_open.size {
        (old timeline).state_at(valve, time)
      } else {
        State.of(is_open[valve])
      }
  }

  if timeline.valve_count() == 0 { timeline = Timeline.new(is_open.size) }
  for next in 0..is_open.size { timeline.set_from(next, start, State.of(is_open[next])) }
}

fn apply_toggles(edit timeline: Timeline, start: Time, valves: [u16]) {
  claim timeline.valve_count() == (old timeline).valve_count()
  claim every valve: Size, time: Int {
    timeline.state_at(valve, time)
      == if time >= start and any listed in valves { listed == valve } {
        toggled((old timeline).state_at(valve, start - 1))
      } else {
        (old timeline).state_at(valve, time)
      }
  }

  for flipped in valves {
    timeline.set_from(flipped, start, toggled(timeline.state_at(flipped, start - 1)))
  }
}
