// The state of every valve at every time. Only changes are stored, so a timeline's size goes by the
// size of its log, and not by the number of records times the number of valves.
import ./times { Span }

pub table State | symbol: u8 {
  closed        | '0'
  open          | '1'
  unknown       | '?'
}

pub fn State.of(is_open: Bool) -> State {
  if is_open { :open } else { :closed }
}

pub table toggled(state: State) -> State {
  :closed  => :open
  :open    => :closed
  :unknown => :unknown
}

pub data Change { time: Int, state: State }

// One valve's history. It's unknown before the first change.
type Track { changes: List<Change> = [] }
  claim every j in 0..@changes.size {
    every i in 0..j { @changes[i].time < @changes[j].time }
  }
  claim every i, change in @changes {
    change.state != if i == 0 { :unknown } else { @changes[i - 1].state }
  }

// The number of changes at or before this time.
fn Track.count_through(self, time: Int) -> Size {
  claim result <= @changes.size
  claim every i in 0..@changes.size { (i < result) == (@changes[i].time <= time) }

  @changes.partition_point(change => change.time <= time)
}

fn Track.state_at(self, time: Int) -> State {
  count = @count_through(time)
  if count == 0 { :unknown } else { @changes[count - 1].state }
}

fn Track.set_from(edit self, start: Int, state: State) {
  claim every time: Int {
    @state_at(time) == if time < start { (old self).state_at(time) } else { state }
  }

  if @changes.last() is some(last) and last.time >= start {
    @changes.truncate(@changes.partition_point(change => change.time < start))
  }

  if (@changes.last()?.state else :unknown) != state {
    @changes.push(Change { time: start, state })
  }
}

fn Track.steady_span(self, time: Int, period: Span) -> Span {
  claim period.start <= result.start and result.end <= period.end
  claim every other in result.start..result.end { @state_at(other) == @state_at(time) }
  claim if period.has(time) { result.has(time) }
  claim result.start == period.start or @state_at(result.start - 1) != @state_at(time)
  claim result.end == period.end or @state_at(result.end) != @state_at(time)

  count = @count_through(time)
  Span {
    start: if count == 0 { period.start } else { max(period.start, @changes[count - 1].time) },
    end: if count == @changes.size { period.end } else { min(period.end, @changes[count].time) },
  }
}

pub type Timeline { tracks: List<Track> }

// Every valve starts as unknown at all times.
pub fn Timeline.new(valve_count: Size) -> Timeline {
  claim result.valve_count() == valve_count
  claim every valve: Size, time: Int { result.state_at(valve, time) == :unknown }

  Timeline { tracks: List.filled(valve_count, Track {}) }
}

pub fn Timeline.valve_count(self) -> Size { @tracks.size }

// A valve that the log doesn't have is always unknown.
pub fn Timeline.state_at(self, valve: Size, time: Int) -> State {
  if valve < @tracks.size { @tracks[valve].state_at(time) } else { :unknown }
}

pub fn Timeline.states_at(self, time: Int) -> List<State> {
  claim result.size == @valve_count()
  claim every valve, state in result { state == @state_at(valve, time) }

  List.filled_by(@valve_count(), valve => @state_at(valve, time))
}

pub fn Timeline.changes(self, valve: Size) -> [Change] {
  claim every change in result { @state_at(valve, change.time) == change.state }
  claim every time: Int {
    if time > Int.min_value() and @state_at(valve, time) != @state_at(valve, time - 1) {
      any change in result { change.time == time }
    }
  }

  @tracks[valve].changes
}

// Gives the valve this state from `start` on.
pub fn Timeline.set_from(edit self, valve: Size, start: Int, state: State) {
  require valve < @valve_count()
  claim @valve_count() == (old self).valve_count()
  claim every other: Size, time: Int {
    @state_at(other, time)
      == if other == valve and time >= start { state } else { (old self).state_at(other, time) }
  }

  @tracks[valve].set_from(start, state)
}

// Returns the longest part of `period` around `time` in which the valve's state doesn't change.
pub fn Timeline.steady_span(self, valve: Size, time: Int, period: Span) -> Span {
  require valve < @valve_count()
  claim every other in result.start..result.end {
    @state_at(valve, other) == @state_at(valve, time)
  }

  claim period.start <= result.start and result.end <= period.end
  claim if period.has(time) { result.has(time) }
  claim result.start == period.start or @state_at(valve, result.start - 1) != @state_at(valve, time)
  claim result.end == period.end or @state_at(valve, result.end) != @state_at(valve, time)

  @tracks[valve].steady_span(time, period)
}

// Whether the valve is never closed in the span, which can't be made any longer within the period.
pub spec fn Timeline.is_unclosed_span(self, valve: Size, span: Span, period: Span) -> Bool {
  period.start <= span.start < span.end <= period.end
    and every time in span.start..span.end { @state_at(valve, time) != :closed }
    and (span.start == period.start or @state_at(valve, span.start - 1) == :closed)
    and (span.end == period.end or @state_at(valve, span.end) == :closed)
}

// Returns the longest part of `period` around `time` in which the valve is open or unknown.
pub fn Timeline.unclosed_span(self, valve: Size, time: Int, period: Span) -> Span {
  require valve < @valve_count()
  require period.has(time) and @state_at(valve, time) != :closed
  claim result.has(time) and @is_unclosed_span(valve, result, period)

  var span = @steady_span(valve, time, period)
  while span.start > period.start and @state_at(valve, span.start - 1) != :closed {
    span.start = @steady_span(valve, span.start - 1, period).start
  }

  while span.end < period.end and @state_at(valve, span.end) != :closed {
    span.end = @steady_span(valve, span.end, period).end
  }

  span
}

pub spec fn Timeline.has_state(self, valve: Size, time: Int, state: State) -> Bool {
  Int.min_value() <= time <= Int.max_value() and @state_at(valve, time) == state
}

// Returns how many of the period's milliseconds the valve spends in this state.
pub fn Timeline.time_in(self, valve: Size, state: State, period: Span) -> Int {
  require valve < @valve_count()
  claim result == times.time_where(period.start, period.end, ms => @has_state(valve, ms, state))

  var total = 0, time = period.start
  while time < period.end {
    invariant period.start <= time <= max(period.start, period.end)
    invariant total == times.time_where(period.start, time, ms => @has_state(valve, ms, state))

    end = @steady_span(valve, time, period).end
    if @state_at(valve, time) == state { total += end - time }
    proof times.time_adds_up(period.start, time, end, ms => @has_state(valve, ms, state))
    time = end
  }

  total
}

// Reads a timeline's states at a series of rising times. It keeps its place in each valve's
// history, which is several times faster than searching them all again.
pub type Playback {
  pub readonly timeline: read Timeline,
  pub readonly time: Int,

  // How many of each valve's changes have been passed.
  counts: List<Size>,
}
  claim @counts.size == @timeline.tracks.size
  claim every valve, count in @counts { count <= @timeline.tracks[valve].count_through(@time) }

pub fn Timeline.play_from(self, time: Int) -> Playback {
  Playback { timeline: self, time, counts: List.filled(@valve_count(), 0) }
}

pub fn Playback.advance_to(edit self, time: Int) -> List<State> {
  require time >= @time
  claim @time == time and identical(@timeline, (old self).timeline)
  claim result.size == @timeline.valve_count()
  claim every valve, state in result { state == @timeline.state_at(valve, time) }

  @time = time
  var states = List.filled(@counts.size, State.unknown)
  for valve, edit count in @counts {
    changes = @timeline.tracks[valve].changes
    while count < changes.size and changes[count].time <= time { count += 1 }
    if count > 0 { states[valve] = changes[count - 1].state }
  }

  states
}
