type Valve = Int where 0 <= it <= 1
type Tick = Int where 0 <= it <= 7

test "a timeline agrees with a table of every valve at every time" (
  edits: List<(Valve, Tick, State)>,
) {
  var timeline = Timeline.new(2), model = List.filled(2, List.filled(8, State.unknown))
  for (valve, start, state) in edits {
    timeline.set_from(valve, start, state)
    for time in start..8 { model[valve][time] = state }
  }

  for time in 0..8 {
    expect timeline.states_at(time) == [model[0][time], model[1][time]]
    expect timeline.state_at(2, time) == :unknown

    var start = time, end = time
    while start > 0 and model[0][start - 1] == model[0][time] { start -= 1 }
    while end < 8 and model[0][end] == model[0][time] { end += 1 }
    expect timeline.steady_span(0, time, Span { start: 0, end: 8 }) == Span { start, end }
  }
}

test "stretches and lengths agree with a list of states" (
  states: [State; 8],
  start: Tick,
  last: Tick,
) {
  var timeline = Timeline.new(1)
  for time, state in states { timeline.set_from(0, time, state) }

  period = Span { start, end: last + 1 }
  within = states[start..max(start, period.end)]
  for state in State.all {
    expect timeline.time_in(0, state, period) == within.count(other => other == state)
  }

  for time in period.start..period.end {
    if states[time] == :closed { continue }
    var expected = Span { start: time, end: time }
    while expected.start > start and states[expected.start - 1] != :closed { expected.start -= 1 }
    while expected.end < period.end and states[expected.end] != :closed { expected.end += 1 }
    expect timeline.unclosed_span(0, time, period) == expected
  }
}

test "a playback gives the same states as a lookup, however far it steps" (
  edits: List<(Valve, Tick, State)>,
  stops: List<Tick>,
) {
  var timeline = Timeline.new(2)
  for (valve, start, state) in edits { timeline.set_from(valve, start, state) }

  var playback = timeline.play_from(0)
  for time in stops.sorted() { expect playback.advance_to(time) == timeline.states_at(time) }
}
