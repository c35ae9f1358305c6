type Valve = Int where 0 <= it <= 1
type Tick = Int where 0 <= it <= 7

test "a timeline agrees with a table of every valve at every time" (
  edits: List<(Valve, Tick, State)>,
) {
  var timeline = Timeline.new(2), model = List.filled(2, List.filled(8, State.unknown))
  for (valve, start, state) in edits {
    timeline.set_from(valve, start, state)
    for time in start..8 { model[valve][time] = state }
  }

  for time in 0..8 {
    expect timeline.states_at(time) == [model[0][time], model[1][time]]
    expect timeline.state_at(2, time) == :unknown

    var start = time, end = time
    while start > 0 and model[0][start - 1] == model[0][time] { start -= 1 }
    while end < 8 and model[0][end] == model[0][time] { end += 1 }
    expect timeline.steady_span(0, time, Span { start: 0, end: 8 }) == Span { start, end }
  }
}
