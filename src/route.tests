const period = Span { start: 0, end: 9 }

// Fill is open from 1 to 3. Relief is open from 0 to 1 and from 5 to 7, and then unknown.
fn passes(take hops: List<Hop>) -> Bool {
  lab = "tank dewar\npipe line\nvent roof\nvalve 1 fill dewar line\nvalve 0 relief roof line"
  var states = Timeline.new(2)
  for (time, state) in [(0, State.closed), (1, :open), (3, :closed)] {
    states.set_from(1, time, state)
  }

  for (time, state) in [(0, State.open), (1, :closed), (5, :open), (7, :unknown)] {
    states.set_from(0, time, state)
  }

  Route { hops }.passes_check(diagram.parse(lab, 2), states, period)
}

fn fill(start: Int, end: Int) -> Hop {
  Hop { valve: 0, source: 0, target: 1, span: Span { start, end }, state: :open }
}

fn relief(start: Int, end: Int, state: State = :open) -> Hop {
  Hop { valve: 1, source: 1, target: 2, span: Span { start, end }, state }
}

test "a route through open or unknown valves passes" {
  expect passes([fill(1, 3), relief(5, 7)])
  expect passes([fill(2, 3), relief(7, 9, :unknown)])
}

test "a route that goes back in time fails" { expect not passes([fill(1, 3), relief(0, 1)]) }

test "a route that's wrong about a valve fails" {
  expect not passes([fill(1, 4), relief(5, 7)])
  expect not passes([fill(1, 1), relief(5, 7)])
  expect not passes([fill(1, 3), relief(4, 7)])
  expect not passes([fill(1, 3), relief(3, 5, :closed)])
  expect not passes([fill(1, 3), relief(7, 9)])
  expect not passes([fill(1, 3), relief(7, 10, :unknown)])
}

test "a route that doesn't follow the plumbing from a tank to a vent fails" {
  expect not passes([fill(1, 3)])
  expect not passes([relief(5, 7)])
  expect not passes([fill(1, 3), fill(1, 3), relief(5, 7)])
  expect not passes([Hop { ..fill(1, 3), target: 2 }])
  expect not passes([Hop { ..relief(5, 7), source: 0 }])
  expect not passes([fill(1, 3), Hop { ..relief(5, 7), valve: 2 }])
}

test "a route that comes back from a vent fails" {
  back = Hop { ..relief(5, 7), source: 2, target: 1 }
  expect not passes([fill(1, 3), relief(5, 7), back, relief(5, 7)])
}
