import random

// Each row has a symbol for each valve, and lasts for one millisecond.
fn timeline_of(rows: [Str]) -> Timeline {
  var states = Timeline.new(rows[0].size)
  for time, row in rows {
    for valve, symbol in row.bytes {
      states.set_from(
        valve,
        time,
        State.all.first_where(s => s.symbol == symbol) else panic("{row}"),
      )
    }
  }

  states
}

// Describes each route from the first place, by its valves and their spans.
fn routes_in(plumbing: Str, rows: [Str], since: Int = 0) -> List<Text> {
  lab = diagram.parse(plumbing, rows[0].size)
  find_routes(lab, timeline_of(rows), [0], Span { start: since, end: rows.size }).map(found => {
    found.hops
      .map(hop => {
        doubt = if hop.state == :unknown { "?" } else { "" }
        "{lab.valves[hop.valve].name}{doubt} {hop.span.start}-{hop.span.end}"
      })
      .join(", ")
  })
}

const one_pipe = "tank t\npipe p\nvent v\nvalve 0 fill t p\nvalve 1 out p v"

test "a route that stays open is reported once" {
  expect routes_in(one_pipe, ["10", "11", "11", "01"]) == ["fill 1-3, out 1-3"]
}

test "gas can wait in a sealed pipe" {
  expect routes_in(one_pipe, ["10", "10", "00", "01"]) == ["fill 0-2, out 3-4"]
}

test "the same valves in the other order make no route" {
  expect routes_in(one_pipe, ["01", "00", "10"]) == []
}

test "valves that change in one record are never open together" {
  expect routes_in(one_pipe, ["01", "10"]) == []
  expect routes_in(one_pipe, ["10", "01"]) == ["fill 0-1, out 1-2"]
}

test "a pipe is reported again only once it has been refilled" {
  expect routes_in(one_pipe, ["10", "01", "00", "01", "10", "00", "10", "01"])
    == ["fill 0-1, out 1-2", "fill 6-7, out 7-8"]
}

test "a route has to start within the period" {
  expect routes_in(one_pipe, ["10", "10", "01"], since: 1) == ["fill 1-2, out 2-3"]
  expect routes_in(one_pipe, ["10", "10", "01"], since: 2) == []
}

test "unknown valves add routes, and don't hide one through open valves" {
  expect routes_in(one_pipe, ["10", "??", "00", "01"])
    == ["fill? 1-2, out? 1-2", "fill 0-1, out 3-4", "fill? 1-2, out 3-4"]
}

test "gas can wait in several places, including another tank" {
  plumbing = "tank t\npipe p\ntank u\nvent v\nvalve 0 a t p\nvalve 1 b u p\nvalve 2 c u v"
  expect routes_in(plumbing, ["100", "010", "001"]) == ["a 0-1, b 1-2, c 2-3"]
  expect routes_in(plumbing, ["010", "100", "001"]) == []
}

test "a bypass is reported when it takes over" {
  expect routes_in("{one_pipe}\nvalve 2 bypass t p", ["110", "111", "011"])
    == ["fill 0-2, out 0-2", "bypass 1-3, out 1-3"]
}

test "a way that outlasts its parallel ones is reported with its whole span" {
  plumbing = "{one_pipe}\nvalve 2 second t p\nvalve 3 third t p"
  expect routes_in(plumbing, ["1101", "1111", "0111", "0101"])
    == ["fill 0-2, out 0-2", "third 0-4, out 0-4", "second 1-3, out 1-3"]
}

test "gas doesn't come back from a vent" {
  plumbing = "tank t\npipe p\nvent v\nvent w\nvalve 0 a t v\nvalve 1 b v p\nvalve 2 c p w"
  expect routes_in(plumbing, ["111"]) == ["a 0-1"]
}

// A generated lab. Place 0 is the tank that's followed, 3 is another tank, and 4 and 5 are vents.
// Each valve has one end at a place from 0 to 3, and the other `distance` places further on.
data Lab { valves: [(Inner, Distance); 7], moments: Moments }
type Inner = Int where 0 <= it <= 3
type Distance = Int where 1 <= it <= 5
type Moments = List<Instant> where 1 <= it.size <= 16
type Instant = flip(ValveIndex) | flip_two(ValveIndex, ValveIndex) | snapshot(u8) | damage
type ValveIndex = Int where 0 <= it <= 6

fn Lab.ends(self, valve: Size) -> (Int, Int) {
  (one_end, distance) = @valves[valve]
  (one_end, (one_end + distance) % 6)
}

fn Lab.plumbing(self) -> Text {
  var text = "tank 0\npipe 1\npipe 2\ntank 3\nvent 4\nvent 5\n"
  for valve in 0..7 {
    text.add("valve {valve} v{valve} {@ends(valve).0} {@ends(valve).1}\n")
  }

  text
}

fn Lab.rows(self) -> List<Text> {
  var bits = u8(0), rows = List<Text>()
  for moment in @moments {
    match moment {
      :flip(valve) => bits ^= u8(1) << valve
      :flip_two(one, other) => bits ^= (u8(1) << one) | (u8(1) << other)
      :snapshot(all_bits) => bits = all_bits
      :damage => {}
    }

    rows.push(if moment is :damage { "???????" } else { (bits & 0x7f).to_radix(2, 7) })
  }

  rows
}

// The model. It releases gas from the tank at one time, and floods the lab with it at each later
// one. Returns each time and outlet at which that gas gets out.
fn Lab.escapes(self, rows: [Text], released_at: Int, passable: Str) -> Set<(Int, Int)> {
  var has_gas = [false; 6], escapes = Set<(Int, Int)>()
  for time in released_at..rows.size {
    // The tank is only a source at first. Gas that leaves it later is a later release.
    has_gas[0] = time == released_at
    for _round in 0..6 {
      for valve in 0..7 {
        (a, b) = @ends(valve)
        for (source, target) in [(a, b), (b, a)] {
          if not has_gas[source] or not passable.has(rows[time][valve]) { continue }
          if target >= 4 { escapes.add((time, valve)) } else { has_gas[target] = true }
        }
      }
    }
  }

  escapes
}

// Generated numbers lean toward the ends of their ranges, which seldom makes a winding route.
fn random_lab(seed: u64) -> Lab {
  var rng = random.new(seed), lab = Lab { valves: [(0, 1); 7], moments: [:snapshot(0)] }
  for edit valve in lab.valves { valve = (rng.below(4), 1 + rng.below(2)) }
  for _ in 1..16 {
    lab.moments.push(match rng.below(12) {
      0 => :damage
      1..=4 => :snapshot(u8(rng.below(256) & rng.below(256)))
      5..=7 => :flip_two(rng.below(7), rng.below(7))
      else => :flip(rng.below(7))
    })
  }

  lab
}

fn expect_matches_model(lab: Lab) {
  rows = lab.rows()
  routes = find_routes(
    diagram.parse(lab.plumbing(), 7),
    timeline_of(rows.map(row => row[..])),
    [0],
    Span { start: 0, end: rows.size },
  )

  // For every escape, a route through that outlet leaves no earlier and arrives no later.
  all_open = routes.filter(found => found.is_all_open())
  for released_at in 0..rows.size {
    for (time, outlet) in lab.escapes(rows, released_at, "1") {
      expect all_open.any(found => covers(found, released_at, time, outlet))
    }

    for (time, outlet) in lab.escapes(rows, released_at, "1?") {
      expect routes.any(found => covers(found, released_at, time, outlet))
    }
  }

  // Every route is an escape in the model too.
  for found in routes {
    escapes =
      lab.escapes(rows, found.first_hop().span.start, if found.is_all_open() { "1" } else { "1?" })
    expect escapes.has((found.last_hop().span.start, found.last_hop().valve))
    expect routes.count(other => other == found) == 1
  }

  // No route through open valves only repeats what an earlier one said. But of two parallel ways
  // that were open all the way at once, the one that closed first may be reported as well.
  for index, found in all_open {
    last_release = found.first_hop().span.end - 1
    for other in all_open[..index] {
      if not covers(other, last_release, rows.size, found.last_hop().valve) { continue }
      expect is_direct(found) and is_direct(other)
      expect other.last_hop().span.end != found.last_hop().span.end
    }
  }
}

fn is_direct(found: Route) -> Bool { found.first_hop().span == found.last_hop().span }

fn covers(found: Route, released_at: Int, time: Int, outlet: Int) -> Bool {
  found.first_hop().span.end > released_at
    and found.last_hop().span.start <= time
    and found.last_hop().valve == outlet
}

test "the routes match a flood of the lab from every time" (lab: Lab) { expect_matches_model(lab) }

test "the routes match a flood in busy labs too" (seed: u64) {
  expect_matches_model(random_lab(seed))
}
