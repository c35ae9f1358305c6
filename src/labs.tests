// Generated labs, and a model of where their gas can go. It uses none of the program's code.
import random

// Each place is named by its number. The vents come last.
pub const kinds: List<Text> = ["tank", "pipe", "pipe", "tank", "vent", "vent"]
const place_count = 6
const inner_count = 4
pub const valve_count = 7

pub fn is_vent(place: Size) -> Bool { kinds[place] == "vent" }

// Each valve has one end at a place that isn't a vent, and the other `distance` places further on.
pub data Lab { valves: [(Inner, Distance); valve_count] }
pub type Inner = Int where 0 <= it < inner_count
pub type Distance = Int where 1 <= it < place_count

pub fn Lab.ends(self, valve: Size) -> (Int, Int) {
  (one_end, distance) = @valves[valve]
  (one_end, (one_end + distance) % place_count)
}

pub fn Lab.is_outlet(self, valve: Size) -> Bool { is_vent(@ends(valve).1) }

// Generated numbers lean toward the ends of their ranges, which seldom makes a winding route.
fn random_lab(edit rng: random.Rng) -> Lab {
  var lab = Lab { valves: [(0, 1); valve_count] }
  for edit valve in lab.valves { valve = (rng.below(inner_count), 1 + rng.below(2)) }
  lab
}

// What a test generates, in place of rows.
pub type Moments = List<Instant> where 1 <= it.size <= 16
pub type Instant = flip(ValveIndex) | flip_two(ValveIndex, ValveIndex) | snapshot(u8) | damage
pub type ValveIndex = Int where 0 <= it < valve_count

pub const unknown_row = "???????"

fn row_of(bits: Int) -> Text { bits.to_radix(2, valve_count) }

pub fn rows_of(moments: [Instant]) -> List<Text> {
  var bits = 0, rows = List<Text>()
  for moment in moments {
    match moment {
      :flip(valve) => bits ^= 1 << valve
      :flip_two(one, other) => bits ^= (1 << one) | (1 << other)
      :snapshot(all_bits) => bits = Int(all_bits) % (1 << valve_count)
      :damage => {}
    }

    rows.push(if moment is :damage { unknown_row } else { row_of(bits) })
  }

  rows
}

// A search of a lab: what its diagram lists, in order, which tanks are followed, and for how long.
pub data Inquiry {
  lab: Lab,

  // Each row has a symbol for each valve, and lasts for one millisecond.
  rows: List<Text>,
  places: List<Size> = [0, 1, 2, 3, 4, 5],
  valves: List<Size> = [0, 1, 2, 3, 4, 5, 6],
  tanks: List<Size> = [0],
  start: Int = 0,
  end: Int,
}

// Follows the first tank through all the rows.
pub fn Inquiry.new(lab: Lab, take rows: List<Text>) -> Inquiry {
  Inquiry { lab, end: rows.size, rows }
}

// A short log, in which several valves often change at once.
pub fn busy_inquiry(seed: u64) -> Inquiry {
  var rng = random.new(seed), moments: List<Instant> = [:snapshot(0)]
  lab = random_lab(edit rng)
  for _ in 1..16 {
    moments.push(match rng.below(12) {
      0 => :damage
      1..=4 => :snapshot(u8(rng.below(256) & rng.below(256)))
      5..=7 => :flip_two(rng.below(valve_count), rng.below(valve_count))
      else => :flip(rng.below(valve_count))
    })
  }

  Inquiry(lab, rows_of(moments))
}

// A long log of a lab whose places are mostly in a row. Few valves are open at once, and the tank's
// seldom is, so the same gas goes a long way to and fro.
pub fn winding_inquiry(seed: u64, length: Size) -> Inquiry {
  var rng = random.new(seed), rows = List<Text>()
  spare = (1 + rng.below(3), 1 + rng.below(2))
  lab = Lab { valves: [(0, 1), (1, 1), (2, 1), (1, 3), (2, 2), (3, 2), spare] }
  first_valve = 1 << (valve_count - 1)
  for _ in 0..length {
    one = [1, 1, 1, 2, 2, 2, 3, 4, 5, 6][rng.below(10)]
    other = if rng.below(8) == 0 { 1 + rng.below(6) } else { one }
    rows.push(match rng.below(30) {
      0 => unknown_row
      1..=2 => row_of(first_valve)
      else => row_of((first_valve >> one) | (first_valve >> other))
    })
  }

  Inquiry(lab, rows)
}

// One valve changes in each record. Some labs keep most of their valves closed, and so have few
// loops.
pub fn one_change_at_a_time(seed: u64) -> Inquiry {
  var rng = random.new(seed), bits = 0, rows = List<Text>()
  lab = random_lab(edit rng)
  most_open = 2 + rng.below(6)
  while rows.size < 60 {
    next = bits ^ (1 << rng.below(valve_count))
    if row_of(next).count("1") > most_open { continue }
    bits = next
    rows.push(if rng.below(40) == 0 { unknown_row } else { row_of(bits) })
  }

  Inquiry(lab, rows)
}

// The diagram is shuffled and may leave valves out, and the period may go outside the log.
pub fn Inquiry.varied(self, seed: u64) -> Inquiry {
  var rng = random.new(seed), inquiry = copy self
  rng.shuffle(edit inquiry.places)
  rng.shuffle(edit inquiry.valves)
  inquiry.valves.truncate(if rng.below(2) == 0 { valve_count } else { rng.below(valve_count) })
  inquiry.tanks = match rng.below(4) {
    0 => [0]
    1 => [3]
    else => inquiry.places.filter(place => kinds[place] == "tank")
  }

  if rng.below(3) > 0 {
    (first, last) = (rng.below(inquiry.end + 2), rng.below(inquiry.end + 2))
    inquiry.start = min(first, last)
    inquiry.end = max(first, last) + 1
  }

  inquiry
}

pub fn Inquiry.plumbing(self) -> Text {
  var text = ""
  for place in @places { text.add("{kinds[place]} {place}\n") }
  for valve in @valves {
    text.add("valve {valve} v{valve} {@lab.ends(valve).0} {@lab.ends(valve).1}\n")
  }

  text
}

pub fn Inquiry.symbol_at(self, valve: Size, time: Int) -> u8 {
  if @rows.get(time) is some(row) { row[valve] } else { '?' }
}

// The model. It releases gas from the tank at one time, and floods the lab with it at each later
// one. Returns each time and outlet at which that gas gets out.
fn Inquiry.escapes(self, tank: Size, released_at: Int, passable: Str) -> Set<(Int, Int)> {
  var has_gas = [false; place_count], escapes = Set<(Int, Int)>()
  for time in released_at..@end {
    // The tank is only a source at first. Gas that leaves it later is a later release.
    has_gas[tank] = time == released_at
    for _round in 0..place_count {
      for valve in @valves {
        (a, b) = @lab.ends(valve)
        for (source, target) in [(a, b), (b, a)] {
          if not has_gas[source] or not passable.has(@symbol_at(valve, time)) { continue }
          if is_vent(target) { escapes.add((time, valve)) } else { has_gas[target] = true }
        }
      }
    }
  }

  escapes
}

// The places that gas from this one can get to at one time, vents included, in the diagram's order.
pub fn Inquiry.reach(self, origin: Size, time: Int, passable: Str = "1?") -> List<Size> {
  var has_gas = [false; place_count]
  has_gas[origin] = true
  for _round in 0..place_count {
    for valve in @valves.filter(valve => passable.has(@symbol_at(valve, time))) {
      (a, b) = @lab.ends(valve)
      for (source, target) in [(a, b), (b, a)] {
        if has_gas[source] and not is_vent(source) { has_gas[target] = true }
      }
    }
  }

  @places.filter(place => has_gas[place])
}

// The outlets that gas from this place can get through at one time.
pub fn Inquiry.outlets(self, origin: Size, time: Int, passable: Str) -> List<Size> {
  reached = @reach(origin, time, passable)
  @valves.filter(valve => {
    (inner, outer) = @lab.ends(valve)
    is_vent(outer) and reached.has(inner) and passable.has(@symbol_at(valve, time))
  })
}

// Where one tank's gas is. A place holds it until it's seen to be open to a vent while it's cut off
// from the tank.
data Whereabouts {
  // Each time and place at which there's gas.
  held: Set<(Int, Int)> = Set(),

  // Each time and outlet at which a place that holds gas is newly opened to a vent.
  dumps: Set<(Int, Int)> = Set(),
}

fn Inquiry.whereabouts(self, tank: Size, passable: Str) -> Whereabouts {
  var is_vented = [false; place_count], gas = Whereabouts {}
  for time in @start..@end {
    for place in 0..inner_count {
      if gas.held.has((time - 1, place)) and not is_vented[place] {
        for outlet in @outlets(place, time, passable) { gas.dumps.add((time, outlet)) }
      }

      joined = @reach(place, time, passable)
      is_vented[place] = not @outlets(place, time, "1").is_empty()
      meets_gas = joined.any(other => gas.held.has((time - 1, other)))
      if joined.has(tank) or (meets_gas and not is_vented[place]) { gas.held.add((time, place)) }
    }
  }

  gas
}

// Whether each place held gas for the whole of the leak's wait in it. A second wait in one place is
// let off, since that's where a route is cut short.
fn Whereabouts.bears_out(self, leak: Leak) -> Bool {
  for index, wait in leak.waits {
    if leak.waits[..index].any(earlier => earlier.place == wait.place) { continue }
    for time in wait.since..wait.until {
      if not @held.has((time, wait.place)) { return false }
    }
  }

  true
}

// Gas comes to a place in a stage that starts at `since`, and goes on in one that starts at
// `until`.
pub data Wait { place: Size, since: Int, until: Int }

// What a route says of its two ends, and of the waits between. Gas leaves the tank, and later the
// outlet, from the first time of a pair up to the second.
pub data Leak {
  tank: Size,
  leaves: (Int, Int),
  waits: List<Wait>,
  outlet: Size,
  vents: (Int, Int),
  is_all_open: Bool,
}

fn Leak.is_direct(self) -> Bool { @leaves == @vents }

fn Leak.covers(self, tank: Size, released_at: Int, time: Int, outlet: Int) -> Bool {
  @tank == tank and @leaves.1 > released_at and @vents.0 <= time and @outlet == outlet
}

pub fn Leak.vents_at(self, tank: Size, time: Int, outlet: Int) -> Bool {
  @tank == tank and @vents.0 <= time < @vents.1 and @outlet == outlet
}

// Checks that the leaks tell of all the gas that leaves its tank, or is let out of a place, from
// `since` on.
pub fn Inquiry.expect_none_missed(self, leaks: [Leak], since: Int) {
  // For every escape, a route through that outlet leaves no earlier and arrives no later.
  all_open = leaks.filter(leak => leak.is_all_open)
  for tank in @tanks {
    for released_at in since..@end {
      for (time, outlet) in @escapes(tank, released_at, "1") {
        expect all_open.any(leak => leak.covers(tank, released_at, time, outlet))
      }

      for (time, outlet) in @escapes(tank, released_at, "1?") {
        expect leaks.any(leak => leak.covers(tank, released_at, time, outlet))
      }
    }
  }

  @expect_dumps_shown(leaks, since)
}

// Whenever a place's gas is let out, a route shows that outlet in use at that very time, and waits
// only where there was gas.
pub fn Inquiry.expect_dumps_shown(self, leaks: [Leak], since: Int) {
  for leak in leaks {
    for wait in leak.waits {
      expect leak.waits.count(other => other.place == wait.place) <= 2
    }
  }

  for tank in @tanks {
    for passable in ["1", "1?"] {
      gas = @whereabouts(tank, passable)
      borne_out =
        leaks.filter(leak => (leak.is_all_open or passable.has('?')) and gas.bears_out(leak))
      for (time, outlet) in gas.dumps {
        expect time < since or borne_out.any(leak => leak.vents_at(tank, time, outlet))
      }
    }
  }
}

pub fn Inquiry.expect_leaks(self, leaks: [Leak]) {
  expect leaks.map(leak => leak.vents.0).is_sorted()
  @expect_none_missed(leaks, @start)

  // Every route is an escape in the model too.
  for leak in leaks {
    expect @tanks.has(leak.tank) and @start <= leak.leaves.0 and leak.vents.1 <= @end
    escapes = @escapes(leak.tank, leak.leaves.0, if leak.is_all_open { "1" } else { "1?" })
    expect escapes.has((leak.vents.0, leak.outlet))
  }

  // A route through open valves tells of newer gas than the earlier ones did, or of another time at
  // which a place's gas was let out, or follows a route that blames an emptied place for that. But
  // of two parallel ways that were open all the way at once, the one that closed first may be
  // reported as well.
  all_open = leaks.filter(leak => leak.is_all_open)
  for index, leak in all_open {
    gas = @whereabouts(leak.tank, "1")
    is_dump = not leak.is_direct() and gas.dumps.has((leak.vents.0, leak.outlet))
    for other in all_open[..index] {
      if not other.covers(leak.tank, leak.leaves.1 - 1, @end, leak.outlet) { continue }
      if is_dump and (other.vents.0 < leak.vents.0 or not gas.bears_out(other)) { continue }
      expect leak.is_direct() and other.is_direct()
      expect other.vents.1 != leak.vents.1
    }
  }
}
