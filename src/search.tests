import ./labs {
  Inquiry, Lab, Leak, Moments, Wait, busy_inquiry, one_change_at_a_time, winding_inquiry,
}

// Each row has a symbol for each valve, and lasts for one millisecond. As in a log, nothing is
// known after the last.
fn timeline_of(rows: [Str]) -> Timeline {
  var states = Timeline.new(rows[0].size)
  for time, row in rows {
    for valve, symbol in row.bytes {
      states.set_from(
        valve,
        time,
        State.all.first_where(s => s.symbol == symbol) else panic("{row}"),
      )
    }
  }

  for valve in 0..rows[0].size { states.set_from(valve, rows.size, :unknown) }
  states
}

// Describes each route from the first place, by its valves and their spans.
fn routes_in(plumbing: Str, rows: [Str], since: Int = 0) -> List<Text> {
  lab = diagram.parse(plumbing, rows[0].size)
  find_routes(lab, timeline_of(rows), [0], Span { start: since, end: rows.size }).map(found => {
    found.hops
      .map(hop => {
        doubt = if hop.state == :unknown { "?" } else { "" }
        "{lab.valves[hop.valve].name}{doubt} {hop.span.start}-{hop.span.end}"
      })
      .join(", ")
  })
}

const one_pipe = "tank t\npipe p\nvent v\nvalve 0 fill t p\nvalve 1 out p v"

test "a route that stays open is reported once" {
  expect routes_in(one_pipe, ["10", "11", "11", "01"]) == ["fill 1-3, out 1-3"]
}

test "gas can wait in a sealed pipe" {
  expect routes_in(one_pipe, ["10", "10", "00", "01"]) == ["fill 0-2, out 3-4"]
}

test "the same valves in the other order make no route" {
  expect routes_in(one_pipe, ["01", "00", "10"]) == []
}

test "valves that change in one record are never open together" {
  expect routes_in(one_pipe, ["01", "10"]) == []
  expect routes_in(one_pipe, ["10", "01"]) == ["fill 0-1, out 1-2"]
}

test "a pipe is reported again only once it has been refilled" {
  expect routes_in(one_pipe, ["10", "01", "00", "01", "10", "00", "10", "01"])
    == ["fill 0-1, out 1-2", "fill 6-7, out 7-8"]
}

const two_pipes = """
  tank t
  pipe a
  pipe b
  pipe header
  vent v
  valve 0 fill-a t a
  valve 1 fill-b t b
  valve 2 dump-a a header
  valve 3 dump-b b header
  valve 4 out header v
  """

test "a sealed pipe's loss is reported, though newer gas has already used the same outlet" {
  expect routes_in(two_pipes, ["10000", "01000", "00011", "00101"])
    == ["fill-b 1-2, dump-b 2-3, out 2-3", "fill-a 0-1, dump-a 3-4, out 3-4"]
  expect routes_in(two_pipes, ["10000", "01011", "00001", "00100", "00001"])
    == ["fill-b 1-2, dump-b 1-2, out 1-2", "fill-a 0-1, dump-a 3-4, out 4-5"]
}

test "when gas from two places is let out at once, one route is shown" {
  expect routes_in(two_pipes, ["10000", "01011", "00000", "00100", "00001"])
    == ["fill-b 1-2, dump-b 1-2, out 1-2", "fill-b 1-2, dump-b 1-2, out 4-5"]
}

test "a pipe isn't emptied through a valve that may have been closed" {
  expect routes_in(two_pipes, ["?0000", "00?01", "00000", "00101"])
    == ["fill-a? 0-1, dump-a? 1-2, out 1-2", "fill-a? 0-1, dump-a 3-4, out 3-4"]
}

test "routes stay short, however often the same gas is passed back and forth" {
  plumbing = "{one_pipe}\npipe q\nvalve 2 link p q\nvalve 3 other q v"
  cycle: List<Str> = ["0010", "0100", "0010", "0001"]
  routes =
    routes_in(plumbing, List.filled_by(401, n => if n == 0 { "1000" } else { cycle[(n - 1) % 4] }))
  expect routes.size == 200 and routes.all(found => found.count(",") < 8)

  // They're whole until the gas would wait in `p` a third time.
  expect routes[2] == "fill 0-1, link 1-2, link 3-4, out 6-7"
  expect routes[3] == "fill 0-1, link 1-2, link 3-4, link 5-6, other 8-9"
  expect routes[4] == "fill 0-1, link 1-2, link 3-4, out 10-11"
}

test "pipes that were filled together are each reported when they're vented" {
  expect routes_in(two_pipes, ["11000", "00011", "00101"])
    == ["fill-b 0-1, dump-b 1-2, out 1-2", "fill-a 0-1, dump-a 2-3, out 2-3"]
}

test "a route has to start within the period" {
  expect routes_in(one_pipe, ["10", "10", "01"], since: 1) == ["fill 1-2, out 2-3"]
  expect routes_in(one_pipe, ["10", "10", "01"], since: 2) == []
}

test "unknown valves add routes, and don't hide one through open valves" {
  expect routes_in(one_pipe, ["10", "??", "00", "01"])
    == ["fill? 1-2, out? 1-2", "fill 0-1, out 3-4", "fill? 1-2, out 3-4"]
}

test "gas can wait in several places, including another tank" {
  plumbing = "tank t\npipe p\ntank u\nvent v\nvalve 0 a t p\nvalve 1 b u p\nvalve 2 c u v"
  expect routes_in(plumbing, ["100", "010", "001"]) == ["a 0-1, b 1-2, c 2-3"]
  expect routes_in(plumbing, ["010", "100", "001"]) == []
}

test "a bypass is reported when it takes over" {
  expect routes_in("{one_pipe}\nvalve 2 bypass t p", ["110", "111", "011"])
    == ["fill 0-2, out 0-2", "bypass 1-3, out 1-3"]
}

test "a way that outlasts its parallel ones is reported with its whole span" {
  plumbing = "{one_pipe}\nvalve 2 second t p\nvalve 3 third t p"
  expect routes_in(plumbing, ["1101", "1111", "0111", "0101"])
    == ["fill 0-2, out 0-2", "third 0-4, out 0-4", "second 1-3, out 1-3"]
}

test "gas doesn't come back from a vent" {
  plumbing = "tank t\npipe p\nvent v\nvent w\nvalve 0 a t v\nvalve 1 b v p\nvalve 2 c p w"
  expect routes_in(plumbing, ["111"]) == ["a 0-1"]
}

test "a valve is read by its number in the log, and not by its place in the diagram" {
  expect routes_in("tank dewar\nvent roof\nvalve 1 relief dewar roof", ["00", "01", "00"])
    == ["relief 1-2"]
}

// `more_places` comes last in the diagram.
fn routes_of(inquiry: Inquiry, more_places: Str = "") -> List<Route> {
  find_routes(
    diagram.parse(inquiry.plumbing() + more_places, labs.valve_count),
    timeline_of(inquiry.rows.map(row => row[..])),
    inquiry.tanks.filter_map(tank => inquiry.places.find(tank)),
    Span { start: inquiry.start, end: inquiry.end },
  )
}

fn waits_of(found: Route, inquiry: Inquiry) -> List<Wait> {
  firsts = found.hops.chunks_by(hop => hop.span).map(stage => stage[0])
  List.filled_by(firsts.size - 1, n => Wait {
    place: inquiry.places[firsts[n + 1].source],
    since: firsts[n].span.start,
    until: firsts[n + 1].span.start,
  })
}

fn leaks_of(inquiry: Inquiry) -> List<Leak> {
  routes = routes_of(inquiry)
  for found in routes { expect routes.count(other => other == found) == 1 }
  routes.map(found => Leak {
    tank: inquiry.places[found.first_hop().source],
    leaves: (found.first_hop().span.start, found.first_hop().span.end),
    waits: waits_of(found, inquiry),
    outlet: inquiry.valves[found.last_hop().valve],
    vents: (found.last_hop().span.start, found.last_hop().span.end),
    is_all_open: found.hops.all(hop => hop.state == :open),
  })
}

fn expect_matches_model(inquiry: Inquiry) { inquiry.expect_leaks(leaks_of(inquiry)) }

test "the routes match a flood of the lab from every time" (lab: Lab, moments: Moments, seed: u64) {
  inquiry = Inquiry(lab, labs.rows_of(moments))
  expect_matches_model(inquiry)
  expect_matches_model(inquiry.varied(seed))
}

test "the routes match a flood in busy labs too" (lab_seed: u64, seed: u64) {
  inquiry = busy_inquiry(lab_seed)
  expect_matches_model(inquiry)
  expect_matches_model(inquiry.varied(seed))
}

test "the routes match a flood when gas goes a long way" (seed: u64) {
  expect_matches_model(winding_inquiry(seed, 60))

  // A flood from every time would take too long on this one.
  long = winding_inquiry(~seed, 1000)
  long.expect_dumps_shown(leaks_of(long), since: 0)
}

test "a place that joins nothing changes no route" (seed: u64) {
  for inquiry in [winding_inquiry(seed, 300), busy_inquiry(seed).varied(seed)] {
    for more_places in ["pipe a", "tank a\nvent b\npipe c"] {
      expect routes_of(inquiry, more_places) == routes_of(inquiry)
    }
  }
}

// The extra valve changes along with each of the others, and it's at the tank, so no step of the
// search can be taken as a small one.
test "a valve that flaps between the tank and a dead end changes no route" (seed: u64) {
  for inquiry in [winding_inquiry(seed, 300), one_change_at_a_time(seed)] {
    var rows = copy inquiry.rows
    for time, edit row in rows {
      row.add(if row.has('?') { "?" } else { "{time % 2}" })
    }

    flap = labs.valve_count
    flapping = diagram.parse(inquiry.plumbing() + "pipe end\nvalve {flap} flap 0 end", flap + 1)
    period = Span { start: 0, end: rows.size }
    expect find_routes(flapping, timeline_of(rows.map(row => row[..])), [0], period)
      == routes_of(inquiry)
  }
}

test "the routes match a flood when one valve changes at a time" (seed: u64) {
  expect_matches_model(one_change_at_a_time(seed))
}
