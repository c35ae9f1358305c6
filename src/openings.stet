// Gathers routes into the openings of the outlets that they get out through.
import ./diagram { Diagram, Valve }
import ./losses { Losses }
import ./route { Route }
import ./timeline { Timeline }
import ./times { Span }

// An unbroken stretch in which an outlet is open or unknown. `outlet` is a valve's index in the
// diagram. Like a route's spans, `span` is cut off where the search starts and ends.
pub data Opening {
  outlet: Size,
  span: Span,
  is_routine: Bool,
  lengths: Lengths,
  sources: List<Source>,
}

// In milliseconds, and only between the period's two ends.
pub data Lengths { open: Int, draining: Int, unknown: Int }

// A tank that has a route in an opening. It's certain if one of those uses only open valves.
pub data Source { tank: Size, draining: Int, is_certain: Bool }

// Returns the openings that the routes get out in, in the diagram's order and then in order of
// time.
pub fn find(diagram: Diagram, timeline: Timeline, lost: Losses, period: Span) -> List<Opening> {
  var escapes = lost.routes.map(found => Escape.of(found))
  escapes.sort_by(escape => (escape.outlet, escape.span.start))

  var openings = List<Opening>(), next = 0
  while escapes.get(next) is some(first) {
    (outlet, time) = (first.outlet, first.span.start)
    valve = diagram.valves[outlet]
    span = timeline.unclosed_span(valve.number, time, lost.searched)
    count = escapes[next..].partition_point(
      other => other.outlet == outlet and other.span.start < span.end
    )
    own = escapes[next..next + count]
    measured = measured_part(span, period)
    openings.push(Opening {
      outlet,
      span,
      is_routine: is_routine(timeline, valve, time),
      lengths: Lengths {
        open: timeline.time_in(valve.number, :open, measured),
        draining: draining_time(own, measured),
        unknown: timeline.time_in(valve.number, :unknown, measured),
      },
      sources: sources(own, measured),
    })

    next += count
  }

  openings
}

// A period includes its last millisecond, but lengths stop as that begins, so that 09:00 through
// 10:00 is an hour.
fn measured_part(span: Span, period: Span) -> Span {
  Span { start: max(span.start, period.start), end: min(span.end, period.end - 1) }
}

// Judges the whole of the opening that's going on at this time, so it takes no period.
fn is_routine(timeline: Timeline, outlet: Valve, time: Int) -> Bool {
  limit = 1000 * (outlet.routine_seconds else return false)
  span = timeline.steady_span(outlet.number, time, Span { start: time - limit, end: time + limit })
  span.end - span.start <= limit
    and timeline.state_at(outlet.number, time) == :open
    and timeline.state_at(outlet.number, span.start - 1) == :closed
    and timeline.state_at(outlet.number, span.end) == :closed
}

// What an opening needs of a route. `span` is that of its last stage.
data Escape { tank: Size, outlet: Size, span: Span, is_all_open: Bool, is_direct: Bool }

fn Escape.of(found: Route) -> Escape {
  last = found.last_hop()
  Escape {
    tank: found.first_hop().source,
    outlet: last.valve,
    span: last.span,
    is_all_open: found.is_all_open(),
    is_direct: found.hops.all(hop => hop.span == last.span),
  }
}

// This relies on the search, which has a direct route for every time at which open valves lead from
// a tank out through an outlet.
fn draining_time(escapes: [Escape], period: Span) -> Int {
  drains = escapes.filter(escape => escape.is_direct and escape.is_all_open)
  times.time_covered(drains.map(escape => escape.span), period)
}

// In the diagram's order.
fn sources(escapes: [Escape], period: Span) -> List<Source> {
  by_tank = escapes.sorted_by(escape => escape.tank)
  by_tank.chunks_by(escape => escape.tank).map(own => Source {
    tank: own[0].tank,
    draining: draining_time(own, period),
    is_certain: own.any(escape => escape.is_all_open),
  })
}

// Returns the openings that aren't routine, worst first.
pub fn to_look_into(openings: [Opening]) -> List<Opening> {
  var listed = openings.filter(opening => not opening.is_routine)
  listed.sort_by(opening => (-opening.worst_case(), opening.span.start, opening.outlet))
  listed
}

// The longest that tanks may have drained.
fn Opening.worst_case(self) -> Int { @lengths.draining + @lengths.unknown }

// One outlet's openings. `count` and `lengths` include the routine ones.
pub data Total { outlet: Size, count: Int, routine: Int, lengths: Lengths }

// Each outlet's openings have to be together, as `find` returns them.
pub fn totals(openings: [Opening]) -> List<Total> {
  openings.chunks_by(opening => opening.outlet).map(own => Total {
    outlet: own[0].outlet,
    count: own.size,
    routine: own.count(opening => opening.is_routine),
    lengths: Lengths {
      open: own.sum(opening => opening.lengths.open),
      draining: own.sum(opening => opening.lengths.draining),
      unknown: own.sum(opening => opening.lengths.unknown),
    },
  })
}
