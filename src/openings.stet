// Gathers routes into the openings of the outlets that they get out through.
part openings_proof

import ./diagram { Diagram, Valve }
import ./losses { Losses }
import ./route { Route }
import ./timeline { Timeline }
import ./times { Span }

// An unbroken stretch in which an outlet is open or unknown. `outlet` is a valve's index in the
// diagram. Like a route's spans, `span` is cut off where the search starts and ends.
pub data Opening {
  outlet: Size,
  span: Span,
  is_routine: Bool,
  lengths: Lengths,
  sources: List<Source>,
}

// In milliseconds, and only between the period's two ends.
pub data Lengths { open: Int, draining: Int, unknown: Int }

// A tank that has a route in an opening. It's certain if one of those uses only open valves.
pub data Source { tank: Size, draining: Int, is_certain: Bool }

// Whether the route gets out through this opening's outlet, and wholly during it.
pub spec fn Opening.has(self, found: Route) -> Bool {
  last = found.last_hop()
  last.valve == @outlet and @span.start <= last.span.start and last.span.end <= @span.end
}

// Whether the log shows the outlet closed just before `start` and again at `end`, and open for all
// the time between, which is no longer than its limit.
pub spec fn closes_in_time(timeline: Timeline, outlet: Valve, span: Span) -> Bool {
  outlet.routine_seconds is some(seconds)
    and span.end - span.start <= 1000 * seconds
    and span.start > Int.min_value()
    and timeline.state_at(outlet.number, span.start - 1) == :closed
    and every time in span.start..span.end { timeline.state_at(outlet.number, time) == :open }
    and timeline.state_at(outlet.number, span.end) == :closed
}

// Whether one of the routes leads out through the outlet at this time, with all its valves open at
// once.
pub spec fn shows_draining(routes: [Route], outlet: Size, time: Int) -> Bool {
  any found in routes {
    last = found.last_hop()
    last.valve == outlet
      and last.span.start <= time < last.span.end
      and every hop in found.hops { hop.state == :open and hop.span == last.span }
  }
}

pub spec fn Opening.is_measured(
  self,
  diagram: Diagram,
  timeline: Timeline,
  routes: [Route],
  period: Span,
) -> Bool {
  valve = diagram.valves.get(@outlet) else return false
  (start, end) = (max(@span.start, period.start), min(@span.end, period.end - 1))
  @lengths.open == times.time_where(start, end, ms => timeline.has_state(valve.number, ms, :open))
    and @lengths.unknown
      == times.time_where(start, end, ms => timeline.has_state(valve.number, ms, :unknown))
    and @lengths.draining == times.time_where(start, end, ms => shows_draining(routes, @outlet, ms))
}

// Returns the openings that the routes get out in, in the diagram's order and then in order of
// time.
pub fn find(diagram: Diagram, timeline: Timeline, lost: Losses, period: Span) -> List<Opening> {
  proved require every found in lost.routes {
    route.is_possible(found.hops, diagram, timeline, lost.searched)
  }

  // Each route belongs to exactly one opening.
  claim every found in lost.routes { result.count(opening => opening.has(found)) == 1 }

  // Each opening has a route, and is a whole stretch in which its outlet isn't closed.
  claim every opening in result {
    any found in lost.routes { opening.has(found) }
      and timeline.is_unclosed_span(
        diagram.valves[opening.outlet].number,
        opening.span,
        lost.searched,
      )
  }

  // An opening is routine just if the log shows that the whole of it was within its limit.
  claim every opening in result {
    opening.is_routine == any whole: Span {
      whole.has(opening.span.start)
        and closes_in_time(timeline, diagram.valves[opening.outlet], whole)
    }
  }

  // Each length counts just its own milliseconds, between the period's two ends.
  claim every opening in result { opening.is_measured(diagram, timeline, lost.routes, period) }

  escapes = sorted_escapes(lost.routes)
  prove every escape in escapes { escape.is_true(diagram, timeline, lost.searched) }
  var openings = List<Opening>(), next = 0
  while escapes.get(next) is some(first) {
    invariant 0 <= next <= escapes.size
    invariant every opening in openings {
      opening.is_measured(diagram, timeline, lost.routes, period)
    }

    invariant every opening in openings { opening.is_true(diagram, timeline, lost.searched) }
    invariant every opening in openings {
      any escape in escapes { escape.is_in(opening) }
    }

    invariant every i in 0..next { openings.count(opening => escapes[i].is_in(opening)) == 1 }
    invariant every i in next..escapes.size {
      every opening in openings {
        opening.ends_before(escapes[i].outlet, escapes[i].span.start)
      }
    }

    span =
      timeline.unclosed_span(diagram.valves[first.outlet].number, first.span.start, lost.searched)
    var end = next + 1
    while escapes.get(end) is some(other)
        and other.outlet == first.outlet
        and other.span.start < span.end {
      invariant next < end <= escapes.size
      invariant every i in next..end {
        escapes[i].outlet == first.outlet and escapes[i].span.start < span.end
      }

      end += 1
    }

    made = Opening.of(diagram, timeline, escapes[next..end], span, period)
    prove every i in next..end { escapes[i].is_in(made) }
    prove every i in 0..next { not escapes[i].is_in(made) }
    prove every i in end..escapes.size {
      made.ends_before(escapes[i].outlet, escapes[i].span.start)
    }

    proof drains_by_own(made, escapes, next, end, lost.routes, period)
    openings.push(made)
    next = end
  }

  proof counts_routes(openings, escapes, lost.routes)
  openings
}

// `escapes` are all those that get out in the span, and have the same outlet.
fn Opening.of(
  diagram: Diagram,
  timeline: Timeline,
  escapes: [Escape],
  span: Span,
  period: Span,
) -> Opening {
  claim result.outlet == escapes[0].outlet and result.span == span
  claim result.is_routine == is_routine(timeline, diagram.valves[result.outlet], span.start)
  spec start = max(span.start, period.start)
  spec end = min(span.end, period.end - 1)
  claim result.lengths.open == times.time_where(
    start,
    end,
    ms => timeline.has_state(diagram.valves[escapes[0].outlet].number, ms, :open),
  )
  claim result.lengths.unknown == times.time_where(
    start,
    end,
    ms => timeline.has_state(diagram.valves[escapes[0].outlet].number, ms, :unknown),
  )
  claim result.lengths.draining == times.time_where(start, end, ms => any_drains(escapes, ms))

  outlet = escapes[0].outlet
  valve = diagram.valves[outlet]
  measured = measured_part(span, period)
  Opening {
    outlet,
    span,
    is_routine: is_routine(timeline, valve, span.start),
    lengths: Lengths {
      open: timeline.time_in(valve.number, :open, measured),
      draining: draining_time(escapes, measured),
      unknown: timeline.time_in(valve.number, :unknown, measured),
    },
    sources: sources(escapes, measured),
  }
}

// A period includes its last millisecond, but lengths stop as that begins, so that 09:00 through
// 10:00 is an hour.
fn measured_part(span: Span, period: Span) -> Span {
  Span { start: max(span.start, period.start), end: min(span.end, period.end - 1) }
}

// Judges the whole of the opening that's going on at this time, so it takes no period.
fn is_routine(timeline: Timeline, outlet: Valve, time: Int) -> Bool {
  claim result == any whole: Span { whole.has(time) and closes_in_time(timeline, outlet, whole) }

  limit = 1000 * (outlet.routine_seconds else return false)
  span = timeline.steady_span(outlet.number, time, Span { start: time - limit, end: time + limit })
  span.end - span.start <= limit
    and timeline.state_at(outlet.number, time) == :open
    and timeline.state_at(outlet.number, span.start - 1) == :closed
    and timeline.state_at(outlet.number, span.end) == :closed
}

// What an opening needs of a route. `span` is that of its last stage.
data Escape { tank: Size, outlet: Size, span: Span, is_all_open: Bool, is_direct: Bool }

fn Escape.of(found: Route) -> Escape {
  last = found.last_hop()
  Escape {
    tank: found.first_hop().source,
    outlet: last.valve,
    span: last.span,
    is_all_open: found.is_all_open(),
    is_direct: found.is_direct(),
  }
}

fn sorted_escapes(routes: [Route]) -> List<Escape> {
  claim every found in routes { result.has(Escape.of(found)) }
  claim every escape in result {
    any found in routes { escape == Escape.of(found) }
  }

  claim every j in 0..result.size {
    every i in 0..j {
      result[i].outlet < result[j].outlet
        or (result[i].outlet == result[j].outlet and result[i].span.start <= result[j].span.start)
    }
  }

  var escapes = routes.map(found => Escape.of(found))
  escapes.sort_by(escape => (escape.outlet, escape.span.start))
  escapes
}

// This relies on the search, which has a direct route for every time at which open valves lead from
// a tank out through an outlet.
fn draining_time(escapes: [Escape], period: Span) -> Int {
  claim result == times.time_where(period.start, period.end, ms => any_drains(escapes, ms))

  spans =
    escapes.filter(escape => escape.is_direct and escape.is_all_open).map(escape => escape.span)
  prove every ms: Int { times.is_covered(spans, ms) == any_drains(escapes, ms) }
  times.time_covered(spans, period)
}

// In the diagram's order.
fn sources(escapes: [Escape], period: Span) -> List<Source> {
  by_tank = escapes.sorted_by(escape => escape.tank)
  by_tank.chunks_by(escape => escape.tank).map(own => Source {
    tank: own[0].tank,
    draining: draining_time(own, period),
    is_certain: own.any(escape => escape.is_all_open),
  })
}

// Returns the openings that aren't routine, worst first.
pub fn to_look_into(openings: [Opening]) -> List<Opening> {
  claim every opening in openings { opening.is_routine or result.has(opening) }
  claim every opening in result { openings.has(opening) and not opening.is_routine }
  claim result.size == openings.count(opening => not opening.is_routine)
  claim every j in 0..result.size {
    every i in 0..j {
      result[i].lengths.draining + result[i].lengths.unknown
        >= result[j].lengths.draining + result[j].lengths.unknown
    }
  }

  var listed = openings.filter(opening => not opening.is_routine)
  listed.sort_by(opening => (-opening.worst_case(), opening.span.start, opening.outlet))
  listed
}

// The longest that tanks may have drained.
fn Opening.worst_case(self) -> Int { @lengths.draining + @lengths.unknown }

// One outlet's openings. `count` and `lengths` include the routine ones.
pub data Total { outlet: Size, count: Int, routine: Int, lengths: Lengths }

// Each outlet's openings have to be together, as `find` returns them.
pub fn totals(openings: [Opening]) -> List<Total> {
  openings.chunks_by(opening => opening.outlet).map(own => Total {
    outlet: own[0].outlet,
    count: own.size,
    routine: own.count(opening => opening.is_routine),
    lengths: Lengths {
      open: own.sum(opening => opening.lengths.open),
      draining: own.sum(opening => opening.lengths.draining),
      unknown: own.sum(opening => opening.lengths.unknown),
    },
  })
}
