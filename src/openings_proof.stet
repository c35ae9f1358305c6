// The terms and lemmas in which the openings are proved. None of this is built.
part of openings

spec fn Escape.is_true(self, diagram: Diagram, timeline: Timeline, searched: Span) -> Bool {
  diagram.valves.get(@outlet) is some(valve)
    and searched.start <= @span.start < @span.end <= searched.end
    and every time in @span.start..@span.end { timeline.state_at(valve.number, time) != :closed }
}

spec fn Escape.is_in(self, opening: Opening) -> Bool {
  @outlet == opening.outlet and opening.span.start <= @span.start and @span.end <= opening.span.end
}

spec fn Opening.ends_before(self, outlet: Size, time: Int) -> Bool {
  @outlet < outlet or (@outlet == outlet and @span.end < time)
}

spec fn Opening.is_true(self, diagram: Diagram, timeline: Timeline, searched: Span) -> Bool {
  diagram.valves.get(@outlet) is some(valve)
    and timeline.is_unclosed_span(valve.number, @span, searched)
    and @is_routine == any whole: Span {
      whole.has(@span.start) and closes_in_time(timeline, valve, whole)
    }
}

proof fn counts_routes(openings: [Opening], escapes: [Escape], routes: [Route]) {
  require every found in routes { escapes.has(Escape.of(found)) }
  require every escape in escapes { openings.count(opening => escape.is_in(opening)) == 1 }
  claim every found in routes { openings.count(opening => opening.has(found)) == 1 }
}

spec fn any_drains(escapes: [Escape], time: Int) -> Bool {
  any escape in escapes {
    escape.is_direct and escape.is_all_open and escape.span.start <= time < escape.span.end
  }
}

// While an opening lasts, only its own escapes, from `first` up to `end`, can show its outlet
// draining.
proof fn drains_by_own(
  opening: Opening,
  escapes: [Escape],
  first: Int,
  end: Int,
  routes: [Route],
  period: Span,
) {
  require 0 <= first <= end <= escapes.size
  require every found in routes { escapes.has(Escape.of(found)) }
  require every escape in escapes {
    any found in routes { escape == Escape.of(found) }
  }

  require every i, escape in escapes {
    if first <= i < end {
      escape.outlet == opening.outlet
    } else {
      escape.outlet != opening.outlet
        or escape.span.end <= opening.span.start
        or opening.span.end <= escape.span.start
    }
  }

  spec from = max(opening.span.start, period.start)
  spec to = min(opening.span.end, period.end - 1)
  claim times.time_where(from, to, ms => any_drains(escapes[first..end], ms))
    == times.time_where(from, to, ms => shows_draining(routes, opening.outlet, ms))

  prove every ms in from..to {
    any_drains(escapes[first..end], ms) == shows_draining(routes, opening.outlet, ms)
  }
}
