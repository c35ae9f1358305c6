// The terms and lemmas in which the openings are proved. None of this is built.
part of openings

spec fn Escape.is_true(self, diagram: Diagram, timeline: Timeline, searched: Span) -> Bool {
  diagram.valves.get(@outlet) is some(valve)
    and searched.start <= @span.start < @span.end <= searched.end
    and every time in @span.start..@span.end { timeline.state_at(valve.number, time) != :closed }
}

spec fn Escape.is_in(self, opening: Opening) -> Bool {
  @outlet == opening.outlet and opening.span.start <= @span.start and @span.end <= opening.span.end
}

spec fn Opening.ends_before(self, outlet: Size, time: Int) -> Bool {
  @outlet < outlet or (@outlet == outlet and @span.end < time)
}

spec fn Opening.is_true(self, diagram: Diagram, timeline: Timeline, searched: Span) -> Bool {
  diagram.valves.get(@outlet) is some(valve)
    and timeline.is_unclosed_span(valve.number, @span, searched)
    and @is_routine == any whole: Span {
      whole.has(@span.start) and closes_in_time(timeline, valve, whole)
    }
}

proof fn counts_routes(openings: [Opening], escapes: [Escape], routes: [Route]) {
  require every found in routes { escapes.has(Escape.of(found)) }
  require every escape in escapes { openings.count(opening => escape.is_in(opening)) == 1 }
  claim every found in routes { openings.count(opening => opening.has(found)) == 1 } by {
    spec escape = Escape.of(found)
    prove openings.count(opening => escape.is_in(opening)) == 1
    count_same(openings, opening => opening.has(found), opening => escape.is_in(opening))
  }
}
