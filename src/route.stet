// What a route is, and the check that each one has to pass before it's reported.
import ./diagram { Diagram }
import ./timeline { State, Timeline }
import ./times { Span }

// Gas crossing one valve, which had this state throughout the span. `valve`, `source` and `target`
// are indexes in the diagram.
pub data Hop { valve: Size, source: Size, target: Size, span: Span, state: State }

// A way from a tank to a vent. Hops that follow each other and have the same span make up a stage.
pub data Route { hops: List<Hop> } where hops.size > 0

pub fn Route.first_hop(self) -> Hop { @hops[0] }
pub fn Route.last_hop(self) -> Hop { @hops[@hops.size - 1] }
pub fn Route.is_direct(self) -> Bool { @hops.all(hop => hop.span == @last_hop().span) }
pub fn Route.is_all_open(self) -> Bool { @hops.all(hop => hop.state == :open) }

// Gas that crosses each valve at the start of its span gets from a tank to a vent, never meets a
// closed valve, never goes back in time, and never comes back from a vent.
pub spec fn is_possible(hops: [Hop], diagram: Diagram, timeline: Timeline, period: Span) -> Bool {
  hops.size > 0
    and diagram.places.get(hops[0].source)?.kind == :tank
    and diagram.places.get(hops[hops.size - 1].target)?.kind == :vent
    and every hop in hops { is_true_hop(hop, diagram, timeline, period) }
    and every i in 1..hops.size {
      hops[i - 1].target == hops[i].source and hops[i - 1].span.start <= hops[i].span.start
    }
}

spec fn is_true_hop(hop: Hop, diagram: Diagram, timeline: Timeline, period: Span) -> Bool {
  diagram.valves.get(hop.valve) is some(valve)
    and ((hop.source, hop.target) == (valve.one_end, valve.other_end)
      or (hop.source, hop.target) == (valve.other_end, valve.one_end))
    and diagram.places.get(hop.source)?.kind != :vent
    and period.start <= hop.span.start < hop.span.end <= period.end
    and hop.state is :open | :unknown
    and every time in hop.span.start..hop.span.end {
      timeline.state_at(valve.number, time) == hop.state
    }
}

// Whether a reported route tells of this way out. It leaves the same tank, and gets to the same
// outlet no later. If the way is all through open valves, so is the route.
pub spec fn tells_of(reported: [Hop], way: [Hop]) -> Bool {
  reported.size > 0
    and way.size > 0
    and reported[0].source == way[0].source
    and reported[reported.size - 1].valve == way[way.size - 1].valve
    and reported[reported.size - 1].span.start <= way[way.size - 1].span.start
    and if every hop in way { hop.state == :open } {
      every hop in reported { hop.state == :open }
    }
}

pub fn Route.passes_check(self, diagram: Diagram, timeline: Timeline, period: Span) -> Bool {
  claim result == is_possible(@hops, diagram, timeline, period)

  if diagram.places.get(@first_hop().source)?.kind != :tank { return false }
  if diagram.places.get(@last_hop().target)?.kind != :vent { return false }
  for i in 1..@hops.size {
    (before, after) = (@hops[i - 1], @hops[i])
    if before.target != after.source or before.span.start > after.span.start { return false }
  }

  @hops.all(hop => hop.passes_check(diagram, timeline, period))
}

fn Hop.passes_check(self, diagram: Diagram, timeline: Timeline, period: Span) -> Bool {
  claim result == is_true_hop(self, diagram, timeline, period)

  valve = diagram.valves.get(@valve) else return false
  steady = timeline.steady_span(valve.number, @span.start, period)
  (@source == valve.one_end or @source == valve.other_end)
    and @target == valve.across_from(@source)
    and not diagram.is_vent(@source)
    and steady.start <= @span.start < @span.end <= steady.end
    and @state != :closed
    and @state == timeline.state_at(valve.number, @span.start)
}
