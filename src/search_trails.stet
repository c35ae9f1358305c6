// The trail that gas leaves as the search moves it, and the route that's made from one.
part of search

// Gas that could have left the tank at `left_at`, and the way it came. While a place stays joined
// to the tank by that way, its `left_at` is `still_flowing`.
data Gas { left_at: Int, trail: Frozen<Trail> }
type Trail = start | after(Frozen<Trail>, Crossing)

const still_flowing = Int.max_value()

// If the gas was flowing from the tank, all the crossings before this one were still going on.
data Crossing { time: Int, valve: Size, source: Size, is_flowing: Bool = false }

// The route that follows a trail and then leaves by an outlet.
fn Plant.route_out(
  self,
  trail: Frozen<Trail>,
  outlet: Crossing,
  tank: Size,
  crosses_unknown: Bool,
) -> Route {
  proved require @diagram.places.get(tank)?.kind == :tank
  proved require @is_trail(trail, outlet.source, outlet.time, tank, crosses_unknown)
  proved require @is_crossing(outlet, crosses_unknown)
  proved require @diagram.places.get(@target_of(outlet))?.kind == :vent
  claim @is_route(result.hops, tank, crosses_unknown)
  claim result.last_hop().valve == outlet.valve and result.last_hop().span.start <= outlet.time

  var crossings: List<Crossing> = [outlet], rest = copy trail
  while rest is :after(earlier, crossing) {
    invariant crossings.size > 0 and crossings[0] == outlet
    invariant @is_trail(
      rest,
      crossings[crossings.size - 1].source,
      crossings[crossings.size - 1].time,
      tank,
      crosses_unknown,
    )
    invariant every one in crossings { @is_crossing(one, crosses_unknown) }
    invariant every i in 1..crossings.size { @leads_to(crossings[i], crossings[i - 1]) }

    later = crossings[crossings.size - 1]
    crossings.push(if later.is_flowing { @put_off(crossing, later.time) } else { crossing })
    rest = copy earlier
  }

  crossings.reverse()
  @route_along(crossings)
}

// Gas that flows from the tank makes all its crossings in one stage, whenever each valve opened.
fn Plant.put_off(self, crossing: Crossing, time: Int) -> Crossing {
  valve = @diagram.valves[crossing.valve].number
  if @timeline.state_at(valve, time) != @timeline.state_at(valve, crossing.time) {
    panic("gas stops flowing when a valve on its way changes")
  }

  Crossing { ..crossing, time }
}

// Crossings at the same time become a stage, which lasts as long as none of its valves changes.
fn Plant.route_along(self, crossings: [Crossing]) -> Route {
  proved require every crossing in crossings { @is_crossing(crossing, true) }
  claim result.hops.size == crossings.size
  claim every i, hop in result.hops { @is_hop_of(hop, crossings[i]) }
  claim every i in 1..crossings.size { starts_in_order(result.hops, crossings, i) }

  spec stages = crossings.chunks_by(crossing => crossing.time)
  var hops = List<Hop>()
  for at, stage in crossings.chunks_by(crossing => crossing.time) {
    invariant stages[at..] == crossings[hops.size..].chunks_by(crossing => crossing.time)
    invariant every i, hop in hops { @is_hop_of(hop, crossings[i]) }
    invariant every i in 1..hops.size { starts_in_order(hops, crossings, i) }

    spec done = hops.size
    proof first_chunk(crossings[done..], crossing => crossing.time)
    prove stage == crossings[done..done + stage.size]

    // Gas can leave the tank as soon as the first stage is open, but a later stage has to wait for
    // it.
    var span = if hops.is_empty() { @period } else { Span { ..@period, start: stage[0].time } }
    for index, crossing in stage {
      invariant @period.start <= span.start <= stage[0].time < span.end <= @period.end
      invariant done == 0 or span.start == stage[0].time
      invariant every i in 0..index { @is_steady(stage[i], span) }

      span = @timeline.steady_span(@diagram.valves[crossing.valve].number, crossing.time, span)
    }

    for index, crossing in stage {
      invariant hops.size == done + index
      invariant every i, hop in hops { @is_hop_of(hop, crossings[i]) }
      invariant every i in 1..hops.size { starts_in_order(hops, crossings, i) }
      invariant index == 0 or hops[hops.size - 1].span == span

      valve = @diagram.valves[crossing.valve]
      hops.push(Hop {
        valve: crossing.valve,
        source: crossing.source,
        target: valve.across_from(crossing.source),
        span,
        state: @timeline.state_at(valve.number, crossing.time),
      })
    }
  }

  Route { hops }
}
