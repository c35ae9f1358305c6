// Gas and the trail that it leaves, and the route that's made from those when it gets out.
part of search

// Some of a tank's gas, and the way that it came. It's flowing for as long as that way stays open
// from end to end, and `cut_off_at` is the first time at which it no longer is.
data Gas { trail: Frozen<Trail>, cut_off_at: Int? = none }
type Trail = start | after(Frozen<Trail>, Crossing)
data Crossing { time: Int, valve: Size, source: Size }

fn Gas.is_flowing(self) -> Bool { @cut_off_at is none }
fn Gas.was_flowing_at(self, time: Int) -> Bool { @cut_off_at is not some(end) or time < end }

// The gas left its tank before this time, so the later that is, the newer the gas. Gas that's
// flowing is still leaving it now.
fn Gas.left_before(self, now: Int) -> Int { @cut_off_at else (now + 1) }

fn Gas.after(self, crossing: Crossing) -> Gas {
  Gas { ..self, trail: Frozen.of(Trail.after(@trail, crossing)) }
}

// The route that follows the gas's trail and then leaves by an outlet.
fn Plant.route_out(self, gas: Gas, outlet: Crossing, tank: Size, crosses_unknown: Bool) -> Route {
  proved require @diagram.places.get(tank)?.kind == :tank
  proved require @is_trail(gas.trail, outlet.source, outlet.time, tank, crosses_unknown)
  proved require @is_crossing(outlet, crosses_unknown)
  proved require @diagram.places.get(@target_of(outlet))?.kind == :vent
  claim @is_route(result.hops, tank, crosses_unknown)
  claim result.last_hop().valve == outlet.valve and result.last_hop().span.start <= outlet.time

  var crossings: List<Crossing> = [outlet], rest: read Trail = gas.trail
  while rest is :after(earlier, crossing) {
    invariant crossings.size > 0 and crossings[0] == outlet
    invariant @is_trail(
      rest,
      crossings[crossings.size - 1].source,
      crossings[crossings.size - 1].time,
      tank,
      crosses_unknown,
    )
    invariant every one in crossings { @is_crossing(one, crosses_unknown) }
    invariant every i in 1..crossings.size { @leads_to(crossings[i], crossings[i - 1]) }

    later = crossings[crossings.size - 1]
    is_same_stage = gas.was_flowing_at(later.time)
    crossings.push(if is_same_stage { @put_off(crossing, later.time) } else { crossing })
    rest = earlier
  }

  crossings.reverse()
  @route_along(crossings)
}

// Gas that flows from the tank makes all its crossings in one stage, whenever each valve opened.
fn Plant.put_off(self, crossing: Crossing, time: Int) -> Crossing {
  valve = @diagram.valves[crossing.valve].number
  if @timeline.state_at(valve, time) != @timeline.state_at(valve, crossing.time) {
    panic("gas stops flowing when a valve on its way changes")
  }

  Crossing { ..crossing, time }
}

// Crossings at the same time become a stage, which lasts as long as none of its valves changes.
fn Plant.route_along(self, crossings: [Crossing]) -> Route {
  proved require every crossing in crossings { @is_crossing(crossing, true) }
  claim result.hops.size == crossings.size
  claim every i, hop in result.hops { @is_hop_of(hop, crossings[i]) }
  claim every i in 1..crossings.size { starts_in_order(result.hops, crossings, i) }

  spec stages = crossings.chunks_by(crossing => crossing.time)
  var hops = List<Hop>()
  for at, stage in crossings.chunks_by(crossing => crossing.time) {
    invariant stages[at..] == crossings[hops.size..].chunks_by(crossing => crossing.time)
    invariant every i, hop in hops { @is_hop_of(hop, crossings[i]) }
    invariant every i in 1..hops.size { starts_in_order(hops, crossings, i) }

    spec done = hops.size
    proof first_chunk(crossings[done..], crossing => crossing.time)
    prove stage == crossings[done..done + stage.size]

    // Gas can leave the tank as soon as the first stage is open, but a later stage has to wait for
    // it.
    var span = if hops.is_empty() { @period } else { Span { ..@period, start: stage[0].time } }
    for index, crossing in stage {
      invariant @period.start <= span.start <= stage[0].time < span.end <= @period.end
      invariant done == 0 or span.start == stage[0].time
      invariant every i in 0..index { @is_steady(stage[i], span) }

      span = @timeline.steady_span(@diagram.valves[crossing.valve].number, crossing.time, span)
    }

    for index, crossing in stage {
      invariant hops.size == done + index
      invariant every i, hop in hops { @is_hop_of(hop, crossings[i]) }
      invariant every i in 1..hops.size { starts_in_order(hops, crossings, i) }
      invariant index == 0 or hops[hops.size - 1].span == span

      valve = @diagram.valves[crossing.valve]
      hops.push(Hop {
        valve: crossing.valve,
        source: crossing.source,
        target: valve.across_from(crossing.source),
        span,
        state: @timeline.state_at(valve.number, crossing.time),
      })
    }
  }

  Route { hops }
}
