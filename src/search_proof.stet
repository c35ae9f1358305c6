// The terms and lemmas in which the search is proved. None of this is built.
//
// The events miss no change (`are_events`), so the search always has the valves' true states. All
// its gas has a trail that's really possible (`is_sound`), so its routes are too. And after each
// time, gas has crossed every valve that it can (`is_settled`), so the search keeps up with any way
// out, hop by hop (`has_followed`).
part of search

spec fn touches(diagram: Diagram, valve: Int, place: Int) -> Bool {
  diagram.valves.get(valve) is some(ends) and (ends.one_end == place or ends.other_end == place)
}

spec fn lists_valves(valves_at: [List<Size>], diagram: Diagram) -> Bool {
  valves_at.size == diagram.places.size and every place, listed in valves_at {
    every valve: Size { listed.has(valve) == touches(diagram, valve, place) }
  }
}

spec fn Plant.state_at(self, valve: Size, time: Int) -> State {
  ends = @diagram.valves.get(valve) else return :closed
  if Int.min_value() <= time <= Int.max_value() {
    @timeline.state_at(ends.number, time)
  } else {
    :closed
  }
}

spec fn Plant.is_true_event(self, event: Event) -> Bool {
  event.valve < @diagram.valves.size
    and @period.start <= event.time < @period.end
    and event.state == @state_at(event.valve, event.time)
}

spec fn has_event(events: [Event], valve: Int, time: Int) -> Bool {
  any event in events { event.valve == valve and event.time == time }
}

spec fn Plant.has_changes_of(self, events: [Event], valve: Size) -> Bool {
  every time in @period.start..@period.end {
    if time == @period.start or @state_at(valve, time) != @state_at(valve, time - 1) {
      has_event(events, valve, time)
    }
  }
}

// The events are true, are in order, and miss no change of any valve in the diagram.
spec fn Plant.are_events(self, events: [Event]) -> Bool {
  every event in events { @is_true_event(event) }
    and every valve in 0..@diagram.valves.size { @has_changes_of(events, valve) }
    and every j in 0..events.size {
      every i in 0..j { events[i].time <= events[j].time }
    }
}

// The time of an event, or the period's end if there are no more.
spec fn Plant.time_of(self, events: [Event], index: Int) -> Int {
  events.get(index)?.time else @period.end
}

proof fn first_chunk<T: Exact>(items: [T], key: fn(T) -> Int) {
  require items.size > 0

  spec chunks = items.chunks_by(key)
  spec size = chunks[0].size
  claim identical(chunks[0], items[..size])
  claim identical(chunks[1..], items[size..].chunks_by(key))
  claim every i in 0..size { key(items[i]) == key(items[0]) }
  claim size == items.size or key(items[size]) != key(items[0])
}

// The events from `start` up to `end` are all those of one time.
proof fn chunk_has_changes(plant: Plant, events: [Event], start: Int, end: Int) {
  require plant.are_events(events) and 0 <= start < end <= events.size

  spec now = events[start].time

  require start == 0 or events[start - 1].time < now
  require end == events.size or now < events[end].time

  claim every valve in 0..plant.diagram.valves.size {
    has_event(events[start..end], valve, now)
      or (start > 0 and plant.state_at(valve, now) == plant.state_at(valve, now - 1))
  }
}

proof fn nothing_changes_between(plant: Plant, events: [Event], next: Int) {
  require plant.are_events(events) and 0 <= next <= events.size
  claim if next > 0 {
    every valve in 0..plant.diagram.valves.size {
      every time in events[next - 1].time..plant.time_of(events, next) {
        plant.state_at(valve, time) == plant.state_at(valve, events[next - 1].time)
      }
    }
  }
}

spec fn Search.has_states(self, plant: Plant, now: Int) -> Bool {
  plant.period.start <= now < plant.period.end
    and @states.size == plant.diagram.valves.size
    and every valve, state in @states { state == plant.state_at(valve, now) }
}

// The events are all of one time, and are all that the search's states lack at that time.
spec fn Search.is_behind_by(self, plant: Plant, events: [Event]) -> Bool {
  events.size > 0
    and every event in events { plant.is_true_event(event) and event.time == events[0].time }
    and @states.size == plant.diagram.valves.size
    and every valve, state in @states {
      has_event(events, valve, events[0].time) or state == plant.state_at(valve, events[0].time)
    }
}

// A possible route from this tank, through the valves that this search may cross.
spec fn Plant.is_route(self, hops: [Hop], tank: Size, crosses_unknown: Bool) -> Bool {
  route.is_possible(hops, @diagram, @timeline, @period)
    and hops[0].source == tank
    and (crosses_unknown or every hop in hops { hop.state == :open })
}

spec fn Plant.target_of(self, crossing: Crossing) -> Size {
  ends = @diagram.valves.get(crossing.valve) else return crossing.source
  if crossing.source == ends.one_end { ends.other_end } else { ends.one_end }
}

spec fn Plant.is_crossing(self, crossing: Crossing, crosses_unknown: Bool) -> Bool {
  state = @state_at(crossing.valve, crossing.time)
  touches(@diagram, crossing.valve, crossing.source)
    and @diagram.places.get(crossing.source)?.kind != :vent
    and @period.start <= crossing.time < @period.end
    and (state == :open or (state == :unknown and crosses_unknown))
}

spec fn Plant.leads_to(self, one: Crossing, next: Crossing) -> Bool {
  @target_of(one) == next.source and one.time <= next.time
}

// Whether the trail takes gas from the tank to this place by this time.
spec fn Plant.is_trail(
  self,
  trail: Trail,
  place: Size,
  time: Int,
  tank: Size,
  crosses_unknown: Bool,
) -> Bool {
  match trail {
    :start => place == tank
    :after(earlier, crossing) => @is_crossing(crossing, crosses_unknown)
      and @target_of(crossing) == place
      and crossing.time <= time
      and @is_trail(earlier, crossing.source, crossing.time, tank, crosses_unknown)
  }
}

// All the gas and all the routes so far are really possible.
spec fn Search.is_sound(self, plant: Plant, now: Int) -> Bool {
  plant.diagram.places.get(@tank)?.kind == :tank
    and @gas.size == plant.diagram.places.size
    and every place, held in @gas {
      if held is some(gas) {
        plant.diagram.places[place].kind != :vent
          and plant.is_trail(gas.trail, place, now, @tank, @crosses_unknown)
      }
    }
    and every found in @routes {
      plant.is_route(found.hops, @tank, @crosses_unknown) and found.last_hop().span.start <= now
    }
}

proof fn stays_sound(search: Search, plant: Plant, now: Int, later: Int) {
  require search.is_sound(plant, now) and now <= later
  claim search.is_sound(plant, later)
}

spec fn Plant.is_steady(self, crossing: Crossing, span: Span) -> Bool {
  every time in span.start..span.end {
    @state_at(crossing.valve, time) == @state_at(crossing.valve, crossing.time)
  }
}

spec fn Plant.is_hop_of(self, hop: Hop, crossing: Crossing) -> Bool {
  hop.valve == crossing.valve
    and hop.source == crossing.source
    and hop.target == @target_of(crossing)
    and hop.state == @state_at(crossing.valve, crossing.time)
    and @period.start <= hop.span.start <= crossing.time < hop.span.end <= @period.end
    and @is_steady(crossing, hop.span)
}

spec fn starts_in_order(hops: [Hop], crossings: [Crossing], i: Int) -> Bool {
  0 < i < min(hops.size, crossings.size)
    and if crossings[i - 1].time <= crossings[i].time {
      hops[i - 1].span.start <= hops[i].span.start
    }
}

spec fn is_vented(routes: [Route], outlet: Int, time: Int) -> Bool {
  any found in routes {
    found.last_hop().valve == outlet and found.last_hop().span.start <= time
  }
}

// Gas only goes unreported at an outlet that already has a route.
spec fn Search.has_reported(self, plant: Plant) -> Bool {
  every held in @gas {
    if held is some(gas) and gas.cut_off_at is some(time) { time > plant.period.start }
  }
    and every valve, until in @reported_until {
      until <= plant.period.start or is_vented(@routes, valve, plant.period.end)
    }
}

// No route is ever dropped, and no place is ever emptied.
spec fn Search.has_grown_from(self, before: Search) -> Bool {
  every found in before.routes { @routes.has(found) }
    and @gas.size == before.gas.size
    and every place, held in before.gas { held is none or @gas[place] is not none }
}

spec fn Search.gas_in(self, place: Int) -> Gas? {
  if 0 <= place < @gas.size { @gas[place] } else { none }
}

// Whether gas has got to the target through this valve by this time.
spec fn Search.has_reached(self, plant: Plant, valve: Int, target: Int, time: Int) -> Bool {
  if plant.diagram.places.get(target)?.kind == :vent {
    is_vented(@routes, valve, time)
  } else {
    @gas_in(target) is not none
  }
}

// If this place has gas that can cross this valve, it has done so.
spec fn Search.has_passed(self, plant: Plant, valve: Size, place: Size) -> Bool {
  state = @states.get(valve) else return true
  if touches(plant.diagram, valve, place)
      and @gas_in(place) is not none
      and (state == :open or (state == :unknown and @crosses_unknown)) {
    @has_reached(
      plant,
      valve,
      plant.target_of(Crossing { time: 0, valve, source: place }),
      plant.period.end,
    )
  }
}

spec fn Search.is_as_before(self, before: Search, plant: Plant, valve: Size, place: Size) -> Bool {
  @gas_in(place) == before.gas_in(place) and not before.has_passed(plant, valve, place)
}

spec fn Search.is_settled(self, plant: Plant) -> Bool {
  every valve: Size, place: Size { @has_passed(plant, valve, place) }
}

// All the gas that has yet to move is among the sources.
spec fn Search.is_settled_but_for(self, plant: Plant, sources: [(Int, Size)], now: Int) -> Bool {
  every valve: Size, place: Size {
    @has_passed(plant, valve, place) or any source in sources {
      source.1 == place
        and @gas_in(place) is some(gas)
        and source.0 == (gas.cut_off_at else (now + 1))
    }
  }
}

// The search has settled just before the events' time.
spec fn Search.is_ready_for(self, plant: Plant, events: [Event]) -> Bool {
  @is_behind_by(plant, events)
    and @is_sound(plant, events[0].time - 1)
    and @has_reported(plant)
    and @is_settled(plant)
    and (events[0].time > plant.period.start or every held in @gas { held is none })
}

// The search has settled again at `now`.
spec fn Search.has_stepped_from(self, before: Search, plant: Plant, now: Int) -> Bool {
  @has_grown_from(before)
    and @tank == before.tank
    and @crosses_unknown == before.crosses_unknown
    and @is_at(plant, now)
    and @has_reported(plant)
    and @is_settled(plant)
    and @gas_in(@tank) is not none
}

spec fn Search.has_kept_up(self, plant: Plant, way: [Hop], until: Int) -> Bool {
  every hop in way {
    if hop.span.start < until { @has_reached(plant, hop.valve, hop.target, hop.span.start) }
  }
}

// The search has kept up with every possible route, until this time.
spec fn Search.has_followed(self, plant: Plant, until: Int) -> Bool {
  every way: List<Hop> {
    if plant.is_route(way, @tank, @crosses_unknown) { @has_kept_up(plant, way, until) }
  }
}

// The search has settled at `now`, and no valve changes again before `until`.
spec fn Search.has_advanced(self, before: Search, plant: Plant, now: Int, until: Int) -> Bool {
  @has_stepped_from(before, plant, now) and every valve in 0..plant.diagram.valves.size {
    every time in now..until { plant.state_at(valve, time) == plant.state_at(valve, now) }
  }
}

proof fn follows_further(before: Search, after: Search, plant: Plant, now: Int, until: Int) {
  require after.has_advanced(before, plant, now, until) and before.has_followed(plant, now)
  claim after.has_followed(plant, until)

  prove every way: List<Hop> {
    if plant.is_route(way, after.tank, after.crosses_unknown)
        and before.has_kept_up(plant, way, now) {
      after.has_kept_up(plant, way, until)
    }
  } by {
    follows_hops(before, after, plant, now, until, way, way.size)
  }
}

proof fn follows_hops(
  before: Search,
  after: Search,
  plant: Plant,
  now: Int,
  until: Int,
  way: List<Hop>,
  count: Int,
) {
  require after.has_advanced(before, plant, now, until)
  require plant.is_route(way, after.tank, after.crosses_unknown) and 0 <= count <= way.size
  require before.has_kept_up(plant, way, now)
  claim after.has_kept_up(plant, way[..count], until)

  if count > 0 {
    follows_hops(before, after, plant, now, until, way, count - 1)
    spec hop = way[count - 1]

    // The valve had this state when the gas settled, so the gas has crossed it.
    if now <= hop.span.start < until {
      prove after.gas_in(hop.source) is not none
      prove plant.state_at(hop.valve, hop.span.start) == hop.state
      prove after.states[hop.valve] == hop.state
      prove after.has_passed(plant, hop.valve, hop.source)
      prove after.has_reached(plant, hop.valve, hop.target, now)
    }
  }
}

spec fn Plant.vents_all(self, routes: [Route], tank: Size, crosses_unknown: Bool) -> Bool {
  every way: List<Hop> {
    if @is_route(way, tank, crosses_unknown) {
      is_vented(routes, way[way.size - 1].valve, way[way.size - 1].span.start)
    }
  }
}

spec fn Plant.tells_all(self, routes: [Route], tank: Size) -> Bool {
  every way: List<Hop> {
    if @is_route(way, tank, true) {
      any found in routes { route.tells_of(found.hops, way) }
    }
  }
}

proof fn nothing_is_unknown(plant: Plant, events: [Event]) {
  require plant.are_events(events) and every event in events { event.state != :unknown }
  claim every valve in 0..plant.diagram.valves.size {
    every time in plant.period.start..plant.period.end { plant.state_at(valve, time) != :unknown }
  }
}

spec fn Search.is_at(self, plant: Plant, now: Int) -> Bool {
  @is_sound(plant, now) and @has_states(plant, now)
}

spec fn Search.could_hold(self, plant: Plant, place: Size, gas: Gas, now: Int) -> Bool {
  plant.diagram.places.get(place)?.kind != :vent
    and plant.is_trail(gas.trail, place, now, @tank, @crosses_unknown)
}

// All the gas that's left, and all the routes of the gas that's gone, are really possible.
spec fn Pockets.is_sound(self, plant: Plant, search: Search, now: Int) -> Bool {
  every place, held in @held {
    if held is some(gas) { search.could_hold(plant, place, gas, now) }
  }
    and every found in @routes {
      plant.is_route(found.hops, search.tank, search.crosses_unknown)
    }
}

spec fn Region.is_sound(self, plant: Plant, search: Search, now: Int) -> Bool {
  every (place, gas) in @places { search.could_hold(plant, place, gas, now) }
    and every (gas, outlet) in @outlets {
      search.could_hold(plant, outlet.source, gas, outlet.time)
        and plant.is_crossing(outlet, search.crosses_unknown)
        and plant.diagram.places.get(plant.target_of(outlet))?.kind == :vent
    }
}
