// Finds the routes from tanks to vents.
//
// The valves' changes are replayed once for each tank, and two questions are asked of each place:
// - `Search` keeps the newest gas that has ever reached it, since older gas there can't go anywhere
//   that the newer can't. It never empties a place. It reports a route when an outlet passes gas
//   that's newer than it has passed before, so it misses no way out.
// - `Pockets` keeps the gas that it still holds while it's cut off from the tank. It reports a
//   route when that's let out, even if newer gas has already used the outlet.
part search_pockets, search_proof, search_trails

import ./diagram { Diagram, Valve }
import ./route { Hop, Route }
import ./timeline { State, Timeline }
import ./times { Span }

// Returns the routes that lie within the period, in the order in which they reach a vent.
pub fn find_routes(
  diagram: Diagram,
  timeline: Timeline,
  tanks: [Size],
  period: Span,
) -> List<Route> {
  require period.start < period.end
  require diagram.valves.all(valve => valve.number < timeline.valve_count())
  require tanks.all(tank => diagram.places.get(tank)?.kind == :tank)
  claim every found in result { route.is_possible(found.hops, diagram, timeline, period) }

  // No way out is missed.
  claim every way: List<Hop> {
    if route.is_possible(way, diagram, timeline, period) and tanks.has(way[0].source) {
      any found in result { route.tells_of(found.hops, way) }
    }
  }

  plant = Plant { diagram, timeline, period, valves_at: valves_at_each_place(diagram) }
  events = plant.events()
  has_unknown = events.any(event => event.state == :unknown)
  var routes = List<Route>()
  for tank in tanks {
    // So the check below can't fail. It stays for builds that are made without proofs.
    invariant every found in routes { route.is_possible(found.hops, diagram, timeline, period) }

    routes.append(plant.routes_from(tank, events, has_unknown))
  }

  routes.sort_by_int(found => found.last_hop().span.start)
  if not routes.all(found => found.passes_check(diagram, timeline, period)) {
    panic("the search made an impossible route")
  }

  routes
}

// What every search shares.
type Plant {
  diagram: read Diagram,
  timeline: read Timeline,
  period: Span,
  valves_at: List<List<Size>>,
}
  claim @period.start < @period.end
  claim lists_valves(@valves_at, @diagram)

fn valves_at_each_place(diagram: Diagram) -> List<List<Size>> {
  claim lists_valves(result, diagram)

  var valves_at = List.filled(diagram.places.size, List<Size>())
  for index, valve in diagram.valves {
    valves_at[valve.one_end].push(index)
    valves_at[valve.other_end].push(index)
  }

  valves_at
}

// A valve takes a state. Here and below, a valve is an index in the diagram.
data Event { time: Int, valve: Size, state: State }

// Each valve's state at the start of the period, and then its changes, all in order of time.
fn Plant.events(self) -> List<Event> {
  claim @are_events(result)

  var events = List<Event>()
  for index, valve in @diagram.valves {
    invariant every event in events { @is_true_event(event) }
    invariant every earlier in 0..index { @has_changes_of(events, earlier) }

    start = @period.start
    events.push(Event { time: start, valve: index, state: @timeline.state_at(valve.number, start) })
    spec changes = @timeline.changes(valve.number)
    for at, change in @timeline.changes(valve.number) {
      invariant every earlier in 0..index { @has_changes_of(events, earlier) }
      invariant has_event(events, index, start)
      invariant every i in 0..at {
        if start < changes[i].time < @period.end { has_event(events, index, changes[i].time) }
      }

      if start < change.time < @period.end {
        events.push(Event { time: change.time, valve: index, state: change.state })
      }
    }
  }

  events.sort_by_int(event => event.time)
  events
}

// Open valves get a search of their own, so that a mere possibility can't hide what the log shows.
fn Plant.routes_from(self, tank: Size, events: [Event], has_unknown: Bool) -> List<Route> {
  proved require @are_events(events) and @diagram.places.get(tank)?.kind == :tank
  proved require has_unknown == events.any(event => event.state == :unknown)
  claim every found in result { @is_route(found.hops, tank, true) }
  claim @tells_all(result, tank)

  certain = @follow(tank, events, crosses_unknown: false)
  if not has_unknown {
    proof nothing_is_unknown(self, events)
    return certain
  }

  // If a route that this search finds is all open, the first one has already told of it.
  possible = @follow(tank, events, crosses_unknown: true)
  certain + possible.filter(found => not found.is_all_open())
}

fn Plant.follow(self, tank: Size, events: [Event], crosses_unknown: Bool) -> List<Route> {
  proved require @are_events(events) and @diagram.places.get(tank)?.kind == :tank
  claim every found in result { @is_route(found.hops, tank, crosses_unknown) }
  claim @vents_all(result, tank, crosses_unknown)

  var search = Search {
    tank,
    crosses_unknown,
    states: List.filled(@diagram.valves.size, State.unknown),
    gas: List.filled(@diagram.places.size, none),
    reported_until: List.filled(@diagram.valves.size, @period.start),
  }

  var pockets = Pockets.new(self)
  spec chunks = events.chunks_by(event => event.time)
  spec var done = 0
  for at, simultaneous in events.chunks_by(event => event.time) {
    invariant 0 <= done <= events.size
    invariant chunks[at..] == events[done..].chunks_by(event => event.time)
    invariant search.tank == tank and search.crosses_unknown == crosses_unknown
    invariant search.is_sound(self, @time_of(events, done) - 1)
    invariant done == 0 or done == events.size or events[done - 1].time < events[done].time
    invariant search.states.size == @diagram.valves.size
    invariant done == 0 or search.has_states(self, events[done - 1].time)
    invariant search.has_reported(self) and search.is_settled(self)
    invariant done > 0 or every held in search.gas { held is none }
    invariant done == 0 or search.gas[tank] is not none
    invariant search.has_followed(self, @time_of(events, done))
    invariant pockets.is_sound(self, search, @time_of(events, done) - 1)

    proof first_chunk(events[done..], event => event.time)
    spec end = done + simultaneous.size
    prove simultaneous == events[done..end]
    proof chunk_has_changes(self, events, done, end)
    proof nothing_changes_between(self, events, done)
    spec before = search

    // The pockets go second, since they take over the gas that the search cuts off.
    cut_off = search.advance(self, simultaneous)
    pockets.advance(self, search, simultaneous, cut_off)
    proof follows_further(before, search, self, events[done].time, @time_of(events, end))
    proof stays_sound(search, self, events[done].time, @time_of(events, end) - 1)
    spec done = end
  }

  held = pockets.routes_not_shown_by(search.routes)
  take search.routes + held
}

type Search {
  tank: Size,
  crosses_unknown: Bool,
  states: List<State>,

  // The newest gas in each place. Between times, places that are connected have gas of one age.
  gas: List<Gas?>,

  // For each outlet, gas that left the tank before this time has been reported.
  reported_until: List<Int>,
  routes: List<Route> = [],
}

fn Search.can_cross(self, valve: Size) -> Bool {
  @states[valve] == :open or (@states[valve] == :unknown and @crosses_unknown)
}

fn Search.is_flowing(self, place: Size) -> Bool { @gas[place] is some(gas) and gas.is_flowing() }

fn Search.touches_flow(self, valve: Valve) -> Bool {
  @is_flowing(valve.one_end) or @is_flowing(valve.other_end)
}

// Whether the place's gas came in through this valve.
fn Search.is_fed_by(self, place: Size, valve: Size) -> Bool {
  @gas[place] is some(gas) and gas.trail is :after(_, last) and last.valve == valve
}

// Applies all the changes of one time, and only then lets the gas move. Returns the places to which
// the tank's flow was stopped, though it may have reached some of them again.
fn Search.advance(edit self, plant: Plant, events: [Event]) -> List<Size> {
  proved require @is_ready_for(plant, events)
  claim @has_stepped_from(old self, plant, events[0].time)

  // The tank is flowing at every time but the first, when every valve counts as changed.
  if events is [event] and @is_flowing(@tank) {
    @change_one_valve(plant, event)
  } else {
    @change_many_valves(plant, events)
  }
}

// The quick step. Gas has already crossed all the other valves that it can, so this visits only the
// places that the one valve cuts off or joins.
fn Search.change_one_valve(edit self, plant: Plant, event: Event) -> List<Size> {
  proved require @is_ready_for(plant, [event]) and @gas[@tank] is not none
  claim @has_stepped_from(old self, plant, event.time)

  Event { time: now, valve, state } = event
  ends = plant.diagram.valves[valve]
  var cut_off = List<Size>()
  if @is_flowing(ends.one_end) and @is_flowing(ends.other_end) {
    // If the valve is on a loop, what lies beyond it includes the tank, whose flow starts afresh.
    beyond = if @is_fed_by(ends.one_end, valve) { ends.one_end } else { ends.other_end }
    cut_off = @stop_flow(plant, beyond, now, except: valve)
  }

  proof stays_sound(self, plant, now - 1, now)
  @states[valve] = state
  if not @is_flowing(@tank) { @start_flow(plant, now) }
  if @can_cross(valve) {
    @spread(plant, ends.one_end, [valve], now)
    @spread(plant, ends.other_end, [valve], now)
  }

  cut_off
}

// The full step. If any of the valves touches the tank's flow, the lab is flooded afresh from the
// tank.
fn Search.change_many_valves(edit self, plant: Plant, events: [Event]) -> List<Size> {
  proved require @is_ready_for(plant, events)
  claim @has_stepped_from(old self, plant, events[0].time)

  now = events[0].time
  var cut_off = List<Size>()
  if events.any(event => @touches_flow(plant.diagram.valves[event.valve])) {
    cut_off = @stop_flow(plant, @tank, now)
  }

  sources = @set_valves(plant, events)

  // The newest gas goes first, so each place is filled at most once, and older gas that it replaces
  // isn't followed.
  if not @is_flowing(@tank) { @start_flow(plant, now) }
  for at, (left_before, place) in sources {
    invariant @is_settled_but_for(plant, sources[at..], now)
    invariant @has_reported(plant) and @has_grown_from(old self) and @gas[@tank] is not none
    invariant @is_sound(plant, now) and @has_states(plant, now)

    if @gas[place] is some(gas) and gas.left_before(now) == left_before {
      @spread(plant, place, plant.valves_at[place], now)
    }
  }

  cut_off
}

// Gives the valves their new states. Returns the places whose gas can cross one of them, each after
// its gas's `left_before`, and the newest first.
fn Search.set_valves(edit self, plant: Plant, events: [Event]) -> List<(Int, Size)> {
  proved require @is_behind_by(plant, events) and @is_settled(plant)
  claim @has_states(plant, events[0].time) and @is_settled_but_for(plant, result, events[0].time)
  claim identical(self, Search { ..old self, states: @states })

  now = events[0].time
  var sources = List<(Int, Size)>()
  for at, event in events {
    invariant @states.size == plant.diagram.valves.size

    // Only a valve that has changed can have gas waiting to cross it.
    invariant @is_settled_but_for(plant, sources, now)

    // The valves whose events are done are up to date, and the rest are as they were.
    invariant every valve in 0..@states.size {
      @states[valve]
        == if has_event(events[..at], valve, now) {
          plant.state_at(valve, now)
        } else {
          (old @states)[valve]
        }
    }

    @states[event.valve] = event.state
    valve = plant.diagram.valves[event.valve]
    for place in [valve.one_end, valve.other_end] {
      gas = @gas[place] else continue
      if @can_cross(event.valve) { sources.push((gas.left_before(now), place)) }
    }
  }

  spec unsorted = sources
  sources.sort()
  sources.dedup()
  prove every source in unsorted { sources.has(source) }
  sources.reverse()
  prove every source in unsorted { sources.has(source) }
  sources
}

// Cuts off the flowing gas in a place, and in all that are joined to it by valves other than
// `except`. Returns those places.
fn Search.stop_flow(
  edit self,
  plant: Plant,
  origin: Size,
  now: Int,
  except: Size? = none,
) -> List<Size> {
  proved require @is_sound(plant, now - 1) and @has_reported(plant) and @is_settled(plant)
  proved require now > plant.period.start
  claim @is_sound(plant, now - 1) and @has_reported(plant) and @is_settled(plant)
  claim @has_grown_from(old self)

  var places: List<Size> = [origin], next = 0
  @cut_off(origin, now)
  while places.get(next) is some(source) {
    invariant @is_sound(plant, now - 1) and @has_reported(plant) and @is_settled(plant)
    invariant @has_grown_from(old self)

    next += 1
    for valve in plant.valves_at[source] {
      if not @can_cross(valve) or valve == except { continue }
      target = plant.diagram.valves[valve].across_from(source)
      if @is_flowing(target) {
        @cut_off(target, now)
        places.push(target)
      }
    }
  }

  places
}

fn Search.cut_off(edit self, place: Size, now: Int) {
  edit gas = @gas[place] else panic("a place that's joined to the tank has gas")
  gas.cut_off_at = now
}

// Floods the lab with fresh gas from the tank.
fn Search.start_flow(edit self, plant: Plant, now: Int) {
  proved require @is_at(plant, now) and @has_reported(plant)
  claim @is_sound(plant, now) and @has_reported(plant) and @has_grown_from(old self)
  claim @gas[@tank] is not none
  claim every valve: Size, place: Size {
    @has_passed(plant, valve, place) or @is_as_before(old self, plant, valve, place)
  }

  @gas[@tank] = Gas { trail: Frozen.of(Trail.start) }
  @spread(plant, @tank, plant.valves_at[@tank], now)
}

// Moves a place's gas through some of its valves, and on to everywhere that it can reach now and
// that only has older gas or none.
fn Search.spread(edit self, plant: Plant, origin: Size, valves: [Size], now: Int) {
  proved require @is_sound(plant, now) and @has_states(plant, now)
  proved require @has_reported(plant)
  proved require every valve in valves { touches(plant.diagram, valve, origin) }
  claim @is_sound(plant, now) and @has_reported(plant) and @has_grown_from(old self)
  claim every valve: Size, place: Size {
    @has_passed(plant, valve, place)
      or (not (place == origin and valves.has(valve))
        and @is_as_before(old self, plant, valve, place))
  }

  var waiting = Deque<Size>()
  @cross(plant, origin, valves, now, edit waiting)
  while waiting.pop_front() is some(source) {
    invariant every valve: Size, place: Size {
      @has_passed(plant, valve, place)
        or waiting.items().has(place)
        or (not (place == origin and valves.has(valve))
          and @is_as_before(old self, plant, valve, place))
    }

    @cross(plant, source, plant.valves_at[source], now, edit waiting)
  }
}

// Moves a place's gas across some of its valves, and adds the places that it fills to `filled`.
fn Search.cross(
  edit self,
  plant: Plant,
  source: Size,
  valves: [Size],
  now: Int,
  edit filled: Deque<Size>,
) {
  proved require @is_sound(plant, now) and @has_states(plant, now)
  proved require @has_reported(plant)
  proved require every valve in valves { touches(plant.diagram, valve, source) }
  claim @is_sound(plant, now) and @has_reported(plant) and @has_grown_from(old self)
  claim every valve in valves { @has_passed(plant, valve, source) }
  claim every place in (old filled).items() { filled.items().has(place) }
  claim every valve: Size, place: Size {
    @has_passed(plant, valve, place)
      or filled.items().has(place)
      or @is_as_before(old self, plant, valve, place)
  }

  gas = copy (@gas[source] else return)
  left_before = gas.left_before(now)
  for valve in valves {
    if not @can_cross(valve) { continue }
    target = plant.diagram.valves[valve].across_from(source)
    crossing = Crossing { time: now, valve, source }
    if plant.diagram.is_vent(target) {
      if left_before > @reported_until[valve] { @report(plant, gas, crossing) }
    } else if @gas[target] is not some(present) or present.left_before(now) < left_before {
      @gas[target] = gas.after(crossing)
      filled.push_back(target)
    }
  }
}

fn Search.report(edit self, plant: Plant, gas: Gas, outlet: Crossing) {
  proved require @is_sound(plant, outlet.time)
  proved require plant.is_trail(gas.trail, outlet.source, outlet.time, @tank, @crosses_unknown)
  proved require plant.is_crossing(outlet, @crosses_unknown)
  proved require plant.diagram.places.get(plant.target_of(outlet))?.kind == :vent
  claim @is_sound(plant, outlet.time)
  claim @has_grown_from(old self) and is_vented(@routes, outlet.valve, outlet.time)
  claim if (old self).has_reported(plant) { @has_reported(plant) }

  found = plant.route_out(gas, outlet, @tank, @crosses_unknown)

  // An outlet that's unknown may have been closed, so its next opening is reported too.
  if @states[outlet.valve] == :open { @reported_until[outlet.valve] = found.first_hop().span.end }
  @routes.push(found)
}
