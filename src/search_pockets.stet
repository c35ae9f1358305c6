// Follows the gas that's left in each place, so that a sealed pipe's loss is reported whatever has
// used the same outlet before.
//
// A place is filled when it's joined to the tank or to another place with gas. It's emptied when
// it's open to a vent while it's cut off from the tank.
part of search

// While a place is joined to the tank, only the search says what's in it. Its pocket is left out of
// date until `advance` is told that it has been cut off, and takes over the search's gas.
type Pockets {
  // For each place, the gas that it holds, and whether it's open to a vent.
  held: List<Gas?>,
  is_vented: List<Bool>,

  // For each place, whether it has taken in gas that `cut_short` has yet to look at.
  has_new_trail: List<Bool>,

  // For each place, when `flood` last got there, and every time at which it was emptied.
  visited_at: List<Int?>,
  emptied_at: List<List<Int>>,
  draining: Draining,
  routes: List<Route> = [],
}

fn Pockets.new(plant: Plant) -> Pockets {
  place_count = plant.diagram.places.size
  Pockets {
    held: List.filled(place_count, none),
    is_vented: List.filled(place_count, false),
    has_new_trail: List.filled(place_count, false),
    visited_at: List.filled(place_count, none),
    emptied_at: List.filled(place_count, List<Int>()),
    draining: Draining { until: plant.period.start },
  }
}

// Valves that are known to be open lead from the tank to a vent up to this time, as the first
// `routes_read` of the search's routes show.
data Draining { until: Int, routes_read: Size = 0 }

fn Draining.catch_up(edit self, routes: [Route]) {
  for found in routes[@routes_read..] {
    if found.is_direct() and found.is_all_open() { @until = max(@until, found.last_hop().span.end) }
  }

  @routes_read = routes.size
}

// Follows the changes of one time. `search` has already applied them, and stopped the tank's flow
// to the places in `cut_off`.
fn Pockets.advance(edit self, plant: Plant, search: Search, events: [Event], cut_off: [Size]) {
  proved require events.size > 0 and search.is_at(plant, events[0].time)
  proved require @is_sound(plant, search, events[0].time)
  claim @is_sound(plant, search, events[0].time)

  // Whether the tank was draining just before now goes by the routes from before now.
  now = events[0].time
  was_draining = @draining.until >= now
  @draining.catch_up(search.routes)
  for place in cut_off {
    // The tank may have been joined to it again at once, by another way.
    if search.is_flowing(place) { continue }
    @held[place] = search.gas[place]
    @is_vented[place] = was_draining
  }

  if not events.any(event => @is_stirred_by(plant, search, event)) { return }

  // Gas that was sealed in goes first, since it has a loss to report if it's now let out.
  for is_vented in [false, true] {
    for event in events {
      valve = plant.diagram.valves[event.valve]
      for place in [valve.one_end, valve.other_end] {
        if @is_vented[place] == is_vented
            and @visited_at[place] != now
            and not search.is_flowing(place) {
          @release(plant, search, place, now)
        }
      }
    }
  }
}

// Whether the change may let some gas out or into an empty place, or may seal a place that was
// vented.
fn Pockets.is_stirred_by(self, plant: Plant, search: Search, event: Event) -> Bool {
  valve = plant.diagram.valves[event.valve]
  [valve.one_end, valve.other_end].any(place => {
    meets_none = search.can_cross(event.valve) and @held[valve.across_from(place)] is none
    @held[place] is not none and not search.is_flowing(place) and (@is_vented[place] or meets_none)
  })
}

// Lets any gas in a place that's cut off from the tank spread, or escape.
fn Pockets.release(edit self, plant: Plant, search: Search, origin: Size, now: Int) {
  proved require search.is_at(plant, now) and @is_sound(plant, search, now)
  claim @is_sound(plant, search, now)

  @cut_short(plant, search, origin, now)
  gas = copy (@held[origin] else return)
  region = @flood(plant, search, origin, gas, now)

  // If it was already open to a vent, it's the end of a route that has been reported.
  if not @is_vented[origin] {
    for (escaping, outlet) in region.outlets {
      @routes.push(plant.route_out(escaping, outlet, search.tank, search.crosses_unknown))
    }
  }

  for (place, arriving) in region.places {
    @is_vented[place] = region.is_vented
    if region.is_vented {
      @held[place] = none
      @emptied_at[place].push(now)
    } else if @held[place] is none {
      @held[place] = arriving
      @has_new_trail[place] = true
    }
  }
}

// Gas can be passed back and forth without end, and each route would be longer than the last. So
// if it has already waited twice in this place, it's taken to have stayed since the second time.
fn Pockets.cut_short(edit self, plant: Plant, search: Search, place: Size, now: Int) {
  proved require @is_sound(plant, search, now)
  claim @is_sound(plant, search, now)

  // A trail may be long, so it's read at most once in each place.
  if not @has_new_trail[place] { return }
  @has_new_trail[place] = false
  gas = copy (@held[place] else return)

  // For this to be its third wait here, the gas has come back twice. A place only takes gas in when
  // it's empty, so this one must have been emptied twice since the gas was cut off.
  if @emptied_at[place].last_items(2).count(time => not gas.was_flowing_at(time)) < 2 { return }

  // The trail is read backward, so the second wait is found before the first.
  var second: Gas? = none, rest: read Trail = gas.trail
  while rest is :after(earlier, goes) and not gas.was_flowing_at(goes.time) {
    invariant rest is not :after(before, last)
      or search.could_hold(plant, last.source, Gas { ..gas, trail: before }, now)

    if goes.source == place and earlier is :after(_, came) and came.time < goes.time {
      if second is not none {
        @held[place] = second
        return
      }

      second = Gas { ..gas, trail: earlier }
    }

    rest = earlier
  }
}

// Returns the routes of held gas that add to those of the newest gas. One route is enough for each
// arrival, unless the newest gas was gone by then.
fn Pockets.routes_not_shown_by(self, newest: [Route]) -> List<Route> {
  var by_arrival = Map<(Size, Int), Size>()
  for index, found in newest { by_arrival[arrival(found)] = index }
  @routes.filter(found => {
    shown = newest[by_arrival.get(arrival(found)) else return true]

    // A route that's cut short can come out the same as the newest gas's.
    @has_emptied(shown) and shown != found
  })
}

// A route's outlet, and when it gets there.
fn arrival(found: Route) -> (Size, Int) { (found.last_hop().valve, found.last_hop().span.start) }

// Whether the route waits in a place that was emptied after its gas came there.
fn Pockets.has_emptied(self, found: Route) -> Bool {
  for i in 1..found.hops.size {
    (came, goes) = (found.hops[i - 1], found.hops[i])
    emptied_at = @emptied_at[goes.source]
    next = emptied_at.get(emptied_at.partition_point(time => time < came.span.start))
    if next is some(time) and time < goes.span.start { return true }
  }

  false
}

// The places and outlets that some gas can get to at one time, and its way to each.
data Region {
  places: List<(Size, Gas)>,
  outlets: List<(Gas, Crossing)> = [],

  // Whether it's open to a vent for certain.
  is_vented: Bool = false,
}

fn Pockets.flood(
  edit self,
  plant: Plant,
  search: Search,
  origin: Size,
  gas: Gas,
  now: Int,
) -> Region {
  proved require search.is_at(plant, now) and search.could_hold(plant, origin, gas, now)
  claim result.is_sound(plant, search, now)

  var region = Region { places: [(origin, gas)] }, next = 0, is_certain = true
  @visited_at[origin] = now
  while next < region.places.size {
    invariant region.is_sound(plant, search, now)

    (source, passing) = copy region.places[next]
    next += 1
    for valve in plant.valves_at[source] {
      if not search.can_cross(valve) { continue }
      if search.states[valve] == :unknown { is_certain = false }
      target = plant.diagram.valves[valve].across_from(source)
      crossing = Crossing { time: now, valve, source }
      if plant.diagram.is_vent(target) {
        region.outlets.push((passing, crossing))
      } else if @visited_at[target] != now {
        @visited_at[target] = now
        region.places.push((target, passing.after(crossing)))
      }
    }
  }

  region.is_vented = is_certain and not region.outlets.is_empty()
  region
}
