// The terms and lemmas in which the search is proved. None of this is built.
part of search

spec fn touches(diagram: Diagram, valve: Int, place: Int) -> Bool {
  diagram.valves.get(valve) is some(ends) and (ends.one_end == place or ends.other_end == place)
}

spec fn lists_valves(valves_at: [List<Size>], diagram: Diagram) -> Bool {
  valves_at.size == diagram.places.size and every place, listed in valves_at {
    every valve: Size { listed.has(valve) == touches(diagram, valve, place) }
  }
}

spec fn Plant.state_at(self, valve: Size, time: Int) -> State {
  ends = @diagram.valves.get(valve) else return :closed
  if Int.min_value() <= time <= Int.max_value() {
    @timeline.state_at(ends.number, time)
  } else {
    :closed
  }
}

spec fn Plant.is_true_event(self, event: Event) -> Bool {
  event.valve < @diagram.valves.size
    and @period.start <= event.time < @period.end
    and event.state == @state_at(event.valve, event.time)
}

spec fn has_event(events: [Event], valve: Int, time: Int) -> Bool {
  any event in events { event.valve == valve and event.time == time }
}

spec fn Plant.has_changes_of(self, events: [Event], valve: Size) -> Bool {
  every time in @period.start..@period.end {
    if time == @period.start or @state_at(valve, time) != @state_at(valve, time - 1) {
      has_event(events, valve, time)
    }
  }
}

// The events are true, are in order, and miss no change of any valve in the diagram.
spec fn Plant.are_events(self, events: [Event]) -> Bool {
  every event in events { @is_true_event(event) }
    and every valve in 0..@diagram.valves.size { @has_changes_of(events, valve) }
    and every j in 0..events.size {
      every i in 0..j { events[i].time <= events[j].time }
    }
}
