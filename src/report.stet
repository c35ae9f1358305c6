// The text that the commands print.
import time as calendar
import ./comparison { Comparison, Finding }
import ./connections { Group }
import ./diagram { Diagram }
import ./openings { Lengths, Opening, Source, Total }
import ./reader { Damage }
import ./route { Route }
import ./timeline { State }
import ./times { Span }

pub fn damage(run: Damage) -> Text {
  start = if run.last_good is some(time) { "after {times.format(time)}" } else { "from the start" }
  end = if run.next_snapshot is some(time) { "until {times.format(time)}" } else { "to the end" }
  "a record is damaged or missing at byte {run.offset}, so the valves are unknown {start} {end}"
}

// For an intact log, these lines are in the form that `pack` reads.
pub fn states(time: Int, valves: [State]) -> Text {
  var line = "{times.format(time)} "
  for state in valves { line.push(state.symbol) }
  line + "\n"
}

// A valve that's unknown at both times is listed too, since it may differ.
pub fn changes(before: [State], after: [State]) -> Text {
  require before.size == after.size

  var text = ""
  for valve, state in before {
    if state != after[valve] or state == :unknown {
      text.add("valve {valve}: {state.name} -> {after[valve].name}\n")
    }
  }

  if text.is_empty() { "No valve differs.\n" } else { text }
}

pub fn comparison(outcome: Comparison) -> Text {
  records = outcome.records.with_noun("record", "records")
  if not outcome.agrees() {
    "The readers differ after {records}.\n"
      + "old: {finding(outcome.old_reader)}new: {finding(outcome.new_reader)}"
  } else if outcome.old_reader is :damage(offset) {
    "The readers agree on {records}, up to the damage at byte {offset} that stops the old one.\n"
  } else {
    "The readers agree on the whole log, which has {records}.\n"
  }
}

fn finding(found: Finding) -> Text {
  match found {
    :scan(time, valves) => states(time, valves)
    :damage(offset) => "damage at byte {offset}\n"
    :end => "the end of the log\n"
  }
}

pub fn connections(diagram: Diagram, groups: [Group], is_known: Bool) -> Text {
  var text = if is_known {
    ""
  } else {
    "The valves are unknown, so this is what may be connected.\n"
  }

  for group in groups {
    outlet = if group.vents.is_empty() {
      "not vented"
    } else {
      "open to {names(diagram, group.vents)}"
    }

    text.add("{names(diagram, group.members)}: {outlet}\n")
  }

  text
}

fn names(diagram: Diagram, places: [Size]) -> Text {
  places.map(place => diagram.places[place].name[..]).join(", ")
}

pub fn route_count(routes: [Route], period: Span) -> Text {
  uncertain = routes.count(found => not found.is_all_open())
  "{period_times(period)}: "
    + "{(routes.size - uncertain).with_noun("route", "routes")} through open valves, "
    + "and {uncertain.with_commas()} through unknown ones.\n"
}

// Prints a line for each stage, and says how long the gas waits between them.
pub fn route(diagram: Diagram, found: Route, searched: Span) -> Text {
  stages = found.hops.chunks_by(hop => hop.span).list()
  tank = diagram.places[found.first_hop().source].name
  vent = diagram.places[found.last_hop().target].name
  manner = if stages.size == 1 { "directly" } else { "in {stages.size} stages" }
  doubt = if found.is_all_open() { "" } else { ", if the valves marked ? were open" }
  var text = "\n{tank} to {vent}, {manner}{doubt}\n"
  for index, stage in stages {
    place = diagram.places[stage[0].source].name
    wait = if index == 0 { 0 } else { stage[0].span.start - stages[index - 1][0].span.end }
    if wait > 0 { text.add("    waits in {place} for {duration(wait)}\n") }

    text.add("  {span_times(stage[0].span, searched)}: {place}")
    for hop in stage {
      mark = if hop.state == :unknown { "?" } else { "" }
      text.add(" -[{diagram.valves[hop.valve].name}{mark}]-> {diagram.places[hop.target].name}")
    }

    text.add("\n")
  }

  text
}

pub fn opening_count(openings: [Opening], period: Span) -> Text {
  routine = openings.count(found => found.is_routine)
  "{period_times(period)}: {(openings.size - routine).with_noun("opening", "openings")} to look into, "
    + "and {routine.with_commas()} routine.\n"
}

pub fn opening(diagram: Diagram, found: Opening, searched: Span) -> Text {
  outlet = diagram.valves[found.outlet]
  vent = if diagram.is_vent(outlet.one_end) { outlet.one_end } else { outlet.other_end }
  "\n{outlet.name} to {diagram.places[vent].name}, {span_times(found.span, searched)}\n"
    + "  {lengths(found.lengths)}\n"
    + "  gas from {found.sources.map(tank => source(diagram, tank)).join(", ")}\n"
}

fn source(diagram: Diagram, from: Source) -> Text {
  mark = if from.is_certain { "" } else { "?" }
  draining = if from.draining == 0 { "" } else { " ({duration(from.draining)})" }
  "{diagram.places[from.tank].name}{mark}{draining}"
}

pub fn totals(diagram: Diagram, outlets: [Total]) -> Text {
  if outlets.is_empty() { return "" }
  var text = "\nTotals\n"
  for total in outlets {
    count = "{total.count.with_noun("opening", "openings")} ({total.routine.with_commas()} routine)"
    text.add("  {diagram.valves[total.outlet].name}: {count}, {lengths(total.lengths)}\n")
  }

  text
}

fn lengths(ms: Lengths) -> Text {
  "open {duration(ms.open)}, draining {duration(ms.draining)}, unknown {duration(ms.unknown)}"
}

fn duration(ms: Int) -> Text { calendar.format_duration(Duration.from_ms(ms)) }

fn period_times(period: Span) -> Text {
  "From {times.format(period.start)} through {times.format(period.end - 1)}"
}

// The ends of the search aren't times at which a valve changed. In particular, damage at either end
// of a log may cover any length of time.
fn span_times(span: Span, searched: Span) -> Text {
  start = if span.start == searched.start { "the start" } else { times.format(span.start) }
  end = if span.end == searched.end { "the end" } else { times.format(span.end) }
  "from {start} to {end}"
}

test "a difference between the readers shows what each found" {
  expect comparison(Comparison {
    records: 2,
    old_reader: :scan(0, [:open]),
    new_reader: :damage(9),
  })
    == "The readers differ after 2 records.\nold: 1970-01-01T00:00:00.000Z 1\nnew: damage at byte 9\n"
  expect finding(:end) == "the end of the log\n"
}

test "damage at either end of a log is described" {
  expect damage(Damage { offset: 1, last_good: none, next_snapshot: 0 })
    .ends_with("unknown from the start until 1970-01-01T00:00:00.000Z")
  expect damage(Damage { offset: 1, last_good: 0, next_snapshot: none })
    .ends_with("unknown after 1970-01-01T00:00:00.000Z to the end")
}
