// The text that the commands print.
import ./reader { Damage }
import ./timeline { State }
import ./times

pub fn damage(run: Damage) -> Text {
  start = if run.last_good is some(time) { "after {times.format(time)}" } else { "from the start" }
  end = if run.next_snapshot is some(time) { "until {times.format(time)}" } else { "to the end" }
  "a record is damaged or missing at byte {run.offset}, so the valves are unknown {start} {end}"
}

// For an intact log, these lines are in the form that `pack` reads.
pub fn states(time: Int, valves: [State]) -> Text {
  var line = "{times.format(time)} "
  for state in valves { line.push(state.symbol) }
  line + "\n"
}

// A valve that's unknown at both times is listed too, since it may differ.
pub fn changes(before: [State], after: [State]) -> Text {
  require before.size == after.size

  var text = ""
  for valve, state in before {
    if state != after[valve] or state == :unknown {
      text.add("valve {valve}: {state.name} -> {after[valve].name}\n")
    }
  }

  if text.is_empty() { "No valve differs.\n" } else { text }
}

test "damage at either end of a log is described" {
  expect damage(Damage { offset: 1, last_good: none, next_snapshot: 0 })
    .ends_with("unknown from the start until 1970-01-01T00:00:00.000Z")
  expect damage(Damage { offset: 1, last_good: 0, next_snapshot: none })
    .ends_with("unknown after 1970-01-01T00:00:00.000Z to the end")
}
