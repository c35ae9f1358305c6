// The valvelog command. Only this module touches files and the standard streams.
import cli
import io
import system
import ./comparison
import ./connections
import ./diagram { Diagram }
import ./excerpts
import ./legacy { SnapshotInterval }
import ./losses { Losses }
import ./openings
import ./packing
import ./reader { ValveLog }
import ./report
import ./route
import ./timeline { State }
import ./times { Span, Time }

// Reads packed valve logs, and follows where helium could have gone.
type Command =
  // list the routes from tanks to the vent
  | routes(log: cli.File, diagram: cli.File, RoutesOptions)
  // list the vent openings, worst first, and set aside those that
  // are within a DIAGRAM line such as `routine purge 60` (seconds)
  | openings(log: cli.File, diagram: cli.File, RoutesOptions)
  | connections(log: cli.File, diagram: cli.File, at: When)  // list what was connected at a time
  | states(log: cli.File, StatesOptions)  // print each valve: 1 open, 0 closed, ? unknown
  | changes(log: cli.File, before: When, after: When)  // compare the valves at two times
  | compare(log: cli.File)  // check this reader against the old C one
  | pack(scans: cli.FileOrDash, log: cli.File, PackOptions)  // write a new log with the C writer
  // copy the times from FIRST through LAST to the log NEW, which
  // holds nothing from before FIRST, so `routes` on it won't show
  // gas that had already left its tank
  | excerpt(log: cli.File, first: When, last: When, new: cli.File, PackOptions)

// A time on the command line.
type When { time: Time }

When is Shown {
  fn text(self) -> Text { times.format(@time) }
}

When is FromText {
  misfit = "must be {times.expected_form}"
  fn read(text: Str) -> When? { When { time: try times.parse(text) } }
}

data RoutesOptions {
  tanks: List<Text>,  // follow only this tank's gas
  since: When?,       // list only gas that gets out from here on, whenever it left its tank
  until: When?,       // stop here, and not at the log's last record
}

data StatesOptions {
  at: When?,  // print just this time, and not every record
}

data PackOptions {
  snapshot_every: SnapshotInterval = 100,  // make one record in every N a snapshot
}

Command is cli.Cli

RoutesOptions is cli.Cli {
  tanks as "--tank NAME", since as "--since TIME", until as "--until TIME"
}

StatesOptions is cli.Cli { at as "--at TIME" }
PackOptions is cli.Cli { snapshot_every as "--snapshot-every N" }

table Exit       | code: u8 {
  ok             | 0
  damaged        | 1
  bad_input      | 2
  output_lost    | 3
  readers_differ | 4
}

type Failure { exit: Exit, message: Text }

fn bad_input(take message: Text) -> Failure { Failure { exit: :bad_input, message } }

fn read_bytes(file: cli.File) -> List<u8> {
  io.read(file.path()) catch e { fail bad_input("{e.unquoted()}") }
}

fn read_log(file: cli.File) -> ValveLog { decode_log(file, read_bytes(file)) }

fn decode_log(file: cli.File, bytes: [u8]) -> ValveLog {
  log = reader.read(bytes) catch _ {
    fail bad_input("{file.text()}: it has no readable snapshot, so no valve's state is known")
  }

  for damage in log.damage { warn("{file.text()}: {report.damage(damage)}") }
  log
}

fn save_log(file: cli.File, bytes: [u8]) {
  io.save_new(file.path(), bytes) catch e {
    fail Failure { exit: :output_lost, message: "{e.unquoted()}" }
  }
}

fn as_text(name: Str, bytes: [u8]) -> Text {
  text = bytes.utf8() else fail bad_input("{name}: it isn't UTF-8 text")
  text.trim_prefix("\u{feff}")
}

fn read_diagram(file: cli.File, log: ValveLog) -> Diagram {
  valve_count = log.timeline.valve_count()
  text = as_text(file.text(), read_bytes(file))
  plumbing = diagram.parse(text, valve_count) catch e {
    location = if e.line is some(line) { "line {line}: " } else { "" }
    fail bad_input("{file.text()}: {location}{e.message}")
  }

  unlisted = plumbing.unlisted_valves(valve_count).map(number => "{number}")
  if not unlisted.is_empty() {
    warn("{file.text()}: it leaves out these valves, which are ignored: {unlisted.join(", ")}")
  }

  plumbing
}

fn states_at(log: ValveLog, when: When) -> List<State> {
  if not log.period.has(when.time) { warn("{when} is outside the log, so the valves are unknown") }

  log.timeline.states_at(when.time)
}

fn exit_for(log: ValveLog) -> Exit {
  if log.damage.is_empty() { :ok } else { :damaged }
}

fn print(fill: fn(fn([u8]) fails io.Error) fails io.Error) {
  io.with_stdout(fill) catch e {
    fail Failure { exit: :output_lost, message: "the output is incomplete: {e.unquoted()}" }
  }
}

// Returns the tanks once each, in the diagram's order.
fn chosen_tanks(plumbing: Diagram, names: [Text]) -> List<Size> {
  claim succeeds == every name in names {
    any place in plumbing.places { place.kind == :tank and place.name == name }
  }

  claim if succeeds {
    every index, place in plumbing.places {
      result.has(index) == (place.kind == :tank and (names.is_empty() or names.has(place.name)))
    }
  }

  for name in names {
    if not plumbing.places.any(place => place.kind == :tank and place.name == name) {
      fail bad_input("the diagram has no tank named {name}")
    }
  }

  plumbing.tanks().filter(tank => names.is_empty() or names.has(plumbing.places[tank].name))
}

fn chosen_period(log: ValveLog, options: RoutesOptions) -> Span {
  logged = log.period
  first = if options.since is some(since) { Int(since.time) } else { logged.start }
  last = if options.until is some(until) { Int(until.time) } else { logged.end - 1 }
  if first > last {
    fail bad_input(
      "the search would start at {times.format(first)}, and end earlier, at {times.format(last)}"
    )
  }

  if not logged.has(first) or not logged.has(last) {
    warn("the search goes outside the log, where the valves are unknown")
  }

  Span { start: first, end: last + 1 }
}

// What `routes` and `openings` both report on.
type Findings { log: ValveLog, plumbing: Diagram, period: Span, lost: Losses }
  claim every found in @lost.routes {
    route.is_possible(found.hops, @plumbing, @log.timeline, @lost.searched)
  }

fn follow_gas(log_file: cli.File, diagram_file: cli.File, options: RoutesOptions) -> Findings {
  log = read_log(log_file)
  plumbing = read_diagram(diagram_file, log)
  tanks = chosen_tanks(plumbing, options.tanks)
  period = chosen_period(log, options)
  lost = losses.find(plumbing, log, tanks, period)
  Findings { log, plumbing, period, lost }
}

fn routes(findings: Findings) -> Exit {
  Findings { log, plumbing, period, lost } = findings
  print(add => {
    add(report.route_count(lost.routes, period))
    for found in lost.routes { add(report.route(plumbing, found, lost.searched)) }
  })

  exit_for(log)
}

fn openings(findings: Findings) -> Exit {
  Findings { log, plumbing, period, lost } = findings
  found = openings.find(plumbing, log.timeline, lost, period)
  print(add => {
    add(report.opening_count(found, period))
    for opening in openings.to_look_into(found) {
      add(report.opening(plumbing, opening, lost.searched))
    }

    add(report.totals(plumbing, openings.totals(found)))
  })

  exit_for(log)
}

fn connections(log_file: cli.File, diagram_file: cli.File, at: When) -> Exit {
  log = read_log(log_file)
  plumbing = read_diagram(diagram_file, log)
  valves = states_at(log, at)
  text =
    report.connections(plumbing, connections.groups(plumbing, valves), not valves.has(:unknown))
  print(add => add(text))
  exit_for(log)
}

fn states(file: cli.File, options: StatesOptions) -> Exit {
  log = read_log(file)
  print(add => match options.at {
    some(at) => add(report.states(at.time, states_at(log, at)))
    none => for time in log.times_in(log.period) {
      add(report.states(time, log.timeline.states_at(time)))
    }
  })

  exit_for(log)
}

fn changes(file: cli.File, before: When, after: When) -> Exit {
  log = read_log(file)
  text = report.changes(states_at(log, before), states_at(log, after))
  print(add => add(text))
  exit_for(log)
}

fn compare(file: cli.File) -> Exit {
  bytes = read_bytes(file)
  log = decode_log(file, bytes)
  outcome = comparison.compare(bytes, log)
  print(add => add(report.comparison(outcome)))
  if outcome.agrees() { exit_for(log) } else { :readers_differ }
}

fn pack(scans: cli.FileOrDash, log: cli.File, options: PackOptions) -> Exit {
  bytes = io.reader_or_stdin(scans.path()).read_all() catch e { fail bad_input("{e.unquoted()}") }
  text = as_text(scans.text(), bytes)
  packed = packing.pack(text, options.snapshot_every) catch e {
    fail bad_input(match e {
      packing.Error(error) => "{scans.text()}: line {error.line}: {error.problem.message}"
      packing.NoScans(_) => "{scans.text()}: it has no scans"
    })
  }

  save_log(log, packed)
  :ok
}

fn excerpt(file: cli.File, first: When, last: When, new: cli.File, options: PackOptions) -> Exit {
  // A refusal writes no file, and nothing is saved but a finished excerpt.
  claim if fails Failure { exit: :bad_input, .. } { io.save_new never called }
  claim before io.save_new(_, saved, _) { excerpts.cut returned saved }

  log = read_log(file)
  bytes = excerpts.cut(log, first.time, last.time, options.snapshot_every) catch refusal {
    fail bad_input(match refusal {
      :outside_log(time) => "{times.format(time)} is outside the log"
      :backward => "the excerpt would start at {first}, and end earlier, at {last}"
      :unknown_valves(time) =>
        "damage leaves the valves unknown at {times.format(time)}, so that time can't be copied"
    })
  }

  save_log(new, bytes)
  exit_for(log)
}

fn run(command: Command) -> Exit {
  match command {
    :routes(log, diagram, options) => routes(follow_gas(log, diagram, options))
    :openings(log, diagram, options) => openings(follow_gas(log, diagram, options))
    :connections(log, diagram, at) => connections(log, diagram, at)
    :states(log, options) => states(log, options)
    :changes(log, before, after) => changes(log, before, after)
    :compare(log) => compare(log)
    :pack(scans, log, options) => pack(scans, log, options)
    :excerpt(log, first, last, new, options) => excerpt(log, first, last, new, options)
  }
}

fn warn(message: Str) { Log.line("valvelog: {system.unquoted_line(message)}") }

fn main() -> u8 {
  // A log is evidence, so the only way to write is to make a file that isn't there yet.
  claim never uses files except [files.read, io.save_new]

  command = cli.read<Command>("valvelog") catch e { return cli.report(e) }
  exit = run(command) catch failure {
    warn(failure.message)
    failure.exit
  }

  exit.code
}
