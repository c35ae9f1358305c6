// The helpers of the tests in commands/, which run the real main, and the real C code, on a
// simulated machine.
import random
import server/scenarios { CommandResult, read_file_bytes, run_command, write_file }
import ./labs { Inquiry, Leak, Wait, busy_inquiry }
import ./legacy { SnapshotInterval }
import ./samples { ShortInterval, broken_off, frames_of, joined, scan }
import ./commands/fixtures {
  damaged_result, example_lab, purges_lab, that_night, with_gas_let_back, with_purges,
  with_short_logs,
}

pub fn with_tool(scene: fn()) { scenarios.run(main, autostart: false, scene) }

pub fn refusal(message: Str) -> CommandResult {
  CommandResult { exit_code: 2, stderr: "valvelog: {message}\n" }
}

pub fn damage_warning(log: Str, offset: Size, when: Str) -> Text {
  "valvelog: {log}: a record is damaged or missing at byte {offset}, "
    + "so the valves are unknown {when}\n"
}

pub fn outside_log_warning(time: Str) -> Text {
  "valvelog: {time} is outside the log, so the valves are unknown\n"
}

pub const outside_search_warning =
  "valvelog: the search goes outside the log, where the valves are unknown\n"

// A scan is written as a row, such as "09:05 0110" or "09:05:30.250 0110". That's a time on this
// day, and a digit for each valve.
const day = "2027-01-08"

// Milliseconds into the day, as in 09:05:30.250.
fn time_of_day(ms: Int) -> Text { times.format(ms).trim_prefix("1970-01-01T").trim_suffix("Z") }

pub fn row_at(ms: Int, bits: Str) -> Text { "{time_of_day(ms)} {bits}" }

// Seconds into the day, as the program prints them.
pub fn at(seconds: Int) -> Text { "{day}T{time_of_day(seconds * 1000)}Z" }

// The rows as `pack` reads them.
pub fn scan_lines(rows: [Text]) -> Text {
  rows
    .map(row => {
      (time, some(bits)) = row.cut(' ') else panic("{row}")
      if time.count(":") == 1 { "{day}T{time}:00Z {bits}" } else { "{day}T{time}Z {bits}" }
    })
    .join("\n")
}

// The rows as the C writer writes them, without the program's help.
pub fn frames_for(rows: [Text], snapshot_every: SnapshotInterval) -> List<List<u8>> {
  scans = scan_lines(rows).lines().map(line => {
    (time, some(bits)) = line.cut(' ') else panic("{line}")
    scan(times.parse(time) else panic("{line}"), bits)
  })

  frames_of(scans, snapshot_every)
}

pub fn pack_rows(log: Str, rows: [Text], snapshot_every: SnapshotInterval = 100) {
  expect run_command("pack - {log} --snapshot-every {snapshot_every}", input: scan_lines(rows))
    == CommandResult {}
}

// Runs the scene with the diagram in the file `lab`, and the rows packed in `log`.
pub fn with_lab(plumbing: Str, rows: [Text], snapshot_every: SnapshotInterval = 100, scene: fn()) {
  with_tool(() => {
    write_file("lab", plumbing)
    pack_rows("log", rows, snapshot_every)
    scene()
  })
}

// The first line that `routes` prints, and the text of each route.
pub data PrintedRoutes { first_line: Text, routes: List<Text> }

pub fn printed_routes(ran: CommandResult) -> PrintedRoutes {
  parts = ran.stdout.trim_end().split_text("\n\n").map(part => copy part)
  PrintedRoutes { first_line: parts[0], routes: parts[1..] }
}

test "states goes on past damage, and exits with 1" with scenarios {
  with_short_logs(() => {
    expect run_command("states damaged")
      == damaged_result("{at(1)} 100\n2027-01-08T00:00:01.001Z ???\n{at(4)} 011\n")
  })
}

test "each run of damage gets its own warning" with scenarios {
  frames = frames_for(List.filled_by(5, second => row_at(second * 1000, "1")), snapshot_every: 1)
  with_tool(() => {
    write_file("log", joined([frames[0], frames[2], frames[4]]))
    expect run_command("states log --at {at(2)}") == CommandResult {
      exit_code: 1,
      stdout: "{at(2)} 1\n",
      stderr: damage_warning("log", 21, "after {at(0)} until {at(2)}")
        + damage_warning("log", 41, "after {at(2)} until {at(4)}"),
    }
  })
}

test "routes marks the valves that damage leaves unknown" with scenarios {
  with_short_logs(() => {
    expect run_command("routes damaged lab --tank dewar") == damaged_result("""
      From {at(1)} through {at(4)}: 1 route through open valves, and 2 through unknown ones.

      dewar to roof, directly, if the valves marked ? were open
        from 2027-01-08T00:00:01.001Z to {at(4)}: dewar -[fill?]-> line -[relief?]-> roof

      dewar to roof, in 2 stages
        from the start to 2027-01-08T00:00:01.001Z: dewar -[fill]-> line
          waits in line for 2.999s
        from {at(4)} to the end: line -[relief]-> roof

      dewar to roof, in 2 stages, if the valves marked ? were open
        from 2027-01-08T00:00:01.001Z to {at(4)}: dewar -[fill?]-> line
        from {at(4)} to the end: line -[relief]-> roof

      """)
  })
}

test "openings lists the worst first, and sets the routine ones aside" with scenarios {
  with_purges(() => {
    expect run_command("openings log lab") == CommandResult {
      stdout: """
        From 2027-01-08T08:00:00.000Z through 2027-01-08T23:45:00.000Z: 4 openings to look into, and 2 routine.

        relief to roof, from 2027-01-08T22:00:00.000Z to 2027-01-08T23:30:00.000Z
          open 1h30m0s, draining 1h30m0s, unknown 0s
          gas from dewar (30m0s), cryostat (1h30m0s)

        purge to roof, from 2027-01-08T14:00:00.000Z to 2027-01-08T14:20:00.000Z
          open 20m0s, draining 10m0s, unknown 0s
          gas from dewar (10m0s), cryostat

        purge to roof, from 2027-01-08T11:12:00.000Z to 2027-01-08T11:13:00.001Z
          open 1m0.001s, draining 0s, unknown 0s
          gas from dewar, cryostat

        purge to roof, from 2027-01-08T23:44:40.000Z to the end
          open 20s, draining 0s, unknown 0s
          gas from dewar, cryostat

        Totals
          relief: 1 opening (0 routine), open 1h30m0s, draining 1h30m0s, unknown 0s
          purge: 5 openings (2 routine), open 23m5.001s, draining 10m45s, unknown 0s

        """,
    }
  })
}

test "openings measures within the period, and judges the whole opening" with scenarios {
  with_purges(() => {
    expect run_command("openings log lab --since 2027-01-08T16:00:15Z --until 2027-01-08T22:00:20Z")
      == CommandResult {
        stdout: """
          From 2027-01-08T16:00:15.000Z through 2027-01-08T22:00:20.000Z: 1 opening to look into, and 1 routine.

          relief to roof, from 2027-01-08T22:00:00.000Z to the end
            open 20s, draining 20s, unknown 0s
            gas from dewar, cryostat (20s)

          Totals
            relief: 1 opening (0 routine), open 20s, draining 20s, unknown 0s
            purge: 1 opening (1 routine), open 30s, draining 30s, unknown 0s

          """,
      }
  })
}

test "openings runs on past the log's end, where the outlets are unknown" with scenarios {
  with_purges(() => {
    expect run_command("openings log lab --since 2027-01-08T23:40:00Z --until 2027-01-09T00:15:00Z")
      == CommandResult {
        stdout: """
          From 2027-01-08T23:40:00.000Z through 2027-01-09T00:15:00.000Z: 2 openings to look into, and 0 routine.

          purge to roof, from 2027-01-08T23:44:40.000Z to the end
            open 20.001s, draining 0s, unknown 29m59.999s
            gas from dewar, cryostat

          relief to roof, from 2027-01-08T23:45:00.001Z to the end
            open 0s, draining 0s, unknown 29m59.999s
            gas from dewar?, cryostat?

          Totals
            relief: 1 opening (0 routine), open 0s, draining 0s, unknown 29m59.999s
            purge: 1 opening (0 routine), open 20.001s, draining 0s, unknown 29m59.999s

          """,
        stderr: outside_search_warning,
      }
  })
}

test "openings prints one line if no opening counts" with scenarios {
  with_purges(() => {
    expect run_command("openings log lab --since 2027-01-08T08:00:00Z --until 2027-01-08T09:31:00Z")
      == CommandResult {
        stdout: """
          From 2027-01-08T08:00:00.000Z through 2027-01-08T09:31:00.000Z: 0 openings to look into, and 0 routine.

          """,
      }
  })
}

test "openings refuses a routine line for a valve that isn't an outlet" with scenarios {
  with_purges(() => {
    write_file("wrong", "{purges_lab}\nroutine fill 60")
    expect run_command("openings log wrong")
      == refusal("wrong: line 13: fill isn't an outlet, since neither of its ends is a vent")
  })
}

test "openings has the refusals, warnings and exit codes of routes" with scenarios {
  with_short_logs(() => {
    write_file("partial", "tank dewar\nvent roof\nvalve 1 relief dewar roof")
    for arguments in [
      "damaged lab",
      "log partial",
      "lab lab",
      "log nothing",
      "log lab --tank line",
      "log lab --since {at(0)}",
      "log lab --since {at(5)}",
    ] {
      (ran, expected) = (run_command("openings {arguments}"), run_command("routes {arguments}"))
      expect ran.stderr == expected.stderr and not ran.stderr.is_empty()
      expect ran.exit_code == expected.exit_code
      expect ran.stdout.is_empty() == expected.stdout.is_empty()
    }
  })
}

test "the counts of openings group their digits" with scenarios {
  // Every other opening lasts for two seconds, and the rest for one.
  cycle: List<Str> = ["0", "1", "0", "1", "1"]
  rows = List.filled_by(5001, second => row_at(second * 1000, cycle[second % 5]))
  plumbing = "tank dewar\nvent roof\nvalve 0 relief dewar roof\nroutine relief 1"
  with_lab(plumbing, rows, scene: () => {
    stdout = run_command("openings log lab").stdout
    expect stdout.lines()[0]
      == "From {at(0)} through {at(5000)}: 1,000 openings to look into, and 1,000 routine."
    expect stdout.lines().last()
      == "  relief: 2,000 openings (1,000 routine), open 50m0s, draining 50m0s, unknown 0s"
  })
}

fn overwrite_byte(name: Str, offset: Size) {
  var bytes = read_file_bytes(name) else panic("{name} is missing")
  bytes[offset] = 'x'
  write_file(name, bytes)
}

test "after damage, a log lasts until its last sound record" with scenarios {
  rows: List<Text> = [
    "09:00 000000", "09:05 000001", "09:10 000000", "22:00 100010", "23:00 000000",
  ]
  stderr = damage_warning("log", 21, "after 2027-01-08T09:00:00.000Z to the end")
  with_lab(example_lab, rows, scene: () => {
    overwrite_byte("log", 25)
    expect run_command("openings log lab") == CommandResult {
      exit_code: 1,
      stderr,
      stdout: """
        From 2027-01-08T09:00:00.000Z through 2027-01-08T23:00:00.000Z: 2 openings to look into, and 0 routine.

        purge to roof, from 2027-01-08T09:00:00.001Z to the end
          open 0s, draining 0s, unknown 13h59m59.999s
          gas from dewar?, cryostat?, bag?

        relief to roof, from 2027-01-08T09:00:00.001Z to the end
          open 0s, draining 0s, unknown 13h59m59.999s
          gas from dewar?, cryostat?, bag?

        Totals
          purge: 1 opening (0 routine), open 0s, draining 0s, unknown 13h59m59.999s
          relief: 1 opening (0 routine), open 0s, draining 0s, unknown 13h59m59.999s

        """,
    }

    expect run_command("states log").stdout == """
      2027-01-08T09:00:00.000Z 000000
      2027-01-08T09:00:00.001Z ??????
      2027-01-08T23:00:00.000Z ??????

      """

    // No command says that the evening is outside the log.
    evening = "2027-01-08T21:00:00.000Z"
    for command in [
      "routes log lab --since {evening}",
      "connections log lab {evening}",
      "states log --at {evening}",
      "changes log {evening} {evening}",
    ] {
      expect run_command(command).stderr == stderr
    }

    expect run_command("excerpt log {evening} {evening} new") == CommandResult {
      exit_code: 2,
      stderr: stderr
        + "valvelog: damage leaves the valves unknown at {evening}, so that time can't be copied\n",
    }
  })
}

test "if its first snapshot is damaged, a log starts at its first sound record" with scenarios {
  rows: List<Text> = ["09:00 000000", "09:05 100010", "10:05 000000", "11:00 000000"]
  with_lab(example_lab, rows, snapshot_every: 3, () => {
    overwrite_byte("log", 5)
    expect run_command("states log").stdout
      == "2027-01-08T09:05:00.000Z ??????\n2027-01-08T11:00:00.000Z 000000\n"
    expect run_command("openings log lab").stdout
      .contains("  purge: 1 opening (0 routine), open 0s, draining 0s, unknown 1h55m0s\n")
  })
}

test "two logs that are joined in the wrong order cover the time of both" with scenarios {
  with_lab(example_lab, ["21:00 000000", "22:00 000000"], scene: () => {
    pack_rows("morning", ["09:00 000000", "09:05 100010", "10:05 000000"])
    write_file("log", joined(["log", "morning"].filter_map(name => read_file_bytes(name))))
    expect run_command("states log").stdout == """
      2027-01-08T09:00:00.000Z ??????
      2027-01-08T21:00:00.000Z 000000
      2027-01-08T22:00:00.000Z 000000
      2027-01-08T22:00:00.001Z ??????

      """
    expect run_command("openings log lab").stdout
      .contains("  purge: 2 openings (0 routine), open 0s, draining 0s, unknown 12h0m0s\n")
    expect run_command("compare log") == CommandResult {
      exit_code: 1,
      stdout: "The readers agree on 2 records, up to the damage at byte 38 that stops the old one.\n",
      stderr: damage_warning("log", 38, "after 2027-01-08T22:00:00.000Z to the end"),
    }
  })
}

test "after damage, the loss of gas that came back from the bag is reported" with scenarios {
  with_gas_let_back(() => {
    overwrite_byte("log", 25)
    expect run_command("routes log lab --tank dewar {that_night}").stdout == """
      From 2027-01-08T21:00:00.000Z through 2027-01-08T23:00:00.000Z: 0 routes through open valves, and 1 through unknown ones.

      dewar to roof, in 3 stages, if the valves marked ? were open
        from 2027-01-08T09:00:00.001Z to 2027-01-08T09:10:00.000Z: dewar -[supply?]-> transfer-line -[inlet?]-> cryostat -[boil-off?]-> return-line -[recovery?]-> bag
          waits in bag for 40m0s
        from 2027-01-08T09:50:00.000Z to 2027-01-08T10:00:00.000Z: bag -[recovery]-> return-line -[boil-off]-> cryostat -[inlet]-> transfer-line
          waits in transfer-line for 12h0m0s
        from 2027-01-08T22:00:00.000Z to 2027-01-08T23:00:00.000Z: transfer-line -[purge]-> roof

      """
    expect run_command("openings log lab --tank dewar {that_night}").stdout == """
      From 2027-01-08T21:00:00.000Z through 2027-01-08T23:00:00.000Z: 1 opening to look into, and 0 routine.

      purge to roof, from 2027-01-08T22:00:00.000Z to 2027-01-08T23:00:00.000Z
        open 1h0m0s, draining 0s, unknown 0s
        gas from dewar?

      Totals
        purge: 1 opening (0 routine), open 1h0m0s, draining 0s, unknown 0s

      """
  })
}

// Writes the inquiry's log with the C writer, and cuts the record of each row that's unknown. The
// rows from there to the next snapshot become unknown too, and all are moved to begin at `start`.
fn write_generated_log(edit inquiry: Inquiry, snapshot_every: ShortInterval, start: Size = 0) {
  scans = List.filled_by(inquiry.rows.size, time => scan(start + time, inquiry.rows[time]))
  var frames = frames_of(scans, snapshot_every), is_lost = false
  for time, edit row in inquiry.rows {
    if row.has('?') { frames[time] = broken_off(frames[time]) }
    is_lost = row.has('?') or (is_lost and time % snapshot_every != 0)
    if is_lost { row = labs.unknown_row }
  }

  for _ in 0..start { inquiry.rows.insert(0, labs.unknown_row) }
  write_file("log", joined(frames))
}

fn number_in(text: Str) -> Size { Size(text.to_int() else panic("{text} isn't a number")) }

// Reads the times of a stage, which begins as in "  from the start to 1970-01-01T00:00:00.002Z".
fn times_in(text: Str, inquiry: Inquiry) -> (Int, Int) {
  (from, some(to)) = text.trim_prefix("  from ").cut_text(" to ") else panic("{text}")
  start = if from == "the start" { inquiry.start } else { times.parse(from) else panic("{from}") }
  end = if to == "the end" { inquiry.end } else { times.parse(to) else panic("{to}") }
  (start, end)
}

// Follows a printed route as its reader would, and checks all that it says against the lab.
fn follow_printed(text: Str, inquiry: Inquiry) -> Leak {
  lines = text.lines()
  tank = number_in(lines[0].cut(' ').0)
  var place = tank, outlet = 0, stages = List<(Int, Int)>(), is_all_open = true, wait = ""
  var waits = List<Wait>()
  for line in lines[1..] {
    if line.starts_with("    waits") {
      wait += line
      continue
    }

    (when, some(way)) = line.cut_text(": ") else panic("{line}")
    (start, end) = times_in(when, inquiry)
    (last_start, last_end) = stages.last() else (start, start)
    expect last_start <= start < end
    expect wait
      == if start > last_end { "    waits in {place} for {start - last_end}ms" } else { "" }
    wait.clear()
    if not stages.is_empty() { waits.push(Wait { place, since: last_start, until: start }) }
    stages.push((start, end))

    words = way.words().list()
    expect words[0] == "{place}"
    for hop in words[1..].chunks(2) {
      name = hop[0].trim_prefix("-[v").trim_suffix("]->")
      (valve, target) = (number_in(name.trim_suffix("?")), number_in(hop[1]))
      expect inquiry.valves.has(valve) and not labs.is_vent(place)
      expect [(place, target), (target, place)].has(inquiry.lab.ends(valve))
      for time in start..end {
        expect inquiry.symbol_at(valve, time) == if name.has('?') { '?' } else { '1' }
      }

      if name.has('?') { is_all_open = false }
      place = target
      outlet = valve
    }
  }

  manner = if stages.size == 1 { "directly" } else { "in {stages.size} stages" }
  doubt = if is_all_open { "" } else { ", if the valves marked ? were open" }
  expect lines[0] == "{tank} to {place}, {manner}{doubt}"
  expect labs.is_vent(place) and wait == ""
  Leak { tank, leaves: stages[0], waits, outlet, vents: stages[stages.size - 1], is_all_open }
}

// Runs `routes` for the inquiry's tanks.
fn run_routes(inquiry: Inquiry, options: Str, is_damaged: Bool) -> PrintedRoutes {
  only = if inquiry.tanks is [tank] { "--tank {tank}" } else { "" }
  ran = run_command("routes log lab {options} {only}")
  expect ran.exit_code == if is_damaged { 1 } else { 0 }
  printed_routes(ran)
}

fn first_line(inquiry: Inquiry, leaks: [Leak]) -> Text {
  certain = leaks.count(leak => leak.is_all_open)
  "From {times.format(inquiry.start)} through {times.format(inquiry.end - 1)}: "
    + "{certain.with_noun("route", "routes")} through open valves, "
    + "and {leaks.size - certain} through unknown ones."
}

test "all that routes prints is true of the lab, and it misses no way out" (
  lab_seed: u64,
  seed: u64,
  snapshot_every: ShortInterval,
) with scenarios {
  with_tool(() => {
    var inquiry = busy_inquiry(lab_seed).varied(seed)
    write_generated_log(edit inquiry, snapshot_every)
    write_file("lab", inquiry.plumbing())
    is_damaged = inquiry.rows.has(labs.unknown_row)
    (since, until) = (times.format(inquiry.start), times.format(inquiry.end - 1))

    searched = Inquiry { ..inquiry, start: 0 }
    PrintedRoutes { first_line: count, routes } = run_routes(inquiry, "--until {until}", is_damaged)
    leaks = routes.map(text => follow_printed(text, searched))
    searched.expect_leaks(leaks)
    expect count == first_line(searched, leaks)

    // All that --since does is to leave out the routes whose last stage is over.
    PrintedRoutes { first_line: kept_count, routes: kept } =
      run_routes(inquiry, "--since {since} --until {until}", is_damaged)
    kept_leaks = kept.map(text => follow_printed(text, searched))
    searched.expect_none_missed(kept_leaks, since: inquiry.start)
    expect kept == routes.filter(text => follow_printed(text, searched).vents.1 > inquiry.start)
    expect kept_count == first_line(inquiry, kept_leaks)
  })
}

test "any period shows each loss that the whole log shows in it, and no route that's over" (
  lab_seed: u64,
  seed: u64,
  snapshot_every: ShortInterval,
) with scenarios {
  with_tool(() => {
    var whole = busy_inquiry(lab_seed).varied(seed)
    whole.start = 3
    write_generated_log(edit whole, snapshot_every, whole.start)
    write_file("lab", whole.plumbing())
    is_damaged = whole.rows[whole.start..].has(labs.unknown_row)
    PrintedRoutes { first_line: count, routes } = run_routes(whole, "", is_damaged)
    last = count.words().list()[3].trim_suffix(":")
    whole.end = 1 + (times.parse(last) else panic("{count}"))
    losses = routes.map(text => follow_printed(text, whole))

    // Either end of the period may be before the log, in it or after it.
    var rng = random.new(~seed)
    (one, other) = (rng.below(whole.end + 3), rng.below(whole.end + 3))
    (since, until) = (min(one, other), max(one, other))
    options = "--since {times.format(since)} --until {times.format(until)}"
    searched = Inquiry { ..whole, start: min(whole.start, since), end: until + 1 }
    listed =
      run_routes(whole, options, is_damaged).routes.map(text => follow_printed(text, searched))

    for leak in listed { expect leak.vents.0 <= until and since < leak.vents.1 }
    for loss in losses {
      for time in max(since, loss.vents.0)..min(until + 1, loss.vents.1) {
        expect listed.any(leak => {
          leak.vents_at(loss.tank, time, loss.outlet) and (leak.is_all_open or not loss.is_all_open)
        })
      }
    }

    if since <= whole.start { searched.expect_leaks(listed) }
  })
}

test "connections prints the groups that a flood of the lab finds" (
  lab_seed: u64,
  seed: u64,
  snapshot_every: ShortInterval,
) with scenarios {
  with_tool(() => {
    var inquiry = busy_inquiry(lab_seed).varied(seed)
    write_generated_log(edit inquiry, snapshot_every)
    write_file("lab", inquiry.plumbing())

    time = inquiry.start
    var lines = List<Text>()
    if inquiry.symbol_at(0, time) == '?' {
      lines.push("The valves are unknown, so this is what may be connected.")
    }

    for origin in inquiry.places.filter(place => not labs.is_vent(place)) {
      reach = inquiry.reach(origin, time)
      members = reach.filter(place => not labs.is_vent(place)).map(place => "{place}")
      vents = reach.filter(place => labs.is_vent(place)).map(place => "{place}")
      outlet = if vents.is_empty() { "not vented" } else { "open to {vents.join(", ")}" }
      lines.push_unique("{members.join(", ")}: {outlet}")
    }

    expect run_command("connections log lab {times.format(time)}").stdout == lines.join("\n") + "\n"
  })
}
