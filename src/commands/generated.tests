// Runs the commands on generated labs, and checks all that they print against the model in
// labs.tests.
import random
import server/scenarios { run_command, write_file }
import ../labs { Inquiry, Leak, Wait, busy_inquiry }
import ../main { PrintedRoutes, printed_routes, with_tool }
import ../samples { ShortInterval, broken_off, frames_of, joined, scan }
import ../times

// Writes the inquiry's log with the C writer, and cuts the record of each row that's unknown. The
// rows from there to the next snapshot become unknown too, and all are moved to begin at `start`.
fn write_generated_log(edit inquiry: Inquiry, snapshot_every: ShortInterval, start: Size = 0) {
  scans = List.filled_by(inquiry.rows.size, time => scan(start + time, inquiry.rows[time]))
  var frames = frames_of(scans, snapshot_every), is_lost = false
  for time, edit row in inquiry.rows {
    if row.has('?') { frames[time] = broken_off(frames[time]) }
    is_lost = row.has('?') or (is_lost and time % snapshot_every != 0)
    if is_lost { row = labs.unknown_row }
  }

  for _ in 0..start { inquiry.rows.insert(0, labs.unknown_row) }
  write_file("log", joined(frames))
}

fn number_in(text: Str) -> Size { Size(text.to_int() else panic("{text} isn't a number")) }

// Reads the times of a stage, which begins as in "  from the start to 1970-01-01T00:00:00.002Z".
fn times_in(text: Str, inquiry: Inquiry) -> (Int, Int) {
  (from, some(to)) = text.trim_prefix("  from ").cut_text(" to ") else panic("{text}")
  start = if from == "the start" { inquiry.start } else { times.parse(from) else panic("{from}") }
  end = if to == "the end" { inquiry.end } else { times.parse(to) else panic("{to}") }
  (start, end)
}

// Follows a printed route as its reader would, and checks all that it says against the lab.
fn follow_printed(text: Str, inquiry: Inquiry) -> Leak {
  lines = text.lines()
  tank = number_in(lines[0].cut(' ').0)
  var place = tank, outlet = 0, stages = List<(Int, Int)>(), is_all_open = true, wait = ""
  var waits = List<Wait>()
  for line in lines[1..] {
    if line.starts_with("    waits") {
      wait += line
      continue
    }

    (when, some(way)) = line.cut_text(": ") else panic("{line}")
    (start, end) = times_in(when, inquiry)
    (last_start, last_end) = stages.last() else (start, start)
    expect last_start <= start < end
    expect wait
      == if start > last_end { "    waits in {place} for {start - last_end}ms" } else { "" }
    wait.clear()
    if not stages.is_empty() { waits.push(Wait { place, since: last_start, until: start }) }
    stages.push((start, end))

    words = way.words().list()
    expect words[0] == "{place}"
    for hop in words[1..].chunks(2) {
      name = hop[0].trim_prefix("-[v").trim_suffix("]->")
      (valve, target) = (number_in(name.trim_suffix("?")), number_in(hop[1]))
      expect inquiry.valves.has(valve) and not labs.is_vent(place)
      expect [(place, target), (target, place)].has(inquiry.lab.ends(valve))
      for time in start..end {
        expect inquiry.symbol_at(valve, time) == if name.has('?') { '?' } else { '1' }
      }

      if name.has('?') { is_all_open = false }
      place = target
      outlet = valve
    }
  }

  manner = if stages.size == 1 { "directly" } else { "in {stages.size} stages" }
  doubt = if is_all_open { "" } else { ", if the valves marked ? were open" }
  expect lines[0] == "{tank} to {place}, {manner}{doubt}"
  expect labs.is_vent(place) and wait == ""
  Leak { tank, leaves: stages[0], waits, outlet, vents: stages[stages.size - 1], is_all_open }
}

// Runs `routes` for the inquiry's tanks.
fn run_routes(inquiry: Inquiry, options: Str, is_damaged: Bool) -> PrintedRoutes {
  only = if inquiry.tanks is [tank] { "--tank {tank}" } else { "" }
  ran = run_command("routes log lab {options} {only}")
  expect ran.exit_code == if is_damaged { 1 } else { 0 }
  printed_routes(ran)
}

fn first_line(inquiry: Inquiry, leaks: [Leak]) -> Text {
  certain = leaks.count(leak => leak.is_all_open)
  "From {times.format(inquiry.start)} through {times.format(inquiry.end - 1)}: "
    + "{certain.with_noun("route", "routes")} through open valves, "
    + "and {leaks.size - certain} through unknown ones."
}

test "all that routes prints is true of the lab, and it misses no way out" (
  lab_seed: u64,
  seed: u64,
  snapshot_every: ShortInterval,
) with scenarios {
  with_tool(() => {
    var inquiry = busy_inquiry(lab_seed).varied(seed)
    write_generated_log(edit inquiry, snapshot_every)
    write_file("lab", inquiry.plumbing())
    is_damaged = inquiry.rows.has(labs.unknown_row)
    (since, until) = (times.format(inquiry.start), times.format(inquiry.end - 1))

    searched = Inquiry { ..inquiry, start: 0 }
    PrintedRoutes { first_line: count, routes } = run_routes(inquiry, "--until {until}", is_damaged)
    leaks = routes.map(text => follow_printed(text, searched))
    searched.expect_leaks(leaks)
    expect count == first_line(searched, leaks)

    // All that --since does is to leave out the routes whose last stage is over.
    PrintedRoutes { first_line: kept_count, routes: kept } =
      run_routes(inquiry, "--since {since} --until {until}", is_damaged)
    kept_leaks = kept.map(text => follow_printed(text, searched))
    searched.expect_none_missed(kept_leaks, since: inquiry.start)
    expect kept == routes.filter(text => follow_printed(text, searched).vents.1 > inquiry.start)
    expect kept_count == first_line(inquiry, kept_leaks)
  })
}

test "any period shows each loss that the whole log shows in it, and no route that's over" (
  lab_seed: u64,
  seed: u64,
  snapshot_every: ShortInterval,
) with scenarios {
  with_tool(() => {
    var whole = busy_inquiry(lab_seed).varied(seed)
    whole.start = 3
    write_generated_log(edit whole, snapshot_every, whole.start)
    write_file("lab", whole.plumbing())
    is_damaged = whole.rows[whole.start..].has(labs.unknown_row)
    PrintedRoutes { first_line: count, routes } = run_routes(whole, "", is_damaged)
    last = count.words().list()[3].trim_suffix(":")
    whole.end = 1 + (times.parse(last) else panic("{count}"))
    losses = routes.map(text => follow_printed(text, whole))

    // Either end of the period may be before the log, in it or after it.
    var rng = random.new(~seed)
    (one, other) = (rng.below(whole.end + 3), rng.below(whole.end + 3))
    (since, until) = (min(one, other), max(one, other))
    options = "--since {times.format(since)} --until {times.format(until)}"
    searched = Inquiry { ..whole, start: min(whole.start, since), end: until + 1 }
    listed =
      run_routes(whole, options, is_damaged).routes.map(text => follow_printed(text, searched))

    for leak in listed { expect leak.vents.0 <= until and since < leak.vents.1 }
    for loss in losses {
      for time in max(since, loss.vents.0)..min(until + 1, loss.vents.1) {
        expect listed.any(leak => {
          leak.vents_at(loss.tank, time, loss.outlet) and (leak.is_all_open or not loss.is_all_open)
        })
      }
    }

    if since <= whole.start { searched.expect_leaks(listed) }
  })
}

test "connections prints the groups that a flood of the lab finds" (
  lab_seed: u64,
  seed: u64,
  snapshot_every: ShortInterval,
) with scenarios {
  with_tool(() => {
    var inquiry = busy_inquiry(lab_seed).varied(seed)
    write_generated_log(edit inquiry, snapshot_every)
    write_file("lab", inquiry.plumbing())

    time = inquiry.start
    var lines = List<Text>()
    if inquiry.symbol_at(0, time) == '?' {
      lines.push("The valves are unknown, so this is what may be connected.")
    }

    for origin in inquiry.places.filter(place => not labs.is_vent(place)) {
      reach = inquiry.reach(origin, time)
      members = reach.filter(place => not labs.is_vent(place)).map(place => "{place}")
      vents = reach.filter(place => labs.is_vent(place)).map(place => "{place}")
      outlet = if vents.is_empty() { "not vented" } else { "open to {vents.join(", ")}" }
      lines.push_unique("{members.join(", ")}: {outlet}")
    }

    expect run_command("connections log lab {times.format(time)}").stdout == lines.join("\n") + "\n"
  })
}
