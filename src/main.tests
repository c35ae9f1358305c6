// The helpers of the tests in commands/, which run the real main, and the real C code, on a
// simulated machine.
import server/scenarios { CommandResult, run_command, write_file }
import ./legacy { SnapshotInterval }
import ./samples { frames_of, scan }

pub fn with_tool(scene: fn()) { scenarios.run(main, autostart: false, scene) }

pub fn refusal(message: Str) -> CommandResult {
  CommandResult { exit_code: 2, stderr: "valvelog: {message}\n" }
}

pub fn damage_warning(log: Str, offset: Size, when: Str) -> Text {
  "valvelog: {log}: a record is damaged or missing at byte {offset}, "
    + "so the valves are unknown {when}\n"
}

pub fn outside_log_warning(time: Str) -> Text {
  "valvelog: {time} is outside the log, so the valves are unknown\n"
}

pub const outside_search_warning =
  "valvelog: the search goes outside the log, where the valves are unknown\n"

// A scan is written as a row, such as "09:05 0110" or "09:05:30.250 0110". That's a time on this
// day, and a digit for each valve.
const day = "2027-01-08"

// Milliseconds into the day, as in 09:05:30.250.
fn time_of_day(ms: Int) -> Text { times.format(ms).trim_prefix("1970-01-01T").trim_suffix("Z") }

pub fn row_at(ms: Int, bits: Str) -> Text { "{time_of_day(ms)} {bits}" }

// Seconds into the day, as the program prints them.
pub fn at(seconds: Int) -> Text { "{day}T{time_of_day(seconds * 1000)}Z" }

// The rows as `pack` reads them.
pub fn scan_lines(rows: [Text]) -> Text {
  rows
    .map(row => {
      (time, some(bits)) = row.cut(' ') else panic("{row}")
      if time.count(":") == 1 { "{day}T{time}:00Z {bits}" } else { "{day}T{time}Z {bits}" }
    })
    .join("\n")
}

// The rows as the C writer writes them, without the program's help.
pub fn frames_for(rows: [Text], snapshot_every: SnapshotInterval) -> List<List<u8>> {
  scans = scan_lines(rows).lines().map(line => {
    (time, some(bits)) = line.cut(' ') else panic("{line}")
    scan(times.parse(time) else panic("{line}"), bits)
  })

  frames_of(scans, snapshot_every)
}

pub fn pack_rows(log: Str, rows: [Text], snapshot_every: SnapshotInterval = 100) {
  expect run_command("pack - {log} --snapshot-every {snapshot_every}", input: scan_lines(rows))
    == CommandResult {}
}

// Runs the scene with the diagram in the file `lab`, and the rows packed in `log`.
pub fn with_lab(plumbing: Str, rows: [Text], snapshot_every: SnapshotInterval = 100, scene: fn()) {
  with_tool(() => {
    write_file("lab", plumbing)
    pack_rows("log", rows, snapshot_every)
    scene()
  })
}

// The first line that `routes` prints, and the text of each route.
pub data PrintedRoutes { first_line: Text, routes: List<Text> }

pub fn printed_routes(ran: CommandResult) -> PrintedRoutes {
  parts = ran.stdout.trim_end().split_text("\n\n").map(part => copy part)
  PrintedRoutes { first_line: parts[0], routes: parts[1..] }
}
