// Tests of `excerpt`.
import server/scenarios { CommandResult, read_file, read_file_bytes, run_command }
import ../main { at, frames_for, pack_rows, refusal, row_at, scan_lines, with_tool }
import ../samples { joined }
import ./fixtures { damaged_result, with_short_logs }

// Writes `day.log`, which has a snapshot in every third record, and one at 22:30 with no change.
fn with_night_to_copy(scene: fn()) {
  rows: List<Text> = [
    "08:00 0000", "09:00 1000", "09:30 0000", "21:00 0010", "22:00 0011",
    "22:30 0011", "23:00:00.001 0110", "23:45 0000",
  ]

  with_tool(() => {
    pack_rows("day.log", rows, snapshot_every: 3)
    scene()
  })
}

test "excerpt copies one night, as a log that both readers read" with scenarios {
  with_night_to_copy(() => {
    expect run_command("excerpt day.log 2027-01-08T21:15:00Z 2027-01-08T23:00:00Z night.log")
      == CommandResult {}
    expect run_command("states night.log") == CommandResult {
      stdout: """
        2027-01-08T21:15:00.000Z 0010
        2027-01-08T22:00:00.000Z 0011
        2027-01-08T22:30:00.000Z 0011
        2027-01-08T23:00:00.000Z 0011

        """,
    }

    expect run_command("compare night.log")
      == CommandResult { stdout: "The readers agree on the whole log, which has 4 records.\n" }
  })
}

test "excerpt can start and end on a record, and takes --snapshot-every" with scenarios {
  rows: List<Text> = ["22:30:00.000 0011", "23:00:00.001 0110", "23:45:00.000 0000"]
  with_night_to_copy(() => {
    expect run_command(
      "excerpt day.log 2027-01-08T22:30:00Z 2027-01-08T23:45:00Z late.log --snapshot-every 2"
    ) == CommandResult {}
    expect run_command("states late.log") == CommandResult { stdout: "{scan_lines(rows)}\n" }
    pack_rows("packed.log", rows, snapshot_every: 2)
    expect read_file_bytes("late.log") == read_file_bytes("packed.log")
  })
}

test "excerpt spaces its snapshots as pack does, whatever its log did" with scenarios {
  rows = List.filled_by(250, second => row_at(second * 1000, "{second % 2}"))
  with_tool(() => {
    pack_rows("log", rows, snapshot_every: 7)
    expect run_command("excerpt log {at(5)} {at(249)} new") == CommandResult {}
    expect read_file_bytes("new") == joined(frames_for(rows[5..], snapshot_every: 100))
  })
}

test "excerpt refuses times outside the log or out of order, and writes nothing" with scenarios {
  with_night_to_copy(() => {
    expect run_command("excerpt day.log 2027-01-08T22:00:00Z 2027-01-08T23:45:00.001Z past.log")
      == refusal("2027-01-08T23:45:00.001Z is outside the log")
    expect run_command("excerpt day.log 2027-01-08T07:59:59.999Z 2027-01-08T22:00:00Z early.log")
      == refusal("2027-01-08T07:59:59.999Z is outside the log")
    expect run_command("excerpt day.log 2027-01-08T22:00:00.001Z 2027-01-08T22:00:00Z backward.log")
      == refusal(
        "the excerpt would start at 2027-01-08T22:00:00.001Z, "
          + "and end earlier, at 2027-01-08T22:00:00.000Z"
      )
    for name in ["past.log", "early.log", "backward.log"] { expect read_file(name) is none }
  })
}

test "excerpt refuses a log that can't be read, as the other commands do" with scenarios {
  with_short_logs(() => {
    for name in ["nothing", "lab"] {
      ran = run_command("excerpt {name} {at(1)} {at(1)} new")
      expect ran == run_command("states {name}") and ran.exit_code == 2
      expect read_file("new") is none
    }
  })
}

test "excerpt warns of damage elsewhere in the log, and exits with 1" with scenarios {
  with_short_logs(() => {
    expect run_command("excerpt damaged {at(4)} {at(4)} new") == damaged_result("")
    expect read_file_bytes("new") == joined(frames_for(["00:00:04 011"], snapshot_every: 100))
  })
}

test "excerpt refuses to copy across damage, and writes nothing" with scenarios {
  with_short_logs(() => {
    expect run_command("excerpt damaged {at(1)} {at(4)} new") == CommandResult {
      exit_code: 2,
      stderr: damaged_result("").stderr
        + "valvelog: damage leaves the valves unknown at 2027-01-08T00:00:01.001Z, "
        + "so that time can't be copied\n",
    }

    expect read_file("new") is none
  })
}

test "excerpt never replaces a log, even its own" with scenarios {
  with_short_logs(() => {
    for name in ["log", "damaged"] {
      before = read_file_bytes(name)
      expect run_command("excerpt log {at(2)} {at(3)} {name}")
        == CommandResult { exit_code: 3, stderr: "valvelog: {name}: it already exists\n" }
      expect read_file_bytes(name) == before
    }

    expect run_command("excerpt damaged {at(4)} {at(4)} log").exit_code == 3
  })
}

test "of two excerpts at once, only one writes the log" with scenarios {
  with_short_logs(() => {
    scenarios.check_concurrent("excerpt log {at(1)} {at(2)} new", "excerpt log {at(3)} {at(4)} new")
  })
}

test "whatever fails, excerpt leaves a whole log or none" with scenarios {
  with_short_logs(() => {
    scenarios.check_all_or_nothing("excerpt log {at(2)} {at(4)} new", reads: ["states new"])
  })
}
