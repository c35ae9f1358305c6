// Tests of `states`, `changes` and `compare`, which need no diagram.
import server/scenarios { CommandResult, run_command, write_file }
import ../legacy { Legacy }
import ../main { at, outside_log_warning, refusal, scan_lines }
import ../samples { scan }
import ../times
import ./fixtures { damaged_result, with_bypass, with_short_logs }

test "states prints every record, or one time" with scenarios {
  with_short_logs(() => {
    expect run_command("states log")
      == CommandResult { stdout: "{at(1)} 100\n{at(2)} 000\n{at(3)} 010\n{at(4)} 011\n" }
    expect run_command("states log --at 2027-01-08T01:00:03.5+01:00")
      == CommandResult { stdout: "2027-01-08T00:00:03.500Z 010\n" }
    for outside in [at(0), at(5)] {
      expect run_command("states log --at {outside}")
        == CommandResult { stdout: "{outside} ???\n", stderr: outside_log_warning(outside) }
    }
  })
}

test "the valves are unknown from a millisecond after the last record" with scenarios {
  with_bypass(() => {
    after = "2027-01-08T15:00:00.001Z"
    expect run_command("states log --at {after}")
      == CommandResult { stdout: "{after} ?????\n", stderr: outside_log_warning(after) }
  })
}

test "a log or a time that can't be read is refused" with scenarios {
  with_short_logs(() => {
    expect run_command("states nothing") == refusal("nothing: no such file or folder")
    for text in ["not a log", scan_lines(["08:00 00000"])] {
      write_file("notes", text)
      expect run_command("states notes")
        == refusal("notes: it has no readable snapshot, so no valve's state is known")
    }

    late = run_command("states log --at noon")
    expect late.exit_code == 2 and late.stderr.contains("--at must be a time from 1970 on")
  })
}

test "changes lists the valves that differ, or might" with scenarios {
  with_short_logs(() => {
    expect run_command("changes log {at(1)} {at(3)}")
      == CommandResult { stdout: "valve 0: open -> closed\nvalve 1: closed -> open\n" }
    expect run_command("changes log {at(1)} {at(1)}")
      == CommandResult { stdout: "No valve differs.\n" }
    expect run_command("changes damaged {at(1)} {at(2)}") == damaged_result(
      "valve 0: open -> unknown\nvalve 1: closed -> unknown\nvalve 2: closed -> unknown\n"
    )
    expect run_command("changes damaged {at(2)} {at(3)}") == damaged_result(
      "valve 0: unknown -> unknown\nvalve 1: unknown -> unknown\nvalve 2: unknown -> unknown\n"
    )
  })
}

test "changes compares two times, whatever happened between them" with scenarios {
  with_bypass(() => {
    expect run_command("changes log 2027-01-08T09:20:00Z 2027-01-08T11:00:00Z") == CommandResult {
      stdout: """
        valve 1: open -> closed
        valve 2: open -> closed
        valve 3: closed -> open

        """,
    }
  })
}

test "compare checks the new reader against the old one" with scenarios {
  with_short_logs(() => {
    expect run_command("compare log")
      == CommandResult { stdout: "The readers agree on the whole log, which has 4 records.\n" }
    expect run_command("compare damaged") == damaged_result(
      "The readers agree on 1 record, up to the damage at byte 21 that stops the old one.\n"
    )
  })
}

// No log is known to make the readers differ, so the old one is made to give a wrong answer.
test "compare exits with 4 if the readers differ, even if the log is damaged" with scenarios {
  with_short_logs(() => {
    stdout = "The readers differ after 0 records.\nold: {at(1)} 101\nnew: {at(1)} 100\n"
    wrong = scan(times.parse(at(1)) else panic("it's a time"), "101")
    Legacy.read.answer_next(wrong)
    expect run_command("compare log") == CommandResult { exit_code: 4, stdout }
    Legacy.read.answer_next(wrong)
    expect run_command("compare damaged")
      == CommandResult { ..damaged_result(stdout), exit_code: 4 }
  })
}
