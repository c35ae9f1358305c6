// Tests of `openings`.
import server/scenarios { CommandResult, run_command, write_file }
import ../main { at, outside_search_warning, refusal, row_at, with_lab }
import ./fixtures { purges_lab, with_purges, with_short_logs }

test "openings lists the worst first, and sets the routine ones aside" with scenarios {
  with_purges(() => {
    expect run_command("openings log lab") == CommandResult {
      stdout: """
        From 2027-01-08T08:00:00.000Z through 2027-01-08T23:45:00.000Z: 4 openings to look into, and 2 routine.

        relief to roof, from 2027-01-08T22:00:00.000Z to 2027-01-08T23:30:00.000Z
          open 1h30m0s, draining 1h30m0s, unknown 0s
          gas from dewar (30m0s), cryostat (1h30m0s)

        purge to roof, from 2027-01-08T14:00:00.000Z to 2027-01-08T14:20:00.000Z
          open 20m0s, draining 10m0s, unknown 0s
          gas from dewar (10m0s), cryostat

        purge to roof, from 2027-01-08T11:12:00.000Z to 2027-01-08T11:13:00.001Z
          open 1m0.001s, draining 0s, unknown 0s
          gas from dewar, cryostat

        purge to roof, from 2027-01-08T23:44:40.000Z to the end
          open 20s, draining 0s, unknown 0s
          gas from dewar, cryostat

        Totals
          relief: 1 opening (0 routine), open 1h30m0s, draining 1h30m0s, unknown 0s
          purge: 5 openings (2 routine), open 23m5.001s, draining 10m45s, unknown 0s

        """,
    }
  })
}

test "openings measures within the period, and judges the whole opening" with scenarios {
  with_purges(() => {
    expect run_command("openings log lab --since 2027-01-08T16:00:15Z --until 2027-01-08T22:00:20Z")
      == CommandResult {
        stdout: """
          From 2027-01-08T16:00:15.000Z through 2027-01-08T22:00:20.000Z: 1 opening to look into, and 1 routine.

          relief to roof, from 2027-01-08T22:00:00.000Z to the end
            open 20s, draining 20s, unknown 0s
            gas from dewar, cryostat (20s)

          Totals
            relief: 1 opening (0 routine), open 20s, draining 20s, unknown 0s
            purge: 1 opening (1 routine), open 30s, draining 30s, unknown 0s

          """,
      }
  })
}

test "openings runs on past the log's end, where the outlets are unknown" with scenarios {
  with_purges(() => {
    expect run_command("openings log lab --since 2027-01-08T23:40:00Z --until 2027-01-09T00:15:00Z")
      == CommandResult {
        stdout: """
          From 2027-01-08T23:40:00.000Z through 2027-01-09T00:15:00.000Z: 2 openings to look into, and 0 routine.

          purge to roof, from 2027-01-08T23:44:40.000Z to the end
            open 20.001s, draining 0s, unknown 29m59.999s
            gas from dewar, cryostat

          relief to roof, from 2027-01-08T23:45:00.001Z to the end
            open 0s, draining 0s, unknown 29m59.999s
            gas from dewar?, cryostat?

          Totals
            relief: 1 opening (0 routine), open 0s, draining 0s, unknown 29m59.999s
            purge: 1 opening (0 routine), open 20.001s, draining 0s, unknown 29m59.999s

          """,
        stderr: outside_search_warning,
      }
  })
}

test "openings prints one line if no opening counts" with scenarios {
  with_purges(() => {
    expect run_command("openings log lab --since 2027-01-08T08:00:00Z --until 2027-01-08T09:31:00Z")
      == CommandResult {
        stdout: """
          From 2027-01-08T08:00:00.000Z through 2027-01-08T09:31:00.000Z: 0 openings to look into, and 0 routine.

          """,
      }
  })
}

test "the counts of openings group their digits" with scenarios {
  // Every other opening lasts for two seconds, and the rest for one.
  cycle: List<Str> = ["0", "1", "0", "1", "1"]
  rows = List.filled_by(5001, second => row_at(second * 1000, cycle[second % 5]))
  plumbing = "tank dewar\nvent roof\nvalve 0 relief dewar roof\nroutine relief 1"
  with_lab(plumbing, rows, scene: () => {
    stdout = run_command("openings log lab").stdout
    expect stdout.lines()[0]
      == "From {at(0)} through {at(5000)}: 1,000 openings to look into, and 1,000 routine."
    expect stdout.lines().last()
      == "  relief: 2,000 openings (1,000 routine), open 50m0s, draining 50m0s, unknown 0s"
  })
}

test "openings refuses a routine line for a valve that isn't an outlet" with scenarios {
  with_purges(() => {
    write_file("wrong", "{purges_lab}\nroutine fill 60")
    expect run_command("openings log wrong")
      == refusal("wrong: line 13: fill isn't an outlet, since neither of its ends is a vent")
  })
}

test "openings has the refusals, warnings and exit codes of routes" with scenarios {
  with_short_logs(() => {
    write_file("partial", "tank dewar\nvent roof\nvalve 1 relief dewar roof")
    for arguments in [
      "damaged lab",
      "log partial",
      "lab lab",
      "log nothing",
      "log lab --tank line",
      "log lab --since {at(0)}",
      "log lab --since {at(5)}",
    ] {
      (ran, expected) = (run_command("openings {arguments}"), run_command("routes {arguments}"))
      expect ran.stderr == expected.stderr and not ran.stderr.is_empty()
      expect ran.exit_code == expected.exit_code
      expect ran.stdout.is_empty() == expected.stdout.is_empty()
    }
  })
}
