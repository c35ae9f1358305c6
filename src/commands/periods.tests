// Tests of `--since` and `--until`.
import server/scenarios { CommandResult, run_command }
import ../main { at, outside_search_warning, with_lab }
import ./fixtures { with_bypass, with_short_logs }

// A day on which two pipes are filled at 09:05. `line` is vented at 09:12, and `spare` at 22:00.
fn with_two_sealed_pipes(scene: fn()) {
  plumbing = """
    tank dewar
    pipe line
    pipe spare
    vent roof
    valve 0 fill dewar line
    valve 1 purge line roof
    valve 2 store dewar spare
    valve 3 dump spare roof
    """
  rows: List<Text> = [
    "09:00 0000", "09:05 1010", "09:10 0000", "09:12 0100", "09:13 0000",
    "22:00 0001", "22:30 0000", "23:00 1100", "23:30 0000", "23:45 0000",
  ]

  with_lab(plumbing, rows, scene: scene)
}

test "routes keeps to the period that's asked for, including both of its ends" with scenarios {
  with_short_logs(() => {
    expect run_command("routes log lab --since {at(2)} --until {at(3)}") == CommandResult {
      stdout: """
        From {at(2)} through {at(3)}: 1 route through open valves, and 0 through unknown ones.

        dewar to roof, in 2 stages
          from the start to {at(2)}: dewar -[fill]-> line
            waits in line for 1s
          from {at(3)} to the end: line -[relief]-> roof

        """,
    }

    expect run_command("routes log lab --until {at(3)}").stdout.contains(": 1 route through open")
    beyond = run_command("routes log lab --since {at(5)} --until {at(6)}")
    expect beyond.stdout.contains(": 0 routes through open valves, and 2 through unknown ones.")
    expect beyond.stderr == outside_search_warning
    expect run_command("routes log lab --since {at(0)}").stderr == beyond.stderr
    expect run_command("routes log lab --until {at(5)}").stderr == beyond.stderr
  })
}

test "--since shows the loss of gas that left its tank earlier" with scenarios {
  with_two_sealed_pipes(() => {
    expect run_command("routes log lab --since 2027-01-08T21:00:00Z --until 2027-01-08T22:45:00Z")
      == CommandResult {
        stdout: """
          From 2027-01-08T21:00:00.000Z through 2027-01-08T22:45:00.000Z: 1 route through open valves, and 0 through unknown ones.

          dewar to roof, in 2 stages
            from 2027-01-08T09:05:00.000Z to 2027-01-08T09:10:00.000Z: dewar -[store]-> spare
              waits in spare for 12h50m0s
            from 2027-01-08T22:00:00.000Z to 2027-01-08T22:30:00.000Z: spare -[dump]-> roof

          """,
      }

    expect run_command("routes log lab --tank dewar --since 2027-01-08T22:15:00Z")
      == CommandResult {
        stdout: """
          From 2027-01-08T22:15:00.000Z through 2027-01-08T23:45:00.000Z: 2 routes through open valves, and 0 through unknown ones.

          dewar to roof, in 2 stages
            from 2027-01-08T09:05:00.000Z to 2027-01-08T09:10:00.000Z: dewar -[store]-> spare
              waits in spare for 12h50m0s
            from 2027-01-08T22:00:00.000Z to 2027-01-08T22:30:00.000Z: spare -[dump]-> roof

          dewar to roof, directly
            from 2027-01-08T23:00:00.000Z to 2027-01-08T23:30:00.000Z: dewar -[fill]-> line -[purge]-> roof

          """,
      }
  })
}

test "--since keeps a route until its last stage is over" with scenarios {
  with_two_sealed_pipes(() => {
    expect run_command(
      "routes log lab --since 2027-01-08T09:12:59.999Z --until 2027-01-08T22:00:00Z"
    )
      == CommandResult {
        stdout: """
          From 2027-01-08T09:12:59.999Z through 2027-01-08T22:00:00.000Z: 2 routes through open valves, and 0 through unknown ones.

          dewar to roof, in 2 stages
            from 2027-01-08T09:05:00.000Z to 2027-01-08T09:10:00.000Z: dewar -[fill]-> line
              waits in line for 2m0s
            from 2027-01-08T09:12:00.000Z to 2027-01-08T09:13:00.000Z: line -[purge]-> roof

          dewar to roof, in 2 stages
            from 2027-01-08T09:05:00.000Z to 2027-01-08T09:10:00.000Z: dewar -[store]-> spare
              waits in spare for 12h50m0s
            from 2027-01-08T22:00:00.000Z to the end: spare -[dump]-> roof

          """,
      }

    expect run_command(
      "routes log lab --since 2027-01-08T09:13:00Z --until 2027-01-08T21:59:59.999Z"
    )
      == CommandResult {
        stdout: """
          From 2027-01-08T09:13:00.000Z through 2027-01-08T21:59:59.999Z: 0 routes through open valves, and 0 through unknown ones.

          """,
      }
  })
}

test "--since doesn't cut a stage short" with scenarios {
  with_two_sealed_pipes(() => {
    expect run_command("routes log lab --since 2027-01-08T23:10:00Z") == CommandResult {
      stdout: """
        From 2027-01-08T23:10:00.000Z through 2027-01-08T23:45:00.000Z: 1 route through open valves, and 0 through unknown ones.

        dewar to roof, directly
          from 2027-01-08T23:00:00.000Z to 2027-01-08T23:30:00.000Z: dewar -[fill]-> line -[purge]-> roof

        """,
    }
  })
}

test "after the log's end, gas is still followed from the log's start" with scenarios {
  with_two_sealed_pipes(() => {
    expect run_command("routes log lab --since 2027-01-09T01:00:00Z --until 2027-01-09T02:00:00Z")
      == CommandResult {
        stdout: """
          From 2027-01-09T01:00:00.000Z through 2027-01-09T02:00:00.000Z: 0 routes through open valves, and 2 through unknown ones.

          dewar to roof, directly, if the valves marked ? were open
            from 2027-01-08T23:45:00.001Z to the end: dewar -[fill?]-> line -[purge?]-> roof

          dewar to roof, directly, if the valves marked ? were open
            from 2027-01-08T23:45:00.001Z to the end: dewar -[store?]-> spare -[dump?]-> roof

          """,
        stderr: outside_search_warning,
      }
  })
}

test "before the log's start, gas is followed from --since" with scenarios {
  with_two_sealed_pipes(() => {
    expect run_command("routes log lab --since 2027-01-08T08:00:00Z --until 2027-01-08T09:04:00Z")
      == CommandResult {
        stdout: """
          From 2027-01-08T08:00:00.000Z through 2027-01-08T09:04:00.000Z: 0 routes through open valves, and 2 through unknown ones.

          dewar to roof, directly, if the valves marked ? were open
            from the start to 2027-01-08T09:00:00.000Z: dewar -[fill?]-> line -[purge?]-> roof

          dewar to roof, directly, if the valves marked ? were open
            from the start to 2027-01-08T09:00:00.000Z: dewar -[store?]-> spare -[dump?]-> roof

          """,
        stderr: outside_search_warning,
      }
  })
}

test "a second --until replaces the first" with scenarios {
  with_bypass(() => {
    expect run_command("openings log lab --until 2027-01-08T15:00:00Z --until 2027-01-08T09:35:00Z")
      == CommandResult {
        stdout: """
          From 2027-01-08T08:00:00.000Z through 2027-01-08T09:35:00.000Z: 1 opening to look into, and 0 routine.

          purge to roof, from 2027-01-08T09:05:00.000Z to 2027-01-08T09:30:00.000Z
            open 25m0s, draining 25m0s, unknown 0s
            gas from dewar (25m0s)

          Totals
            purge: 1 opening (0 routine), open 25m0s, draining 25m0s, unknown 0s

          """,
      }
  })
}
