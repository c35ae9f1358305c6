// Tests of what `routes` lists, and how it prints that.
import server/scenarios { CommandResult, run_command, write_file }
import ../main { at, frames_for, refusal, row_at, with_lab, with_tool }
import ../samples { joined }
import ./fixtures { that_night, with_bypass, with_gas_let_back, with_purges, with_short_logs }

// `sealed` and `header` are filled, and the header is purged at 09:20. The sealed pipe's gas gets
// out through the header at 11:00. At 12:20, it's let into the header while that's draining the
// dewar.
fn with_header(scene: fn()) {
  plumbing = """
    tank dewar
    pipe sealed
    pipe header
    vent roof
    valve 0 fill dewar sealed
    valve 1 feed dewar header
    valve 2 dump sealed header
    valve 3 purge header roof
    valve 4 relief header roof
    """
  rows: List<Text> = [
    "08:00 00000", "09:00 10000", "09:10 01000", "09:20 00010", "09:30 00000", "11:00 00101",
    "11:10 00000", "12:00 10000", "12:10 01010", "12:20 01110", "12:30 00000", "13:00 00000",
  ]

  with_lab(plumbing, rows, scene: scene)
}

test "routes reports staged and direct routes" with scenarios {
  with_short_logs(() => {
    expect run_command("routes log lab") == CommandResult {
      stdout: """
        From {at(1)} through {at(4)}: 2 routes through open valves, and 0 through unknown ones.

        dewar to roof, in 2 stages
          from the start to {at(2)}: dewar -[fill]-> line
            waits in line for 1s
          from {at(3)} to the end: line -[relief]-> roof

        spare to roof, directly
          from {at(4)} to the end: spare -[top-up]-> line -[relief]-> roof

        """,
    }
  })
}

test "each wait runs from the end of the stage just before it" with scenarios {
  rows: List<Text> = [
    "00:00:01 1000", "00:00:02 0000", "00:00:04 0100", "00:00:07 0000", "00:00:12 0010",
    "00:00:20 0001",
  ]

  chain = "tank t\npipe p\npipe q\npipe r\nvent v\n"
    + "valve 0 a t p\nvalve 1 b p q\nvalve 2 c q r\nvalve 3 d r v"

  with_lab(chain, rows, scene: () => {
    expect run_command("routes log lab") == CommandResult {
      stdout: """
        From {at(1)} through {at(20)}: 1 route through open valves, and 0 through unknown ones.

        t to v, in 4 stages
          from the start to {at(2)}: t -[a]-> p
            waits in p for 2s
          from {at(4)} to {at(7)}: p -[b]-> q
            waits in q for 5s
          from {at(12)} to {at(20)}: q -[c]-> r
          from {at(20)} to the end: r -[d]-> v

        """,
    }
  })
}

test "both counts of routes group their digits" with scenarios {
  // The valve is open at every even millisecond, and each record between those is lost.
  frames = frames_for(List.filled_by(2001, ms => row_at(ms, "1")), snapshot_every: 1)
  with_tool(() => {
    write_file("log", joined(List.filled_by(1001, n => frames[2 * n])))
    write_file("lab", "tank dewar\nvent roof\nvalve 0 relief dewar roof")
    expect run_command("routes log lab").stdout.lines()[0]
      == "From {at(0)} through {at(2)}: 1,001 routes through open valves, and 1,000 through unknown ones."
  })
}

test "routes still lists a routine opening's route" with scenarios {
  with_purges(() => {
    expect run_command("routes log lab --since 2027-01-08T16:00:00Z --until 2027-01-08T17:00:00Z")
      == CommandResult {
        stdout: """
          From 2027-01-08T16:00:00.000Z through 2027-01-08T17:00:00.000Z: 1 route through open valves, and 0 through unknown ones.

          dewar to roof, directly
            from 2027-01-08T16:00:00.000Z to 2027-01-08T16:00:45.000Z: dewar -[fill]-> line -[purge]-> roof

          """,
      }
  })
}

test "a bypass that takes over gets a route of its own" with scenarios {
  with_bypass(() => {
    expect run_command("routes log lab --until 2027-01-08T09:35:00Z") == CommandResult {
      stdout: """
        From 2027-01-08T08:00:00.000Z through 2027-01-08T09:35:00.000Z: 2 routes through open valves, and 0 through unknown ones.

        dewar to roof, directly
          from 2027-01-08T09:05:00.000Z to 2027-01-08T09:20:00.000Z: dewar -[fill]-> line -[purge]-> roof

        dewar to roof, directly
          from 2027-01-08T09:10:00.000Z to 2027-01-08T09:30:00.000Z: dewar -[bypass]-> line -[purge]-> roof

        """,
    }
  })
}

test "the pipe that held the gas is named, after the one that was emptied" with scenarios {
  with_header(() => {
    expect run_command("routes log lab --since 2027-01-08T10:00:00Z --until 2027-01-08T11:30:00Z")
      == CommandResult {
        stdout: """
          From 2027-01-08T10:00:00.000Z through 2027-01-08T11:30:00.000Z: 2 routes through open valves, and 0 through unknown ones.

          dewar to roof, in 2 stages
            from 2027-01-08T09:10:00.000Z to 2027-01-08T09:20:00.000Z: dewar -[feed]-> header
              waits in header for 1h40m0s
            from 2027-01-08T11:00:00.000Z to 2027-01-08T11:10:00.000Z: header -[relief]-> roof

          dewar to roof, in 2 stages
            from 2027-01-08T09:00:00.000Z to 2027-01-08T09:10:00.000Z: dewar -[fill]-> sealed
              waits in sealed for 1h50m0s
            from 2027-01-08T11:00:00.000Z to 2027-01-08T11:10:00.000Z: sealed -[dump]-> header -[relief]-> roof

          """,
      }
  })
}

test "gas that's let into a line which is draining its tank gets no route" with scenarios {
  with_header(() => {
    expect run_command("routes log lab --since 2027-01-08T12:00:00Z") == CommandResult {
      stdout: """
        From 2027-01-08T12:00:00.000Z through 2027-01-08T13:00:00.000Z: 1 route through open valves, and 0 through unknown ones.

        dewar to roof, directly
          from 2027-01-08T12:10:00.000Z to 2027-01-08T12:30:00.000Z: dewar -[feed]-> header -[purge]-> roof

        """,
    }
  })
}

test "gas that came back from the bag doesn't wait in the line that was purged" with scenarios {
  from_dewar = """
    dewar to roof, in 3 stages
      from 2027-01-08T09:05:00.000Z to 2027-01-08T09:10:00.000Z: dewar -[supply]-> transfer-line -[inlet]-> cryostat -[boil-off]-> return-line -[recovery]-> bag
        waits in bag for 40m0s

    """
  from_bag = """
      from 2027-01-08T09:50:00.000Z to 2027-01-08T10:00:00.000Z: bag -[recovery]-> return-line -[boil-off]-> cryostat -[inlet]-> transfer-line
        waits in transfer-line for 12h0m0s
      from 2027-01-08T22:00:00.000Z to 2027-01-08T23:00:00.000Z: transfer-line -[purge]-> roof

    """
  period = "From 2027-01-08T21:00:00.000Z through 2027-01-08T23:00:00.000Z"
  with_gas_let_back(() => {
    expect run_command("routes log lab --tank dewar {that_night}") == CommandResult {
      stdout: "{period}: 1 route through open valves, and 0 through unknown ones.\n\n"
        + "{from_dewar}{from_bag}",
    }

    expect run_command("routes log lab --tank bag --tank dewar {that_night}") == CommandResult {
      stdout: "{period}: 2 routes through open valves, and 0 through unknown ones.\n\n"
        + "{from_dewar}{from_bag}\nbag to roof, in 2 stages\n{from_bag}",
    }
  })
}

test "a route is cut short where it would wait in a place a third time" with scenarios {
  with_bypass(() => {
    expect run_command("routes log lab --since 2027-01-08T13:00:00Z") == CommandResult {
      stdout: """
        From 2027-01-08T13:00:00.000Z through 2027-01-08T15:00:00.000Z: 2 routes through open valves, and 0 through unknown ones.

        dewar to yard, in 5 stages
          from 2027-01-08T09:10:00.000Z to 2027-01-08T09:40:00.000Z: dewar -[bypass]-> line
            waits in line for 20m0s
          from 2027-01-08T10:00:00.000Z to 2027-01-08T10:10:00.000Z: line -[link]-> spare
            waits in spare for 50m0s
          from 2027-01-08T11:00:00.000Z to 2027-01-08T11:10:00.000Z: spare -[link]-> line
            waits in line for 50m0s
          from 2027-01-08T12:00:00.000Z to 2027-01-08T12:10:00.000Z: line -[link]-> spare
            waits in spare for 1h10m0s
          from 2027-01-08T13:20:00.000Z to 2027-01-08T13:30:00.000Z: spare -[dump]-> yard

        dewar to roof, in 4 stages
          from 2027-01-08T09:10:00.000Z to 2027-01-08T09:40:00.000Z: dewar -[bypass]-> line
            waits in line for 20m0s
          from 2027-01-08T10:00:00.000Z to 2027-01-08T10:10:00.000Z: line -[link]-> spare
            waits in spare for 50m0s
          from 2027-01-08T11:00:00.000Z to 2027-01-08T11:10:00.000Z: spare -[link]-> line
            waits in line for 2h50m0s
          from 2027-01-08T14:00:00.000Z to 2027-01-08T14:10:00.000Z: line -[purge]-> roof

        """,
    }
  })
}

test "routes refuses an empty period, and a place that isn't a tank" with scenarios {
  with_short_logs(() => {
    expect run_command("routes log lab --since {at(5)}")
      == refusal("the search would start at {at(5)}, and end earlier, at {at(4)}")
    expect run_command("routes log lab --tank line")
      == refusal("the diagram has no tank named line")
  })
}
