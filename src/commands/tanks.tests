// Tests of `--tank`.
import server/scenarios { CommandResult, run_command }
import ../main { at, printed_routes, refusal }
import ./fixtures { with_gas_let_back, with_purges, with_short_logs }

// The example lab's tanks, and then three names that aren't a tank's.
const place_names: List<Text> = ["dewar", "cryostat", "bag", "return-line", "roof", "purge"]
type NameIndex = Int where 0 <= it <= 5

fn run_for_tanks(command: Str, names: [Text]) -> CommandResult {
  run_command("{command} log lab {names.map(name => "--tank {name}").join(" ")}")
}

test "routes follows the tank that's named" with scenarios {
  with_short_logs(() => {
    expect run_command("routes log lab --tank spare") == CommandResult {
      stdout: """
        From {at(1)} through {at(4)}: 1 route through open valves, and 0 through unknown ones.

        spare to roof, directly
          from {at(4)} to the end: spare -[top-up]-> line -[relief]-> roof

        """,
    }
  })
}

test "openings counts only the tank that's named" with scenarios {
  with_purges(() => {
    expect run_command("openings log lab --tank dewar --since 2027-01-08T22:45:00Z")
      == CommandResult {
        stdout: """
          From 2027-01-08T22:45:00.000Z through 2027-01-08T23:45:00.000Z: 2 openings to look into, and 0 routine.

          relief to roof, from 2027-01-08T22:00:00.000Z to 2027-01-08T23:30:00.000Z
            open 45m0s, draining 15m0s, unknown 0s
            gas from dewar (15m0s)

          purge to roof, from 2027-01-08T23:44:40.000Z to the end
            open 20s, draining 0s, unknown 0s
            gas from dewar

          Totals
            relief: 1 opening (0 routine), open 45m0s, draining 15m0s, unknown 0s
            purge: 1 opening (0 routine), open 20s, draining 0s, unknown 0s

          """,
      }
  })
}

test "a second --tank is followed as well as the first" with scenarios {
  with_gas_let_back(() => {
    expect run_command("openings log lab --tank bag --tank cryostat --tank bag") == CommandResult {
      stdout: """
        From 2027-01-08T09:00:00.000Z through 2027-01-08T23:00:00.000Z: 3 openings to look into, and 0 routine.

        purge to roof, from 2027-01-08T09:20:00.000Z to 2027-01-08T09:30:00.000Z
          open 10m0s, draining 10m0s, unknown 0s
          gas from cryostat (10m0s), bag

        purge to roof, from 2027-01-08T09:40:00.000Z to 2027-01-08T09:50:00.000Z
          open 10m0s, draining 0s, unknown 0s
          gas from cryostat, bag

        purge to roof, from 2027-01-08T22:00:00.000Z to 2027-01-08T23:00:00.000Z
          open 1h0m0s, draining 0s, unknown 0s
          gas from cryostat, bag

        Totals
          purge: 3 openings (0 routine), open 1h20m0s, draining 10m0s, unknown 0s

        """,
    }
  })
}

test "a name that isn't a tank's is refused, even if a tank's comes after it" with scenarios {
  with_gas_let_back(() => {
    expect run_command("routes log lab --tank return-line --tank dewar")
      == refusal("the diagram has no tank named return-line")
  })
}

test "every name after a --tank counts, once, in whatever order they come" (
  first: NameIndex,
  rest: List<NameIndex>,
) with scenarios {
  names = ([first] + rest).map(index => copy place_names[index])
  tanks = place_names[..3].filter(name => names.has(name))
  with_gas_let_back(() => {
    if names.first_where(name => not tanks.has(name)) is some(wrong) {
      for command in ["routes", "openings"] {
        expect run_for_tanks(command, names) == refusal("the diagram has no tank named {wrong}")
      }
    }

    named = names.filter(name => tanks.has(name))
    if named.is_empty() { return }
    expect printed_routes(run_for_tanks("routes", named)).routes
      == printed_routes(run_for_tanks("routes", [])).routes
        .filter(text => tanks.has(text.cut(' ').0))
    for command in ["routes", "openings"] {
      expect run_for_tanks(command, named) == run_for_tanks(command, tanks)
      expect run_for_tanks(command, named + place_names[..3]) == run_for_tanks(command, [])
    }
  })
}
