// Tests of how the commands read a damaged log. excerpt.tests has the damage that `excerpt`
// refuses.
import server/scenarios { CommandResult, read_file_bytes, run_command, write_file }
import ../main { at, damage_warning, frames_for, pack_rows, row_at, with_lab, with_tool }
import ../samples { joined }
import ./fixtures { damaged_result, example_lab, that_night, with_gas_let_back, with_short_logs }

fn overwrite_byte(name: Str, offset: Size) {
  var bytes = read_file_bytes(name) else panic("{name} is missing")
  bytes[offset] = 'x'
  write_file(name, bytes)
}

test "states goes on past damage, and exits with 1" with scenarios {
  with_short_logs(() => {
    expect run_command("states damaged")
      == damaged_result("{at(1)} 100\n2027-01-08T00:00:01.001Z ???\n{at(4)} 011\n")
  })
}

test "each run of damage gets its own warning" with scenarios {
  frames = frames_for(List.filled_by(5, second => row_at(second * 1000, "1")), snapshot_every: 1)
  with_tool(() => {
    write_file("log", joined([frames[0], frames[2], frames[4]]))
    expect run_command("states log --at {at(2)}") == CommandResult {
      exit_code: 1,
      stdout: "{at(2)} 1\n",
      stderr: damage_warning("log", 21, "after {at(0)} until {at(2)}")
        + damage_warning("log", 41, "after {at(2)} until {at(4)}"),
    }
  })
}

test "routes marks the valves that damage leaves unknown" with scenarios {
  with_short_logs(() => {
    expect run_command("routes damaged lab --tank dewar") == damaged_result("""
      From {at(1)} through {at(4)}: 1 route through open valves, and 2 through unknown ones.

      dewar to roof, directly, if the valves marked ? were open
        from 2027-01-08T00:00:01.001Z to {at(4)}: dewar -[fill?]-> line -[relief?]-> roof

      dewar to roof, in 2 stages
        from the start to 2027-01-08T00:00:01.001Z: dewar -[fill]-> line
          waits in line for 2.999s
        from {at(4)} to the end: line -[relief]-> roof

      dewar to roof, in 2 stages, if the valves marked ? were open
        from 2027-01-08T00:00:01.001Z to {at(4)}: dewar -[fill?]-> line
        from {at(4)} to the end: line -[relief]-> roof

      """)
  })
}

test "after damage, the loss of gas that came back from the bag is reported" with scenarios {
  with_gas_let_back(() => {
    overwrite_byte("log", 25)
    expect run_command("routes log lab --tank dewar {that_night}").stdout == """
      From 2027-01-08T21:00:00.000Z through 2027-01-08T23:00:00.000Z: 0 routes through open valves, and 1 through unknown ones.

      dewar to roof, in 3 stages, if the valves marked ? were open
        from 2027-01-08T09:00:00.001Z to 2027-01-08T09:10:00.000Z: dewar -[supply?]-> transfer-line -[inlet?]-> cryostat -[boil-off?]-> return-line -[recovery?]-> bag
          waits in bag for 40m0s
        from 2027-01-08T09:50:00.000Z to 2027-01-08T10:00:00.000Z: bag -[recovery]-> return-line -[boil-off]-> cryostat -[inlet]-> transfer-line
          waits in transfer-line for 12h0m0s
        from 2027-01-08T22:00:00.000Z to 2027-01-08T23:00:00.000Z: transfer-line -[purge]-> roof

      """
    expect run_command("openings log lab --tank dewar {that_night}").stdout == """
      From 2027-01-08T21:00:00.000Z through 2027-01-08T23:00:00.000Z: 1 opening to look into, and 0 routine.

      purge to roof, from 2027-01-08T22:00:00.000Z to 2027-01-08T23:00:00.000Z
        open 1h0m0s, draining 0s, unknown 0s
        gas from dewar?

      Totals
        purge: 1 opening (0 routine), open 1h0m0s, draining 0s, unknown 0s

      """
  })
}

test "after damage, a log lasts until its last sound record" with scenarios {
  rows: List<Text> = [
    "09:00 000000", "09:05 000001", "09:10 000000", "22:00 100010", "23:00 000000",
  ]
  stderr = damage_warning("log", 21, "after 2027-01-08T09:00:00.000Z to the end")
  with_lab(example_lab, rows, scene: () => {
    overwrite_byte("log", 25)
    expect run_command("openings log lab") == CommandResult {
      exit_code: 1,
      stderr,
      stdout: """
        From 2027-01-08T09:00:00.000Z through 2027-01-08T23:00:00.000Z: 2 openings to look into, and 0 routine.

        purge to roof, from 2027-01-08T09:00:00.001Z to the end
          open 0s, draining 0s, unknown 13h59m59.999s
          gas from dewar?, cryostat?, bag?

        relief to roof, from 2027-01-08T09:00:00.001Z to the end
          open 0s, draining 0s, unknown 13h59m59.999s
          gas from dewar?, cryostat?, bag?

        Totals
          purge: 1 opening (0 routine), open 0s, draining 0s, unknown 13h59m59.999s
          relief: 1 opening (0 routine), open 0s, draining 0s, unknown 13h59m59.999s

        """,
    }

    expect run_command("states log").stdout == """
      2027-01-08T09:00:00.000Z 000000
      2027-01-08T09:00:00.001Z ??????
      2027-01-08T23:00:00.000Z ??????

      """

    // No command says that the evening is outside the log.
    evening = "2027-01-08T21:00:00.000Z"
    for command in [
      "routes log lab --since {evening}",
      "connections log lab {evening}",
      "states log --at {evening}",
      "changes log {evening} {evening}",
    ] {
      expect run_command(command).stderr == stderr
    }

    expect run_command("excerpt log {evening} {evening} new") == CommandResult {
      exit_code: 2,
      stderr: stderr
        + "valvelog: damage leaves the valves unknown at {evening}, so that time can't be copied\n",
    }
  })
}

test "if its first snapshot is damaged, a log starts at its first sound record" with scenarios {
  rows: List<Text> = ["09:00 000000", "09:05 100010", "10:05 000000", "11:00 000000"]
  with_lab(example_lab, rows, snapshot_every: 3, () => {
    overwrite_byte("log", 5)
    expect run_command("states log").stdout
      == "2027-01-08T09:05:00.000Z ??????\n2027-01-08T11:00:00.000Z 000000\n"
    expect run_command("openings log lab").stdout
      .contains("  purge: 1 opening (0 routine), open 0s, draining 0s, unknown 1h55m0s\n")
  })
}

test "two logs that are joined in the wrong order cover the time of both" with scenarios {
  with_lab(example_lab, ["21:00 000000", "22:00 000000"], scene: () => {
    pack_rows("morning", ["09:00 000000", "09:05 100010", "10:05 000000"])
    write_file("log", joined(["log", "morning"].filter_map(name => read_file_bytes(name))))
    expect run_command("states log").stdout == """
      2027-01-08T09:00:00.000Z ??????
      2027-01-08T21:00:00.000Z 000000
      2027-01-08T22:00:00.000Z 000000
      2027-01-08T22:00:00.001Z ??????

      """
    expect run_command("openings log lab").stdout
      .contains("  purge: 2 openings (0 routine), open 0s, draining 0s, unknown 12h0m0s\n")
    expect run_command("compare log") == CommandResult {
      exit_code: 1,
      stdout: "The readers agree on 2 records, up to the damage at byte 38 that stops the old one.\n",
      stderr: damage_warning("log", 38, "after 2027-01-08T22:00:00.000Z to the end"),
    }
  })
}
