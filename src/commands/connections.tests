// Tests of `connections`, and of the diagram that it and `routes` read.
import server/scenarios { CommandResult, run_command, write_file }
import ../main { at, refusal }
import ./fixtures { damaged_result, short_lab, with_bypass, with_short_logs }

test "connections lists each group, and whether it's vented" with scenarios {
  with_short_logs(() => {
    expect run_command("connections log lab {at(1)}")
      == CommandResult { stdout: "dewar, line: not vented\nspare: not vented\n" }
    expect run_command("connections log lab {at(4)}")
      == CommandResult { stdout: "dewar: not vented\nline, spare: open to roof\n" }
    expect run_command("connections damaged lab {at(3)}") == damaged_result(
      "The valves are unknown, so this is what may be connected.\ndewar, line, spare: open to roof\n"
    )
  })
}

test "connections takes a time in any zone, and names a place once if two valves join it"
    with scenarios {
  with_bypass(() => {
    expect run_command("connections log lab 2027-01-08T10:10:00+01:00")
      == CommandResult { stdout: "dewar, line: open to roof\nspare: not vented\n" }
  })
}

test "a wrong diagram is refused, and an incomplete one gets a warning" with scenarios {
  with_short_logs(() => {
    write_file("wrong", "{short_lab}\nvalve 3 drain line roof")
    expect run_command("connections log wrong {at(1)}")
      == refusal("wrong: line 8: the log's valves are numbered from 0 to 2")
    write_file("empty", "")
    expect run_command("connections log empty {at(1)}") == refusal("empty: it has no tank")

    write_file("partial", "\u{feff}tank dewar\nvent roof\nvalve 1 relief dewar roof")
    expect run_command("connections log partial {at(3)}") == CommandResult {
      stdout: "dewar: open to roof\n",
      stderr: "valvelog: partial: it leaves out these valves, which are ignored: 0, 2\n",
    }
  })
}

test "routes and connections check routine lines, and otherwise ignore them" with scenarios {
  with_short_logs(() => {
    write_file("routine", "{short_lab}\nroutine relief 60")
    write_file("wrong", "{short_lab}\nroutine fill 60")
    for (command, time) in [("routes", ""), ("connections", at(4))] {
      expect run_command("{command} log routine {time}") == run_command("{command} log lab {time}")
      expect run_command("{command} log wrong {time}")
        == refusal("wrong: line 8: fill isn't an outlet, since neither of its ends is a vent")
    }
  })
}
