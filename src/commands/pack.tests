// Tests of `pack`.
import server/scenarios { CommandResult, read_file, read_file_bytes, run_command, write_file }
import ../main { refusal, scan_lines, with_tool }
import ../samples { frames_of, joined, scan }

// The text and the times are spelled out, since reading one as the other is what's tested.
test "pack writes a log from a file or from standard input" with scenarios {
  text = "1970-01-01T00:00:01Z 01\n1970-01-01T00:00:02Z 11\n"
  scans = [scan(1000, "01"), scan(2000, "11")]
  with_tool(() => {
    write_file("scans", text)
    expect run_command("pack scans a") == CommandResult {}
    expect read_file_bytes("a") == joined(frames_of(scans, 100))
    expect run_command("pack - b --snapshot-every 1", input: text) == CommandResult {}
    expect read_file_bytes("b") == joined(frames_of(scans, 1))
  })
}

test "pack never replaces a log" with scenarios {
  with_tool(() => {
    write_file("log", "evidence")
    expect run_command("pack - log", input: scan_lines(["09:00 01"]))
      == CommandResult { exit_code: 3, stderr: "valvelog: log: it already exists\n" }
    expect read_file("log") == "evidence"
  })
}

test "of two packs at once, only one writes the log" with scenarios {
  with_tool(() => {
    write_file("one", scan_lines(["09:00 01"]))
    write_file("other", scan_lines(["09:00 10"]))
    scenarios.check_concurrent("pack one log", "pack other log")
  })
}

test "whatever fails, pack leaves a whole log or none" with scenarios {
  with_tool(() => {
    write_file("scans", scan_lines(["09:00 01", "09:05 11"]))
    scenarios.check_all_or_nothing("pack scans log", reads: ["states log"])
  })
}

test "pack writes nothing if its input is wrong" with scenarios {
  with_tool(() => {
    expect run_command("pack - log", input: scan_lines(["09:00 01", "09:00 11"]))
      == refusal("-: line 2: the time isn't later than the one before")
    expect run_command("pack - log") == refusal("-: it has no scans")
    expect run_command("pack - log", input: [0xff]) == refusal("-: it isn't UTF-8 text")
    expect run_command("pack scans log") == refusal("scans: no such file or folder")
    expect read_file("log") is none
  })
}
