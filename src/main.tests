// These tests run the real main, and the real C code, on a simulated machine.
import server/scenarios { CommandResult, read_file, read_file_bytes, run_command, write_file }
import ./samples { frames_of, joined, scan }

fn with_tool(scene: fn()) { scenarios.run(main, autostart: false, scene) }

fn refusal(message: Str) -> CommandResult {
  CommandResult { exit_code: 2, stderr: "valvelog: {message}\n" }
}

test "pack writes a log from a file or from standard input" with scenarios {
  text = "1970-01-01T00:00:01Z 01\n1970-01-01T00:00:02Z 11\n"
  scans = [scan(1000, "01"), scan(2000, "11")]
  with_tool(() => {
    write_file("scans", text)
    expect run_command("pack scans a") == CommandResult {}
    expect read_file_bytes("a") == joined(frames_of(scans, 100))
    expect run_command("pack - b --snapshot-every 1", input: text) == CommandResult {}
    expect read_file_bytes("b") == joined(frames_of(scans, 1))
  })
}

test "pack never replaces a log" with scenarios {
  with_tool(() => {
    write_file("log", "evidence")
    expect run_command("pack - log", input: "1970-01-01T00:00:01Z 01")
      == CommandResult { exit_code: 3, stderr: "valvelog: log: it already exists\n" }
    expect read_file("log") == "evidence"
  })
}

test "pack writes nothing if its input is wrong" with scenarios {
  with_tool(() => {
    expect run_command("pack - log", input: "1970-01-01T00:00:01Z 01\n1970-01-01T00:00:01Z 11")
      == refusal("-: line 2: the time isn't later than the one before")
    expect run_command("pack - log") == refusal("-: it has no scans")
    expect run_command("pack - log", input: [0xff]) == refusal("-: it isn't UTF-8 text")
    expect run_command("pack scans log") == refusal("scans: no such file or folder")
    expect read_file("log") is none
  })
}
