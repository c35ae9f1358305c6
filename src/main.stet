// The valvelog command. Only this module touches files and the standard streams.
import cli
import io
import system
import ./legacy { SnapshotInterval }
import ./packing

// Reads packed valve logs, and follows where helium could have gone.
type Command =
  | pack(scans: cli.FileOrDash, log: cli.File, PackOptions)  // write a new log with the C writer

data PackOptions {
  snapshot_every: SnapshotInterval = 100,  // make one record in every N a snapshot
}

Command is cli.Cli
PackOptions is cli.Cli { snapshot_every as "--snapshot-every N" }

table Exit    | code: u8 {
  ok          | 0
  bad_input   | 2
  output_lost | 3
}

type Failure { exit: Exit, message: Text }

fn bad_input(take message: Text) -> Failure { Failure { exit: :bad_input, message } }

fn pack(scans: cli.FileOrDash, log: cli.File, options: PackOptions) -> Exit {
  bytes = io.reader_or_stdin(scans.path()).read_all() catch e { fail bad_input("{e.unquoted()}") }
  text = bytes.utf8() else fail bad_input("{scans.text()}: it isn't UTF-8 text")
  packed = packing.pack(text.trim_prefix("\u{feff}"), options.snapshot_every) catch e {
    fail bad_input(match e {
      packing.Error(error) => "{scans.text()}: line {error.line}: {error.problem.message}"
      packing.NoScans(_) => "{scans.text()}: it has no scans"
    })
  }

  io.save_new(log.path(), packed) catch e {
    fail Failure { exit: :output_lost, message: "{e.unquoted()}" }
  }

  :ok
}

fn run(command: Command) -> Exit {
  match command {
    :pack(scans, log, options) => pack(scans, log, options)
  }
}

fn warn(message: Str) { Log.line("valvelog: {system.unquoted_line(message)}") }

fn main() -> u8 {
  command = cli.read<Command>("valvelog") catch e { return cli.report(e) }
  exit = run(command) catch failure {
    warn(failure.message)
    failure.exit
  }

  exit.code
}
