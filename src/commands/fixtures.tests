// The labs and logs that the tests of several commands share.
import server/scenarios { CommandResult, write_file }
import ../main { at, damage_warning, frames_for, with_lab }
import ../samples { broken_off, joined }

pub const short_lab = """
  tank dewar
  pipe line
  vent roof
  tank spare
  valve 0 fill dewar line
  valve 1 relief line roof
  valve 2 top-up spare line
  """

// Writes `lab` and `log`, which has a snapshot at seconds 1 and 4. `damaged` is the same log with
// the record at 2 broken off.
pub fn with_short_logs(scene: fn()) {
  rows: List<Text> = ["00:00:01 100", "00:00:02 000", "00:00:03 010", "00:00:04 011"]
  var frames = frames_for(rows, snapshot_every: 3)
  frames[1] = broken_off(frames[1])
  with_lab(short_lab, rows, snapshot_every: 3, () => {
    write_file("damaged", joined(frames))
    scene()
  })
}

// What a command that reads `damaged` ends with.
pub fn damaged_result(take stdout: Text) -> CommandResult {
  stderr = damage_warning("damaged", 21, "after {at(1)} until {at(4)}")
  CommandResult { exit_code: 1, stdout, stderr }
}

pub const purges_lab = """
  routine purge 60  # after each fill
  tank dewar
  tank cryostat
  pipe line
  pipe header
  vent roof
  valve 3 relief header roof
  valve 0 fill dewar line
  valve 1 purge roof line
  valve 2 boil-off cryostat header
  valve 4 inlet line cryostat
  routine relief 30
  """

// A day of purges, some of them too long, on which the relief valve is left open at 22:00.
pub fn with_purges(scene: fn()) {
  rows: List<Text> = [
    "08:00 00000", "08:30 01000", "08:35 00000", "09:00 10001", "09:30 00000",
    "09:32 01000", "09:33 00000", "11:00 10000", "11:10 00000", "11:12 01000",
    "11:13:00.001 00000", "14:00 11000", "14:10 01000", "14:20 00000", "16:00 11000",
    "16:00:45 00000", "21:00 00100", "22:00 00110", "22:30 10111", "23:00 00110",
    "23:30 00000", "23:44:40 01000", "23:45 01000",
  ]

  with_lab(purges_lab, rows, scene: scene)
}

pub const example_lab: Str = embed "../../example/lab.txt"

// The dewar fills the bag at 09:05. The transfer line is purged, filled and purged again. At 09:50
// the bag's gas is let back into it, and at 22:00 that's purged too.
pub fn with_gas_let_back(scene: fn()) {
  rows: List<Text> = [
    "09:00 000000", "09:05 111100", "09:10 000000", "09:20 011010", "09:30 100000",
    "09:40 000010", "09:50 011100", "10:00 000000", "22:00 000010", "23:00 000000",
  ]

  with_lab(example_lab, rows, snapshot_every: 2, scene)
}

pub const that_night = "--since 2027-01-08T21:00:00Z"

// The line is filled and purged from 09:05, and a bypass takes over from `fill` on the way. What's
// left at 09:40 is then passed to and fro between `line` and `spare`, which are vented in turn.
pub fn with_bypass(scene: fn()) {
  plumbing = """
    tank dewar
    pipe line
    pipe spare
    vent roof
    vent yard
    valve 0 fill dewar line
    valve 1 bypass dewar line
    valve 2 purge line roof
    valve 3 link line spare
    valve 4 dump spare yard
    """
  rows: List<Text> = [
    "08:00 00000", "09:00 10000", "09:05 10100", "09:10 11100", "09:20 01100", "09:30 01000",
    "09:40 00000", "10:00 00010", "10:10 00000", "10:20 00100", "10:30 00000", "11:00 00010",
    "11:10 00000", "11:20 00001", "11:30 00000", "12:00 00010", "12:10 00000", "12:20 00100",
    "12:30 00000", "13:00 00010", "13:10 00000", "13:20 00001", "13:30 00000", "14:00 00100",
    "14:10 00000", "15:00 00000",
  ]

  with_lab(plumbing, rows, scene: scene)
}
