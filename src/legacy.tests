// These tests call the real C code, in its sandbox.
import codec
import ./samples { History, frames_of, joined, read_all, scan }
import ./times { max_time }

// The expected bytes were worked out from valvelog.h by another program. The first frame has both
// of the bytes that need escaping.
test "the writer follows the documented format" {
  scans = [
    scan(0xdb, "0000001101"),
    scan(1000, "1000001100"),
    scan(1001, "1000001100"),
    scan(2000, "1000000000"),
  ]

  expect frames_of(scans, 3).map(frame => codec.hex(frame)) == [
    "c05300000000dbdd00000000000a00dbdc0214af8fa5c0",
    "c05401000000e8030000000000000900c9a94382c0",
    "c05402000000e90300000000edfffed1c0",
    "c05303000000d007000000000a000100d29b8079c0",
  ]
}

test "the old reader reads back what was written" (history: History) {
  expect read_all(joined(history.frames())) == history.scans()
}

test "the most valves can all change at the last time" {
  scans = [scan(0, "0".repeat(65_535)), scan(max_time, "1".repeat(65_535))]
  expect read_all(joined(frames_of(scans, 2))) == scans
}

test "a scan that doesn't fit is refused, and the log goes on without it" {
  var writer = Writer.start(2, 9), log = writer.write(scan(5, "01"))
  expect writer.write(scan(5, "11")) fails :time_not_later
  expect writer.write(scan(6, "111")) fails :wrong_valve_count
  log.append(writer.write(scan(6, "10")))
  expect read_all(log) == [scan(5, "01"), scan(6, "10")]
}

test "the old reader stops at a damaged or missing record" {
  var frames = frames_of([scan(1, "0"), scan(2, "1"), scan(3, "0")], 2)
  offset = frames[0].size + 1
  expect read_all(frames[0] + frames[2]) fails DamagedRecord { offset }
  frames[1][6] ^= 1
  expect read_all(joined(frames)) fails DamagedRecord { offset }
}
