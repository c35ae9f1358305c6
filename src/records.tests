import ./samples { forged, frames_of, scan }
import ./times { max_time }

fn inside(frame: [u8]) -> [u8] { frame[1..frame.size - 1] }

// The snapshot's time and bits both need escaping.
fn sample_frames() -> List<List<u8>> {
  frames_of([scan(0xdb, "0000001101"), scan(max_time, "1000001100")], 9)
}

test "the C writer's records are decoded" {
  frames = sample_frames()
  expect decode(inside(frames[0]))
    == Record { sequence: 0, time: 0xdb, body: :snapshot(scan(0, "0000001101").is_open) }
  expect decode(inside(frames[1])) == Record { sequence: 1, time: max_time, body: :toggles([0, 9]) }
}

test "a record with any one byte changed, or with its end missing, is damaged" {
  for frame in sample_frames() {
    whole = inside(frame)
    for at in 0..whole.size {
      expect decode(whole[..at]) is none
      for difference in 1..=255 {
        var changed = copy whole
        changed[at] ^= u8(difference)
        expect decode(changed) is none
      }
    }
  }
}

test "a correct checksum doesn't excuse a record that breaks the format" {
  expect decode(inside(forged('S', 0, 1, [3, 0, 0b111]))) is not none
  expect decode(inside(forged('T', 0, 1, [1, 0, 2, 0]))) is not none

  expect decode(inside(forged('X', 0, 1, []))) is none
  expect decode(inside(forged('T', 0, max_time + 1, []))) is none
  expect decode(inside(forged('S', 0, 1, []))) is none
  expect decode(inside(forged('S', 0, 1, [0, 0]))) is none
  expect decode(inside(forged('S', 0, 1, [9, 0, 0]))) is none
  expect decode(inside(forged('S', 0, 1, [8, 0, 0, 0]))) is none
  expect decode(inside(forged('S', 0, 1, [3, 0, 0b1000]))) is none
  expect decode(inside(forged('T', 0, 1, [1]))) is none
  expect decode(inside(forged('T', 0, 1, [1, 0, 1, 0]))) is none
  expect decode(inside(forged('T', 0, 1, [2, 0, 1, 0]))) is none
}
