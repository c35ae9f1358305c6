import random
import ./samples { History, Pick, broken_off, forged, frames_of, joined, scan }
import ./times { max_time }

test "the readers agree on an intact log" (history: History) {
  bytes = joined(history.frames())
  expect compare(bytes, reader.read(bytes))
    == Comparison { records: history.steps.size, old_reader: :end, new_reader: :end }
}

fn expect_agreement(bytes: [u8]) {
  log = reader.read(bytes) catch _ {
    var old_reader = OldReader.open(bytes)
    expect next_finding(edit old_reader) is :damage(_)
    return
  }

  expect compare(bytes, log).agrees()
}

test "the readers agree on where damage begins" (history: History, at: u16, byte: u8?) {
  var bytes = joined(history.frames())
  index = Int(at) % bytes.size
  if byte is some(new_byte) { bytes[index] = new_byte } else { _ = bytes.remove(index) }
  expect_agreement(bytes)
}

test "the readers agree on a jumbled log" (history: History, picks: List<Pick>) {
  expect_agreement(history.jumbled([Pick.sound(0)] + picks))

  // A log's first record may be later than all the rest.
  expect_agreement(forged('S', 0, 1 << 20, [1, 0, 0]) + history.jumbled(picks))
}

// The checksums are all right, so only the format's other rules can tell the readers apart. Each
// field is usually what the C writer would write, and sometimes just misses.
fn forged_log(seed: u64) -> List<u8> {
  var rng = random.new(seed)
  var log = List<u8>()
  var time = if rng.below(8) == 0 { max_time - 9 } else { 0 }
  valve_count = 1 + rng.below(17)
  for index in 0..8 {
    var kind: u8 = if index == 0 or rng.below(3) == 0 { 'S' } else { 'T' }, body = List<u8>()
    if kind == 'S' {
      count = valve_count + slip(edit rng)
      bits = u32(rng.below(1 << (count + max(slip(edit rng), 0))))
      body.put_le16(u16(count))
      body.extend(bits.le_bytes()[..count.ceil_div(8)])
    } else {
      for valve in 0..valve_count {
        if rng.below(4) == 0 { body.put_le16(u16.wrap(valve + slip(edit rng))) }
      }
    }

    if slip(edit rng) != 0 { kind = "STs"[rng.below(3)] }
    if slip(edit rng) > 0 { body.push(0) }
    if slip(edit rng) < 0 { _ = body.pop() }
    log.append(forged(kind, u32.wrap(index + slip(edit rng)), u64(time), body))
    time += 1 + rng.below(2) + slip(edit rng)
  }

  log
}

fn slip(edit rng: random.Rng) -> Int {
  match rng.below(48) {
    0 => -1
    1 => 1
    else => 0
  }
}

test "the readers agree on logs that the C writer wouldn't write" (seed: u64) {
  for variation in 0..20 { expect_agreement(forged_log(seed +% u64(variation))) }
}

// With so many valves, the odd byte and the checksum's first byte would make a valid valve number.
test "both readers refuse toggles that end in half a number" {
  snapshot = frames_of([scan(1, "0".repeat(65_535))], 9)[0]
  bytes = snapshot + forged('T', 1, 2, [1])
  damage = Finding.damage(snapshot.size + 1)
  expect compare(bytes, reader.read(bytes))
    == Comparison { records: 1, old_reader: damage, new_reader: damage }
}

// The readers are given different logs, as the only way to make them differ.
test "a different state, time or length is noticed" {
  first = scan(1, "0")
  bytes = joined(frames_of([first, scan(2, "1")], 9))
  (frames, new_reader) = each(
    (frames_of([first, scan(2, "0")], 9), Finding.scan(2, [:closed])),
    (frames_of([first, scan(3, "1")], 9), Finding.scan(3, [:open])),
    (frames_of([first], 9), Finding.end),
  )

  comparison = compare(bytes, reader.read(joined(frames)))
  expect comparison == Comparison { records: 1, old_reader: :scan(2, [:open]), new_reader }
  expect not comparison.agrees()
}

test "it's noticed if only one reader stops, or if they stop at different places" {
  frames = frames_of([scan(1, "0"), scan(2, "1")], 9)
  offset = frames[0].size + 1
  endings: List<(List<u8>, Finding)> = [
    (frames[1], :scan(2, [:open])),
    ([], :end),
    (broken_off(frames[1]), :damage(offset)),
    (concat([[0xc0], broken_off(frames[1])]), :damage(offset + 1)),
  ]

  for (old_ending, old_reader) in endings {
    for (new_ending, new_reader) in endings {
      if old_reader == new_reader { continue }
      comparison = compare(frames[0] + old_ending, reader.read(frames[0] + new_ending))
      expect comparison == Comparison { records: 1, old_reader, new_reader }
      expect not comparison.agrees()
    }
  }
}
