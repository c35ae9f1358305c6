import ./samples { History, frames_of, joined, scan }

test "the readers agree on an intact log" (history: History) {
  bytes = joined(history.frames())
  expect compare(bytes, reader.read(bytes))
    == Comparison { records: history.steps.size, old_reader: :end, new_reader: :end }
}

test "the readers agree on where damage begins" (history: History, at: u16, byte: u8?) {
  var bytes = joined(history.frames())
  index = Int(at) % bytes.size
  if byte is some(new_byte) { bytes[index] = new_byte } else { _ = bytes.remove(index) }

  log = reader.read(bytes) catch _ {
    var old_reader = OldReader.open(bytes)
    expect next_finding(edit old_reader) is :damage(_)
    return
  }

  expect compare(bytes, log).agrees()
}

// The readers are given different logs, as the only way to make them differ.
test "a different state, time or length is noticed" {
  first = scan(1, "0")
  bytes = joined(frames_of([first, scan(2, "1")], 9))
  (frames, new_reader) = each(
    (frames_of([first, scan(2, "0")], 9), Finding.scan(2, [:closed])),
    (frames_of([first, scan(3, "1")], 9), Finding.scan(3, [:open])),
    (frames_of([first], 9), Finding.end),
  )

  comparison = compare(bytes, reader.read(joined(frames)))
  expect comparison == Comparison { records: 1, old_reader: :scan(2, [:open]), new_reader }
  expect not comparison.agrees()
}
