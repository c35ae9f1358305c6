// Decodes one record of a log. legacy/valvelog.h describes the format.
import crc
import ./times { Time }

// The byte that's written before and after each record.
pub const frame_end: u8 = 0xc0

const escape: u8 = 0xdb
const escaped_end: u8 = 0xdc
const escaped_escape: u8 = 0xdd

const head_size = 11
const checksum_size = 4

pub data Record { sequence: u32, time: Time, body: Body }

// A snapshot says whether each valve is open. Toggles list the valves that changed, in rising
// order.
pub type Body = snapshot(List<Bool>) | toggles(List<u16>)

// The format, as valvelog.h words it. These definitions use none of the code's constants or
// helpers.
pub spec fn escaped(bytes: [u8]) -> [u8] {
  claim not result.has(0xc0)
  claim every i, byte in result {
    if byte == 0xdb { i + 1 < result.size and result[i + 1] is 0xdc | 0xdd }
  }

  last = bytes.last() else return []
  escaped(bytes[..bytes.size - 1])
    + if last == 0xc0 { [0xdb, 0xdc] } else if last == 0xdb { [0xdb, 0xdd] } else { [last] }
}

pub spec fn encodes(bytes: [u8], record: Record) -> Bool {
  end = bytes.size - 4
  11 <= end <= 1 << 48
    and little_endian(bytes[1..5]) == record.sequence
    and little_endian(bytes[5..11]) == record.time
    and little_endian(bytes[end..]) == crc.crc32(0, bytes[..end])
    and match record.body {
      :snapshot(is_open) => bytes[0] == 'S' and encodes_snapshot(bytes[11..end], is_open)
      :toggles(valves) => bytes[0] == 'T' and encodes_toggles(bytes[11..end], valves)
    }
}

spec fn encodes_snapshot(body: [u8], is_open: [Bool]) -> Bool {
  is_open.size > 0
    and body.size == 2 + (is_open.size + 7) / 8
    and little_endian(body[..2]) == is_open.size
    and every n in 0..8 * (body.size - 2) {
      has_bit(body[2..], n) == (n < is_open.size and is_open[n])
    }
}

spec fn has_bit(bits: [u8], n: Int) -> Bool {
  0 <= n < 8 * bits.size and (bits[n / 8] >> (n % 8)) % 2 == 1
}

spec fn encodes_toggles(body: [u8], valves: [u16]) -> Bool {
  body.size == 2 * valves.size
    and every i, valve in valves { Int(body[2 * i]) + 256 * Int(body[2 * i + 1]) == valve }
    and every i in 1..valves.size { valves[i - 1] < valves[i] }
}

// Returns the record in the bytes between two frame ends, or none if it's damaged.
pub fn decode(frame: [u8]) -> Record? {
  // It accepts every frame that follows the format, and no other.
  claim every bytes: List<u8>, record: Record {
    if frame == escaped(bytes) and encodes(bytes, record) { result == record }
  }

  claim if result is some(record) and not frame.has(0xc0) {
    any bytes: List<u8> { frame == escaped(bytes) and encodes(bytes, record) }
  }

  bytes = try unescaped(frame)
  if bytes.size < head_size + checksum_size { return none }
  content = bytes[..bytes.size - checksum_size]
  if bytes.le32(content.size) != crc.crc32(0, content) { return none }

  sequence = try content.le32(1)
  time = try Time.of(Int(try content.le32(5)) + (Int(try content.le16(9)) << 32))
  body: Body = match content[0] {
    'S' => :snapshot(try decode_snapshot(content[head_size..]))
    'T' => :toggles(try decode_toggles(content[head_size..]))
    else => return none
  }

  Record { sequence, time, body }
}

fn unescaped(frame: [u8]) -> List<u8>? {
  claim if result is some(plain) and not frame.has(0xc0) { frame == escaped(plain) }
  claim every plain: List<u8> {
    if frame == escaped(plain) { result == plain }
  }

  var bytes = List<u8>(), is_escaped = false
  bytes.reserve(frame.size)
  for at, byte in frame {
    invariant if not frame.has(0xc0) {
      frame[..at] == if is_escaped { escaped(bytes) + [0xdb] } else { escaped(bytes) }
    }

    if is_escaped {
      if byte != escaped_end and byte != escaped_escape { return none }
      bytes.push(if byte == escaped_end { frame_end } else { escape })
      is_escaped = false
    } else if byte == escape {
      is_escaped = true
    } else {
      bytes.push(byte)
    }
  }

  prove every plain: List<u8> {
    if escaped(plain) == escaped(bytes) { plain == bytes }
  } by {
    escaping_is_one_to_one(plain, bytes)
  }

  if is_escaped { none } else { bytes }
}

proof fn escaping_is_one_to_one(a: [u8], b: [u8]) {
  require escaped(a) == escaped(b)
  claim a == b

  if a.size > 0 and b.size > 0 { escaping_is_one_to_one(a[..a.size - 1], b[..b.size - 1]) }
}

fn decode_snapshot(body: [u8]) -> List<Bool>? {
  claim if result is some(is_open) { encodes_snapshot(body, is_open) }
  claim every is_open: List<Bool> {
    if encodes_snapshot(body, is_open) { result == is_open }
  }

  valve_count = Int(try body.le16(0))
  bits = body[2..]
  if valve_count == 0 or bits.size != valve_count.ceil_div(8) { return none }
  for spare in valve_count..8 * bits.size {
    if is_set(bits, spare) { return none }
  }

  List.filled_by(valve_count, valve => is_set(bits, valve))
}

fn is_set(bits: [u8], index: Size) -> Bool {
  claim result == has_bit(bits, index)

  ((bits[index / 8] >> (index % 8)) & 1) == 1
}

fn decode_toggles(body: [u8]) -> List<u16>? {
  claim if result is some(valves) { encodes_toggles(body, valves) }
  claim every valves: List<u16> {
    if encodes_toggles(body, valves) { result == valves }
  }

  var valves = List<u16>()
  for at in 0..body.size by 2 {
    valve = try body.le16(at)
    if valves.last() is some(previous) and valve <= previous { return none }
    valves.push(valve)
  }

  valves
}
