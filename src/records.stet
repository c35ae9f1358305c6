// Decodes one record of a log. legacy/valvelog.h describes the format.
import crc
import ./times { Time }

// The byte that's written before and after each record.
pub const frame_end: u8 = 0xc0

const escape: u8 = 0xdb
const escaped_end: u8 = 0xdc
const escaped_escape: u8 = 0xdd

const head_size = 11
const checksum_size = 4

pub data Record { sequence: u32, time: Time, body: Body }

// A snapshot says whether each valve is open. Toggles list the valves that changed, in rising
// order.
pub type Body = snapshot(List<Bool>) | toggles(List<u16>)

// Returns the record in the bytes between two frame ends, or none if it's damaged.
pub fn decode(frame: [u8]) -> Record? {
  bytes = try unescaped(frame)
  if bytes.size < head_size + checksum_size { return none }
  content = bytes[..bytes.size - checksum_size]
  if bytes.le32(content.size) != crc.crc32(0, content) { return none }

  sequence = try content.le32(1)
  time = try Time.of(Int(try content.le32(5)) + (Int(try content.le16(9)) << 32))
  body: Body = match content[0] {
    'S' => :snapshot(try decode_snapshot(content[head_size..]))
    'T' => :toggles(try decode_toggles(content[head_size..]))
    else => return none
  }

  Record { sequence, time, body }
}

fn unescaped(frame: [u8]) -> List<u8>? {
  var bytes = List<u8>(), is_escaped = false
  bytes.reserve(frame.size)
  for byte in frame {
    if is_escaped {
      if byte != escaped_end and byte != escaped_escape { return none }
      bytes.push(if byte == escaped_end { frame_end } else { escape })
      is_escaped = false
    } else if byte == escape {
      is_escaped = true
    } else {
      bytes.push(byte)
    }
  }

  if is_escaped { none } else { bytes }
}

fn decode_snapshot(body: [u8]) -> List<Bool>? {
  valve_count = Int(try body.le16(0))
  bits = body[2..]
  if valve_count == 0 or bits.size != valve_count.ceil_div(8) { return none }
  for spare in valve_count..8 * bits.size {
    if is_set(bits, spare) { return none }
  }

  List.filled_by(valve_count, valve => is_set(bits, valve))
}

fn is_set(bits: [u8], index: Size) -> Bool { ((bits[index / 8] >> (index % 8)) & 1) == 1 }

fn decode_toggles(body: [u8]) -> List<u16>? {
  var valves = List<u16>()
  for at in 0..body.size by 2 {
    valve = try body.le16(at)
    if valves.last() is some(previous) and valve <= previous { return none }
    valves.push(valve)
  }

  valves
}
