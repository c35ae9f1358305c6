// Logs for tests, made by the real C writer.
import crc
import ./legacy { OldReader, Scan, SnapshotInterval, Writer }
import ./times { Time }

// `bits` has a 1 for each open valve, and a 0 for each closed one.
pub fn scan(time: Time, bits: Str) -> Scan { Scan { time, is_open: bits.bytes.map(b => b == '1') } }

// Returns one frame for each scan.
pub fn frames_of(scans: [Scan], snapshot_every: SnapshotInterval) -> List<List<u8>> {
  first = scans.first() else return []
  var writer = Writer.start(first.is_open.size, snapshot_every)
  scans.map(each_scan => writer.write(each_scan))
}

pub fn joined(frames: [List<u8>]) -> List<u8> { frames.flat_map(frame => frame) }

// A frame that breaks off partway through its record's time. What's left is too short for any
// record, and it isn't empty, so a reader finds damage there and not just a missing record.
pub fn broken_off(frame: [u8]) -> List<u8> {
  (frame_end, kind, sequence, half_the_time) = (1, 1, 4, 3)
  copy frame[..frame_end + kind + sequence + half_the_time]
}

// Reads a log from end to end with the old reader, and fails if that stops at damage.
pub fn read_all(log: [u8]) -> List<Scan> {
  var reader = OldReader.open(log), scans = List<Scan>()
  while reader.read() is some(next) { scans.push(next) }
  scans
}

// A generated history of a lab's valves. There are enough of them to fill two bytes and start a
// third.
pub data History { valve_count: FewValves, snapshot_every: ShortInterval, steps: Steps }
pub type FewValves = Int where 1 <= it <= 17
pub type ShortInterval = Int where 1 <= it <= 5
pub type Steps = List<Step> where 1 <= it.size <= 24
pub data Step { wait: u8, flips: u32 }

pub fn History.scans(self) -> List<Scan> {
  var scans = List<Scan>(), time = -1, bits = u32(0)
  for step in @steps {
    time += 1 + Int(step.wait)
    bits ^= step.flips
    scans.push(Scan { time, is_open: List.filled_by(@valve_count, n => ((bits >> n) & 1) == 1) })
  }

  scans
}

pub fn History.frames(self) -> List<List<u8>> { frames_of(@scans(), @snapshot_every) }

// Frames any fields with a correct checksum, including ones that the C writer would never write.
pub fn forged(kind: u8, sequence: u32, time: u64, body: [u8]) -> List<u8> {
  var record = concat([[kind], sequence.le_bytes(), time.le_bytes()[..6], body])
  record.put_le32(crc.crc32(0, record))
  concat([[0xc0], record.replace([0xdb], [0xdb, 0xdd]).replace([0xc0], [0xdb, 0xdc]), [0xc0]])
}

// A jumbled log is made of picks from a history's records, so any may be lost, repeated or moved.
pub type Pick = sound(u8) | garbled

pub fn History.jumbled(self, picks: [Pick]) -> List<u8> {
  frames = @frames()
  joined(picks.map(pick => match pick {
    :sound(index) => frames[Int(index) % frames.size]
    :garbled => broken_off(frames[0])
  }))
}
