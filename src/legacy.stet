// The lab's C module in legacy/, which writes logs and has the old reader. legacy.c is the glue.
import ./times { Time }

pub type ValveCount = Int where 1 <= it <= 65_535
pub type SnapshotInterval = Int where 1 <= it <= 4_294_967_295

// Whether each valve was open at one time.
pub data Scan { time: Time, is_open: List<Bool> }

pub type WriteError = time_not_later | wrong_valve_count
pub data DamagedRecord { offset: Size }

pub foreign type Writer
pub foreign type OldReader

pub port Legacy {
  Writer.start(valve_count: ValveCount, snapshot_every: SnapshotInterval) -> Writer

  // Returns the bytes to add to the log.
  Writer.write(edit self, scan: Scan) -> List<u8> fails WriteError

  OldReader.open(log: [u8]) -> OldReader

  // Returns none at the end of the log.
  OldReader.read(edit self) -> Scan? fails DamagedRecord
}
