/* valvelog: writes and reads packed logs of valve states.
 *
 * A scan is the state of every valve at one time. The log has one record for each scan.
 *
 * Records are framed as in SLIP (RFC 1055). Each has the byte C0 before and after it, and inside
 * it C0 is written as DB DC, and DB as DB DD. Readers skip empty frames. With that undone, a
 * record has these fields, whose numbers are little-endian:
 *
 *   kind      1 byte   'S' for a snapshot, 'T' for toggles
 *   sequence  4 bytes  0 in the first record, and then one more each time, modulo 2^32
 *   time      6 bytes  milliseconds since 1970 in UTC, later than in the record before, and
 *                      at most VLOG_MAX_TIME
 *   body
 *   checksum  4 bytes  the CRC-32 (as in gzip) of all the above
 *
 * A snapshot's body is the number of valves (2 bytes, not 0, the same throughout a log), and then
 * a bit for each valve. Valve n is bit n % 8 of byte n / 8, 1 is open, and spare bits are 0.
 *
 * The body of toggles is the number (2 bytes) of each valve that has changed since the record
 * before, in rising order. It's empty if none has. The first record is always a snapshot.
 */
#ifndef VALVELOG_H
#define VALVELOG_H

#include <stddef.h>
#include <stdint.h>

#define VLOG_MAX_VALVES 65535
#define VLOG_MAX_TIME INT64_C(253402300799998) /* A scan's millisecond ends within the year 9999. */
#define VLOG_BITS_SIZE(valves) (((size_t)(valves) + 7) / 8)

/* The most that one record can take, before and after it's framed. */
#define VLOG_RECORD_SIZE(valves) (15 + 3 + 2 * (size_t)(valves))
#define VLOG_FRAME_SIZE(valves) (2 + 2 * VLOG_RECORD_SIZE(valves))

enum vlog_status { VLOG_OK, VLOG_END, VLOG_DAMAGED, VLOG_BAD_TIME };

struct vlog_writer {
  uint16_t valve_count;
  uint32_t snapshot_every;
  uint64_t scan_count;
  int64_t time;
  uint8_t bits[VLOG_BITS_SIZE(VLOG_MAX_VALVES)];
};

/* Starts a log in which one record in every `snapshot_every` is a snapshot. Neither number may
 * be 0. */
void vlog_writer_init(struct vlog_writer *writer, uint16_t valve_count, uint32_t snapshot_every);

/* Puts the next frame in `out`, which has room for VLOG_FRAME_SIZE(valve_count) bytes, and its
 * size in `out_size`. `bits` is packed as in a snapshot, though its spare bits are ignored.
 * Returns VLOG_OK, or VLOG_BAD_TIME having changed nothing. */
enum vlog_status vlog_write(struct vlog_writer *writer, int64_t time, const uint8_t *bits,
                            uint8_t *out, size_t *out_size);

struct vlog_reader {
  const uint8_t *log;
  size_t size;
  size_t offset; /* Where reading goes on. After VLOG_DAMAGED, it's at the damaged record. */
  uint32_t next_sequence;
  uint8_t record[VLOG_RECORD_SIZE(VLOG_MAX_VALVES)];

  /* The latest scan. */
  int64_t time;
  uint16_t valve_count;
  uint8_t bits[VLOG_BITS_SIZE(VLOG_MAX_VALVES)];
};

/* `log` has to outlive the reader. */
void vlog_reader_init(struct vlog_reader *reader, const uint8_t *log, size_t size);

/* Reads the next scan, and returns VLOG_OK, VLOG_END or VLOG_DAMAGED. This reader never gets past
 * a damaged record. */
enum vlog_status vlog_read(struct vlog_reader *reader);

#endif
