#include "valvelog.h"

#include <stdbool.h>
#include <string.h>

enum { END = 0xc0, ESCAPE = 0xdb, ESCAPED_END = 0xdc, ESCAPED_ESCAPE = 0xdd };
enum { HEAD_SIZE = 11, CHECKSUM_SIZE = 4 };

/* Adds one byte to a CRC-32 that started at 0. */
static uint32_t add_to_crc(uint32_t crc, uint8_t byte) {
  crc = ~crc ^ byte;
  for (int bit = 0; bit < 8; bit++) crc = (crc >> 1) ^ (crc & 1 ? 0xedb88320u : 0);
  return ~crc;
}

static bool is_open(const uint8_t *bits, size_t valve) { return bits[valve / 8] >> valve % 8 & 1; }

/* The bits of a snapshot's last byte that stand for valves. */
static uint8_t last_byte_mask(uint16_t valve_count) { return 0xff >> (8 - valve_count % 8) % 8; }

/* Writing */

struct frame {
  uint8_t *next;
  uint32_t crc;
};

static void put_number(struct frame *frame, uint64_t number, int size) {
  for (int i = 0; i < size; i++) {
    uint8_t byte = (uint8_t)(number >> 8 * i);
    frame->crc = add_to_crc(frame->crc, byte);
    if (byte == END || byte == ESCAPE) {
      *frame->next++ = ESCAPE;
      byte = byte == END ? ESCAPED_END : ESCAPED_ESCAPE;
    }
    *frame->next++ = byte;
  }
}

void vlog_writer_init(struct vlog_writer *writer, uint16_t valve_count, uint32_t snapshot_every) {
  *writer = (struct vlog_writer){
      .valve_count = valve_count, .snapshot_every = snapshot_every, .time = -1};
}

enum vlog_status vlog_write(struct vlog_writer *writer, int64_t time, const uint8_t *bits,
                            uint8_t *out, size_t *out_size) {
  if (time <= writer->time || time > VLOG_MAX_TIME) return VLOG_BAD_TIME;

  size_t bits_size = VLOG_BITS_SIZE(writer->valve_count);
  bool is_snapshot = writer->scan_count % writer->snapshot_every == 0;
  struct frame frame = {.next = out};
  *frame.next++ = END;
  put_number(&frame, is_snapshot ? 'S' : 'T', 1);
  put_number(&frame, writer->scan_count, 4);
  put_number(&frame, (uint64_t)time, 6);
  if (is_snapshot) {
    put_number(&frame, writer->valve_count, 2);
    for (size_t i = 0; i + 1 < bits_size; i++) put_number(&frame, bits[i], 1);
    put_number(&frame, bits[bits_size - 1] & last_byte_mask(writer->valve_count), 1);
  } else {
    for (size_t valve = 0; valve < writer->valve_count; valve++) {
      if (is_open(bits, valve) != is_open(writer->bits, valve)) put_number(&frame, valve, 2);
    }
  }
  put_number(&frame, frame.crc, CHECKSUM_SIZE);
  *frame.next++ = END;
  *out_size = (size_t)(frame.next - out);

  writer->scan_count++;
  writer->time = time;
  memcpy(writer->bits, bits, bits_size);
  return VLOG_OK;
}

/* Reading */

static uint64_t get_number(const uint8_t *bytes, int size) {
  uint64_t number = 0;
  while (size--) number = number << 8 | bytes[size];
  return number;
}

/* Copies the frame at the reader's offset to its `record`, and says where the frame ends. */
static bool unframe(struct vlog_reader *reader, size_t *record_size, size_t *frame_end) {
  size_t at = reader->offset, size = 0;
  while (at < reader->size && reader->log[at] != END) {
    uint8_t byte = reader->log[at++];
    if (byte == ESCAPE) {
      if (at == reader->size) return false;
      byte = reader->log[at++];
      if (byte != ESCAPED_END && byte != ESCAPED_ESCAPE) return false;
      byte = byte == ESCAPED_END ? END : ESCAPE;
    }
    if (size == sizeof reader->record) return false;
    reader->record[size++] = byte;
  }
  *record_size = size;
  *frame_end = at;
  return true;
}

static bool has_right_checksum(const uint8_t *record, size_t size) {
  uint32_t crc = 0;
  for (size_t i = 0; i < size - CHECKSUM_SIZE; i++) crc = add_to_crc(crc, record[i]);
  return crc == get_number(record + size - CHECKSUM_SIZE, CHECKSUM_SIZE);
}

static bool apply_snapshot(struct vlog_reader *reader, const uint8_t *body, size_t size) {
  if (size < 3) return false;
  uint16_t count = (uint16_t)get_number(body, 2);
  if (size - 2 != VLOG_BITS_SIZE(count) || body[size - 1] & ~last_byte_mask(count)) return false;
  if (reader->valve_count != 0 && count != reader->valve_count) return false;

  reader->valve_count = count;
  memcpy(reader->bits, body + 2, size - 2);
  return true;
}

static bool apply_toggles(struct vlog_reader *reader, const uint8_t *body, size_t size) {
  if (reader->valve_count == 0 || size % 2 != 0) return false;
  for (size_t at = 0; at < size; at += 2) {
    uint64_t valve = get_number(body + at, 2);
    if (valve >= reader->valve_count) return false;
    if (at > 0 && valve <= get_number(body + at - 2, 2)) return false;
  }

  for (size_t at = 0; at < size; at += 2) {
    uint64_t valve = get_number(body + at, 2);
    reader->bits[valve / 8] ^= (uint8_t)(1 << valve % 8);
  }
  return true;
}

void vlog_reader_init(struct vlog_reader *reader, const uint8_t *log, size_t size) {
  memset(reader, 0, sizeof *reader);
  reader->log = log;
  reader->size = size;
  reader->time = -1;
}

enum vlog_status vlog_read(struct vlog_reader *reader) {
  while (reader->offset < reader->size && reader->log[reader->offset] == END) reader->offset++;
  if (reader->offset == reader->size) return VLOG_END;

  const uint8_t *record = reader->record;
  size_t size, frame_end;
  if (!unframe(reader, &size, &frame_end)) return VLOG_DAMAGED;
  if (size < HEAD_SIZE + CHECKSUM_SIZE || !has_right_checksum(record, size)) return VLOG_DAMAGED;

  int64_t time = (int64_t)get_number(record + 5, 6);
  if (get_number(record + 1, 4) != reader->next_sequence) return VLOG_DAMAGED;
  if (time <= reader->time || time > VLOG_MAX_TIME) return VLOG_DAMAGED;

  const uint8_t *body = record + HEAD_SIZE;
  size_t body_size = size - HEAD_SIZE - CHECKSUM_SIZE;
  bool is_applied = (record[0] == 'S' && apply_snapshot(reader, body, body_size)) ||
                    (record[0] == 'T' && apply_toggles(reader, body, body_size));
  if (!is_applied) return VLOG_DAMAGED;

  reader->offset = frame_end;
  reader->next_sequence++;
  reader->time = time;
  return VLOG_OK;
}
