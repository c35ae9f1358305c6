// The glue between legacy.stet and the C module.
// files: legacy
// cc: -Ilegacy legacy/valvelog.c
#include <stdlib.h>
#include <string.h>

#include "stet.h"
#include "valvelog.h"

struct Writer {
  struct vlog_writer writer;
};

// The reader has its own copy of the log, since an argument only lasts for one call.
struct OldReader {
  struct vlog_reader reader;
  uint8_t log[];
};

static Writer *legacy_Writer_start(int64_t valve_count, int64_t snapshot_every) {
  Writer *self = malloc(sizeof *self);
  if (!self) abort();
  vlog_writer_init(&self->writer, (uint16_t)valve_count, (uint32_t)snapshot_every);
  return self;
}

static StetOutcome legacy_Writer_write(Writer *self, Scan scan, StetOutcome ok(Bytes result)) {
  size_t count = self->writer.valve_count;
  if (scan.is_open.size != count) return fail_with_WriteError(WriteError_wrong_valve_count);

  uint8_t *bits = stet_allocate(VLOG_BITS_SIZE(count));
  for (size_t valve = 0; valve < count; valve++) {
    bits[valve / 8] |= (uint8_t)(scan.is_open.data[valve] << valve % 8);
  }

  uint8_t *frame = stet_allocate(VLOG_FRAME_SIZE(count));
  size_t size;
  if (vlog_write(&self->writer, scan.time, bits, frame, &size) != VLOG_OK) {
    return fail_with_WriteError(WriteError_time_not_later);
  }
  return ok((Bytes){.data = frame, .size = size});
}

static void legacy_free_Writer(Writer *self) { free(self); }

static OldReader *legacy_OldReader_open(Bytes log) {
  OldReader *self = malloc(sizeof *self + log.size);
  if (!self) abort();
  if (log.size > 0) memcpy(self->log, log.data, log.size);
  vlog_reader_init(&self->reader, self->log, log.size);
  return self;
}

static StetOutcome legacy_OldReader_read(OldReader *self, StetOutcome ok(ScanOrNone result)) {
  struct vlog_reader *reader = &self->reader;
  enum vlog_status status = vlog_read(reader);
  if (status == VLOG_END) return ok((ScanOrNone){.is_some = false});
  if (status != VLOG_OK) {
    return fail_with_DamagedRecord((DamagedRecord){.offset = (int64_t)reader->offset});
  }

  BoolList is_open = {.size = reader->valve_count};
  is_open.data = stet_allocate(is_open.size * sizeof(bool));
  for (size_t valve = 0; valve < is_open.size; valve++) {
    is_open.data[valve] = reader->bits[valve / 8] >> valve % 8 & 1;
  }
  return ok((ScanOrNone){.is_some = true, .value = {.time = reader->time, .is_open = is_open}});
}

static void legacy_free_OldReader(OldReader *self) { free(self); }
