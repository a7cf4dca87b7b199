// Writes the table of channel activity, as CSV.
#ifndef TABLE_H
#define TABLE_H

#include "vocoder.h"

#include <stdio.h>

typedef struct {
  vocoder_MutableChannelSlice activity;
  vocoder_BandList bands, places;
} Table;

// The caller checks the file for errors.
static void write_table(FILE *file, Table table) {
  fputs("frame,band,center_hz,envelope,enabled,kept,drive,played_hz\n", file);
  for (size_t at = 0; at < table.activity.size; at++) {
    vocoder_Channel channel = table.activity.data[at];
    size_t frame = at / table.bands.size, band = at % table.bands.size;
    fprintf(file, "%zu,%zu,%.1f,%.17g,%d,%d,%.17g,%.1f\n", frame, band, table.bands.data[band].center_hz,
            channel.envelope, channel.is_enabled, channel.is_kept, channel.drive, table.places.data[band].center_hz);
  }
}

#endif
