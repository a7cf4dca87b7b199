// Reads and writes mono 16-bit PCM WAV files.
#ifndef WAV_H
#define WAV_H

#include <ctype.h>
#include <math.h>
#include <stdbool.h>
#include <stdint.h>
#include <stdio.h>
#include <stdlib.h>
#include <string.h>

// Both directions use this scale, so that a sample of exactly 1 fits in 16 bits.
#define WAV_FULL_SCALE 32767.0

typedef struct {
  uint32_t rate;
  float *samples;
  size_t size;
} Sound;

static uint32_t get_number(FILE *file, int bytes) {
  uint32_t number = 0;
  for (int i = 0; i < bytes; i++) number |= (uint32_t)(getc(file) & 0xFF) << 8 * i;
  return number;
}

static void put_number(FILE *file, uint32_t number, int bytes) {
  for (int i = 0; i < bytes; i++) putc(number >> 8 * i & 0xFF, file);
}

// Reads past some bytes, since a pipe can't seek. Returns false if the file ends first.
static bool skip_bytes(FILE *file, uint32_t count) {
  while (count--) {
    if (getc(file) == EOF) return false;
  }
  return true;
}

// Reads a format chunk's contents. Returns false unless they say mono 16-bit PCM.
static bool read_format(FILE *file, uint32_t size, Sound *sound) {
  enum { PCM = 1, EXTENSIBLE = 0xFFFE, PLAIN_SIZE = 16, EXTENSIBLE_SIZE = 40 };
  static const unsigned char pcm_guid[16] = {1, 0, 0, 0, 0, 0, 0x10, 0, 0x80, 0, 0, 0xAA, 0, 0x38, 0x9B, 0x71};

  uint32_t encoding = get_number(file, 2), channels = get_number(file, 2);
  sound->rate = get_number(file, 4);
  get_number(file, 4);  // Bytes per second.
  get_number(file, 2);  // Bytes per sample.
  if (channels != 1 || get_number(file, 2) != 16) return false;
  if (encoding != EXTENSIBLE) return encoding == PCM && size >= PLAIN_SIZE && skip_bytes(file, size - PLAIN_SIZE);

  // The extension has its own size, the bits in use and the speakers, and then names the encoding.
  unsigned char guid[16];
  if (size < EXTENSIBLE_SIZE || !skip_bytes(file, 8) || !fread(guid, sizeof guid, 1, file)) return false;
  return !memcmp(guid, pcm_guid, sizeof guid) && skip_bytes(file, size - EXTENSIBLE_SIZE);
}

// Reads a data chunk's contents. Returns false if they're cut short.
static bool read_samples(FILE *file, uint32_t size, Sound *sound) {
  sound->size = size / 2;
  sound->samples = calloc(sound->size + 1, sizeof(float));
  if (!sound->samples) return false;
  for (size_t at = 0; at < sound->size && !feof(file); at++) {
    sound->samples[at] = (int16_t)get_number(file, 2) / WAV_FULL_SCALE;
  }
  return !feof(file) && !ferror(file) && skip_bytes(file, size % 2);
}

// Reads past the rest of an ID3 version 2 tag. Returns false if it's cut short, or its size is malformed.
static bool skip_id3v2(FILE *file, int version) {
  enum { HAS_FOOTER = 0x10, FOOTER_SIZE = 10 };
  unsigned char header[6];  // The revision, the flags, and a size with 7 bits in each byte.
  if (!fread(header, sizeof header, 1, file)) return false;

  uint32_t size = 0;
  for (int at = 2; at < 6; at++) {
    if (header[at] > 0x7F) return false;
    size = size << 7 | header[at];
  }

  // Only version 2.4 and later have footers.
  return skip_bytes(file, version >= 4 && header[1] & HAS_FOOTER ? size + FOOTER_SIZE : size);
}

// Reads past the chunk or the ID3 tag that begins with these four bytes. Some programs append a tag
// with no chunk around it. Returns false if it's neither, is cut short, or may hold more sound.
static bool skip_trailer(FILE *file, const unsigned char name[4]) {
  enum { ID3V1_SIZE = 128 };
  if (!memcmp(name, "TAG", 3)) return skip_bytes(file, ID3V1_SIZE - 4);

  // A version 2 tag's fourth byte is a small number, which tells it from a chunk named "ID3 ".
  bool is_chunk = isprint(name[0]) && isprint(name[1]) && isprint(name[2]) && isprint(name[3]);
  if (!is_chunk) return !memcmp(name, "ID3", 3) && skip_id3v2(file, name[3]);
  return memcmp(name, "data", 4) && memcmp(name, "RIFF", 4) && skip_bytes(file, get_number(file, 4));
}

// Reads what follows the samples. Returns false if it may be more sound, which would be left out
// unnoticed. A recorder that was interrupted leaves a header that counts too few samples.
static bool read_ending(FILE *file) {
  for (int first; (first = getc(file)) != EOF;) {
    if (first == 0) continue;  // Padding.

    unsigned char name[4] = {first};
    if (!fread(name + 1, 3, 1, file) || !skip_trailer(file, name)) return false;
  }
  return !ferror(file);
}

// Returns false unless the file is a whole mono 16-bit PCM recording. The caller frees the samples.
static bool read_wav(FILE *file, Sound *sound) {
  char tag[12];
  *sound = (Sound){0};
  if (!fread(tag, 12, 1, file) || memcmp(tag, "RIFF", 4) || memcmp(tag + 8, "WAVE", 4)) return false;

  while (fread(tag, 4, 1, file)) {
    uint32_t size = get_number(file, 4);
    if (!memcmp(tag, "data", 4)) return sound->rate != 0 && read_samples(file, size, sound) && read_ending(file);
    bool is_read = !memcmp(tag, "fmt ", 4) ? read_format(file, size, sound) : skip_bytes(file, size);
    if (!is_read) return false;
    skip_bytes(file, size % 2);  // A chunk of an odd size is padded.
  }
  return false;
}

static int16_t to_steps(float sample) { return lrint(sample * WAV_FULL_SCALE); }

// Returns the energy that a sound has in a file, where its samples are rounded to 16 bits.
static double written_energy(Sound sound) {
  double energy = 0;
  for (size_t at = 0; at < sound.size; at++) {
    double sample = to_steps(sound.samples[at]) / WAV_FULL_SCALE;
    energy += sample * sample;
  }
  return energy;
}

// The samples have to be from -1 to 1. The caller checks the file for errors.
static void write_wav(FILE *file, Sound sound) {
  fputs("RIFF", file);
  put_number(file, 36 + 2 * sound.size, 4);
  fputs("WAVEfmt ", file);
  put_number(file, 16, 4);  // The size of this chunk.
  put_number(file, 1, 2);   // PCM.
  put_number(file, 1, 2);   // Mono.
  put_number(file, sound.rate, 4);
  put_number(file, 2 * sound.rate, 4);  // Bytes per second.
  put_number(file, 2, 2);               // Bytes per sample.
  put_number(file, 16, 2);              // Bits per sample.
  fputs("data", file);
  put_number(file, 2 * sound.size, 4);
  for (size_t at = 0; at < sound.size; at++) put_number(file, to_steps(sound.samples[at]), 2);
}

#endif
