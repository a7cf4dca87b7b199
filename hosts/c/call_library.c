// Calls the library with no options, defaults or file formats in between, so that the
// Python tests can measure it, and compare the caller with it. It shares no code with the caller.
//
// It reads floats from standard input. It prints the report and then each sample and each channel,
// one to a line.
#include "vocoder.h"

#include <assert.h>
#include <stdio.h>
#include <stdlib.h>
#include <string.h>

enum { MOST = 1 << 17, FIRST_DISABLED = 11 };
static float recording[MOST], stimulus[MOST];
static vocoder_Channel activity[MOST];
static int64_t disabled[MOST];

// Its arguments are RATE LOW HIGH BANDS SPACING FRAME KEEP SMEAR CARRIER SEED [DISABLED...].
int main(int argc, char **argv) {
  assert(argc >= FIRST_DISABLED);
  for (int at = FIRST_DISABLED; at < argc; at++) disabled[at - FIRST_DISABLED] = atoi(argv[at]);
  vocoder_Settings settings = {
      .layout = {.sample_rate_hz = atof(argv[1]), .low_hz = atof(argv[2]), .high_hz = atof(argv[3]),
                 .band_count = atoi(argv[4]), .spacing = atoi(argv[5])},
      .frame_size = atoi(argv[6]),
      .keep = atoi(argv[7]),
      .smear_db_per_band = {.is_some = strcmp(argv[8], "None") != 0, .value = atof(argv[8])},
      .carrier = atoi(argv[9]),
      .seed = strtoull(argv[10], NULL, 10),
      .disabled = {.data = disabled, .size = argc - FIRST_DISABLED},
  };

  size_t size = fread(recording, sizeof(float), MOST, stdin);
  size_t channels = (size + settings.frame_size - 1) / settings.frame_size * settings.layout.band_count;
  assert(size < MOST && channels <= MOST);
  vocoder_ReportOrProblem report =
      vocoder_vocode((vocoder_F32Slice){recording, size}, &settings, (vocoder_MutableF32Slice){stimulus, size},
                     (vocoder_MutableChannelSlice){activity, channels});
  assert(report.kind == vocoder_ReportOrProblem_ok);

  printf("%.17g %.17g %.17g\n", report.ok.level, report.ok.gain, report.ok.peak);
  for (size_t at = 0; at < size; at++) printf("%.17g\n", stimulus[at]);
  for (vocoder_Channel *channel = activity; channel < activity + channels; channel++) {
    printf("%.17g %d %d %.17g\n", channel->envelope, channel->is_enabled, channel->is_kept, channel->drive);
  }
}
