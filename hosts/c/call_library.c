// Calls the library with no options, defaults or file formats in between, so that the
// Python tests can measure it, and compare the caller with it. It shares no code with the caller.
//
// It reads floats from standard input. It prints the report and then each sample, each channel and
// each channel's place, one to a line.
#include "vocoder.h"

#include <assert.h>
#include <stdio.h>
#include <stdlib.h>
#include <string.h>

enum { MOST = 1 << 17, FIRST_DISABLED = 15 };
static float recording[MOST], stimulus[MOST];
static vocoder_Channel activity[MOST];
static int64_t disabled[MOST];
static double edges[MOST];
static vocoder_Place places[MOST];

// Its arguments are RATE LOW HIGH BANDS SPACING FRAME KEEP SMEAR CARRIER SEED EDGES PLACES SHIFT
// PRE_EMPHASIS [DISABLED...]. EDGES and PLACES are lists as Python prints them.
int main(int argc, char **argv) {
  assert(argc >= FIRST_DISABLED);
  for (int at = FIRST_DISABLED; at < argc; at++) disabled[at - FIRST_DISABLED] = atoi(argv[at]);

  const char *marks = "[(, )]";
  size_t edge_count = 0, place_count = 0;
  for (char *edge = strtok(argv[11], marks); edge; edge = strtok(NULL, marks)) edges[edge_count++] = atof(edge);
  for (char *low = strtok(argv[12], marks); low; low = strtok(NULL, marks)) {
    places[place_count++] = (vocoder_Place){.low_hz = atof(low), .high_hz = atof(strtok(NULL, marks))};
  }

  vocoder_Settings settings = {
      .layout = {.sample_rate_hz = atof(argv[1]), .low_hz = atof(argv[2]), .high_hz = atof(argv[3]),
                 .band_count = atoi(argv[4]), .spacing = atoi(argv[5]), .edges_hz = {.data = edges, .size = edge_count}},
      .frame_size = atoi(argv[6]),
      .keep = atoi(argv[7]),
      .smear_db_per_band = {.is_some = strcmp(argv[8], "None") != 0, .value = atof(argv[8])},
      .carrier = atoi(argv[9]),
      .seed = strtoull(argv[10], NULL, 10),
      .disabled = {.data = disabled, .size = argc - FIRST_DISABLED},
      .placement = {.places = {.data = places, .size = place_count}, .shift_mm = atof(argv[13])},
      .pre_emphasis = atof(argv[14]),
  };

  vocoder_BandListOrProblem played = vocoder_list_places(&settings.layout, &settings.placement);
  assert(played.kind == vocoder_BandListOrProblem_ok);

  size_t size = fread(recording, sizeof(float), MOST, stdin);
  size_t channels = (size + settings.frame_size - 1) / settings.frame_size * played.ok.size;
  assert(size < MOST && channels <= MOST);
  vocoder_ReportOrProblem report =
      vocoder_vocode((vocoder_F32Slice){recording, size}, &settings, (vocoder_MutableF32Slice){stimulus, size},
                     (vocoder_MutableChannelSlice){activity, channels});
  assert(report.kind == vocoder_ReportOrProblem_ok);

  printf("%.17g %.17g %.17g\n", report.ok.level, report.ok.gain, report.ok.peak);
  for (size_t at = 0; at < size; at++) printf("%.17g\n", stimulus[at]);
  for (vocoder_Channel *channel = activity; channel < activity + channels; channel++) {
    printf("%.17g %d %d %.17g\n", channel->envelope, channel->is_enabled, channel->is_kept, channel->drive);
  }
  for (vocoder_Band *place = played.ok.data; place < played.ok.data + played.ok.size; place++) {
    printf("%.17g %.17g %.17g\n", place->low_hz, place->center_hz, place->high_hz);
  }
  vocoder_drop_BandList(&played.ok);
}
