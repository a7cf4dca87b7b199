// Calls the library with no options, defaults or file formats in between, so that the
// Python tests can measure it, and compare the caller with it. It shares no code with the caller.
//
// It takes every setting as NAME=VALUE, in any order, with each value as Python prints it. It reads
// floats from standard input. It prints the report and then each sample, each channel and each
// channel's place, one to a line.
#include "vocoder.h"

#include <assert.h>
#include <stdio.h>
#include <stdlib.h>
#include <string.h>

enum { MOST = 1 << 17 };
static float recording[MOST], stimulus[MOST];
static vocoder_Channel activity[MOST];
static int64_t disabled[MOST];
static double edges[MOST];
static vocoder_Place places[MOST];

// Returns the VALUE of the argument NAME=VALUE, which has to be there.
static char *value_of(char **arguments, const char *name) {
  size_t size = strlen(name);
  for (; *arguments; arguments++) {
    if (!strncmp(*arguments, name, size) && (*arguments)[size] == '=') return *arguments + size + 1;
  }
  abort();
}

static vocoder_Spacing spacing_named(const char *name) {
  if (!strcmp(name, "greenwood")) return vocoder_Spacing_greenwood;
  if (!strcmp(name, "erb")) return vocoder_Spacing_erb;
  if (!strcmp(name, "logarithmic")) return vocoder_Spacing_logarithmic;
  if (!strcmp(name, "linear")) return vocoder_Spacing_linear;
  abort();
}

static vocoder_Carrier carrier_named(const char *name) {
  if (!strcmp(name, "noise")) return vocoder_Carrier_noise;
  if (!strcmp(name, "tone")) return vocoder_Carrier_tone;
  abort();
}

static vocoder_Settings read_settings(char **arguments) {
  const char *marks = "[(, )]";
  size_t disabled_count = 0, edge_count = 0, place_count = 0;
  for (char *band = strtok(value_of(arguments, "disabled"), marks); band; band = strtok(NULL, marks)) {
    disabled[disabled_count++] = atoi(band);
  }
  for (char *edge = strtok(value_of(arguments, "edges"), marks); edge; edge = strtok(NULL, marks)) {
    edges[edge_count++] = atof(edge);
  }
  for (char *low = strtok(value_of(arguments, "places"), marks); low; low = strtok(NULL, marks)) {
    places[place_count++] = (vocoder_Place){.low_hz = atof(low), .high_hz = atof(strtok(NULL, marks))};
  }

  const char *smear = value_of(arguments, "smear");
  return (vocoder_Settings){
      .layout = {.sample_rate_hz = atof(value_of(arguments, "rate")),
                 .low_hz = atof(value_of(arguments, "low")),
                 .high_hz = atof(value_of(arguments, "high")),
                 .band_count = atoi(value_of(arguments, "bands")),
                 .spacing = spacing_named(value_of(arguments, "spacing")),
                 .edges_hz = {.data = edges, .size = edge_count}},
      .frame_size = atoi(value_of(arguments, "frame")),
      .keep = atoi(value_of(arguments, "keep")),
      .smear_db_per_band = {.is_some = strcmp(smear, "None") != 0, .value = atof(smear)},
      .carrier = carrier_named(value_of(arguments, "carrier")),
      .seed = strtoull(value_of(arguments, "seed"), NULL, 10),
      .disabled = {.data = disabled, .size = disabled_count},
      .placement = {.places = {.data = places, .size = place_count}, .shift_mm = atof(value_of(arguments, "shift"))},
      .pre_emphasis = atof(value_of(arguments, "pre_emphasis")),
  };
}

int main(int argc, char **argv) {
  assert(argc > 1);
  vocoder_Settings settings = read_settings(argv + 1);
  vocoder_BandListOrProblem played = vocoder_list_places(&settings.layout, &settings.placement);
  assert(played.kind == vocoder_BandListOrProblem_ok);

  size_t size = fread(recording, sizeof(float), MOST, stdin);
  size_t channels = (size + settings.frame_size - 1) / settings.frame_size * played.ok.size;
  assert(size < MOST && channels <= MOST);
  vocoder_ReportOrProblem report =
      vocoder_vocode((vocoder_F32Slice){recording, size}, &settings, (vocoder_MutableF32Slice){stimulus, size},
                     (vocoder_MutableChannelSlice){activity, channels});
  assert(report.kind == vocoder_ReportOrProblem_ok);

  printf("%.17g %.17g %.17g\n", report.ok.level, report.ok.gain, report.ok.peak);
  for (size_t at = 0; at < size; at++) printf("%.17g\n", stimulus[at]);
  for (vocoder_Channel *channel = activity; channel < activity + channels; channel++) {
    printf("%.17g %d %d %.17g\n", channel->envelope, channel->is_enabled, channel->is_kept, channel->drive);
  }
  for (vocoder_Band *place = played.ok.data; place < played.ok.data + played.ok.size; place++) {
    printf("%.17g %.17g %.17g\n", place->low_hz, place->center_hz, place->high_hz);
  }
  vocoder_drop_BandList(&played.ok);
}
