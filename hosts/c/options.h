// Reads the caller's command line. Bad usage exits with 2.
#ifndef OPTIONS_H
#define OPTIONS_H

#include "failure.h"
#include "paths.h"
#include "vocoder.h"

#include <getopt.h>
#include <math.h>

static const char usage[] =
    "usage: make_stimulus [OPTIONS] RECORDING.wav STIMULUS.wav ACTIVITY.csv\n"
    "  --spacing NAME   greenwood (the default), erb, logarithmic or linear\n"
    "  --bands N        how many bands there are (16)\n"
    "  --low HZ         where the lowest band begins (100)\n"
    "  --high HZ        where the highest band ends (7000)\n"
    "  --edges LIST     the bands' edges in Hz, as in 250,500,1000, in place of those three\n"
    "  --places LIST    where each channel plays in Hz, as in 400:800,900:1500 (in its band)\n"
    "  --shift MM       moves the places up the cochlea, or down if it's negative (0)\n"
    "  --pre-emphasis K feeds the bands x[n] - K * x[n - 1], for a K from 0 to 1 (0)\n"
    "  --keep N         the most channels that a frame keeps (8)\n"
    "  --frame N        the samples in a frame (8 ms of them)\n"
    "  --disable BAND   silences a band, where 0 is the lowest; may be repeated\n"
    "  --smear DB       spreads each channel, falling by DB a band (no smearing)\n"
    "  --tones          plays tones in place of noise\n"
    "  --seed N         chooses the noise, or the tones' phases (0)\n";

static _Noreturn void stop_with_usage(void) {
  fputs(usage, stderr);
  exit(2);
}

static uint64_t parse_whole(const char *text, uint64_t limit) {
  char *end;
  errno = 0;
  uint64_t number = strtoull(text, &end, 10);
  if (*text < '0' || *text > '9' || *end || errno || number > limit) stop_with_usage();
  return number;
}

// Reads a number that has to be followed by `ending`, and moves *text past them both.
static double next_real(const char **text, char ending) {
  char *end;
  double number = strtod(*text, &end);
  if (end == *text || *end != ending) stop_with_usage();
  *text = end + 1;
  return number;
}

static double parse_real(const char *text) { return next_real(&text, '\0'); }

static size_t count_items(const char *list) {
  size_t count = 1;
  for (; *list; list++) count += *list == ',';
  return count;
}

// These replace the list that an earlier use of the option gave.
static void parse_edges(const char *text, vocoder_F64List *edges) {
  free(edges->data);
  edges->size = count_items(text);
  edges->data = allocate_or_stop(edges->size, sizeof *edges->data);
  for (size_t at = 0; at < edges->size; at++) edges->data[at] = next_real(&text, at + 1 < edges->size ? ',' : '\0');
}

static void parse_places(const char *text, vocoder_PlaceList *places) {
  free(places->data);
  places->size = count_items(text);
  places->data = allocate_or_stop(places->size, sizeof *places->data);
  for (size_t at = 0; at < places->size; at++) {
    places->data[at].low_hz = next_real(&text, ':');
    places->data[at].high_hz = next_real(&text, at + 1 < places->size ? ',' : '\0');
  }
}

static vocoder_Spacing parse_spacing(const char *name) {
  if (!strcmp(name, "greenwood")) return vocoder_Spacing_greenwood;
  if (!strcmp(name, "erb")) return vocoder_Spacing_erb;
  if (!strcmp(name, "logarithmic")) return vocoder_Spacing_logarithmic;
  if (!strcmp(name, "linear")) return vocoder_Spacing_linear;
  stop_with_usage();
}

// These start above every character, since getopt_long returns one for a mistake.
enum {
  OPTION_SPACING = 256,
  OPTION_BANDS,
  OPTION_LOW,
  OPTION_HIGH,
  OPTION_KEEP,
  OPTION_FRAME,
  OPTION_DISABLE,
  OPTION_SMEAR,
  OPTION_TONES,
  OPTION_SEED,
  OPTION_EDGES,
  OPTION_PLACES,
  OPTION_SHIFT,
  OPTION_PRE_EMPHASIS,
};

static const struct option option_names[] = {
    {"spacing", required_argument, NULL, OPTION_SPACING},
    {"bands", required_argument, NULL, OPTION_BANDS},
    {"low", required_argument, NULL, OPTION_LOW},
    {"high", required_argument, NULL, OPTION_HIGH},
    {"keep", required_argument, NULL, OPTION_KEEP},
    {"frame", required_argument, NULL, OPTION_FRAME},
    {"disable", required_argument, NULL, OPTION_DISABLE},
    {"smear", required_argument, NULL, OPTION_SMEAR},
    {"tones", no_argument, NULL, OPTION_TONES},
    {"seed", required_argument, NULL, OPTION_SEED},
    {"edges", required_argument, NULL, OPTION_EDGES},
    {"places", required_argument, NULL, OPTION_PLACES},
    {"shift", required_argument, NULL, OPTION_SHIFT},
    {"pre-emphasis", required_argument, NULL, OPTION_PRE_EMPHASIS},
    {0},
};

// The default frame size depends on the recording's sample rate, so this stands for it until then.
enum { DEFAULT_FRAME_SIZE = -1 };

// Returns settings that still need set_sample_rate. Free them with free_settings.
static vocoder_Settings parse_options(int argc, char **argv) {
  vocoder_Settings settings = {
      .layout = {.low_hz = 100, .high_hz = 7000, .band_count = 16, .spacing = vocoder_Spacing_greenwood},
      .frame_size = DEFAULT_FRAME_SIZE,
      .keep = 8,
      .disabled = {.data = allocate_or_stop(argc, sizeof(int64_t))},
      .carrier = vocoder_Carrier_noise,
  };

  bool has_range_or_count = false;
  for (int option; (option = getopt_long(argc, argv, "", option_names, NULL)) != -1;) {
    if (option == OPTION_BANDS || option == OPTION_LOW || option == OPTION_HIGH) has_range_or_count = true;
    switch (option) {
      case OPTION_SPACING: settings.layout.spacing = parse_spacing(optarg); break;
      case OPTION_BANDS: settings.layout.band_count = parse_whole(optarg, INT64_MAX); break;
      case OPTION_LOW: settings.layout.low_hz = parse_real(optarg); break;
      case OPTION_HIGH: settings.layout.high_hz = parse_real(optarg); break;
      case OPTION_KEEP: settings.keep = parse_whole(optarg, INT64_MAX); break;
      case OPTION_FRAME: settings.frame_size = parse_whole(optarg, INT64_MAX); break;
      case OPTION_DISABLE: settings.disabled.data[settings.disabled.size++] = parse_whole(optarg, INT64_MAX); break;
      case OPTION_SMEAR:
        settings.smear_db_per_band = (vocoder_F64OrNone){.is_some = true, .value = parse_real(optarg)};
        break;
      case OPTION_TONES: settings.carrier = vocoder_Carrier_tone; break;
      case OPTION_SEED: settings.seed = parse_whole(optarg, UINT64_MAX); break;
      case OPTION_EDGES: parse_edges(optarg, &settings.layout.edges_hz); break;
      case OPTION_PLACES: parse_places(optarg, &settings.placement.places); break;
      case OPTION_SHIFT: settings.placement.shift_mm = parse_real(optarg); break;
      case OPTION_PRE_EMPHASIS: settings.pre_emphasis = parse_real(optarg); break;
      default: stop_with_usage();
    }
  }

  if (settings.layout.edges_hz.size > 0) {
    if (has_range_or_count) stop_with_usage();
    settings.layout = (vocoder_Layout){.spacing = settings.layout.spacing, .edges_hz = settings.layout.edges_hz};
  }
  return settings;
}

// Call this after parse_options, which leaves the paths at the end of argv.
static Paths parse_paths(int argc, char **argv) {
  if (argc - optind != 3) stop_with_usage();
  return (Paths){.recording = argv[optind], .stimulus = argv[optind + 1], .table = argv[optind + 2]};
}

static void set_sample_rate(vocoder_Settings *settings, uint32_t rate) {
  settings->layout.sample_rate_hz = rate;
  if (settings->frame_size == DEFAULT_FRAME_SIZE) settings->frame_size = lround(rate * 0.008);
}

static void free_settings(vocoder_Settings *settings) {
  free(settings->disabled.data);
  free(settings->layout.edges_hz.data);
  free(settings->placement.places.data);
}

#endif
