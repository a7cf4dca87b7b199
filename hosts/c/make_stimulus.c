// A small caller, which turns a WAV file into a stimulus and a table of channel activity.
#include "failure.h"
#include "outputs.h"
#include "paths.h"
#include "table.h"
#include "vocoder.h"
#include "wav.h"

#include <getopt.h>
#include <signal.h>

static const char usage[] =
    "usage: make_stimulus [OPTIONS] RECORDING.wav STIMULUS.wav ACTIVITY.csv\n"
    "  --spacing NAME   greenwood (the default), erb, logarithmic or linear\n"
    "  --bands N        how many bands there are (16)\n"
    "  --low HZ         where the lowest band begins (100)\n"
    "  --high HZ        where the highest band ends (7000)\n"
    "  --edges LIST     the bands' edges in Hz, as in 250,500,1000, in place of those three\n"
    "  --places LIST    where each channel plays in Hz, as in 400:800,900:1500 (in its band)\n"
    "  --shift MM       moves the places up the cochlea, or down if it's negative (0)\n"
    "  --pre-emphasis K feeds the bands x[n] - K * x[n - 1], for a K from 0 to 1 (0)\n"
    "  --keep N         the most channels that a frame keeps (8)\n"
    "  --frame N        the samples in a frame (8 ms of them)\n"
    "  --disable BAND   silences a band, where 0 is the lowest; may be repeated\n"
    "  --smear DB       spreads each channel, falling by DB a band (no smearing)\n"
    "  --tones          plays tones in place of noise\n"
    "  --seed N         chooses the noise, or the tones' phases (0)\n";

static _Noreturn void stop_with_usage(void) {
  fputs(usage, stderr);
  exit(2);
}

static uint64_t parse_whole(const char *text, uint64_t limit) {
  char *end;
  errno = 0;
  uint64_t number = strtoull(text, &end, 10);
  if (*text < '0' || *text > '9' || *end || errno || number > limit) stop_with_usage();
  return number;
}

// Reads a number that has to be followed by `ending`, and moves *text past them both.
static double next_real(const char **text, char ending) {
  char *end;
  double number = strtod(*text, &end);
  if (end == *text || *end != ending) stop_with_usage();
  *text = end + 1;
  return number;
}

static double parse_real(const char *text) { return next_real(&text, '\0'); }

static size_t count_items(const char *list) {
  size_t count = 1;
  for (; *list; list++) count += *list == ',';
  return count;
}

// These replace the list that an earlier use of the option gave.
static void parse_edges(const char *text, vocoder_F64List *edges) {
  free(edges->data);
  edges->size = count_items(text);
  edges->data = allocate_or_stop(edges->size, sizeof *edges->data);
  for (size_t at = 0; at < edges->size; at++) edges->data[at] = next_real(&text, at + 1 < edges->size ? ',' : '\0');
}

static void parse_places(const char *text, vocoder_PlaceList *places) {
  free(places->data);
  places->size = count_items(text);
  places->data = allocate_or_stop(places->size, sizeof *places->data);
  for (size_t at = 0; at < places->size; at++) {
    places->data[at].low_hz = next_real(&text, ':');
    places->data[at].high_hz = next_real(&text, at + 1 < places->size ? ',' : '\0');
  }
}

static vocoder_Spacing parse_spacing(const char *name) {
  if (!strcmp(name, "greenwood")) return vocoder_Spacing_greenwood;
  if (!strcmp(name, "erb")) return vocoder_Spacing_erb;
  if (!strcmp(name, "logarithmic")) return vocoder_Spacing_logarithmic;
  if (!strcmp(name, "linear")) return vocoder_Spacing_linear;
  stop_with_usage();
}

// The default frame size depends on the recording's sample rate, so this stands for it until then.
enum { DEFAULT_FRAME_SIZE = -1 };

static vocoder_Settings parse_options(int argc, char **argv) {
  static const struct option options[] = {
      {"spacing", required_argument, NULL, 'p'}, {"bands", required_argument, NULL, 'b'},
      {"low", required_argument, NULL, 'l'},     {"high", required_argument, NULL, 'h'},
      {"keep", required_argument, NULL, 'k'},    {"frame", required_argument, NULL, 'f'},
      {"disable", required_argument, NULL, 'd'}, {"smear", required_argument, NULL, 'm'},
      {"tones", no_argument, NULL, 't'},         {"seed", required_argument, NULL, 's'},
      {"edges", required_argument, NULL, 'e'},   {"places", required_argument, NULL, 'a'},
      {"shift", required_argument, NULL, 'i'},   {"pre-emphasis", required_argument, NULL, 'r'},
      {0},
  };
  vocoder_Settings settings = {
      .layout = {.low_hz = 100, .high_hz = 7000, .band_count = 16, .spacing = vocoder_Spacing_greenwood},
      .frame_size = DEFAULT_FRAME_SIZE,
      .keep = 8,
      .disabled = {.data = allocate_or_stop(argc, sizeof(int64_t))},
      .carrier = vocoder_Carrier_noise,
  };

  bool has_range_or_count = false;
  for (int option; (option = getopt_long(argc, argv, "", options, NULL)) != -1;) {
    if (option == 'b' || option == 'l' || option == 'h') has_range_or_count = true;
    switch (option) {
      case 'p': settings.layout.spacing = parse_spacing(optarg); break;
      case 'b': settings.layout.band_count = parse_whole(optarg, INT64_MAX); break;
      case 'l': settings.layout.low_hz = parse_real(optarg); break;
      case 'h': settings.layout.high_hz = parse_real(optarg); break;
      case 'e': parse_edges(optarg, &settings.layout.edges_hz); break;
      case 'a': parse_places(optarg, &settings.placement.places); break;
      case 'i': settings.placement.shift_mm = parse_real(optarg); break;
      case 'r': settings.pre_emphasis = parse_real(optarg); break;
      case 'k': settings.keep = parse_whole(optarg, INT64_MAX); break;
      case 'f': settings.frame_size = parse_whole(optarg, INT64_MAX); break;
      case 'd': settings.disabled.data[settings.disabled.size++] = parse_whole(optarg, INT64_MAX); break;
      case 'm': settings.smear_db_per_band = (vocoder_F64OrNone){.is_some = true, .value = parse_real(optarg)}; break;
      case 't': settings.carrier = vocoder_Carrier_tone; break;
      case 's': settings.seed = parse_whole(optarg, UINT64_MAX); break;
      default: stop_with_usage();
    }
  }

  if (settings.layout.edges_hz.size > 0) {
    if (has_range_or_count) stop_with_usage();
    settings.layout = (vocoder_Layout){.spacing = settings.layout.spacing, .edges_hz = settings.layout.edges_hz};
  }
  return settings;
}

static _Noreturn void stop_refused(vocoder_Problem problem) {
  vocoder_Text text = vocoder_explain(&problem);
  char reason[text.size + 1];  // The library's text has no zero at its end.
  snprintf(reason, sizeof reason, "%.*s", (int)text.size, text.data);
  vocoder_drop_Text(&text);
  stop((Failure){.subject = "refused", .reason = reason});
}

static Sound read_recording(const char *path) {
  FILE *file = fopen(path, "rb");
  if (!file) stop(system_failure(path));

  Sound recording;
  if (!read_wav(file, &recording)) stop((Failure){.subject = path, .reason = "not a whole mono 16-bit PCM WAV file"});
  if (!close_file(file)) stop(system_failure(path));
  return recording;
}

// Returns the bands and the places, with room for the activity.
static Table new_table(const vocoder_Settings *settings, size_t sample_count) {
  vocoder_BandListOrProblem bands = vocoder_list_bands(&settings->layout);
  if (bands.kind == vocoder_BandListOrProblem_failed) stop_refused(bands.failed);
  vocoder_BandListOrProblem places = vocoder_list_places(&settings->layout, &settings->placement);
  if (places.kind == vocoder_BandListOrProblem_failed) stop_refused(places.failed);
  vocoder_IntOrProblem frames = vocoder_frame_count(sample_count, settings->frame_size);
  if (frames.kind == vocoder_IntOrProblem_failed) stop_refused(frames.failed);

  size_t count = frames.ok * bands.ok.size;
  return (Table){
      .activity = {allocate_or_stop(count, sizeof(vocoder_Channel)), count}, .bands = bands.ok, .places = places.ok};
}

static void free_table(Table *table) {
  free(table->activity.data);
  vocoder_drop_BandList(&table->bands);
  vocoder_drop_BandList(&table->places);
}

// The library matches floats. Rounding them to 16 bits shifts the level of a very quiet stimulus.
static void check_written_level(Sound stimulus, double level) {
  const double allowed_shift_db = 0.1;
  double wanted = level * level * stimulus.size;
  if (wanted > 0 && fabs(10 * log10(written_energy(stimulus) / wanted)) > allowed_shift_db) {
    stop((Failure){.subject = "refused", .reason = "the recording is too quiet for 16-bit samples to match its level"});
  }
}

static void print_report(vocoder_Report report) {
  printf("level %.1f dB, gain %.1f dB, peak %.3f\n", 20 * log10(report.level), 20 * log10(report.gain), report.peak);
  if (!close_file(stdout)) stop(system_failure("standard output"));
}

int main(int argc, char **argv) {
  // A pipe whose reader has left, or a limit on a file's size, should fail a write as a full disk does.
  signal(SIGPIPE, SIG_IGN);
  signal(SIGXFSZ, SIG_IGN);

  vocoder_Settings settings = parse_options(argc, argv);
  if (argc - optind != 3) stop_with_usage();
  Paths paths = {.recording = argv[optind], .stimulus = argv[optind + 1], .table = argv[optind + 2]};
  Failure failure;
  if (!check_files_differ(paths, &failure)) stop(failure);

  Sound recording = read_recording(paths.recording);
  settings.layout.sample_rate_hz = recording.rate;
  if (settings.frame_size == DEFAULT_FRAME_SIZE) settings.frame_size = lround(recording.rate * 0.008);

  Table table = new_table(&settings, recording.size);
  Sound stimulus = {recording.rate, allocate_or_stop(recording.size, sizeof(float)), recording.size};
  vocoder_ReportOrProblem report =
      vocoder_vocode((vocoder_F32Slice){recording.samples, recording.size}, &settings,
                     (vocoder_MutableF32Slice){stimulus.samples, stimulus.size}, table.activity);
  if (report.kind == vocoder_ReportOrProblem_failed) stop_refused(report.failed);
  check_written_level(stimulus, report.ok.level);

  // Only this call touches the outputs. So a refusal above leaves them alone, and the pair stays even if
  // the report can't be printed.
  if (!write_pair(paths, stimulus, table, &failure)) stop(failure);
  print_report(report.ok);

  free_table(&table);
  free(stimulus.samples);
  free(recording.samples);
  free(settings.disabled.data);
  free(settings.layout.edges_hz.data);
  free(settings.placement.places.data);
}
