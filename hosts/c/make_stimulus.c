// A small caller, which turns a WAV file into a stimulus and a table of channel activity.
#include "vocoder.h"
#include "wav.h"

#include <errno.h>
#include <fcntl.h>
#include <getopt.h>
#include <signal.h>
#include <sys/stat.h>
#include <unistd.h>

static const char usage[] =
    "usage: make_stimulus [OPTIONS] RECORDING.wav STIMULUS.wav ACTIVITY.csv\n"
    "  --spacing NAME   greenwood (the default), erb, logarithmic or linear\n"
    "  --bands N        how many bands there are (16)\n"
    "  --low HZ         where the lowest band begins (100)\n"
    "  --high HZ        where the highest band ends (7000)\n"
    "  --edges LIST     the bands' edges in Hz, as in 250,500,1000, in place of those three\n"
    "  --places LIST    where each channel plays in Hz, as in 400:800,900:1500 (in its band)\n"
    "  --shift MM       moves the places up the cochlea, or down if it's negative (0)\n"
    "  --pre-emphasis K feeds the bands x[n] - K * x[n - 1], for a K from 0 to 1 (0)\n"
    "  --keep N         the most channels that a frame keeps (8)\n"
    "  --frame N        the samples in a frame (8 ms of them)\n"
    "  --disable BAND   silences a band, where 0 is the lowest; may be repeated\n"
    "  --smear DB       spreads each channel, falling by DB a band (no smearing)\n"
    "  --tones          plays tones in place of noise\n"
    "  --seed N         chooses the noise, or the tones' phases (0)\n";

typedef struct {
  const char *path;
  FILE *file;
  bool is_new, is_emptied;  // What this run has done to an ordinary file.
} Output;

// The pair that's being written. It's global so that any failure can discard it.
enum { STIMULUS, ACTIVITY, OUTPUT_COUNT };
static Output outputs[OUTPUT_COUNT];

// If the path is a symbolic link, this keeps it and removes what it leads to.
static bool remove_file(const char *path) {
  struct stat found;
  if (lstat(path, &found)) return false;
  if (!S_ISLNK(found.st_mode)) return !unlink(path);

  char *target = realpath(path, NULL);
  bool is_removed = target && !unlink(target);
  free(target);
  return is_removed;
}

// Removes each file that this run made, and empties any other whose old contents are lost. Call it
// before printing an error, since an output takes standard error's number if that was closed.
static void discard_outputs(void) {
  for (Output *output = outputs; output < outputs + OUTPUT_COUNT; output++) {
    if (output->file) fclose(output->file);
  }
  for (Output *output = outputs; output < outputs + OUTPUT_COUNT; output++) {
    bool is_left = output->is_emptied && truncate(output->path, 0);
    if (output->is_new) is_left = !remove_file(output->path);
    if (is_left) fprintf(stderr, "make_stimulus: %s: it's unfinished, and couldn't be discarded\n", output->path);
  }
}

static _Noreturn void stop(const char *subject, const char *reason) {
  discard_outputs();
  fprintf(stderr, "make_stimulus: %s: %s\n", subject, reason);
  exit(1);
}

static _Noreturn void stop_with_usage(void) {
  fputs(usage, stderr);
  exit(2);
}

static _Noreturn void stop_refused(vocoder_Problem problem) {
  vocoder_Text reason = vocoder_explain(&problem);
  fprintf(stderr, "make_stimulus: refused: %.*s\n", (int)reason.size, reason.data);
  vocoder_drop_Text(&reason);
  exit(1);
}

static void *allocate(size_t count, size_t item_size) {
  void *items = calloc(count + 1, item_size);
  if (!items) stop("memory", strerror(errno));
  return items;
}

static uint64_t parse_whole(const char *text, uint64_t limit) {
  char *end;
  errno = 0;
  uint64_t number = strtoull(text, &end, 10);
  if (*text < '0' || *text > '9' || *end || errno || number > limit) stop_with_usage();
  return number;
}

// Reads a number that has to be followed by `ending`, and moves *text past them both.
static double next_real(const char **text, char ending) {
  char *end;
  double number = strtod(*text, &end);
  if (end == *text || *end != ending) stop_with_usage();
  *text = end + 1;
  return number;
}

static double parse_real(const char *text) { return next_real(&text, '\0'); }

static size_t count_items(const char *list) {
  size_t count = 1;
  for (; *list; list++) count += *list == ',';
  return count;
}

// These replace the list that an earlier use of the option gave.
static void parse_edges(const char *text, vocoder_F64List *edges) {
  free(edges->data);
  edges->size = count_items(text);
  edges->data = allocate(edges->size, sizeof *edges->data);
  for (size_t at = 0; at < edges->size; at++) edges->data[at] = next_real(&text, at + 1 < edges->size ? ',' : '\0');
}

static void parse_places(const char *text, vocoder_PlaceList *places) {
  free(places->data);
  places->size = count_items(text);
  places->data = allocate(places->size, sizeof *places->data);
  for (size_t at = 0; at < places->size; at++) {
    places->data[at].low_hz = next_real(&text, ':');
    places->data[at].high_hz = next_real(&text, at + 1 < places->size ? ',' : '\0');
  }
}

static vocoder_Spacing parse_spacing(const char *name) {
  if (!strcmp(name, "greenwood")) return vocoder_Spacing_greenwood;
  if (!strcmp(name, "erb")) return vocoder_Spacing_erb;
  if (!strcmp(name, "logarithmic")) return vocoder_Spacing_logarithmic;
  if (!strcmp(name, "linear")) return vocoder_Spacing_linear;
  stop_with_usage();
}

// The default frame size depends on the recording's sample rate, so this stands for it until then.
enum { DEFAULT_FRAME_SIZE = -1 };

static vocoder_Settings parse_options(int argc, char **argv) {
  static const struct option options[] = {
      {"spacing", required_argument, NULL, 'p'}, {"bands", required_argument, NULL, 'b'},
      {"low", required_argument, NULL, 'l'},     {"high", required_argument, NULL, 'h'},
      {"keep", required_argument, NULL, 'k'},    {"frame", required_argument, NULL, 'f'},
      {"disable", required_argument, NULL, 'd'}, {"smear", required_argument, NULL, 'm'},
      {"tones", no_argument, NULL, 't'},         {"seed", required_argument, NULL, 's'},
      {"edges", required_argument, NULL, 'e'},   {"places", required_argument, NULL, 'a'},
      {"shift", required_argument, NULL, 'i'},   {"pre-emphasis", required_argument, NULL, 'r'},
      {0},
  };
  vocoder_Settings settings = {
      .layout = {.low_hz = 100, .high_hz = 7000, .band_count = 16, .spacing = vocoder_Spacing_greenwood},
      .frame_size = DEFAULT_FRAME_SIZE,
      .keep = 8,
      .disabled = {.data = allocate(argc, sizeof(int64_t))},
      .carrier = vocoder_Carrier_noise,
  };

  bool has_range_or_count = false;
  for (int option; (option = getopt_long(argc, argv, "", options, NULL)) != -1;) {
    if (option == 'b' || option == 'l' || option == 'h') has_range_or_count = true;
    switch (option) {
      case 'p': settings.layout.spacing = parse_spacing(optarg); break;
      case 'b': settings.layout.band_count = parse_whole(optarg, INT64_MAX); break;
      case 'l': settings.layout.low_hz = parse_real(optarg); break;
      case 'h': settings.layout.high_hz = parse_real(optarg); break;
      case 'e': parse_edges(optarg, &settings.layout.edges_hz); break;
      case 'a': parse_places(optarg, &settings.placement.places); break;
      case 'i': settings.placement.shift_mm = parse_real(optarg); break;
      case 'r': settings.pre_emphasis = parse_real(optarg); break;
      case 'k': settings.keep = parse_whole(optarg, INT64_MAX); break;
      case 'f': settings.frame_size = parse_whole(optarg, INT64_MAX); break;
      case 'd': settings.disabled.data[settings.disabled.size++] = parse_whole(optarg, INT64_MAX); break;
      case 'm': settings.smear_db_per_band = (vocoder_F64OrNone){.is_some = true, .value = parse_real(optarg)}; break;
      case 't': settings.carrier = vocoder_Carrier_tone; break;
      case 's': settings.seed = parse_whole(optarg, UINT64_MAX); break;
      default: stop_with_usage();
    }
  }

  if (settings.layout.edges_hz.size > 0) {
    if (has_range_or_count) stop_with_usage();
    settings.layout = (vocoder_Layout){.spacing = settings.layout.spacing, .edges_hz = settings.layout.edges_hz};
  }
  return settings;
}

// The library matches floats. Rounding them to 16 bits shifts the level of a very quiet stimulus.
static void check_written_level(Sound stimulus, double level) {
  const double allowed_shift_db = 0.1;
  double wanted = level * level * stimulus.size;
  if (wanted > 0 && fabs(10 * log10(written_energy(stimulus) / wanted)) > allowed_shift_db) {
    stop("refused", "the recording is too quiet for 16-bit samples to match its level");
  }
}

// Stops if an output would overwrite the recording, or share a file or a pipe with another output, by
// any name. The report goes to standard output, so that counts too. A character device, such as a
// terminal or /dev/null, may be shared. So may the recording's pipe, which is read to its end first.
static void check_files_differ(const char *recording, const char *stimulus, const char *activity) {
  const char *paths[] = {"standard output", recording, stimulus, activity};
  enum { RECORDING = 1, COUNT = sizeof paths / sizeof *paths };
  struct stat files[COUNT];
  bool is_file[COUNT];
  for (int at = 0; at < COUNT; at++) {
    bool exists = !(at == 0 ? fstat(STDOUT_FILENO, &files[at]) : stat(paths[at], &files[at]));
    is_file[at] = exists && (at == RECORDING ? S_ISREG(files[at].st_mode) : !S_ISCHR(files[at].st_mode));
    for (int earlier = 0; earlier < at && is_file[at]; earlier++) {
      if (is_file[earlier] && files[earlier].st_dev == files[at].st_dev && files[earlier].st_ino == files[at].st_ino) {
        discard_outputs();
        fprintf(stderr, "make_stimulus: %s and %s are the same file\n", paths[earlier], paths[at]);
        exit(1);
      }
    }
  }
}

static void close_file(FILE *file, const char *path) {
  bool has_failed = ferror(file);
  if (fclose(file) || has_failed) stop(path, strerror(errno));
}

// Returns an output's file, and opens it if that's still to do. That leaves its contents as they are.
static FILE *open_output(Output *output) {
  if (output->file) return output->file;

  bool is_missing = access(output->path, F_OK) && errno == ENOENT;
  int descriptor = open(output->path, O_WRONLY | O_CREAT, 0666);
  output->is_new = descriptor >= 0 && is_missing;
  if (descriptor < 0 || !(output->file = fdopen(descriptor, "wb"))) stop(output->path, strerror(errno));
  return output->file;
}

// Stops unless an output can be opened. A pipe is left until its turn, since opening it waits for a
// reader, who may be waiting for the output before it to end.
static void reserve_output(Output *output, const char *path) {
  struct stat found;
  output->path = path;
  if (stat(path, &found) || !S_ISFIFO(found.st_mode)) {
    open_output(output);
  } else if (access(path, W_OK)) {
    stop(path, strerror(errno));
  }
}

static void empty_output(Output *output) {
  struct stat found;
  if (!output->file) return;
  if (fstat(fileno(output->file), &found)) stop(output->path, strerror(errno));
  if (!S_ISREG(found.st_mode)) return;
  if (ftruncate(fileno(output->file), 0)) stop(output->path, strerror(errno));
  output->is_emptied = true;
}

static void close_output(Output *output) {
  FILE *file = output->file;
  output->file = NULL;
  close_file(file, output->path);
}

static void write_activity(FILE *file, vocoder_MutableChannelSlice activity, vocoder_BandList bands,
                           vocoder_BandList places) {
  fputs("frame,band,center_hz,envelope,enabled,kept,drive,played_hz\n", file);
  for (size_t at = 0; at < activity.size; at++) {
    vocoder_Channel channel = activity.data[at];
    size_t band = at % bands.size;
    fprintf(file, "%zu,%zu,%.1f,%.17g,%d,%d,%.17g,%.1f\n", at / bands.size, band, bands.data[band].center_hz,
            channel.envelope, channel.is_enabled, channel.is_kept, channel.drive, places.data[band].center_hz);
  }
}

int main(int argc, char **argv) {
  // A pipe whose reader has left, or a limit on a file's size, should fail a write as a full disk does.
  signal(SIGPIPE, SIG_IGN);
  signal(SIGXFSZ, SIG_IGN);

  vocoder_Settings settings = parse_options(argc, argv);
  if (argc - optind != 3) stop_with_usage();
  const char *recording_path = argv[optind], *stimulus_path = argv[optind + 1], *activity_path = argv[optind + 2];
  check_files_differ(recording_path, stimulus_path, activity_path);

  Sound recording;
  FILE *file = fopen(recording_path, "rb");
  if (!file) stop(recording_path, strerror(errno));
  if (!read_wav(file, &recording)) stop(recording_path, "not a whole mono 16-bit PCM WAV file");
  close_file(file, recording_path);
  settings.layout.sample_rate_hz = recording.rate;
  if (settings.frame_size == DEFAULT_FRAME_SIZE) settings.frame_size = lround(recording.rate * 0.008);

  vocoder_BandListOrProblem bands = vocoder_list_bands(&settings.layout);
  if (bands.kind == vocoder_BandListOrProblem_failed) stop_refused(bands.failed);
  vocoder_BandListOrProblem places = vocoder_list_places(&settings.layout, &settings.placement);
  if (places.kind == vocoder_BandListOrProblem_failed) stop_refused(places.failed);
  vocoder_IntOrProblem frames = vocoder_frame_count(recording.size, settings.frame_size);
  if (frames.kind == vocoder_IntOrProblem_failed) stop_refused(frames.failed);

  size_t channel_count = frames.ok * bands.ok.size;
  vocoder_MutableChannelSlice activity = {allocate(channel_count, sizeof(vocoder_Channel)), channel_count};
  Sound stimulus = {recording.rate, allocate(recording.size, sizeof(float)), recording.size};
  vocoder_ReportOrProblem report =
      vocoder_vocode((vocoder_F32Slice){recording.samples, recording.size}, &settings,
                     (vocoder_MutableF32Slice){stimulus.samples, stimulus.size}, activity);
  if (report.kind == vocoder_ReportOrProblem_failed) stop_refused(report.failed);
  check_written_level(stimulus, report.ok.level);

  // The output files are opened only now, so that a refusal leaves them untouched too.
  reserve_output(&outputs[STIMULUS], stimulus_path);
  reserve_output(&outputs[ACTIVITY], activity_path);

  // If an output is a new file, it's only now that the other's path can be seen to lead to it.
  check_files_differ(recording_path, stimulus_path, activity_path);

  // Both are emptied before either is written, so even a run that's killed mixes no old with new.
  file = open_output(&outputs[STIMULUS]);
  empty_output(&outputs[STIMULUS]);
  empty_output(&outputs[ACTIVITY]);
  write_wav(file, stimulus);
  close_output(&outputs[STIMULUS]);
  write_activity(open_output(&outputs[ACTIVITY]), activity, bands.ok, places.ok);
  close_output(&outputs[ACTIVITY]);

  // The pair is whole, so it stays even if the report can't be printed.
  memset(outputs, 0, sizeof outputs);
  printf("level %.1f dB, gain %.1f dB, peak %.3f\n", 20 * log10(report.ok.level), 20 * log10(report.ok.gain),
         report.ok.peak);
  close_file(stdout, "standard output");

  vocoder_drop_BandList(&bands.ok);
  vocoder_drop_BandList(&places.ok);
  free(activity.data);
  free(stimulus.samples);
  free(recording.samples);
  free(settings.disabled.data);
  free(settings.layout.edges_hz.data);
  free(settings.placement.places.data);
}
