// A small caller, which turns a WAV file into a stimulus and a table of channel activity.
#include "failure.h"
#include "options.h"
#include "outputs.h"
#include "paths.h"
#include "table.h"
#include "vocoder.h"
#include "wav.h"

#include <signal.h>

static _Noreturn void stop_refused(vocoder_Problem problem) {
  vocoder_Text text = vocoder_explain(&problem);
  char reason[text.size + 1];  // The library's text has no zero at its end.
  snprintf(reason, sizeof reason, "%.*s", (int)text.size, text.data);
  vocoder_drop_Text(&text);
  stop((Failure){.subject = "refused", .reason = reason});
}

static Sound read_recording(const char *path) {
  FILE *file = fopen(path, "rb");
  if (!file) stop(system_failure(path));

  Sound recording;
  if (!read_wav(file, &recording)) stop((Failure){.subject = path, .reason = "not a whole mono 16-bit PCM WAV file"});
  if (!close_file(file)) stop(system_failure(path));
  return recording;
}

// Returns the bands and the places, with room for the activity.
static Table new_table(const vocoder_Settings *settings, size_t sample_count) {
  vocoder_BandListOrProblem bands = vocoder_list_bands(&settings->layout);
  if (bands.kind == vocoder_BandListOrProblem_failed) stop_refused(bands.failed);
  vocoder_BandListOrProblem places = vocoder_list_places(&settings->layout, &settings->placement);
  if (places.kind == vocoder_BandListOrProblem_failed) stop_refused(places.failed);
  vocoder_IntOrProblem frames = vocoder_frame_count(sample_count, settings->frame_size);
  if (frames.kind == vocoder_IntOrProblem_failed) stop_refused(frames.failed);

  size_t count = frames.ok * bands.ok.size;
  return (Table){
      .activity = {allocate_or_stop(count, sizeof(vocoder_Channel)), count}, .bands = bands.ok, .places = places.ok};
}

static void free_table(Table *table) {
  free(table->activity.data);
  vocoder_drop_BandList(&table->bands);
  vocoder_drop_BandList(&table->places);
}

// The library matches floats. Rounding them to 16 bits shifts the level of a very quiet stimulus.
static void check_written_level(Sound stimulus, double level) {
  const double allowed_shift_db = 0.1;
  double wanted = level * level * stimulus.size;
  if (wanted > 0 && fabs(10 * log10(written_energy(stimulus) / wanted)) > allowed_shift_db) {
    stop((Failure){.subject = "refused", .reason = "the recording is too quiet for 16-bit samples to match its level"});
  }
}

static void print_report(vocoder_Report report) {
  printf("level %.1f dB, gain %.1f dB, peak %.3f\n", 20 * log10(report.level), 20 * log10(report.gain), report.peak);
  if (!close_file(stdout)) stop(system_failure("standard output"));
}

int main(int argc, char **argv) {
  // A pipe whose reader has left, or a limit on a file's size, should fail a write as a full disk does.
  signal(SIGPIPE, SIG_IGN);
  signal(SIGXFSZ, SIG_IGN);

  vocoder_Settings settings = parse_options(argc, argv);
  Paths paths = parse_paths(argc, argv);
  Failure failure;
  if (!check_files_differ(paths, &failure)) stop(failure);

  Sound recording = read_recording(paths.recording);
  set_sample_rate(&settings, recording.rate);

  Table table = new_table(&settings, recording.size);
  Sound stimulus = {recording.rate, allocate_or_stop(recording.size, sizeof(float)), recording.size};
  vocoder_ReportOrProblem report =
      vocoder_vocode((vocoder_F32Slice){recording.samples, recording.size}, &settings,
                     (vocoder_MutableF32Slice){stimulus.samples, stimulus.size}, table.activity);
  if (report.kind == vocoder_ReportOrProblem_failed) stop_refused(report.failed);
  check_written_level(stimulus, report.ok.level);

  // Only this call touches the outputs. So a refusal above leaves them alone, and the pair stays even if
  // the report can't be printed.
  if (!write_pair(paths, stimulus, table, &failure)) stop(failure);
  print_report(report.ok);

  free_table(&table);
  free(stimulus.samples);
  free(recording.samples);
  free_settings(&settings);
}
