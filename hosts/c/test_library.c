// Tests the built library through its C interface.
#include "vocoder.h"

#include <fenv.h>
#include <math.h>
#include <pthread.h>
#include <stdio.h>
#include <stdlib.h>
#include <string.h>

#define CHECK(condition)                                                      \
  do {                                                                        \
    if (!(condition)) {                                                       \
      fprintf(stderr, "%s:%d: failed: %s\n", __FILE__, __LINE__, #condition); \
      exit(1);                                                                \
    }                                                                         \
  } while (0)

enum { SAMPLES = 800, BANDS = 4, FRAME_SIZE = 80, CHANNELS = SAMPLES / FRAME_SIZE * BANDS };

static const vocoder_Layout octaves = {
    .sample_rate_hz = 8000,
    .low_hz = 200,
    .high_hz = 3200,
    .band_count = BANDS,
    .spacing = vocoder_Spacing_logarithmic,
};

// The hashes that vocoder.tests expects of the same trial.
static const uint64_t noise_hash = 7567413626675907099u, tone_hash = 10573402059933427173u;

typedef struct {
  vocoder_Settings settings;
  float recording[SAMPLES], stimulus[SAMPLES];
  vocoder_Channel activity[CHANNELS];
} Trial;

// Sets up a sawtooth, with output buffers that are full of rubbish.
static void prepare(Trial *trial, vocoder_Carrier carrier) {
  static int64_t disabled[] = {1};
  memset(trial, 0xFF, sizeof *trial);
  for (int at = 0; at < SAMPLES; at++) trial->recording[at] = (at % 50 - 25) / 256.0f;
  trial->settings = (vocoder_Settings){
      .layout = octaves,
      .frame_size = FRAME_SIZE,
      .keep = 2,
      .disabled = {.data = disabled, .size = 1},
      .smear_db_per_band = {.is_some = true, .value = 12},
      .carrier = carrier,
      .seed = 2027,
  };
}

static vocoder_ReportOrProblem run(Trial *trial) {
  return vocoder_vocode((vocoder_F32Slice){trial->recording, SAMPLES}, &trial->settings,
                        (vocoder_MutableF32Slice){trial->stimulus, SAMPLES},
                        (vocoder_MutableChannelSlice){trial->activity, CHANNELS});
}

static uint64_t hash_of(const float *stimulus, size_t size) {
  uint64_t hash = 0;
  for (size_t at = 0; at < size; at++) {
    uint32_t bits;
    memcpy(&bits, &stimulus[at], sizeof bits);
    hash = hash * 1000003 + bits;
  }
  return hash;
}

static uint64_t stimulus_hash(vocoder_Carrier carrier) {
  Trial trial;
  prepare(&trial, carrier);
  CHECK(run(&trial).kind == vocoder_ReportOrProblem_ok);
  return hash_of(trial.stimulus, SAMPLES);
}

enum { TEN_SECONDS = 160000 };

// With a size of SAMPLES, this is the same as study_hash in vocoder.tests.
static uint64_t study_hash(size_t size, vocoder_Spacing spacing, int band_count, int keep, vocoder_Carrier carrier) {
  static float recording[TEN_SECONDS], stimulus[TEN_SECONDS];
  static vocoder_Channel activity[TEN_SECONDS / 128 * 22];
  for (size_t at = 0; at < size; at++) recording[at] = ((int)((at + at * at / 64) % 50) - 25) / 1024.0f;
  vocoder_Settings settings = {
      .layout = {.sample_rate_hz = 16000, .low_hz = 100, .high_hz = 7000, .band_count = band_count, .spacing = spacing},
      .frame_size = 128,
      .keep = keep,
      .carrier = carrier,
      .seed = 2027,
  };

  vocoder_ReportOrProblem result =
      vocoder_vocode((vocoder_F32Slice){recording, size}, &settings, (vocoder_MutableF32Slice){stimulus, size},
                     (vocoder_MutableChannelSlice){activity, (size + 127) / 128 * band_count});
  CHECK(result.kind == vocoder_ReportOrProblem_ok);
  return hash_of(stimulus, size);
}

static void test_a_studys_conditions_give_the_known_samples(void) {
  CHECK(study_hash(SAMPLES, vocoder_Spacing_greenwood, 22, 22, vocoder_Carrier_noise) == 2756257129613528243u);
  CHECK(study_hash(SAMPLES, vocoder_Spacing_greenwood, 8, 8, vocoder_Carrier_tone) == 12857269570117834167u);
  CHECK(study_hash(SAMPLES, vocoder_Spacing_erb, 16, 8, vocoder_Carrier_noise) == 3526196222187625057u);
  CHECK(study_hash(SAMPLES, vocoder_Spacing_erb, 22, 22, vocoder_Carrier_tone) == 5914315110982873375u);
  CHECK(study_hash(SAMPLES, vocoder_Spacing_linear, 8, 4, vocoder_Carrier_noise) == 17748371744241318307u);
  CHECK(study_hash(SAMPLES, vocoder_Spacing_linear, 12, 1, vocoder_Carrier_tone) == 14337935089211308225u);
}

static void test_a_long_recording_gives_the_known_samples(void) {
  CHECK(study_hash(TEN_SECONDS, vocoder_Spacing_greenwood, 22, 8, vocoder_Carrier_noise) == 3732144645438935761u);
  CHECK(study_hash(TEN_SECONDS, vocoder_Spacing_erb, 16, 8, vocoder_Carrier_tone) == 2163800316262415768u);
}

enum { LONGEST_HUM = 3200 };
static const size_t hum_sizes[] = {2, 128, 1600, LONGEST_HUM};

typedef struct {
  float recording[LONGEST_HUM], stimulus[LONGEST_HUM];
  vocoder_Channel activity[LONGEST_HUM / 128 * 16];
  size_t frames;
  vocoder_Report report;
} Hum;

// Plays a brief 128 Hz sine through the lowest of the caller's default bands, and no other.
static void play_hum(Hum *hum, size_t size, vocoder_Carrier carrier, uint64_t seed) {
  static int64_t disabled[] = {1, 2, 3, 4, 5, 6, 7, 8, 9, 10, 11, 12, 13, 14, 15};
  for (size_t at = 0; at < size; at++) hum->recording[at] = 0.05 * sin(2 * M_PI * 128 * at / 16000);
  vocoder_Settings settings = {
      .layout = {.sample_rate_hz = 16000, .low_hz = 100, .high_hz = 7000, .band_count = 16},
      .frame_size = 128,
      .keep = 8,
      .disabled = {.data = disabled, .size = 15},
      .carrier = carrier,
      .seed = seed,
  };

  hum->frames = (size + 127) / 128;
  vocoder_ReportOrProblem result =
      vocoder_vocode((vocoder_F32Slice){hum->recording, size}, &settings, (vocoder_MutableF32Slice){hum->stimulus, size},
                     (vocoder_MutableChannelSlice){hum->activity, hum->frames * 16});
  CHECK(result.kind == vocoder_ReportOrProblem_ok);
  hum->report = result.ok;
}

static uint64_t activity_hash(const Hum *hum) {
  uint64_t hash = 0;
  for (const vocoder_Channel *channel = hum->activity; channel < hum->activity + hum->frames * 16; channel++) {
    uint64_t fields[] = {0, 0, channel->is_enabled, channel->is_kept};
    memcpy(&fields[0], &channel->envelope, sizeof *fields);
    memcpy(&fields[1], &channel->drive, sizeof *fields);
    for (int at = 0; at < 4; at++) hash = hash * 1000003 + fields[at];
  }
  return hash;
}

static void test_a_brief_recording_gives_the_known_activity_and_tones(void) {
  const uint64_t activities[] = {6072577820302599189u, 108874161286870841u, 4594757034587349725u, 1862890049979433331u};
  const uint64_t tones[] = {3131285121248733u, 7098609769081378224u, 9913009863634183913u, 10185238373350964302u};
  for (int at = 0; at < 4; at++) {
    Hum hum;
    play_hum(&hum, hum_sizes[at], vocoder_Carrier_noise, 7);
    CHECK(activity_hash(&hum) == activities[at]);
    play_hum(&hum, hum_sizes[at], vocoder_Carrier_tone, 7);
    CHECK(activity_hash(&hum) == activities[at] && hash_of(hum.stimulus, hum_sizes[at]) == tones[at]);
  }
}

// Band 0's drive runs from its frame's middle to its geometric mean with the nearer neighbor's.
static double faded_drive(const Hum *hum, size_t at, size_t size) {
  size_t frame = at / 128;
  double half = fmin(128, size - frame * 128) / 2, offset = (at % 128 + 0.5 - half) / half;
  size_t nearer = offset < 0 ? frame - 1 : frame + 1;
  double drive = hum->activity[frame * 16].drive, neighbor = nearer < hum->frames ? hum->activity[nearer * 16].drive : 0;
  return (1 - fabs(offset)) * drive + fabs(offset) * sqrt(drive * neighbor);
}

static void test_a_brief_noise_has_a_level_of_1_whatever_the_seed(void) {
  for (const size_t *size = hum_sizes; size < hum_sizes + 4; size++) {
    for (uint64_t seed = 0; seed < 200; seed++) {
      Hum hum;
      play_hum(&hum, *size, vocoder_Carrier_noise, seed);

      double mean = 0, noise_energy = 0, stimulus_energy = 0, recording_energy = 0;
      for (size_t at = 0; at < *size; at++) mean += (double)hum.recording[at] / *size;
      for (size_t at = 0; at < *size; at++) {
        noise_energy += pow(hum.stimulus[at] / hum.report.gain / faded_drive(&hum, at, *size), 2);
        stimulus_energy += pow(hum.stimulus[at], 2);
        recording_energy += pow(hum.recording[at] - mean, 2);
      }
      CHECK(fabs(sqrt(noise_energy / *size) - 1) < 1e-5);
      CHECK(fabs(sqrt(stimulus_energy / recording_energy) - 1) < 1e-6);
    }
  }
}

static void test_a_seed_gives_the_known_samples(void) {
  CHECK(stimulus_hash(vocoder_Carrier_noise) == noise_hash);
  CHECK(stimulus_hash(vocoder_Carrier_tone) == tone_hash);
}

static void test_the_callers_rounding_mode_changes_nothing(void) {
  fesetround(FE_UPWARD);
  test_a_seed_gives_the_known_samples();
  CHECK(fegetround() == FE_UPWARD);
  fesetround(FE_TONEAREST);
}

static void *repeat_the_known_samples(void *unused) {
  for (int round = 0; round < 50; round++) test_a_seed_gives_the_known_samples();
  return unused;
}

static void test_threads_leave_each_other_alone(void) {
  pthread_t threads[4];
  for (int i = 0; i < 4; i++) CHECK(!pthread_create(&threads[i], NULL, repeat_the_known_samples, NULL));
  for (int i = 0; i < 4; i++) CHECK(!pthread_join(threads[i], NULL));
}

static void test_activity_is_written_frame_by_frame(void) {
  Trial trial;
  prepare(&trial, vocoder_Carrier_noise);
  CHECK(run(&trial).kind == vocoder_ReportOrProblem_ok);

  // A sawtooth's harmonics weaken as they rise, so the lowest two enabled bands are kept.
  for (int at = 0; at < CHANNELS; at++) {
    int band = at % BANDS;
    CHECK(trial.activity[at].is_enabled == (band != 1));
    CHECK(trial.activity[at].is_kept == (band == 0 || band == 2));
    CHECK((trial.activity[at].drive > 0) == (band != 1));
  }
}

static void test_clipping_leaves_every_byte_alone(void) {
  Trial trial, before;
  prepare(&trial, vocoder_Carrier_noise);
  for (int at = 0; at < SAMPLES; at++) trial.recording[at] *= 10;
  memcpy(&before, &trial, sizeof trial);

  vocoder_ReportOrProblem result = run(&trial);
  CHECK(result.kind == vocoder_ReportOrProblem_failed);
  CHECK(result.failed.kind == vocoder_Problem_would_clip && result.failed.would_clip > 1);
  CHECK(memcmp(&before, &trial, sizeof trial) == 0);
}

static void test_a_bad_pre_emphasis_leaves_every_byte_alone(void) {
  const double bad[] = {-0.01, 1.01, INFINITY, NAN};
  for (size_t at = 0; at < sizeof bad / sizeof *bad; at++) {
    Trial trial, before;
    prepare(&trial, vocoder_Carrier_noise);
    trial.settings.pre_emphasis = bad[at];
    memcpy(&before, &trial, sizeof trial);

    vocoder_ReportOrProblem result = run(&trial);
    CHECK(result.kind == vocoder_ReportOrProblem_failed && result.failed.kind == vocoder_Problem_bad_pre_emphasis);
    CHECK(memcmp(&before, &trial, sizeof trial) == 0);
  }
}

// A program may have logged these numbers, so a new refusal has to go after them.
static void test_refusals_keep_their_numbers(void) {
  const int kinds[] = {
      vocoder_Problem_bad_frequency_range, vocoder_Problem_bad_band_count,      vocoder_Problem_unusable_band,
      vocoder_Problem_bad_frame_size,      vocoder_Problem_bad_keep,            vocoder_Problem_no_such_band,
      vocoder_Problem_bad_smear,           vocoder_Problem_wrong_stimulus_size, vocoder_Problem_wrong_activity_size,
      vocoder_Problem_bad_sample,          vocoder_Problem_silent_stimulus,     vocoder_Problem_would_clip,
      vocoder_Problem_too_quiet,           vocoder_Problem_bad_edges,           vocoder_Problem_contradicted_edges,
      vocoder_Problem_wrong_place_count,   vocoder_Problem_unusable_place,      vocoder_Problem_place_out_of_order,
      vocoder_Problem_bad_shift,           vocoder_Problem_bad_pre_emphasis,    vocoder_Problem_bad_sample_count,
  };
  for (size_t at = 0; at < sizeof kinds / sizeof *kinds; at++) CHECK(kinds[at] == (int)at);
}

static void test_an_empty_recording_needs_no_buffers(void) {
  vocoder_Settings settings = {.layout = octaves, .frame_size = FRAME_SIZE, .keep = 2};
  vocoder_ReportOrProblem result =
      vocoder_vocode((vocoder_F32Slice){0}, &settings, (vocoder_MutableF32Slice){0},
                     (vocoder_MutableChannelSlice){0});
  CHECK(result.kind == vocoder_ReportOrProblem_ok && result.ok.level == 0);
}

static void test_a_bad_count_of_samples_is_refused(void) {
  const int64_t bad[] = {-1, INT64_MIN, (INT64_C(1) << 56) + 1, INT64_MAX};
  for (size_t at = 0; at < sizeof bad / sizeof *bad; at++) {
    vocoder_IntOrProblem frames = vocoder_frame_count(bad[at], 128);
    CHECK(frames.kind == vocoder_IntOrProblem_failed);
    CHECK(frames.failed.kind == vocoder_Problem_bad_sample_count && frames.failed.bad_sample_count == bad[at]);

    const char *subject = "the count of samples";
    vocoder_Text text = vocoder_explain(&frames.failed);
    CHECK(text.size > strlen(subject) && memcmp(text.data, subject, strlen(subject)) == 0);
    vocoder_drop_Text(&text);

    frames = vocoder_frame_count(bad[at], 0);
    CHECK(frames.kind == vocoder_IntOrProblem_failed && frames.failed.kind == vocoder_Problem_bad_frame_size);
  }
}

static void test_frames_are_counted(void) {
  const int64_t samples[] = {0, 129, INT64_C(1) << 56}, expected[] = {0, 2, INT64_C(1) << 49};
  for (int at = 0; at < 3; at++) {
    vocoder_IntOrProblem frames = vocoder_frame_count(samples[at], 128);
    CHECK(frames.kind == vocoder_IntOrProblem_ok && frames.ok == expected[at]);
  }
}

static void test_bands_are_listed(void) {
  vocoder_BandListOrProblem bands = vocoder_list_bands(&octaves);
  CHECK(bands.kind == vocoder_BandListOrProblem_ok && bands.ok.size == BANDS);
  for (int band = 0; band < BANDS; band++) {
    CHECK(fabs(bands.ok.data[band].low_hz - (200 << band)) < 1e-9);
  }
  vocoder_drop_BandList(&bands.ok);
}

static void test_a_problem_is_explained(void) {
  vocoder_Layout layout = octaves;
  layout.band_count = 0;
  vocoder_BandListOrProblem bands = vocoder_list_bands(&layout);
  CHECK(bands.kind == vocoder_BandListOrProblem_failed);

  const char *expected = "there must be at least one band";
  vocoder_Text text = vocoder_explain(&bands.failed);
  CHECK(text.size == strlen(expected) && memcmp(text.data, expected, text.size) == 0);
  vocoder_drop_Text(&text);
}

int main(void) {
  test_a_seed_gives_the_known_samples();
  test_a_studys_conditions_give_the_known_samples();
  test_a_long_recording_gives_the_known_samples();
  test_a_brief_recording_gives_the_known_activity_and_tones();
  test_a_brief_noise_has_a_level_of_1_whatever_the_seed();
  test_the_callers_rounding_mode_changes_nothing();
  test_threads_leave_each_other_alone();
  test_activity_is_written_frame_by_frame();
  test_clipping_leaves_every_byte_alone();
  test_a_bad_pre_emphasis_leaves_every_byte_alone();
  test_refusals_keep_their_numbers();
  test_an_empty_recording_needs_no_buffers();
  test_a_bad_count_of_samples_is_refused();
  test_frames_are_counted();
  test_bands_are_listed();
  test_a_problem_is_explained();
  puts("The library's C tests passed.");
}
