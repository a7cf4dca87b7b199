// Tests the built library through its C interface.
#include "vocoder.h"

#include <math.h>
#include <stdio.h>
#include <stdlib.h>
#include <string.h>

#define CHECK(condition)                                                      \
  do {                                                                        \
    if (!(condition)) {                                                       \
      fprintf(stderr, "%s:%d: failed: %s\n", __FILE__, __LINE__, #condition); \
      exit(1);                                                                \
    }                                                                         \
  } while (0)

static const vocoder_Layout octaves = {
    .sample_rate_hz = 16000,
    .low_hz = 100,
    .high_hz = 6400,
    .band_count = 6,
    .spacing = vocoder_Spacing_logarithmic,
};

static void test_bands_are_listed(void) {
  vocoder_BandListOrProblem bands = vocoder_list_bands(&octaves);
  CHECK(bands.kind == vocoder_BandListOrProblem_ok && bands.ok.size == 6);
  for (int band = 0; band < 6; band++) CHECK(fabs(bands.ok.data[band].low_hz - (100 << band)) < 1e-9);
  vocoder_drop_BandList(&bands.ok);
}

static void test_a_problem_is_explained(void) {
  vocoder_Layout layout = octaves;
  layout.band_count = 0;
  vocoder_BandListOrProblem bands = vocoder_list_bands(&layout);
  CHECK(bands.kind == vocoder_BandListOrProblem_failed);

  const char *expected = "there must be at least one band";
  vocoder_Text text = vocoder_explain(&bands.failed);
  CHECK(text.size == strlen(expected) && memcmp(text.data, expected, text.size) == 0);
  vocoder_drop_Text(&text);
}

int main(void) {
  test_bands_are_listed();
  test_a_problem_is_explained();
  puts("The library's C tests passed.");
}
