// Tests of a whole call. A test that's about one stage is beside that stage, even if it makes one.

import math { tau }
import ./helpers {
  Condition, Run, buzz, can_play, ear, expect_plain_answer, keep_two, octaves, placed_at, refusal,
  rms, run, sines, sweep, with_edges,
}

// ---- What's heard ----

// A steady tone in each octave, off its center, with the amplitudes 0.04, 0.08, 0.02 and 0.06.
fn chord() -> List<F32> {
  sines([(270.0, 0.04), (600.0, 0.08), (1200.0, 0.02), (2100.0, 0.06)], 8000.0, 1600)
}

// The centers of the four octaves.
const centers = [282.84, 565.69, 1131.37, 2262.74]

// The amplitude of one frequency in a stimulus, through a Hann window.
fn amplitude_at(made: Run, hz: F64) -> F64 {
  size = F64(made.stimulus.size)
  var re = 0.0, im = 0.0
  for at, sample in made.stimulus {
    windowed = F64(sample) * (1.0 - (tau * F64(at) / size).cos())
    re += windowed * (tau * hz * F64(at) / made.sample_rate_hz).cos()
    im += windowed * (tau * hz * F64(at) / made.sample_rate_hz).sin()
  }

  2.0 * re.hypot(im) / size
}

test "tones come out at the centers of the kept bands only, in their original proportions" {
  (disabled, kept) = each((List<Int>(), [0.0, 0.08, 0.0, 0.06]), ([1], [0.04, 0.0, 0.0, 0.06]))
  made = run(chord(), Settings { ..keep_two, carrier: :tone, disabled })
  for band, hz in centers {
    expect (amplitude_at(made, hz) - kept[band] * made.report.gain).abs() < 1e-4
  }
}

test "smearing reaches dropped bands and passes over a disabled one, without changing the choice" {
  unsmeared = Settings { ..keep_two, keep: 1, disabled: [2], carrier: :tone }
  made = run(chord(), Settings { ..unsmeared, smear_db_per_band: 20.0 })
  for band, amplitude in [0.008, 0.08, 0.0, 0.0008] {
    expect (amplitude_at(made, centers[band]) - amplitude * made.report.gain).abs() < 1e-4
  }

  expect made.activity.map(c => c.is_kept) == run(chord(), unsmeared).activity.map(c => c.is_kept)
}

// The power between two frequencies, from every fifth hertz, which is each bin of the chord.
fn power_between(made: Run, low_hz: Int, high_hz: Int) -> F64 {
  var power = 0.0
  for hz in low_hz..high_hz by 5 { power += amplitude_at(made, F64(hz)).powi(2) }
  power
}

test "noise fills the kept band, and stays there" {
  made = run(chord(), Settings { ..keep_two, keep: 1 })
  total = power_between(made, 0, 4000)
  for low_hz in 400..800 by 100 {
    expect power_between(made, low_hz, low_hz + 100) > 0.1 * total
  }

  expect power_between(made, 300, 1000) > 0.999 * total
}

// Returns zeros if the samples are a sine of this frequency whose level changes in a straight line.
fn without_tone(samples: [F32], hz: F64, sample_rate_hz: F64) -> List<F64> {
  twice_cosine = 2.0 * (tau * hz / sample_rate_hz).cos()
  var rest = samples.map(sample => F64(sample))
  for _ in 0..2 {
    rest =
      List.filled_by(rest.size - 2, at => rest[at] - twice_cosine * rest[at + 1] + rest[at + 2])
  }

  rest
}

test "nothing of a dropped channel is heard in its frame, even as the choice changes" {
  made = run(sweep(0.1), Settings { ..keep_two, keep: 1, carrier: :tone })
  kept = made.frames().map(frame => frame.find_where(c => c.is_kept) else panic("keep is 1"))
  expect Set.of(kept).size == 4

  for half, samples in made.stimulus.chunks(40).list() {
    center_hz = list_bands(octaves)[kept[half / 2]].center_hz
    expect without_tone(samples, center_hz, made.sample_rate_hz).all(rest => rest.abs() < 1e-6)
  }
}

test "a pause stays a pause" {
  recording = sweep(0.1) + List.filled(2400, F32(0)) + sweep(0.1)
  made = run(recording, Settings { ..keep_two, carrier: each(Carrier.all) })
  expect rms(made.stimulus[1600..2400]) < 1e-6
}

// ---- Against the plain vocoder ----

test "a study's conditions give what the plain vocoder gives" {
  (band_count, spacing, keep) = each(
    (22, Spacing.greenwood, 22),
    (16, Spacing.erb, 4),
    (12, Spacing.logarithmic, 1),
    (8, Spacing.linear, 2),
  )
  expect_plain_answer(buzz(500), Settings {
    layout: Layout { ..ear, band_count, spacing },
    frame_size: 128,
    keep,
    disabled: each(List<Int>(), [5, 0]),
    smear_db_per_band: each(none, 6.0),
    carrier: each(Carrier.all),
    seed: 2027,
    pre_emphasis: each(0.0, 0.95),
  })
}

test "any condition gives what the plain vocoder gives" (
  size: u8,
  condition: Condition,
  extra_bands: u8,
) {
  band_count = condition.band_count + extra_bands % 28
  settings = Settings {
    ..condition.settings(),
    layout: Layout { ..ear, band_count, spacing: condition.spacing },
  }

  if size > 0 and not can_play(settings) {
    expect run(buzz(Int(size) + 1), settings) fails :silent_stimulus
  } else {
    expect_plain_answer(buzz(Int(size) + 1), settings)
  }
}

// ---- Seeds ----

test "a seed repeats its stimulus, and another seed changes the sound but not the activity" {
  settings = Settings { ..keep_two, carrier: each(Carrier.all) }
  first = run(sweep(0.1), settings)
  other = run(sweep(0.1), Settings { ..settings, seed: each(0, 2, (1 << 32) + 1) })
  expect run(sweep(0.1), settings) == first
  expect other.stimulus != first.stimulus and other.activity == first.activity
}

fn hash_of(samples: [F32]) -> u64 {
  var hash: u64 = 0
  for sample in samples { hash = hash *% 1_000_003 +% u64(sample.bits()) }
  hash
}

// A study has to be able to make its stimuli again, so these numbers shouldn't change without
// notice. hosts/c/test_library.c expects the same ones from the optimized library.
test "a seed's samples are the same in every build" {
  (carrier, expected) =
    each((Carrier.noise, u64(7567413626675907099)), (Carrier.tone, u64(10573402059933427173)))
  sawtooth = List.filled_by(800, at => F32(at % 50 - 25) / 256.0)
  settings = Settings { ..keep_two, disabled: [1], smear_db_per_band: 12.0, carrier, seed: 2027 }
  expect hash_of(run(sawtooth, settings).stimulus) == expected
}

fn study_hash(spacing: Spacing, band_count: Int, keep: Int, carrier: Carrier) -> u64 {
  layout = Layout { ..ear, band_count, spacing }
  settings = Settings { layout, frame_size: 128, keep, carrier, seed: 2027 }
  hash_of(run(buzz(800), settings).stimulus)
}

// These mustn't change without notice either, and hosts/c/test_library.c has them too.
test study_hash {
  :greenwood, 22, 22, :noise => 2756257129613528243
  :greenwood, 8, 8, :tone    => 12857269570117834167
  :erb, 16, 8, :noise        => 3526196222187625057
  :erb, 22, 22, :tone        => 5914315110982873375
  :linear, 8, 4, :noise      => 17748371744241318307
  :linear, 12, 1, :tone      => 14337935089211308225
}

// ---- Refusals ----

test "bad settings, buffers and samples are refused" {
  var recording = sweep(0.1)
  expect refusal(recording, Settings { ..keep_two, frame_size: 0 }) == :bad_frame_size
  expect refusal(recording, Settings { ..keep_two, keep: -1 }) == :bad_keep
  expect refusal(recording, Settings { ..keep_two, disabled: [0, 4] }) == :no_such_band(4)
  expect refusal(recording, Settings { ..keep_two, disabled: [-1] }) == :no_such_band(-1)
  for slope in [-0.1, F64.nan()] {
    expect refusal(recording, Settings { ..keep_two, smear_db_per_band: slope }) == :bad_smear
  }

  for off in [-1, 1] {
    expect refusal(recording, keep_two, samples: 800 + off) == :wrong_stimulus_size
    expect refusal(recording, keep_two, channels: 40 + off) == :wrong_activity_size
  }

  recording[7] = each(F32.nan(), F32.infinity())
  expect refusal(recording, keep_two) == :bad_sample(7)
}

test "a call with every fault is refused for each in turn, as the one before it is mended" {
  sine = sines([(400.0, 0.05)], 16_000.0, 256)
  var recording = copy sine
  recording[7] = F32.nan()
  var settings = Settings {
    layout: with_edges([250.0, 1000.0, 500.0], :greenwood),
    placement: placed_at([(900.0, 1500.0)], F64.nan()),
    frame_size: 0,
    keep: -1,
    disabled: [2],
    smear_db_per_band: -1.0,
    pre_emphasis: 2.0,
    seed: 0,
  }

  expect refusal(recording, settings, 255, 3) == :bad_edges
  settings.layout.edges_hz = [250.0, 500.0, 1000.0]
  expect refusal(recording, settings, 255, 3) == :wrong_place_count
  settings.placement = placed_at([(400.0, 900.0), (800.0, 8000.0)], F64.nan())
  expect refusal(recording, settings, 255, 3) == :bad_shift
  settings.placement.shift_mm = 0.0
  expect refusal(recording, settings, 255, 3) == :unusable_place(1)
  settings.placement = placed_at([(400.0, 900.0), (800.0, 1500.0)])
  expect refusal(recording, settings, 255, 3) == :place_out_of_order(1)
  settings.placement = placed_at([(400.0, 800.0), (800.0, 1500.0)])
  expect refusal(recording, settings, 255, 3) == :bad_frame_size
  settings.frame_size = 128
  expect refusal(recording, settings, 255, 3) == :bad_keep
  settings.keep = 1
  expect refusal(recording, settings, 255, 3) == :no_such_band(2)
  settings.disabled = []
  expect refusal(recording, settings, 255, 3) == :bad_smear
  settings.smear_db_per_band = 12.0
  expect refusal(recording, settings, 255, 3) == :bad_pre_emphasis
  settings.pre_emphasis = 0.0
  expect refusal(recording, settings, 255, 3) == :wrong_stimulus_size
  expect refusal(recording, settings, 256, 3) == :wrong_activity_size
  expect refusal(recording, settings, 256, 4) == :bad_sample(7)
  expect run(sine, settings).activity.size == 4
}

test "any numbers give just enough frames, or are refused" (sample_count: Int, frame_size: Int) {
  if frame_size >= 1 and 0 <= sample_count <= 1 << 56 {
    room = i128(frame_count(sample_count, frame_size)) * i128(frame_size)
    expect 0 <= room - i128(sample_count) < i128(frame_size)
  } else {
    expect frame_count(sample_count, frame_size) fails _
  }
}
