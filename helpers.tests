// The settings, recordings and checks that the tests of several modules share.

import math { tau }
import ./plain
import ./stages/emphasis { Emphasis }
import ./stages/envelope { FrameSize }
import ./vocoder {
  Carrier, Channel, Layout, Place, Placement, Problem, Report, Settings, Spacing, frame_count,
  vocode,
}

// ---- Layouts and settings ----

pub const octaves = Layout {
  sample_rate_hz: 8000.0,
  low_hz: 200.0,
  high_hz: 3200.0,
  band_count: 4,
  spacing: :logarithmic,
}

// The ear-like bands that a study would use.
pub const ear = Layout {
  sample_rate_hz: 16_000.0,
  low_hz: 100.0,
  high_hz: 7000.0,
  band_count: 22,
  spacing: :greenwood,
}

pub const octave_edges = [250.0, 500.0, 1000.0, 2000.0, 4000.0]

pub fn with_edges(edges_hz: [F64], spacing: Spacing = :logarithmic) -> Layout {
  Layout { sample_rate_hz: 16_000.0, spacing, edges_hz }
}

pub fn placed_at(ranges: [(F64, F64)], shift_mm: F64 = 0.0) -> Placement {
  Placement { places: ranges.map(((low_hz, high_hz)) => Place { low_hz, high_hz }), shift_mm }
}

pub const keep_one = Settings {
  layout: with_edges(octave_edges),
  frame_size: 128,
  keep: 1,
  seed: 7,
}

pub const keep_two = Settings { layout: octaves, frame_size: 80, keep: 2, seed: 1 }

pub const keep_all = Settings {
  layout: Layout { ..ear, band_count: 16 },
  frame_size: 128,
  keep: 16,
  seed: 7,
}

pub type BandCount = Int where 1 <= it <= 5
pub type Sample = F32 where it.is_finite()

// A band's or a place's width in hertz.
pub type Width = Int where 100 <= it <= 400

// Good settings, for a test to generate.
pub data Condition {
  band_count: BandCount,
  spacing: Spacing,
  frame_size: FrameSize,
  keep: u8,
  disabled: List<u8>,
  smear_db_per_band: u8?,
  carrier: Carrier,
  seed: u64,
  // This is optional so that many conditions still have none.
  pre_emphasis: Emphasis?,
}

pub fn Condition.settings(self) -> Settings {
  Settings {
    layout: Layout { ..octaves, band_count: @band_count, spacing: @spacing },
    frame_size: @frame_size,
    keep: @keep,
    disabled: @disabled.map(band => Int(band) % @band_count),
    smear_db_per_band: @smear_db_per_band.map(slope => F64(slope)),
    carrier: @carrier,
    seed: @seed,
    pre_emphasis: @pre_emphasis else 0.0,
  }
}

// Whether any channel is both enabled and allowed to be kept.
pub fn can_play(settings: Settings) -> Bool {
  settings.keep > 0 and Set.of(settings.disabled).size < settings.layout.count()
}

// ---- Recordings ----

// A sum of steady sines, each given as its frequency in hertz and its amplitude.
pub fn sines(parts: [(F64, F64)], sample_rate_hz: F64, size: Size, offset: F64 = 0.0) -> List<F32> {
  List.filled_by(size, at => {
    seconds = F64(at) / sample_rate_hz
    F32(offset + parts.map(((hz, amplitude)) => amplitude * (tau * hz * seconds).sin()).sum())
  })
}

// A tone that rises through all four octaves in ten frames.
pub fn sweep(amplitude: F64) -> List<F32> {
  List.filled_by(800, at => F32(amplitude * (45.0 * (F64(at) / 289.0).exp()).sin()))
}

// It has something in every band, and is too quiet to clip. Its pitch rises, so the choice changes.
pub fn buzz(size: Size) -> List<F32> {
  List.filled_by(size, at => F32((at + at * at / 64) % 50 - 25) / 1024.0)
}

// ---- Calls ----

const stale_channel = Channel { envelope: 9.0, is_enabled: false, is_kept: true, drive: 9.0 }

// What a call gave, with what's needed to read it.
pub data Run {
  stimulus: List<F32>,
  activity: List<Channel>,
  report: Report,
  band_count: Int,
  sample_rate_hz: F64,
}

pub fn run(recording: [F32], settings: Settings) -> Run {
  band_count = settings.layout.count()
  channel_count = frame_count(recording.size, settings.frame_size) * band_count
  var stimulus = List.filled(recording.size, F32(9))
  var activity = List.filled(channel_count, stale_channel)
  report = vocode(recording, settings, edit stimulus, edit activity)
  Run { stimulus, activity, report, band_count, sample_rate_hz: settings.layout.sample_rate_hz }
}

pub fn Run.frames(self) -> List<List<Channel>> {
  @activity.chunks(@band_count).map(frame => copy frame)
}

// Whether every frame keeps this band, and no other.
pub fn Run.always_keeps(self, band: Int) -> Bool {
  @frames().all(frame => frame[band].is_kept and frame.count(c => c.is_kept) == 1)
}

// Returns why a call was refused, having checked that it wrote nothing. By default the buffers fit
// a sweep with keep_two, which is ten frames of four bands.
pub fn refusal(
  recording: [F32],
  settings: Settings,
  samples: Size = 800,
  channels: Size = 40,
) -> Problem {
  var stimulus = List.filled(samples, F32(9)), activity = List.filled(channels, stale_channel)
  _ = vocode(recording, settings, edit stimulus, edit activity) catch reason {
    expect stimulus.all(sample => sample == 9.0)
      and activity.all(channel => channel == stale_channel)
    return reason
  }

  panic("it wasn't refused")
}

// With frames of one sample nothing fades, so a band that plays alone gives away its carrier.
pub fn carrier_heard(recording: [F32], band: Int, settings: Settings) -> List<F64> {
  require settings.frame_size == 1

  count = settings.layout.count()
  others = List.filled_by(count, other => other).filter(other => other != band)
  made = run(recording, Settings { ..settings, keep: 1, disabled: others, smear_db_per_band: none })
  List.filled_by(
    recording.size,
    at => F64(made.stimulus[at]) / made.report.gain / made.activity[at * count + band].drive,
  )
}

// Checks a call's envelopes and samples against the slow vocoder in plain.tests.
pub fn expect_plain_answer(recording: [F32], settings: Settings) {
  made = run(recording, settings)
  for at, expected in plain.envelopes(recording, settings) {
    expect (made.activity[at].envelope - expected).abs() <= 1e-12 * expected
  }

  for at, expected in plain.mix(made.activity, recording.size, settings) {
    error = F64(made.stimulus[at]) - expected * made.report.gain
    expect error.abs() <= 1e-7 * made.report.peak
  }
}

pub fn rms(samples: [F32]) -> F64 {
  (samples.map(sample => F64(sample) * F64(sample)).sum() / F64(samples.size)).sqrt()
}
