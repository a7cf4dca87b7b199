// Brings a stimulus to the level of its recording.

import math
import ../problem { Problem }
import ./offset

// How a stimulus was matched to its recording.
pub data Report {
  // The RMS level of the recording about its mean, and so the RMS level of the stimulus.
  level: F64,
  // The factor that the channels were raised by. A large one means that little was left in them.
  gain: F64,
  // The size of the stimulus's largest sample.
  peak: F64,
}

pub data Matched { samples: List<F32>, report: Report }

// Scales the whole mix by one gain. It's never limited, since that would distort the stimulus.
pub fn match_to(recording: [F32], mix: [F64]) -> Matched fails Problem {
  require mix.size == recording.size

  claim if succeeds { result.samples.size == recording.size }
  claim if succeeds {
    every sample in result.samples { -1.0 <= sample <= 1.0 }
  }

  claim if succeeds and has_sound(recording) { is_as_loud(result.samples, recording) }
  claim if not has_sound(recording) { succeeds and is_of_silence(result.report) }

  // Every sample is the mix's, times the one gain that's reported.
  claim if succeeds {
    every at, sample in result.samples {
      sample == if has_sound(recording) { F32(mix[at] * result.report.gain) } else { 0.0 }
    }
  }

  claim if succeeds {
    every at, sample in result.samples { sample == 0.0 or mix[at] != 0.0 }
  }

  claim if succeeds and has_sound(recording) {
    identical(result.report.gain, gain_for(recording, mix))
  }

  claim if fails reason { mix_has(reason, recording, mix) }

  if recording.all(sample => sample == recording[0]) {
    silence = List.filled(recording.size, F32(0))
    return Matched { samples: silence, report: Report { level: 0.0, gain: 1.0, peak: 0.0 } }
  }

  wanted_energy = recording_energy(recording)
  energy = mix_energy(mix)
  if energy == 0.0 { fail :silent_stimulus }
  gain = wanted_energy.sqrt() / energy.sqrt()

  var peak = 0.0
  for at, sample in mix {
    invariant is_peak(peak, mix[..at], gain)

    peak = max(peak, (sample * gain).abs())
  }

  // The test is on the rounded samples, so that one which rounds to exactly full scale is allowed.
  samples = mix.map(sample => F32(sample * gain))
  if not samples.all(sample => -1.0 <= sample <= 1.0) { fail :would_clip(peak) }

  // Near the smallest F32, rounding is coarse enough to change the level, or to leave only zeros.
  level_ratio = (stimulus_energy(samples) / wanted_energy).sqrt()
  if not 0.999_999 <= level_ratio <= 1.000_001 { fail :too_quiet }

  prove every at, sample in samples { sample == 0.0 or mix[at] != 0.0 } by {
    zero_stays_zero(mix[at], gain)
  }

  level = (wanted_energy / F64(recording.size)).sqrt()
  Matched { samples, report: Report { level, gain, peak: F64(F32(peak)) } }
}

fn recording_energy(recording: [F32]) -> F64 {
  mean = offset.of(recording)
  math.sum_of(recording, sample => (F64(sample) - mean) * (F64(sample) - mean))
}

fn stimulus_energy(samples: [F32]) -> F64 {
  math.sum_of(samples, sample => F64(sample) * F64(sample))
}

fn mix_energy(mix: [F64]) -> F64 { math.dot(mix, mix) }

// Nobody can hear a recording whose samples are all equal.
pub spec fn has_sound(recording: [F32]) -> Bool {
  any sample in recording { sample != recording[0] }
}

pub spec fn is_of_silence(report: Report) -> Bool {
  report.level == 0.0 and report.gain == 1.0 and report.peak == 0.0
}

// Whether a stimulus's RMS level is its recording's about the mean, to a part in a million.
pub spec fn is_as_loud(stimulus: [F32], recording: [F32]) -> Bool {
  0.999_999 <= (stimulus_energy(stimulus) / recording_energy(recording)).sqrt() <= 1.000_001
}

// The gain that gives the mix as much energy as the recording has.
spec fn gain_for(recording: [F32], mix: [F64]) -> F64 {
  recording_energy(recording).sqrt() / mix_energy(mix).sqrt()
}

// Whether this problem really keeps the mix from being matched to the recording.
pub spec fn mix_has(reason: Problem, recording: [F32], mix: [F64]) -> Bool {
  gain = gain_for(recording, mix)
  has_sound(recording) and match reason {
    :silent_stimulus => mix_energy(mix) == 0.0
    :would_clip(peak) => mix_energy(mix) != 0.0
      and not peak <= 1.0
      and is_peak(peak, mix, gain)
      and any sample in mix { not -1.0 <= F32(sample * gain) <= 1.0 }
    :too_quiet => not is_as_loud(mix.map(sample => F32(sample * gain)), recording)
    else => false
  }
}

// Whether this is the size of the largest sample after the gain. A NaN is larger than any number.
spec fn is_peak(peak: F64, mix: [F64], gain: F64) -> Bool {
  if peak.is_nan() {
    return any sample in mix { (sample * gain).is_nan() }
  }

  (peak == 0.0 or any sample in mix { (sample * gain).abs() == peak })
    and every sample in mix { (sample * gain).abs() <= peak }
}

// Only an endless gain could make something of silence, and that gives a NaN, which is refused.
proof fn zero_stays_zero(sample: F64, gain: F64) {
  claim if sample == 0.0 and F32(sample * gain) <= 1.0 { F32(sample * gain) == 0.0 }

  prove if sample == 0.0 { sample * gain == 0.0 or (sample * gain).is_nan() }
}
