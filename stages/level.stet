// Brings a stimulus to the level of its recording.

import math
import ../problem { Problem }

// How a stimulus was matched to its recording.
pub data Report {
  // The RMS level of the recording, and so of the stimulus.
  level: F64,
  // The factor that the channels were raised by. A large one means that little was left in them.
  gain: F64,
  // The size of the stimulus's largest sample.
  peak: F64,
}

pub data Matched { samples: List<F32>, report: Report }

// Scales the whole mix by one gain. It's never limited, since that would distort the stimulus.
pub fn match_to(recording: [F32], mix: [F64]) -> Matched fails Problem {
  require mix.size == recording.size

  claim if succeeds { result.samples.size == recording.size }
  claim if succeeds {
    every sample in result.samples { -1.0 <= sample <= 1.0 }
  }

  // Every sample is the mix's, times the one gain that's reported.
  claim if succeeds {
    every at, sample in result.samples {
      sample == if has_sound(recording) { F32(mix[at] * result.report.gain) } else { 0.0 }
    }
  }

  claim if succeeds {
    every at, sample in result.samples { sample == 0.0 or mix[at] != 0.0 }
  }

  if recording.all(sample => sample == 0.0) {
    silence = List.filled(recording.size, F32(0))
    return Matched { samples: silence, report: Report { level: 0.0, gain: 1.0, peak: 0.0 } }
  }

  wanted_energy = math.sum_of(recording, sample => F64(sample) * F64(sample))
  energy = math.dot(mix, mix)
  if energy == 0.0 { fail :silent_stimulus }
  gain = wanted_energy.sqrt() / energy.sqrt()

  var peak = 0.0
  for sample in mix { peak = max(peak, (sample * gain).abs()) }

  // The test is on the rounded samples, so that one which rounds to exactly full scale is allowed.
  samples = mix.map(sample => F32(sample * gain))
  if not samples.all(sample => -1.0 <= sample <= 1.0) { fail :would_clip(peak) }

  level = (wanted_energy / F64(recording.size)).sqrt()
  Matched { samples, report: Report { level, gain, peak: F64(F32(peak)) } }
}

pub spec fn has_sound(recording: [F32]) -> Bool {
  any sample in recording { sample != 0.0 }
}
