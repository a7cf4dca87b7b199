// A slow, plain vocoder for tests to compare with, written from README.md's "How the sound is
// made". It shares the band list, the filter and the making of noise with the library, since those
// are tested against their textbook definitions. Don't share any more, or one slip would change
// both.

import math { tau }
import random
import ./stages/carrier
import ./stages/filter { Filter }
import ./vocoder { Band, Channel, Settings, Spacing, list_bands }

fn filter_for(band: Band, settings: Settings) -> Filter {
  Filter.design(band, settings.layout.sample_rate_hz) else panic("a listed band has a filter")
}

// Returns a frame's middle and half its width, where sample n lasts from n to n + 1.
fn middle_and_half(frame: Int, frame_size: Int, size: Int) -> (F64, F64) {
  start = frame * frame_size
  half = F64(min(frame_size, size - start)) / 2.0
  (F64(start) + half, half)
}

fn without_offset(recording: [F32]) -> List<F64> {
  mean = recording.map(sample => F64(sample)).sum() / F64(recording.size)
  recording.map(sample => F64(sample) - mean)
}

// Returns a recording's RMS level about its mean.
pub fn level(recording: [F32]) -> F64 {
  (without_offset(recording).map(sample => sample * sample).sum() / F64(recording.size)).sqrt()
}

// Returns what the bands are fed.
fn emphasized(recording: [F32], k: F64) -> List<F64> {
  x = without_offset(recording)
  List.filled_by(x.size, n => x[n] - k * (if n == 0 { 0.0 } else { x[n - 1] }))
}

// Returns the envelopes in the order of the activity.
pub fn envelopes(recording: [F32], settings: Settings) -> List<F64> {
  fed = emphasized(recording, settings.pre_emphasis)
  signals = list_bands(settings.layout).map(band => filter_for(band, settings).apply(fed))

  var levels = List<F64>()
  for frame in 0..recording.size.ceil_div(settings.frame_size) {
    (middle, _) = middle_and_half(frame, settings.frame_size, recording.size)
    weights = List.filled_by(
      recording.size,
      at => max(0.0, F64(settings.frame_size) - (F64(at) + 0.5 - middle).abs()),
    )

    for signal in signals {
      var power = 0.0
      for at, sample in signal { power += weights[at] * sample * sample }
      levels.push((power / weights.sum()).sqrt())
    }
  }

  levels
}

// Returns where each channel plays.
fn places(settings: Settings) -> List<Band> {
  mm = settings.placement.shift_mm
  unshifted_places(settings).map(place => Band {
    low_hz: moved(place.low_hz, mm),
    center_hz: moved(place.center_hz, mm),
    high_hz: moved(place.high_hz, mm),
  })
}

fn moved(hz: F64, mm: F64) -> F64 {
  if mm == 0.0 { hz } else { (hz + 145.552) * F64(10).pow(0.06 * mm) - 145.552 }
}

fn unshifted_places(settings: Settings) -> List<Band> {
  if settings.placement.places.is_empty() { return list_bands(settings.layout) }
  settings.placement.places.map(place => Band {
    low_hz: place.low_hz,
    center_hz: halfway(place.low_hz, place.high_hz, settings.layout.spacing),
    high_hz: place.high_hz,
  })
}

// Halfway on a logarithm's scale is the geometric mean of what it's the logarithm of.
fn halfway(low: F64, high: F64, spacing: Spacing) -> F64 {
  match spacing {
    :greenwood => 165.4 * (((low / 165.4 + 0.88) * (high / 165.4 + 0.88)).sqrt() - 0.88)
    :erb => (((0.00437 * low + 1.0) * (0.00437 * high + 1.0)).sqrt() - 1.0) / 0.00437
    :logarithmic => (low * high).sqrt()
    :linear => (low + high) / 2.0
  }
}

// Returns the sum of the shaped carriers, before the gain that matches its level.
pub fn mix(activity: [Channel], size: Size, settings: Settings) -> List<F64> {
  played = places(settings)
  var samples = List.filled(size, 0.0)
  for index, place in played {
    drives = activity.chunks(played.size).map(frame => frame[index].drive)
    for at, source in carrier_of(index, place, size, settings) {
      samples[at] += source * faded(drives, at, settings.frame_size, size)
    }
  }

  samples
}

fn carrier_of(index: Int, place: Band, size: Size, settings: Settings) -> List<F64> {
  var rng = random.stream(settings.seed, index)
  if settings.carrier is :noise {
    ring = filter_for(place, settings).ring
    return carrier.noise(place, settings.layout.sample_rate_hz, ring, size, edit rng)
  }

  phase = tau * rng.float()
  step = tau * place.center_hz / settings.layout.sample_rate_hz
  List.filled_by(size, at => F64(2).sqrt() * (phase + step * F64(at)).sin())
}

// A drive runs from its frame's middle to its geometric mean with the nearer neighbor's.
fn faded(drives: [F64], at: Int, frame_size: Int, size: Int) -> F64 {
  frame = at / frame_size
  (middle, half) = middle_and_half(frame, frame_size, size)
  offset = (F64(at) + 0.5 - middle) / half
  neighbor = drives.get(if offset < 0.0 { frame - 1 } else { frame + 1 }) else 0.0
  (1.0 - offset.abs()) * drives[frame] + offset.abs() * (drives[frame] * neighbor).sqrt()
}
