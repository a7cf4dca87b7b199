// Makes the steady sound that a channel's drive shapes.

import math { pi, tau }
import random
import ./bands { Band }
import ./filter { Ring }
import ./fourier { Complex }

pub type Carrier =
  // Noise that fills the channel's place.
  | noise
  // A sine at the center of the channel's place, whose starting phase comes from the seed.
  | tone

// Returns the carrier for a place. `ring` is how long a filter of that place would ring for.
pub fn make(
  kind: Carrier,
  place: Band,
  sample_rate_hz: F64,
  ring: Ring,
  size: Size,
  start: random.Rng,
) -> List<F64> {
  claim result.size == size

  var rng = copy start
  match kind {
    :noise => noise(place, sample_rate_hz, ring, size, edit rng)
    :tone => tone(place.center_hz / sample_rate_hz, size, edit rng)
  }
}

// Returns noise that's flat between the place's edges and ends at them, with an RMS level of 1 over
// its own length, however short that is.
//
// It's made in blocks, each from a random spectrum that's empty outside the place. A block overlaps
// half of the next, and their sine windows keep the power steady.
pub fn noise(
  place: Band,
  sample_rate_hz: F64,
  ring: Ring,
  size: Size,
  edit rng: random.Rng,
) -> List<F64> {
  claim result.size == size

  var samples = List.filled(size, 0.0)
  block_size = block_size_for(place, sample_rate_hz, ring, size)
  half = block_size / 2
  window = fourier.arc(pi / F64(block_size), block_size).map(point => point.im)
  for start in 0..size by block_size {
    // The real and imaginary parts are unrelated noises, so each waveform gives two blocks.
    spectrum = random_spectrum(place, sample_rate_hz, block_size, edit rng)
    for at, point in fourier.waveform(spectrum) {
      // The very first block has none to take over from, so it doesn't fade in.
      weight = if start + at < half { 1.0 } else { window[at] }
      if edit samples.get(start + at) is some(sample) { sample += point.re * weight }
      if edit samples.get(start + half + at) is some(sample) { sample += point.im * window[at] }
    }
  }

  level = (math.dot(samples, samples) / F64(size)).sqrt()
  for edit sample in samples { sample /= level }
  samples
}

// Returns a power of two. The window spills about half a bin's power over the place's edges, so a
// place of 100 Hz or more gets 800 bins, and a narrower one gets bins as fine as that. A short
// noise needs no block longer than itself, but the filter's ring gives any place at least 10 bins.
fn block_size_for(place: Band, sample_rate_hz: F64, ring: Ring, size: Size) -> Size {
  bin_hz = max(place.high_hz - place.low_hz, 100.0) / 800.0
  var block_size = 2
  while block_size < ring or (block_size < size and sample_rate_hz / F64(block_size) > bin_hz) {
    block_size *= 2
  }

  block_size
}

// Returns white noise's spectrum with only the place left in. The upper half of the bins has the
// negative frequencies.
fn random_spectrum(
  place: Band,
  sample_rate_hz: F64,
  bin_count: Size,
  edit rng: random.Rng,
) -> List<Complex> {
  claim result.size == bin_count

  low = place.low_hz / sample_rate_hz * F64(bin_count)
  high = place.high_hz / sample_rate_hz * F64(bin_count)
  var bins = List.filled(bin_count, Complex { re: 0.0, im: 0.0 })
  for at, edit bin in bins {
    // Neighbors share the power of the bin that their edge runs through, so they leave no gap.
    middle = F64(min(at, bin_count - at))
    share = min(high, middle + 0.5) - max(low, middle - 0.5)
    if share > 0.0 {
      amplitude = share.sqrt()
      bin = Complex { re: amplitude * (rng.float() - 0.5), im: amplitude * (rng.float() - 0.5) }
    }
  }

  bins
}

// Returns a sine whose whole cycles have an RMS level of 1.
pub fn tone(cycles_per_sample: F64, size: Size, edit rng: random.Rng) -> List<F64> {
  claim result.size == size

  // Tones that all began in phase would add up to peaks, and clip sooner.
  phase = tau * rng.float()
  peak = F64(2).sqrt()

  // Turning a point around a circle is several times faster than calling sin for each sample.
  (turn_x, turn_y) = ((tau * cycles_per_sample).cos(), (tau * cycles_per_sample).sin())
  var x = peak * phase.cos(), y = peak * phase.sin()
  var samples = List.filled(size, 0.0)
  for edit sample in samples {
    sample = y
    (x, y) = (x * turn_x - y * turn_y, x * turn_y + y * turn_x)
  }

  samples
}
