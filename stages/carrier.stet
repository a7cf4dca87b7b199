// Makes the steady sound that a band's envelope shapes.

import math { tau }
import random
import ./filter { Filter }

pub type Carrier =
  // Noise that fills the band.
  | noise
  // A sine at the band's center, whose starting phase comes from the seed.
  | tone

// Returns one band's carrier. Noise comes through the filter, and a tone has the given frequency.
pub fn make(
  kind: Carrier,
  filter: Filter,
  cycles_per_sample: F64,
  size: Size,
  start: random.Rng,
) -> List<F64> {
  claim result.size == size

  var rng = copy start
  match kind {
    :noise => noise(filter, size, edit rng)
    :tone => tone(cycles_per_sample, size, edit rng)
  }
}

// Returns noise in the filter's band, with an RMS level of 1.
pub fn noise(filter: Filter, size: Size, edit rng: random.Rng) -> List<F64> {
  claim result.size == size

  // A few samples say little about a noise's level, so it's measured over the filter's ring at
  // least.
  measured_size = max(size, filter.ring)

  // The extra noise at each end is cut off again, so that what's left doesn't fade in or out.
  white = List.filled_by(measured_size + 2 * filter.ring, _ => rng.float() - 0.5)
  filtered = filter.apply(white)
  steady = filtered[filter.ring..filter.ring + measured_size]
  level = (math.dot(steady, steady) / F64(measured_size)).sqrt()
  steady[..size].map(sample => sample / level)
}

// Returns a sine with an RMS level of 1.
pub fn tone(cycles_per_sample: F64, size: Size, edit rng: random.Rng) -> List<F64> {
  claim result.size == size

  // Tones that all began in phase would add up to peaks, and clip sooner.
  phase = tau * rng.float()
  peak = F64(2).sqrt()

  // Turning a point around a circle is several times faster than calling sin for each sample.
  (turn_x, turn_y) = ((tau * cycles_per_sample).cos(), (tau * cycles_per_sample).sin())
  var x = peak * phase.cos(), y = peak * phase.sin()
  var samples = List.filled(size, 0.0)
  for edit sample in samples {
    sample = y
    (x, y) = (x * turn_x - y * turn_y, x * turn_y + y * turn_x)
  }

  samples
}
