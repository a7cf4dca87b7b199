// Picks one band out of a signal, without delaying it.
//
// The filter is a Butterworth band-pass that runs forward and then backward, so that the two delays
// cancel. Together the passes are 3 dB down at the band's edges, and fall 48 dB an octave.

import math { pi }
import ./bands { Band }

// A filter's padding is held in memory, and grows without limit as its band narrows. This allows
// bands down to about 0.12 Hz wide at a sample rate of 48 kHz.
const max_ring = 1 << 22

// A filter has stopped ringing once it has decayed by this factor, which is 120 dB.
const ring_floor = 1e-6

// The order of the low-pass prototype, which is also the number of second-order sections.
const order = 4

pub type Ring = Int where 0 <= it <= max_ring

pub type Filter {
  sections: [Section; order],
  // How many samples the filter goes on ringing for, before and after its input.
  pub readonly ring: Ring,
}

// The transfer function gain * (1 - z^-2) / (1 + a1 * z^-1 + a2 * z^-2).
type Section { gain: F64, a1: F64, a2: F64 }

// Returns none unless the band lies between 0 Hz and half the sample rate. It's none too if the
// band is so narrow, or so near either of those, that its filter would ring for over max_ring
// samples.
pub fn Filter.design(band: Band, sample_rate_hz: F64) -> Filter? {
  // The tangents repeat, so a band outside this range could get the filter of one inside it.
  if not 0.0 < band.low_hz < band.high_hz < sample_rate_hz / 2.0 { return none }

  // The bilinear transform bends frequencies, so the edges are first bent the other way.
  low = (band.low_hz / sample_rate_hz * pi).tan()
  high = (band.high_hz / sample_rate_hz * pi).tan()

  // Each pass is widened until it's only 1.5 dB down at the edges.
  width = (high - low) / (F64(2).sqrt() - 1.0).pow(0.5 / F64(order))
  (first, second) = section_pair(pi * 5.0 / 8.0, width, low * high)
  (third, fourth) = section_pair(pi * 7.0 / 8.0, width, low * high)
  sections = [first, second, third, fourth]
  if not sections.all(section => 0.0 < section.a2 < 1.0) { return none }

  // A section's ringing shrinks by the square root of a2 with each sample.
  slowest = max(max(first.a2, second.a2), max(third.a2, fourth.a2))
  ring = try (2.0 * ring_floor.ln() / slowest.ln()).ceil().to_int(0, max_ring)
  Filter { sections, ring }
}

// Turns the prototype's pole at this angle, and its conjugate, into two band-pass sections. Their
// poles are the roots of s^2 - 2 * q * s + center^2, where q is the pole times half the width.
fn section_pair(angle: F64, width: F64, center_squared: F64) -> (Section, Section) {
  (q_re, q_im) = (angle.cos() * width / 2.0, angle.sin() * width / 2.0)
  (square_re, square_im) = (q_re * q_re - q_im * q_im - center_squared, 2.0 * q_re * q_im)
  (root_size, root_angle) = (square_re.hypot(square_im).sqrt(), square_im.atan2(square_re) / 2.0)

  // The smaller root comes from the larger by division, since subtracting would lose its digits.
  (re, im) = (q_re - root_size * root_angle.cos(), q_im - root_size * root_angle.sin())
  ratio = center_squared / (re * re + im * im)
  (Section.from_pole(re, im, width), Section.from_pole(re * ratio, im * ratio, width))
}

// The bilinear transform of width * s / ((s - pole) * (s - conjugate)).
fn Section.from_pole(re: F64, im: F64, width: F64) -> Section {
  size_squared = re * re + im * im
  scale = 1.0 - 2.0 * re + size_squared
  Section {
    gain: width / scale,
    a1: 2.0 * (size_squared - 1.0) / scale,
    a2: (1.0 + 2.0 * re + size_squared) / scale,
  }
}

// Returns the part of a signal that's in the band, as if there were silence before and after it.
pub fn Filter.apply(self, take signal: List<F64>) -> List<F64> {
  claim result.size == (old signal).size

  // The backward pass needs what the forward pass rings on with after the signal has ended.
  size = signal.size
  signal.grow_by(@ring, 0.0)
  for _ in 0..2 {
    @run_forward(edit signal)
    signal.reverse()
  }

  signal.truncate(size)
  signal
}

// In digital silence a filter decays into subnormal numbers, which are many times slower to work
// with. So every so often, state that's far below anything an F32 can hold is set to zero.
const flush_interval = 64
const negligible = 1e-80

fn Filter.run_forward(self, edit signal: [F64]) {
  var near = [0.0; order], far = [0.0; order]
  for start in 0..signal.size by flush_interval {
    for edit sample in signal[start..min(start + flush_interval, signal.size)] {
      var value = sample
      for k in 0..order {
        input = @sections[k].gain * value
        value = input + near[k]
        near[k] = far[k] - @sections[k].a1 * value
        far[k] = -input - @sections[k].a2 * value
      }

      sample = value
    }

    for k in 0..order {
      if near[k].abs() + far[k].abs() < negligible { (near[k], far[k]) = (0.0, 0.0) }
    }
  }
}
