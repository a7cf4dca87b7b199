// Measures spectra for tests, with no code from the library.

import math { tau }

// Returns the share of a signal's power that lies between each edge and the next. The edges are in
// cycles per sample. There's no window, so what the signal's abrupt ends spill is counted too.
pub fn shares_between(signal: [F64], edges: [F64]) -> List<F64> {
  var points = signal.map(sample => (sample, 0.0))
  while points.size & (points.size - 1) != 0 { points.push((0.0, 0.0)) }

  var powers = List.filled(edges.size - 1, 0.0), total = 0.0
  for bin, (re, im) in transform(points) {
    frequency = F64(min(bin, points.size - bin)) / F64(points.size)
    total += re * re + im * im
    for at, edit power in powers {
      if edges[at] <= frequency < edges[at + 1] { power += re * re + im * im }
    }
  }

  powers.map(power => power / total)
}

// The textbook fast Fourier transform, of a power of two of complex numbers.
fn transform(points: [(F64, F64)]) -> List<(F64, F64)> {
  if points.size == 1 { return [points[0]] }

  half = points.size / 2
  evens = transform(List.filled_by(half, at => points[2 * at]))
  odds = transform(List.filled_by(half, at => points[2 * at + 1]))
  List.filled_by(points.size, bin => {
    angle = -tau * F64(bin) / F64(points.size)
    (cos, sin) = (angle.cos(), angle.sin())
    (even, odd) = (evens[bin % half], odds[bin % half])
    (even.0 + odd.0 * cos - odd.1 * sin, even.1 + odd.0 * sin + odd.1 * cos)
  })
}

test "each tone's power is found at its frequency" {
  chord =
    List.filled_by(1000, at => (tau * 0.1 * F64(at)).sin() + 2.0 * (tau * 0.3 * F64(at)).sin())
  for at, share in shares_between(chord, [0.05, 0.15, 0.25, 0.35]) {
    expect (share - [0.2, 0.0, 0.8][at]).abs() < 0.005
  }
}
