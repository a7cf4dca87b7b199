// Turns a spectrum into its waveform, by a fast Fourier transform.

import math { tau }

pub data Complex { re: F64, im: F64 }

fn Complex.times(self, other: Complex) -> Complex {
  Complex { re: @re * other.re - @im * other.im, im: @re * other.im + @im * other.re }
}

// Returns points on the unit circle, starting from 1 and turning by this many radians each time.
pub fn arc(step: F64, count: Size) -> List<Complex> {
  claim result.size == count

  // Turning a point is several times faster than calling sin and cos for each.
  turn = Complex { re: step.cos(), im: step.sin() }
  var point = Complex { re: 1.0, im: 0.0 }
  var points = List.filled(count, point)
  for edit each_point in points {
    each_point = point
    point = point.times(turn)
  }

  points
}

// Returns the sum of the bins' waves, where bin k goes around k times. There are as many samples as
// bins.
pub fn waveform(take bins: List<Complex>) -> List<Complex> {
  require bins.size.is_power_of_two()

  claim result.size == (old bins).size

  // This is Stockham's method, whose passes go from one list to another and leave them in order.
  half = bins.size / 2
  turns = arc(tau / F64(bins.size), half)
  var next = List.filled(bins.size, Complex { re: 0.0, im: 0.0 })
  var runs = half, run_size = 1
  while runs >= 1 {
    invariant run_size >= 1 and runs * run_size <= half

    for run in 0..runs {
      start = run * run_size
      turn = turns[start]
      for at in start..start + run_size {
        (a, b) = (bins[at], bins[half + at])
        next[start + at] = Complex { re: a.re + b.re, im: a.im + b.im }
        next[start + run_size + at] = Complex { re: a.re - b.re, im: a.im - b.im }.times(turn)
      }
    }

    swap(edit bins, edit next)
    (runs, run_size) = (runs / 2, run_size * 2)
  }

  bins
}
