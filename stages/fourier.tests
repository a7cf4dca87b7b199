import random

test "a waveform is the sum of its bins' waves" {
  size = 1 << each(0..9)
  var rng = random.new(size)
  bins = List.filled_by(size, _ => Complex { re: rng.float() - 0.5, im: rng.float() - 0.5 })
  for at, sample in waveform(bins) {
    var re = 0.0, im = 0.0
    for k, bin in bins {
      angle = tau * F64(k * at % size) / F64(size)
      re += bin.re * angle.cos() - bin.im * angle.sin()
      im += bin.re * angle.sin() + bin.im * angle.cos()
    }

    expect (sample.re - re).hypot(sample.im - im) < 1e-12
  }
}

test "a long arc doesn't drift from the circle" {
  count = 1 << 22
  points = arc(tau / F64(count), count)
  for at in [0, 1, 1000, count / 3, count - 1] {
    angle = tau * F64(at) / F64(count)
    expect (points[at].re - angle.cos()).hypot(points[at].im - angle.sin()) < 1e-9
  }
}
