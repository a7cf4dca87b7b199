import ./filter { Filter }

fn filter_for(low_hz: F64, high_hz: F64) -> Filter {
  band = Band { low_hz, center_hz: (low_hz + high_hz) / 2.0, high_hz }
  Filter.design(band, 8000.0) else panic("the test's band is wide enough")
}

// Noise from 1,000 to 1,400 Hz, at a sample rate of 8 kHz.
fn band_noise(size: Size, edit rng: random.Rng) -> List<F64> {
  band = Band { low_hz: 1000.0, center_hz: 1200.0, high_hz: 1400.0 }
  noise(band, 8000.0, filter_for(band.low_hz, band.high_hz).ring, size, edit rng)
}

fn power(samples: [F64]) -> F64 { samples.map(x => x * x).sum() / F64(samples.size) }

test "noise has a level of 1, and stays in its band" {
  var rng = random.new(each(0, 1, 2))
  samples = band_noise(4000, edit rng)
  expect power(samples).is_near(1.0, 1e-12)
  expect power(filter_for(800.0, 1700.0).apply(samples)) > 0.99
}

// Returns a noise's last sample over its first, which its scale doesn't change.
fn last_over_first(size: Size) -> Text {
  var rng = random.new(7)
  samples = band_noise(size, edit rng)
  (samples[size - 1] / samples[0]).to_fixed(10)
}

// A study has to be able to make its stimuli again. This band's filter rings for 238 samples.
test last_over_first {
  2    => "1.3246424200"
  100  => "-0.9064549047"
  300  => "0.4608899397"
  4000 => "0.2768419533"
}

test "noise is as strong at its ends as anywhere else" {
  var rng = random.new(1), firsts = List<F64>(), lasts = List<F64>()
  for _ in 0..400 {
    samples = band_noise(200, edit rng)
    firsts.push(samples[0])
    lasts.push(samples[199])
  }

  expect 0.8 < power(firsts) < 1.2 and 0.8 < power(lasts) < 1.2
}

test "a brief noise has a level of 1 too" {
  var rng = random.new(each(0, 1, 2))
  expect power(band_noise(each(1, 2, 237, 238, 239), edit rng)).is_near(1.0, 1e-12)
}

// This noise's blocks begin every 8,192 samples, and a listener could hear a swell or a click
// there.
test "noise is steady and smooth where its blocks meet" {
  var rng = random.new(1), powers = List.filled(32, 0.0)
  for _ in 0..20 {
    samples = band_noise(32 * 1024, edit rng)
    for at, part in samples.chunks(1024).list() { powers[at] += power(part) / 20.0 }

    above_band = filter_for(2500.0, 3500.0).apply(samples)
    expect above_band[500..samples.size - 500].all(sample => sample.abs() < 1e-3)
  }

  expect powers.all(level => 0.85 < level < 1.15)
}

// A listener can hear noise that loops, though its level and spectrum are right.
test "noise doesn't repeat itself" {
  var rng = random.new(1)
  samples = band_noise(200_000, edit rng).sorted_by(sample => sample)
  for at in 1..samples.size { expect samples[at] - samples[at - 1] > 1e-13 }
}

test "a tone doesn't drift from the true sine" {
  var rng = random.new(each(0, 1)), same_rng = copy rng
  phase = tau * same_rng.float()
  samples = tone(0.0123, 1_000_000, edit rng)
  for at in [0, 1, 2, 500_000, 999_999] {
    expect (samples[at] - F64(2).sqrt() * (phase + tau * 0.0123 * F64(at)).sin()).abs() < 1e-9
  }
}
