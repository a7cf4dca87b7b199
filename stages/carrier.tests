import ../helpers { Width, buzz, carrier_heard, ear, octaves, placed_at, rms, run, with_edges }
import ../spectrum
import ../vocoder { Layout, Settings, Spacing, list_bands }
import ./filter { Filter }

fn filter_for(low_hz: F64, high_hz: F64) -> Filter {
  band = Band { low_hz, center_hz: (low_hz + high_hz) / 2.0, high_hz }
  Filter.design(band, 8000.0) else panic("the test's band is wide enough")
}

// Noise from 1,000 to 1,400 Hz, at a sample rate of 8 kHz.
fn place_noise(size: Size, edit rng: random.Rng) -> List<F64> {
  place = Band { low_hz: 1000.0, center_hz: 1200.0, high_hz: 1400.0 }
  noise(place, 8000.0, filter_for(place.low_hz, place.high_hz).ring, size, edit rng)
}

fn power(samples: [F64]) -> F64 { samples.map(x => x * x).sum() / F64(samples.size) }

test "noise has a level of 1, and stays in its place" {
  var rng = random.new(each(0, 1, 2))
  samples = place_noise(4000, edit rng)
  expect power(samples).is_near(1.0, 1e-12)
  expect power(filter_for(800.0, 1700.0).apply(samples)) > 0.99
}

// Returns a noise's last sample over its first, which its scale doesn't change.
fn last_over_first(size: Size) -> Text {
  var rng = random.new(7)
  samples = place_noise(size, edit rng)
  (samples[size - 1] / samples[0]).to_fixed(10)
}

// A study has to be able to make its stimuli again. This place's filter rings for 238 samples.
test last_over_first {
  2    => "1.3246424200"
  100  => "-0.9064549047"
  300  => "0.4608899397"
  4000 => "0.2768419533"
}

test "noise is as strong at its ends as anywhere else" {
  var rng = random.new(1), firsts = List<F64>(), lasts = List<F64>()
  for _ in 0..400 {
    samples = place_noise(200, edit rng)
    firsts.push(samples[0])
    lasts.push(samples[199])
  }

  expect 0.8 < power(firsts) < 1.2 and 0.8 < power(lasts) < 1.2
}

test "a brief noise has a level of 1 too" {
  var rng = random.new(each(0, 1, 2))
  expect power(place_noise(each(1, 2, 237, 238, 239), edit rng)).is_near(1.0, 1e-12)
}

// This noise's blocks begin every 8,192 samples, and a listener could hear a swell or a click
// there.
test "noise is steady and smooth where its blocks meet" {
  var rng = random.new(1), powers = List.filled(32, 0.0)
  for _ in 0..20 {
    samples = place_noise(32 * 1024, edit rng)
    for at, part in samples.chunks(1024).list() { powers[at] += power(part) / 20.0 }

    above_place = filter_for(2500.0, 3500.0).apply(samples)
    expect above_place[500..samples.size - 500].all(sample => sample.abs() < 1e-3)
  }

  expect powers.all(level => 0.85 < level < 1.15)
}

// A listener can hear noise that loops, though its level and spectrum are right.
test "noise doesn't repeat itself" {
  var rng = random.new(1)
  samples = place_noise(200_000, edit rng).sorted_by(sample => sample)
  for at in 1..samples.size { expect samples[at] - samples[at - 1] > 1e-13 }
}

test "a tone doesn't drift from the true sine" {
  var rng = random.new(each(0, 1)), same_rng = copy rng
  phase = tau * same_rng.float()
  samples = tone(0.0123, 1_000_000, edit rng)
  for at in [0, 1, 2, 500_000, 999_999] {
    expect (samples[at] - F64(2).sqrt() * (phase + tau * 0.0123 * F64(at)).sin()).abs() < 1e-9
  }
}

// ---- Through the library's calls ----

test "conditions with one seed share their carriers, whatever is kept, disabled or smeared" {
  base = Settings { layout: ear, frame_size: 1, keep: 1, carrier: each(Carrier.all), seed: 7 }
  carriers = List.filled_by(22, band => carrier_heard(buzz(200), band, base))
  losses: List<(List<Int>, F64?)> = [([], none), ([0, 9], none), ([], 6.0), ([21, 4], 0.0)]
  for keep in [1, 2, 3, 8, 22] {
    for (disabled, slope) in losses {
      made = run(buzz(200), Settings { ..base, keep, disabled, smear_db_per_band: slope })
      for at, frame in made.frames() {
        var expected = 0.0
        for band, channel in frame { expected += channel.drive * carriers[band][at] }
        expect (F64(made.stimulus[at]) - expected * made.report.gain).abs() < 1e-7
      }
    }
  }
}

test "no two bands draw the same random numbers, even with seeds that are next to each other" {
  // A tone's first sample shows its generator's first number, whatever the band's frequency.
  var firsts = List<F64>()
  for seed in [u64(0), 1, 2] {
    settings = Settings { layout: ear, frame_size: 1, keep: 1, carrier: :tone, seed }
    for band in 0..22 { firsts.push(carrier_heard(buzz(200), band, settings)[0]) }
  }

  firsts.sort_by(sample => sample)
  for at in 1..firsts.size { expect firsts[at] - firsts[at - 1] > 1e-6 }
}

test "a tone is at its band's listed center, on every spacing" {
  layout = Layout { ..ear, band_count: 8, spacing: each(Spacing.all) }
  settings = Settings { layout, frame_size: 1, keep: 1, carrier: :tone, seed: 7 }
  for index, band in list_bands(layout) {
    // In a sine, each sample's neighbors add up to it times twice the cosine of the step.
    tone = carrier_heard(buzz(200), index, settings)
    var across = 0.0, power = 0.0
    for at in 1..199 {
      across += tone[at] * (tone[at - 1] + tone[at + 1])
      power += tone[at] * tone[at]
    }

    expect ((across / power / 2.0).acos() / tau * 16_000.0 - band.center_hz).abs() < 0.001
  }
}

test "the noises of the shortest stimulus don't cancel" {
  layout = Layout { ..octaves, spacing: :greenwood }
  settings = Settings { layout, frame_size: 1, keep: 1, smear_db_per_band: 0.0, seed: 1 }
  expect rms(run([0.25, -0.25], settings).stimulus).is_near(0.25, 1e-7)
}

// These run from the shortest that has sound to far longer than a wide place's filter rings for.
type RecordingSize = Int where 2 <= it <= 2000

test "each channel's noise has a level of 1, however brief the recording or narrow its place" (
  size: RecordingSize,
  low_hz: u8,
  widths_hz: [u8; 2],
  seed: u64,
) {
  low = 20.0 + 10.0 * F64(low_hz)
  middle = low + 10.0 + F64(widths_hz[0])
  placement = placed_at([(low, middle), (middle, middle + 10.0 + 16.0 * F64(widths_hz[1]))])
  layout = with_edges([250.0, 1000.0, 4000.0])
  settings = Settings { layout, frame_size: 1, keep: 1, seed, placement }
  for channel in 0..2 {
    noise = carrier_heard(buzz(size), channel, settings)
    expect (noise.map(sample => sample * sample).sum() / F64(size)).sqrt().is_near(1.0, 1e-6)
  }
}

// Returns the share of a ten-second noise's power that's in each quarter of its band.
fn quarter_shares(sample_rate_hz: F64, low_hz: F64, high_hz: F64, seed: u64) -> List<F64> {
  var rng = random.new(1)
  size = (10.0 * sample_rate_hz).to_int() else panic("the rate is whole")
  hiss = List.filled_by(size, _ => F32((rng.float() - 0.5) / 100.0))
  layout = Layout { sample_rate_hz, low_hz, high_hz, band_count: 1, spacing: :linear }
  noise = carrier_heard(hiss, 0, Settings { layout, frame_size: 1, keep: 1, seed })
  edges = List.filled_by(5, at => (low_hz + (high_hz - low_hz) * F64(at) / 4.0) / sample_rate_hz)
  spectrum.shares_between(noise, edges)
}

fn expect_fills_its_band_alone(sample_rate_hz: F64, low_hz: F64, high_hz: F64, seed: u64) {
  shares = quarter_shares(sample_rate_hz, low_hz, high_hz, seed)
  expect 1.0 - shares.sum() < 0.005
  expect shares.all(share => 0.17 < share < 0.33)
}

// A Gap and a Width are small so that ten seconds are cheap. The next test has real sample rates.
type Gap = Int where 1 <= it <= 200

test "the noise of any band of 100 Hz or more fills it, and stays in it" (
  below: Gap,
  width: Width,
  above: Gap,
  seed: u64,
) {
  expect_fills_its_band_alone(
    F64(2 * (below + width + above)),
    F64(below),
    F64(below + width),
    seed,
  )
}

test "noise fills its band and stays in it at a study's sample rates" {
  set_time_limit(120s)
  (sample_rate_hz, low_hz, high_hz) =
    each((16_000.0, 100.0, 7000.0), (16_000.0, 7890.0, 7990.0), (44_100.0, 1000.0, 1100.0))
  expect_fills_its_band_alone(sample_rate_hz, low_hz, high_hz, 7)
}

// Noise that's put through a band's own filter has about 7% of its power outside the edges.
test "a narrower band's noise spills less than its filter would let it" {
  (width_hz, most) = each((2.0, 0.07), (10.0, 0.03), (40.0, 0.01), (99.0, 0.005))
  spills =
    List.filled_by(8, seed => 1.0 - quarter_shares(500.0, 100.0, 100.0 + width_hz, u64(seed)).sum())
  expect spills.sum() / 8.0 < most
}
