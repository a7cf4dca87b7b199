fn speech_layout(spacing: Spacing, band_count: Int) -> Layout {
  Layout { sample_rate_hz: 16_000.0, low_hz: 100.0, high_hz: 6400.0, band_count, spacing }
}

// The scales as they were published, in millimeters, ERBs, octaves and hertz.
fn position(spacing: Spacing, hz: F64) -> F64 {
  match spacing {
    :greenwood => (hz / 165.4 + 0.88).log10() / 0.06
    :erb => 21.4 * (4.37 * hz / 1000.0 + 1.0).log10()
    :logarithmic => hz.log2()
    :linear => hz
  }
}

test "bands take equal steps along the published scale" {
  spacing = each(Spacing.all)
  layout = speech_layout(spacing, each(1, 2, 7, 22))
  start = position(spacing, 100.0)
  step = (position(spacing, 6400.0) - start) / F64(layout.band_count)
  for index in 0..layout.band_count {
    band = layout.band(index)
    for (hz, part) in [(band.low_hz, 0.0), (band.center_hz, 0.5), (band.high_hz, 1.0)] {
      expect position(spacing, hz).is_near(start + (F64(index) + part) * step, 1e-9)
    }
  }
}

test "bands cover exactly the range, with no gaps" {
  layout = speech_layout(each(Spacing.all), 9)
  expect layout.band(0).low_hz == 100.0 and layout.band(8).high_hz == 6400.0
  for index in 1..9 {
    expect layout.band(index).low_hz == layout.band(index - 1).high_hz
  }
}

test "a range that's empty, or outside what the sample rate can carry, is refused" {
  good = speech_layout(:greenwood, 8)
  expect good.check() succeeds

  bad = each(
    Layout { ..good, low_hz: 0.0 },
    Layout { ..good, low_hz: 6400.0 },
    Layout { ..good, low_hz: F64.nan() },
    Layout { ..good, high_hz: 8000.0 },
    Layout { ..good, sample_rate_hz: -16_000.0 },
    Layout { ..good, sample_rate_hz: F64.infinity() },
  )
  expect bad.check() fails :bad_frequency_range
}

expect speech_layout(:erb, 0).check() fails :bad_band_count
