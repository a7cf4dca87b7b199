fn speech_layout(spacing: Spacing, band_count: Int) -> Layout {
  Layout { sample_rate_hz: 16_000.0, low_hz: 100.0, high_hz: 6400.0, band_count, spacing }
}

// The scales as they were published, in millimeters, ERBs, octaves and hertz.
fn position(spacing: Spacing, hz: F64) -> F64 {
  match spacing {
    :greenwood => (hz / 165.4 + 0.88).log10() / 0.06
    :erb => 21.4 * (4.37 * hz / 1000.0 + 1.0).log10()
    :logarithmic => hz.log2()
    :linear => hz
  }
}

test "bands take equal steps along the published scale" {
  spacing = each(Spacing.all)
  layout = speech_layout(spacing, each(1, 2, 7, 22))
  start = position(spacing, 100.0)
  step = (position(spacing, 6400.0) - start) / F64(layout.band_count)
  for index in 0..layout.band_count {
    band = layout.band(index)
    for (hz, part) in [(band.low_hz, 0.0), (band.center_hz, 0.5), (band.high_hz, 1.0)] {
      expect position(spacing, hz).is_near(start + (F64(index) + part) * step, 1e-9)
    }
  }
}

test "bands cover exactly the range, with no gaps" {
  layout = speech_layout(each(Spacing.all), 9)
  expect layout.band(0).low_hz == 100.0 and layout.band(8).high_hz == 6400.0
  for index in 1..9 {
    expect layout.band(index).low_hz == layout.band(index - 1).high_hz
  }
}

test "a range that's empty, or outside what the sample rate can carry, is refused" {
  good = speech_layout(:greenwood, 8)
  expect good.check() succeeds

  bad = each(
    Layout { ..good, low_hz: 0.0 },
    Layout { ..good, low_hz: 6400.0 },
    Layout { ..good, low_hz: F64.nan() },
    Layout { ..good, high_hz: 8000.0 },
    Layout { ..good, sample_rate_hz: -16_000.0 },
    Layout { ..good, sample_rate_hz: F64.infinity() },
  )
  expect bad.check() fails :bad_frequency_range
}

expect speech_layout(:erb, 0).check() fails :bad_band_count

fn with_edges(spacing: Spacing, edges_hz: [F64]) -> Layout {
  Layout { sample_rate_hz: 16_000.0, spacing, edges_hz }
}

test "a band has exactly its given edges, and its center is halfway on the published scale" {
  spacing = each(Spacing.all)
  edges = [0.1, 188.0, 313.3, 314.0, 7938.0]
  for index in 0..4 {
    band = with_edges(spacing, edges).band(index)
    expect band.low_hz == edges[index] and band.high_hz == edges[index + 1]

    halfway = (position(spacing, band.low_hz) + position(spacing, band.high_hz)) / 2.0
    expect position(spacing, band.center_hz).is_near(halfway, 1e-9)
  }
}

test "even bands are exactly the same when their edges are given back" {
  even = speech_layout(each(Spacing.all), each(1, 7, 16, 22))
  listed = List.filled_by(even.band_count, index => even.band(index))
  given = with_edges(even.spacing, listed.map(band => band.low_hz) + [even.high_hz])
  expect List.filled_by(given.count(), index => given.band(index)) == listed
}

test "edges have to rise, and lie inside what the sample rate can carry" {
  (edges, reason): (List<F64>, Problem) = each(
    ([500.0], :bad_edges),
    ([500.0, 500.0, 1000.0], :bad_edges),
    ([500.0, 2000.0, 1000.0], :bad_edges),
    ([1000.0, 500.0], :bad_edges),
    ([500.0, F64.nan(), 1000.0], :bad_edges),
    ([500.0, 8000.0], :bad_frequency_range),
    ([500.0, F64.infinity()], :bad_frequency_range),
    ([0.0, 500.0], :bad_frequency_range),
    ([], :bad_frequency_range),
  )
  expect with_edges(:greenwood, edges).check() fails refusal and refusal == reason
}

test "a range or a count beside the edges has to agree with them" {
  good = Layout {
    ..with_edges(:erb, [250.0, 300.0, 1000.0]),
    low_hz: each(0.0, 250.0),
    high_hz: each(0.0, 1000.0),
    band_count: each(0, 2),
  }

  expect good.check() succeeds

  bad = each(
    Layout { ..good, low_hz: 250.001 },
    Layout { ..good, low_hz: F64.nan() },
    Layout { ..good, high_hz: 300.0 },
    Layout { ..good, band_count: 3 },
    Layout { ..good, band_count: -1 },
  )
  expect bad.check() fails :contradicted_edges
}
