import ../helpers { keep_two, octave_edges, octaves, refusal, rms, run, sines, sweep, with_edges }
import ../plain
import ../vocoder { Settings, list_bands }

fn speech_layout(spacing: Spacing, band_count: Int) -> Layout {
  Layout { sample_rate_hz: 16_000.0, low_hz: 100.0, high_hz: 6400.0, band_count, spacing }
}

// The scales as they were published, in millimeters, ERBs, octaves and hertz.
fn position(spacing: Spacing, hz: F64) -> F64 {
  match spacing {
    :greenwood => (hz / 165.4 + 0.88).log10() / 0.06
    :erb => 21.4 * (4.37 * hz / 1000.0 + 1.0).log10()
    :logarithmic => hz.log2()
    :linear => hz
  }
}

test "bands take equal steps along the published scale" {
  spacing = each(Spacing.all)
  layout = speech_layout(spacing, each(1, 2, 7, 22))
  start = position(spacing, 100.0)
  step = (position(spacing, 6400.0) - start) / F64(layout.band_count)
  for index in 0..layout.band_count {
    band = layout.band(index)
    for (hz, part) in [(band.low_hz, 0.0), (band.center_hz, 0.5), (band.high_hz, 1.0)] {
      expect position(spacing, hz).is_near(start + (F64(index) + part) * step, 1e-9)
    }
  }
}

test "bands cover exactly the range, with no gaps" {
  layout = speech_layout(each(Spacing.all), 9)
  expect layout.band(0).low_hz == 100.0 and layout.band(8).high_hz == 6400.0
  for index in 1..9 {
    expect layout.band(index).low_hz == layout.band(index - 1).high_hz
  }
}

test "a range that's empty, or outside what the sample rate can carry, is refused" {
  good = speech_layout(:greenwood, 8)
  expect good.check() succeeds

  bad = each(
    Layout { ..good, low_hz: 0.0 },
    Layout { ..good, low_hz: 6400.0 },
    Layout { ..good, low_hz: F64.nan() },
    Layout { ..good, high_hz: 8000.0 },
    Layout { ..good, sample_rate_hz: -16_000.0 },
    Layout { ..good, sample_rate_hz: F64.infinity() },
  )
  expect bad.check() fails :bad_frequency_range
}

expect speech_layout(:erb, 0).check() fails :bad_band_count

test "a band has exactly its given edges, and its center is halfway on the published scale" {
  spacing = each(Spacing.all)
  edges = [0.1, 188.0, 313.3, 314.0, 7938.0]
  for index in 0..4 {
    band = with_edges(edges, spacing).band(index)
    expect band.low_hz == edges[index] and band.high_hz == edges[index + 1]

    halfway = (position(spacing, band.low_hz) + position(spacing, band.high_hz)) / 2.0
    expect position(spacing, band.center_hz).is_near(halfway, 1e-9)
  }
}

test "even bands are exactly the same when their edges are given back" {
  even = speech_layout(each(Spacing.all), each(1, 7, 16, 22))
  listed = List.filled_by(even.band_count, index => even.band(index))
  given = with_edges(listed.map(band => band.low_hz) + [even.high_hz], even.spacing)
  expect List.filled_by(given.count(), index => given.band(index)) == listed
}

test "edges have to rise, and lie inside what the sample rate can carry" {
  (edges, reason): (List<F64>, Problem) = each(
    ([500.0], :bad_edges),
    ([500.0, 500.0, 1000.0], :bad_edges),
    ([500.0, 2000.0, 1000.0], :bad_edges),
    ([1000.0, 500.0], :bad_edges),
    ([500.0, F64.nan(), 1000.0], :bad_edges),
    ([500.0, 8000.0], :bad_frequency_range),
    ([500.0, F64.infinity()], :bad_frequency_range),
    ([0.0, 500.0], :bad_frequency_range),
    ([], :bad_frequency_range),
  )
  expect with_edges(edges, :greenwood).check() fails refusal and refusal == reason
}

test "a range or a count beside the edges has to agree with them" {
  good = Layout {
    ..with_edges([250.0, 300.0, 1000.0], :erb),
    low_hz: each(0.0, 250.0),
    high_hz: each(0.0, 1000.0),
    band_count: each(0, 2),
  }

  expect good.check() succeeds

  bad = each(
    Layout { ..good, low_hz: 250.001 },
    Layout { ..good, low_hz: F64.nan() },
    Layout { ..good, high_hz: 300.0 },
    Layout { ..good, band_count: 3 },
    Layout { ..good, band_count: -1 },
  )
  expect bad.check() fails :contradicted_edges
}

// ---- Through the library's calls ----

test "a band that can't be filtered is named" {
  expect list_bands(octaves).size == 4
  expect list_bands(Layout { ..octaves, high_hz: 3999.99999 }) fails :unusable_band(3)
  expect list_bands(Layout { ..octaves, band_count: Int.max_value() }) fails :unusable_band(0)
}

test "the narrowest band at 48 kHz is about 0.12 Hz wide" {
  layout = Layout { ..octaves, sample_rate_hz: 48_000.0, low_hz: 1000.0, band_count: 1 }
  expect list_bands(Layout { ..layout, high_hz: 1000.125 }) succeeds
  expect list_bands(Layout { ..layout, high_hz: 1000.11 }) fails :unusable_band(0)
}

test "any layout is refused, or has bands in order" (
  rate: F64,
  low: F64,
  high: F64,
  count: i8,
  spacing: Spacing,
) {
  layout = Layout { sample_rate_hz: rate, low_hz: low, high_hz: high, band_count: count, spacing }
  listed = list_bands(layout) catch _ { return }
  expect listed.size == count and listed.all(band => band.low_hz < band.center_hz < band.high_hz)
}

test "the most extreme bands that are allowed still make a stimulus" {
  set_time_limit(120s)
  (low_hz, high_hz) = each((0.02, 3999.98), (1000.0, 1000.03))
  layout = Layout { ..octaves, low_hz, high_hz, band_count: 1 }
  made = run(sweep(0.1), Settings { ..keep_two, layout, carrier: :tone })
  expect (rms(made.stimulus) / plain.level(sweep(0.1)) - 1.0).abs() < 1e-7
}

const implant_edges = [
  188.0, 313.0, 438.0, 563.0, 688.0, 813.0, 938.0, 1063.0, 1188.0, 1313.0, 1563.0, 1813.0, 2063.0,
  2313.0, 2688.0, 3063.0, 3563.0, 4063.0, 4688.0, 5313.0, 6063.0, 6938.0, 7938.0,
]

test "an implant's table gives its bands, and a sine is kept in the one that holds it" {
  (spacing, center_hz) = each((Spacing.linear, 1438.0), (Spacing.greenwood, 1433.1))
  layout = with_edges(implant_edges, spacing)
  listed = list_bands(layout)
  expect listed.size == 22 and listed[9].low_hz == 1313.0 and listed[9].high_hz == 1563.0
  expect (listed[9].center_hz - center_hz).abs() < 0.05

  sine = sines([(1438.0, 0.1)], 16_000.0, 16_000)
  made = run(sine, Settings { layout, frame_size: 128, keep: 1, seed: 7 })
  expect made.always_keeps(9)
  expect (made.frames()[60][9].envelope - 0.0707).abs() < 0.00005
}

test "bad edges are refused, and nothing is written" {
  layouts: List<(Layout, Problem)> = [
    (with_edges([500.0]), :bad_edges),
    (with_edges([500.0, 500.0, 1000.0]), :bad_edges),
    (with_edges([500.0, 8000.0]), :bad_frequency_range),
    (with_edges([250.0, 500.0, 500.01, 1000.0]), :unusable_band(1)),
    (Layout { ..octaves, edges_hz: [200.0, 3200.0] }, :contradicted_edges),
  ]
  for (layout, reason) in layouts {
    expect refusal(sweep(0.1), Settings { ..keep_two, layout }) == reason
  }
}

test "the edges say which bands there are to disable" {
  layout = with_edges(octave_edges)
  expect run(sweep(0.1), Settings { ..keep_two, layout, disabled: [3] }) succeeds
  expect refusal(sweep(0.1), Settings { ..keep_two, layout, disabled: [4] }) == :no_such_band(4)
}
