const octaves = Layout {
  sample_rate_hz: 8000.0,
  low_hz: 200.0,
  high_hz: 3200.0,
  band_count: 4,
  spacing: :logarithmic,
}

test "a band that can't be filtered is named" {
  expect list_bands(octaves).size == 4
  expect list_bands(Layout { ..octaves, high_hz: 3999.99999 }) fails :unusable_band(3)
  expect list_bands(Layout { ..octaves, band_count: Int.max_value() }) fails :unusable_band(0)
}
