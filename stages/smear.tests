test "one channel falls away by the given slope on both sides" {
  levels = spread([0.0, 0.0, 1.0, 0.0], 20.0)
  for band, expected in [0.01, 0.1, 1.0, 0.1] { expect levels[band].is_near(expected, 1e-12) }
}

test "a slope of zero gives every band the same level, and an endless one changes nothing" {
  expect spread([3.0, 0.0, 4.0], 0.0) == [5.0, 5.0, 5.0]
  expect spread([3.0, 0.0, 4.0], F64.infinity()) == [3.0, 0.0, 4.0]
}

test "spreading agrees with adding up every pair" (sizes: List<u8>, half_decibels: u8) {
  levels = sizes.map(size => F64(size) / 255.0)
  db_per_band = F64(half_decibels) / 2.0
  for band, actual in spread(levels, db_per_band) {
    var power = 0.0
    for source, level in levels {
      power += (level * F64(10).pow(-db_per_band * F64((band - source).abs()) / 20.0)).powi(2)
    }

    expect (actual - power.sqrt()).abs() < 1e-12
  }
}
