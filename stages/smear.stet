// Spreads each channel's level into its neighbors, as current spreads from an implant's electrode.

// Returns the levels after each has leaked into every other band, losing db_per_band for each band
// of distance. The leaks add up in power, as unrelated sounds do.
pub fn spread(levels: [F64], db_per_band: F64) -> List<F64> {
  claim result.size == levels.size

  leak = F64(10).pow(-db_per_band / 10.0)
  var powers = levels.map(level => level * level)

  var from_below = 0.0
  for band, level in levels {
    powers[band] += from_below
    from_below = (from_below + level * level) * leak
  }

  var from_above = 0.0
  for band, level in reverse levels {
    powers[band] += from_above
    from_above = (from_above + level * level) * leak
  }

  powers.map(power => power.sqrt())
}
