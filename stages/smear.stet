// Spreads each channel's level into its neighbors, as current spreads from an implant's electrode.

// Returns the levels after each has leaked into every other band, losing db_per_band for each band
// of distance. The leaks add up in power, as unrelated sounds do.
pub fn spread(levels: [F64], db_per_band: F64) -> List<F64> {
  claim result.size == levels.size
  claim every band, level in result { identical(level, smeared(levels, db_per_band, band)) }

  // Smearing never weakens a band, or makes one louder than all of them were together. The prover
  // can't follow `pow`, so this is only tested. The 1e-150 is for squares that underflow.
  tested claim if db_per_band >= 0.0 and (every level in levels { 0.0 <= level <= 1e50 }) {
    together = levels.map(level => level * level).sum().sqrt()
    every band, level in result {
      levels[band] - 1e-150 <= level <= together * (1.0 + 1e-12) + 1e-150
    }
  }

  leak = F64(10).pow(-db_per_band / 10.0)
  var powers = levels.map(level => level * level)

  var from_below = 0.0
  for band, level in levels {
    invariant identical(from_below, leak_from_below(levels, leak, band))

    powers[band] += from_below
    from_below = (from_below + level * level) * leak
  }

  var from_above = 0.0
  for band, level in reverse levels {
    invariant identical(from_above, leak_from_above(levels, leak, band - 1))
    invariant every at, power in powers {
      lower = levels[at] * levels[at] + leak_from_below(levels, leak, at)
      identical(power, if at >= band { lower + leak_from_above(levels, leak, at) } else { lower })
    }

    powers[band] += from_above
    from_above = (from_above + level * level) * leak
  }

  powers.map(power => power.sqrt())
}

// A band's level after smearing. Its power is its own, plus what leaks in from each side.
pub spec fn smeared(levels: [F64], db_per_band: F64, band: Int) -> F64 {
  require 0 <= band < levels.size

  leak = F64(10).pow(-db_per_band / 10.0)
  own = levels[band] * levels[band]
  (own + leak_from_below(levels, leak, band) + leak_from_above(levels, leak, band)).sqrt()
}

// A neighbor passes on a share of its own power, and of what has leaked into it from farther away.
spec fn leak_from_below(levels: [F64], leak: F64, band: Int) -> F64 {
  neighbor = levels.get(band - 1) else return 0.0
  (leak_from_below(levels, leak, band - 1) + neighbor * neighbor) * leak
}

spec fn leak_from_above(levels: [F64], leak: F64, band: Int) -> F64 {
  decreases levels.size - band

  neighbor = levels.get(band + 1) else return 0.0
  (leak_from_above(levels, leak, band + 1) + neighbor * neighbor) * leak
}
