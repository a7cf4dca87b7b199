// Divides a range of frequencies into bands.

import ../problem { Problem }

// The scale on which a range's bands are equally wide, and a center is halfway between two edges.
pub type Spacing =
  // Distance along the human cochlea (Greenwood, 1990).
  | greenwood
  // The number of auditory filters below a frequency (Glasberg and Moore, 1990).
  | erb
  // Octaves.
  | logarithmic
  // Hertz.
  | linear

// The bands. Give either a range and a count, for bands that are equally wide, or their edges.
pub data Layout {
  sample_rate_hz: F64,
  low_hz: F64 = 0.0,
  high_hz: F64 = 0.0,
  band_count: Int = 0,
  spacing: Spacing,
  // If there are any, band b runs from edge b to edge b + 1. Then each of low_hz, high_hz and
  // band_count has to be 0, or agree with them.
  edges_hz: List<F64> = [],
}

// A band's center is halfway between its edges on the spacing's scale.
pub data Band { low_hz: F64, center_hz: F64, high_hz: F64 }

// A range of frequencies, divided into equal steps along a scale.
data Division { low_hz: F64, high_hz: F64, count: Int, spacing: Spacing }

// Returns how many bands there are.
pub fn Layout.count(self) -> Int {
  if @edges_hz.is_empty() { @band_count } else { @edges_hz.size - 1 }
}

// Returns where the lowest band begins and the highest ends.
fn Layout.range(self) -> (F64, F64) {
  (@edges_hz.first() else @low_hz, @edges_hz.last() else @high_hz)
}

pub fn Layout.check(self) fails Problem {
  claim if succeeds { @count() >= 1 }

  if not @edges_hz.is_empty() { @check_edges() }

  (low_hz, high_hz) = @range()
  is_in_order = 0.0 < low_hz < high_hz < @sample_rate_hz / 2.0
  if not (is_in_order and @sample_rate_hz.is_finite()) { fail :bad_frequency_range }
  if @count() < 1 { fail :bad_band_count }
}

fn Layout.check_edges(self) fails Problem {
  if @edges_hz.size < 2 { fail :bad_edges }
  for at in 1..@edges_hz.size {
    if not @edges_hz[at - 1] < @edges_hz[at] { fail :bad_edges }
  }

  (low_hz, high_hz) = @range()
  if @low_hz != 0.0 and @low_hz != low_hz { fail :contradicted_edges }
  if @high_hz != 0.0 and @high_hz != high_hz { fail :contradicted_edges }
  if @band_count != 0 and @band_count != @count() { fail :contradicted_edges }
}

// Returns one band of a layout that has passed `check`. Band 0 is the lowest.
pub fn Layout.band(self, index: Int) -> Band {
  require 0 <= index < @count()

  if not @edges_hz.is_empty() {
    return with_center(index, @count(), @spacing, at => (@edges_hz[at], @edges_hz[at + 1]))
  }

  Division { low_hz: @low_hz, high_hz: @high_hz, count: @band_count, spacing: @spacing }.step(index)
}

// Finds the center for one of `count` bands or places whose edges were given. `edges_of` returns
// the low and the high edge of any of them.
//
// The center is halfway between its own edges, so the others matter only to how it's rounded. Even
// bands get their centers from their whole range, which rounds differently, and they have to give
// exactly the same tones when they're given back as edges or as places. So one whose edges are
// those of the even band at its index takes that band's center, whether or not the others are even.
pub fn with_center(
  index: Int,
  count: Int,
  spacing: Spacing,
  edges_of: pure fn(Int) -> (F64, F64),
) -> Band {
  require 0 <= index < count

  (low_hz, high_hz) = edges_of(index)
  if_even = Division { low_hz: edges_of(0).0, high_hz: edges_of(count - 1).1, count, spacing }
  even = if_even.step(index)
  is_even = even.low_hz == low_hz and even.high_hz == high_hz
  center_hz = if is_even { even.center_hz } else { hz_between(low_hz, high_hz, 0.5, spacing) }
  Band { low_hz, center_hz, high_hz }
}

fn Division.step(self, index: Int) -> Band {
  require 0 <= index < @count

  Band {
    low_hz: if index == 0 { @low_hz } else { @hz_at(F64(index)) },
    center_hz: @hz_at(F64(index) + 0.5),
    high_hz: if index == @count - 1 { @high_hz } else { @hz_at(F64(index + 1)) },
  }
}

// Returns the frequency that's this many steps above low_hz.
fn Division.hz_at(self, steps_up: F64) -> F64 {
  hz_between(@low_hz, @high_hz, steps_up / F64(@count), @spacing)
}

// Returns the frequency that's this fraction of the way from low_hz to high_hz, along a scale.
fn hz_between(low_hz: F64, high_hz: F64, fraction: F64, spacing: Spacing) -> F64 {
  offset = log_offset_hz(spacing) else return low_hz + (high_hz - low_hz) * fraction
  (low_hz + offset) * ((high_hz + offset) / (low_hz + offset)).pow(fraction) - offset
}

// Distance along the cochlea goes with the logarithm of frequency plus this.
pub const greenwood_offset_hz = 165.4 * 0.88

// Apart from its units, each scale but the linear one is the logarithm of frequency plus an offset.
table log_offset_hz(spacing: Spacing) -> F64? {
  :greenwood   => greenwood_offset_hz
  :erb         => 1000.0 / 4.37
  :logarithmic => 0.0
  :linear      => none
}
