// Divides a range of frequencies into bands.

import ../problem { Problem }

// The scale on which all the bands are equally wide.
pub type Spacing =
  // Distance along the human cochlea (Greenwood, 1990).
  | greenwood
  // The number of auditory filters below a frequency (Glasberg and Moore, 1990).
  | erb
  // Octaves.
  | logarithmic
  // Hertz.
  | linear

// How to divide the frequencies from low_hz to high_hz.
pub data Layout {
  sample_rate_hz: F64,
  low_hz: F64,
  high_hz: F64,
  band_count: Int,
  spacing: Spacing,
}

// A band's center is halfway between its edges on the spacing's scale.
pub data Band { low_hz: F64, center_hz: F64, high_hz: F64 }

pub fn Layout.check(self) fails Problem {
  claim if succeeds { @band_count >= 1 }

  is_in_order = 0.0 < @low_hz < @high_hz < @sample_rate_hz / 2.0
  if not (is_in_order and @sample_rate_hz.is_finite()) { fail :bad_frequency_range }
  if @band_count < 1 { fail :bad_band_count }
}

// Returns one band of a layout that has passed `check`. Band 0 is the lowest.
pub fn Layout.band(self, index: Int) -> Band {
  require 0 <= index < @band_count

  Band {
    low_hz: if index == 0 { @low_hz } else { @hz_at(F64(index)) },
    center_hz: @hz_at(F64(index) + 0.5),
    high_hz: if index == @band_count - 1 { @high_hz } else { @hz_at(F64(index + 1)) },
  }
}

// Returns the frequency that's this many bands above low_hz.
fn Layout.hz_at(self, bands_up: F64) -> F64 {
  fraction = bands_up / F64(@band_count)
  offset = log_offset_hz(@spacing) else return @low_hz + (@high_hz - @low_hz) * fraction
  (@low_hz + offset) * ((@high_hz + offset) / (@low_hz + offset)).pow(fraction) - offset
}

// Apart from its units, each scale but the linear one is the logarithm of frequency plus an offset.
table log_offset_hz(spacing: Spacing) -> F64? {
  :greenwood   => 165.4 * 0.88
  :erb         => 1000.0 / 4.37
  :logarithmic => 0.0
  :linear      => none
}
