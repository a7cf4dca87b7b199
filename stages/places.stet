// Says where each channel plays, which needn't be the band that feeds it.

import ./bands { Band, Layout, greenwood_offset_hz }

// The frequencies that one channel plays between.
pub data Place { low_hz: F64, high_hz: F64 }

// Where the channels play. If it's left empty, each plays in its own band.
pub data Placement {
  // If there are any, there has to be one for every channel, from the lowest to the highest.
  // Neighbors may touch or leave a gap, but may not overlap.
  places: List<Place> = [],
  // How far to move all the places along the cochlea, whether they're given or are the bands. A
  // positive shift raises them.
  shift_mm: F64 = 0.0,
}

// Whether the places, if there are any, are as many as the layout's bands.
pub fn Placement.fits(self, layout: Layout) -> Bool {
  @places.is_empty() or @places.size == layout.count()
}

// Returns a channel's final place, with its center.
pub fn Placement.place(self, layout: Layout, channel: Int) -> Band {
  require @fits(layout), 0 <= channel < layout.count()

  before = @unshifted(layout, channel)
  Band {
    low_hz: shifted(before.low_hz, @shift_mm),
    center_hz: shifted(before.center_hz, @shift_mm),
    high_hz: shifted(before.high_hz, @shift_mm),
  }
}

// Returns a channel's place before the shift.
pub fn Placement.unshifted(self, layout: Layout, channel: Int) -> Band {
  require @fits(layout), 0 <= channel < layout.count()

  if @places.is_empty() { return layout.band(channel) }
  bands.with_center(
    channel,
    @places.size,
    layout.spacing,
    at => (@places[at].low_hz, @places[at].high_hz),
  )
}

// Moves a frequency along the cochlea, by Greenwood's map whatever the bands' spacing is.
fn shifted(hz: F64, shift_mm: F64) -> F64 {
  // Adding the offset and taking it away again would round the frequency, and change the samples.
  if shift_mm == 0.0 { return hz }
  (hz + greenwood_offset_hz) * F64(10).pow(0.06 * shift_mm) - greenwood_offset_hz
}
