// Says where each channel plays, which needn't be the band that feeds it.

import ./bands { Band, Division, Layout }

// The frequencies that one channel plays between.
pub data Place { low_hz: F64, high_hz: F64 }

// Where the channels play. If it's left empty, each plays in its own band.
pub data Placement {
  // If there are any, there has to be one for every channel, from the lowest to the highest.
  // Neighbors may touch or leave a gap, but may not overlap.
  places: List<Place> = [],
}

// Whether the places, if there are any, are as many as the layout's bands.
pub fn Placement.fits(self, layout: Layout) -> Bool {
  @places.is_empty() or @places.size == layout.count()
}

// Returns a channel's place, with its center.
pub fn Placement.place(self, layout: Layout, channel: Int) -> Band {
  require @fits(layout), 0 <= channel < layout.count()

  if @places.is_empty() { return layout.band(channel) }
  whole = Division {
    low_hz: @places[0].low_hz,
    high_hz: @places[@places.size - 1].high_hz,
    count: @places.size,
    spacing: layout.spacing,
  }

  whole.band_between(channel, @places[channel].low_hz, @places[channel].high_hz)
}
