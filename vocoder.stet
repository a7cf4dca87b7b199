// Splits speech into ear-like frequency bands, and rebuilds it from their envelopes.

pub module

import ./problem
import ./stages/bands
import ./stages/filter { Filter }

pub type Problem = problem.Problem
pub type Spacing = bands.Spacing
pub type Layout = bands.Layout
pub type Band = bands.Band

// Returns a layout's bands, from the lowest to the highest.
export fn list_bands(layout: Layout) -> List<Band> fails Problem {
  List.filled_by(design_filters(layout).size, index => layout.band(index))
}

// Describes a problem in English.
export fn explain(refusal: Problem) -> Text { "{refusal}" }

fn design_filters(layout: Layout) -> List<Filter> fails Problem {
  claim if succeeds { result.size == layout.band_count >= 1 }

  layout.check()

  // The list grows as it goes, so that an absurd band_count is refused before it uses any memory.
  var filters = List<Filter>()
  for index in 0..layout.band_count {
    band = layout.band(index)
    filters.push(Filter.design(band, layout.sample_rate_hz) else fail :unusable_band(index))
  }

  filters
}
