// Splits speech into ear-like frequency bands, and rebuilds it from their envelopes.

pub module

import ./problem
import ./stages/bands

pub type Problem = problem.Problem
pub type Spacing = bands.Spacing
pub type Layout = bands.Layout
pub type Band = bands.Band

// Returns a layout's bands, from the lowest to the highest.
export fn list_bands(layout: Layout) -> List<Band> fails Problem {
  layout.check()
  List.filled_by(layout.band_count, index => layout.band(index))
}

// Describes a problem in English.
export fn explain(refusal: Problem) -> Text { "{refusal}" }
