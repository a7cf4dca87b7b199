// Finds the constant in a recording, which nobody can hear.

import math

// Returns the mean of the samples, or 0 if there are none.
pub fn of(recording: [F32]) -> F64 {
  first = recording.first() else return 0.0

  // Equal samples have to leave exact silence, and the sum of a few hours of them would be rounded.
  if recording.all(sample => sample == first) { return F64(first) }
  math.sum_of(recording, sample => F64(sample)) / F64(recording.size)
}
