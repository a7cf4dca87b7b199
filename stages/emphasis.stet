// Lifts a signal's high frequencies, as an implant does before it chooses its channels.

// How much of the sample before is taken from each sample.
pub type Emphasis = F64 where 0.0 <= it <= 1.0

// Turns each x[n] into x[n] - k * x[n - 1]. The sample before the first counts as 0.
pub fn apply(take signal: List<F64>, k: Emphasis) -> List<F64> {
  claim result.size == (old signal).size
  claim if k == 0.0 { identical(result, old signal) }
  claim every at, sample in result { identical(sample, emphasized(old signal, k, at)) }

  if k == 0.0 { return signal }

  // Going backward leaves each sample as it was until the one after it has used it.
  for at in reverse 1..signal.size { signal[at] -= k * signal[at - 1] }
  signal
}

// One sample of a pre-emphasized signal. Nothing is taken from the first, or from any if k is 0.
pub spec fn emphasized(x: [F64], k: F64, n: Int) -> F64 {
  require 0 <= n < x.size

  if n == 0 or k == 0.0 { x[n] } else { x[n] - k * x[n - 1] }
}
