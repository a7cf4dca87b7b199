// Splits speech into ear-like frequency bands, and rebuilds it from their envelopes.

pub module
