// Why a call was refused.
pub type Problem =
  // The frequencies don't satisfy 0 < low_hz < high_hz < sample_rate_hz / 2.
  | bad_frequency_range
  // band_count is less than 1.
  | bad_band_count
  // The band with this index is too narrow to filter, or too near 0 Hz or half the sample rate.
  | unusable_band(Int)
  // The recording has sound and the stimulus has none, as when no channel is kept or enabled.
  | silent_stimulus
  // At the recording's level the stimulus would have this peak, which is over 1. Dividing the
  // recording by a little more than that makes it fit.
  | would_clip(F64)

Problem is Shown {
  fn text(self) -> Text {
    match self {
      :bad_frequency_range => "the bands must lie above 0 Hz and below half the sample rate"
      :bad_band_count => "there must be at least one band"
      :unusable_band(band) => "band {band} is too narrow, or too near 0 Hz or half the sample rate"
      :silent_stimulus => "the kept channels are silent, so they can't match the recording's level"
      :would_clip(peak) => "matching the level would clip, at {peak.to_fixed(3)} of full scale"
    }
  }
}
