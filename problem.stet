// Why a call was refused. C numbers these cases in this order, and programs may have logged the
// numbers. So the order mustn't change, and a new case goes last.
pub type Problem =
  // The frequencies don't satisfy 0 < low_hz < high_hz < sample_rate_hz / 2. With edges, those are
  // the first and the last.
  | bad_frequency_range
  // There are no edges, and band_count is less than 1.
  | bad_band_count
  // The band with this index is too narrow to filter, or too near 0 Hz or half the sample rate.
  | unusable_band(Int)
  // frame_size is less than 1.
  | bad_frame_size
  // keep is negative.
  | bad_keep
  // This index is listed as disabled, but no band has it.
  | no_such_band(Int)
  // smear_db_per_band is negative or NaN.
  | bad_smear
  // The stimulus buffer isn't the size of the recording.
  | wrong_stimulus_size
  // The activity buffer doesn't have one channel for each band of each frame.
  | wrong_activity_size
  // The recording's sample at this index is infinite or NaN.
  | bad_sample(Int)
  // The recording has sound and the stimulus has none, as when no channel is kept or enabled.
  | silent_stimulus
  // At the recording's level the stimulus would have this peak, which is over 1. Dividing the
  // recording by a little more than that makes it fit.
  | would_clip(F64)
  // The recording's level about its mean is under 1e-38. That's so near the smallest float that the
  // stimulus's samples can't hold it.
  | too_quiet
  // There's only one edge, or one isn't above the edge before it.
  | bad_edges
  // There are edges, and low_hz, high_hz or band_count is neither 0 nor what they make it.
  | contradicted_edges
  // There are places, but not one for each band.
  | wrong_place_count
  // This is the lowest channel whose place, before or after the shift, would be unusable as a band
  // or doesn't satisfy 0 < low_hz < high_hz < sample_rate_hz / 2.
  | unusable_place(Int)
  // This channel's place begins below the end of the one before it.
  | place_out_of_order(Int)
  // shift_mm is infinite or NaN.
  | bad_shift
  // pre_emphasis is below 0, above 1 or NaN.
  | bad_pre_emphasis
  // frame_count was given this count of samples, which is below 0 or above 2^56.
  | bad_sample_count(Int)

Problem is Shown {
  fn text(self) -> Text {
    match self {
      :bad_frequency_range => "the bands must lie above 0 Hz and below half the sample rate"
      :bad_band_count => "there must be at least one band"
      :unusable_band(band) => "band {band} is too narrow, or too near 0 Hz or half the sample rate"
      :bad_frame_size => "a frame must have at least one sample"
      :bad_keep => "the number of channels to keep can't be negative"
      :no_such_band(band) => "there's no band {band} to disable"
      :bad_smear => "smearing must fall by 0 or more decibels a band"
      :wrong_stimulus_size => "the stimulus buffer must be the size of the recording"
      :wrong_activity_size => "the activity buffer must have a channel for each band of each frame"
      :bad_sample(at) => "sample {at} of the recording isn't a finite number"
      :silent_stimulus => "the kept channels are silent, so they can't match the recording's level"
      :would_clip(peak) => "matching the level would clip, at {peak.to_fixed(3)} of full scale"
      :too_quiet => "the recording is too quiet for a float's samples to match its level"
      :bad_edges => "the bands need at least two edges, each above the one before"
      :contradicted_edges => "the bands' range or count contradicts their edges"
      :wrong_place_count => "there must be exactly one place for each channel"
      :unusable_place(channel) =>
        "channel {channel}'s place is too narrow, too low or too high, before or after any shift"
      :place_out_of_order(channel) =>
        "channel {channel}'s place begins below the end of the one before it"
      :bad_shift => "the places' shift must be a finite number of millimeters"
      :bad_pre_emphasis => "the pre-emphasis must be a number from 0 to 1"
      :bad_sample_count(count) => "the count of samples must be from 0 to 2^56, but is {count}"
    }
  }
}
