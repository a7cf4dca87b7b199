import ./vocoder { explain }

test explain {
  :bad_frequency_range   => "the bands must lie above 0 Hz and below half the sample rate"
  :bad_band_count        => "there must be at least one band"
  :unusable_band(3)      => "band 3 is too narrow, or too near 0 Hz or half the sample rate"
  :bad_frame_size        => "a frame must have at least one sample"
  :bad_keep              => "the number of channels to keep can't be negative"
  :no_such_band(-1)      => "there's no band -1 to disable"
  :bad_smear             => "smearing must fall by 0 or more decibels a band"
  :wrong_stimulus_size   => "the stimulus buffer must be the size of the recording"
  :wrong_activity_size   => "the activity buffer must have a channel for each band of each frame"
  :bad_sample(7)         => "sample 7 of the recording isn't a finite number"
  :silent_stimulus       => "the kept channels are silent, so they can't match the recording's level"
  :would_clip(1.25)      => "matching the level would clip, at 1.250 of full scale"
  :too_quiet             => "the recording is too quiet for a float's samples to match its level"
  :bad_edges             => "the bands need at least two edges, each above the one before"
  :contradicted_edges    => "the bands' range or count contradicts their edges"
  :wrong_place_count     => "there must be exactly one place for each channel"
  :unusable_place(3)     => "channel 3's place is too narrow, too low or too high, before or after any shift"
  :place_out_of_order(3) => "channel 3's place begins below the end of the one before it"
  :bad_shift             => "the places' shift must be a finite number of millimeters"
  :bad_pre_emphasis      => "the pre-emphasis must be a number from 0 to 1"
  :bad_sample_count(-1)  => "the count of samples must be from 0 to 2^56, but is -1"
}
