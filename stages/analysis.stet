// Works out what each channel does in each frame of a recording.

import ./emphasis { Emphasis }
import ./envelope { Framing }
import ./filter { Filter }
import ./offset
import ./selection { Channel }
import ./smear

// What decides a frame's channels, apart from their envelopes.
pub data Rules { keep: Int, disabled: List<Int>, smear_db_per_band: F64? = none }

// Returns one frame after another, each with a channel for every filter.
pub fn analyze(
  recording: [F32],
  pre_emphasis: Emphasis,
  filters: [Filter],
  framing: Framing,
  rules: Rules,
) -> List<Channel> {
  require recording.size == framing.sample_count

  claim follows_rules(result, framing.count(), filters.size, rules)
  claim has_envelopes(
    result,
    framing.count(),
    measure_bands(recording, pre_emphasis, filters, framing),
  )

  envelopes = measure_bands(recording, pre_emphasis, filters, framing)
  var activity = List<Channel>()
  for frame in 0..framing.count() {
    activity.append(decide_frame(envelopes.map(levels => levels[frame]), rules))
  }

  activity
}

// Returns each band's envelope, as a level for each frame.
pub fn measure_bands(
  recording: [F32],
  pre_emphasis: Emphasis,
  filters: [Filter],
  framing: Framing,
) -> List<List<F64>> {
  require recording.size == framing.sample_count

  claim result.size == filters.size and every levels in result { levels.size == framing.count() }

  // Every band is fed the same signal, and its envelope is measured from that alone.
  claim every band, levels in result {
    identical(
      levels,
      envelope.measure(filters[band].apply(fed_to_bands(recording, pre_emphasis)), framing),
    )
  }

  // The filters take what's outside the recording as silence, so an offset would be a step at each
  // end. So does the pre-emphasis, which is why it comes after the offset is taken out.
  mean = offset.of(recording)

  // Bands are filtered one at a time, so that only their envelopes have to be held together.
  filters.map(filter => {
    fed = emphasis.apply(recording.map(sample => F64(sample) - mean), pre_emphasis)
    envelope.measure(filter.apply(fed), framing)
  })
}

// The offset is taken out first, so the 0 before the first sample is at the recording's mean.
spec fn fed_to_bands(recording: [F32], k: F64) -> [F64] {
  x = recording.map(sample => F64(sample) - offset.of(recording))
  range_list(0, x.size).map(n => emphasis.emphasized(x, k, n))
}

fn decide_frame(envelopes: [F64], rules: Rules) -> List<Channel> {
  claim result.size == envelopes.size and frame_follows_rules(result, rules)
  claim every band, channel in result { identical(channel.envelope, envelopes[band]) }

  var frame = List.filled_by(envelopes.size, band => Channel {
    envelope: envelopes[band],
    is_enabled: not rules.disabled.has(band),
    is_kept: false,
  })

  // allow(slow-guard): one pass over a frame is cheap, and a NaN would spoil the choice unnoticed.
  selection.keep_strongest(edit frame, rules.keep)
  var drives = frame.map(channel => if channel.is_kept { channel.envelope } else { 0.0 })
  if rules.smear_db_per_band is some(slope) { drives = smear.spread(drives, slope) }
  for band, edit channel in frame {
    channel.drive = if channel.is_enabled { drives[band] } else { 0.0 }
  }

  frame
}

// Each channel reports its own band's level in its own frame, even if it's disabled.
pub spec fn has_envelopes(activity: [Channel], frames: Int, envelopes: [List<F64>]) -> Bool {
  activity.size == frames * envelopes.size and every frame in 0..frames {
    every band, levels in envelopes {
      frame < levels.size
        and identical(activity[frame * envelopes.size + band].envelope, levels[frame])
    }
  }
}

pub spec fn follows_rules(activity: [Channel], frames: Int, bands: Int, rules: Rules) -> Bool {
  activity.size == frames * bands and every frame in 0..frames {
    frame_follows_rules(activity[frame * bands..(frame + 1) * bands], rules)
  }
}

pub spec fn frame_follows_rules(frame: [Channel], rules: Rules) -> Bool {
  selection.keeps_strongest(frame, rules.keep) and every band, channel in frame {
    channel.is_enabled == not rules.disabled.has(band) and has_right_drive(frame, band, rules)
  }
}

// A disabled channel is silent. Without smearing, the kept channels play their envelopes and no
// others play at all. With it, each plays what reaches it from the kept channels.
pub spec fn has_right_drive(frame: [Channel], band: Int, rules: Rules) -> Bool {
  require 0 <= band < frame.size

  if not frame[band].is_enabled { return frame[band].drive == 0.0 }
  levels = kept_levels(frame)
  slope = rules.smear_db_per_band else return identical(frame[band].drive, levels[band])
  identical(frame[band].drive, smear.smeared(levels, slope, band))
}

spec fn kept_levels(frame: [Channel]) -> [F64] {
  frame.map(channel => if channel.is_kept { channel.envelope } else { 0.0 })
}
