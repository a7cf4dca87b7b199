// Says what a stimulus is made of, for the claims on vocode. The library never runs any of this.

import random
import ./stages/analysis { Rules }
import ./stages/bands { Band }
import ./stages/carrier { Carrier }
import ./stages/envelope { Framing }
import ./stages/filter { Filter }
import ./stages/selection { Channel }

// Each channel's carrier. It doesn't depend on the band that feeds it, on what's kept, disabled or
// smeared, or on the recording apart from its size.
pub fn carriers(
  places: [Band],
  sample_rate_hz: F64,
  kind: Carrier,
  seed: u64,
  size: Size,
) -> List<List<F64>> {
  require every place in places { Filter.design(place, sample_rate_hz) is not none }

  claim never panics
  claim result.size == places.size and every made in result { made.size == size }

  List.filled_by(places.size, channel => {
    filter = Filter.design(places[channel], sample_rate_hz) else panic("it's required to have one")
    rng = random.stream(seed, channel)
    carrier.make(kind, places[channel], sample_rate_hz, filter.ring, size, rng)
  })
}

// A disabled channel is never heard, and without smearing nor is one that its frame dropped.
pub spec fn may_be_heard(channel: Channel, band: Int, rules: Rules) -> Bool {
  not rules.disabled.has(band) and (channel.is_kept or rules.smear_db_per_band is not none)
}

// One sample of the mix of the bands below `end`. Each adds its own carrier at its own drive, but
// only if it may be heard in that sample's frame, whatever its drive says.
pub spec fn heard(
  sources: [List<F64>],
  activity: [Channel],
  rules: Rules,
  framing: Framing,
  at: Int,
  end: Int,
) -> F64 {
  require end <= sources.size, activity.size == framing.count() * sources.size
  require 0 <= at < framing.sample_count
  require every source in sources { source.size == framing.sample_count }

  if end <= 0 { return 0.0 }

  band = end - 1
  lower = heard(sources, activity, rules, framing, at, band)
  channels = channels_of(activity, sources.size, framing, band)
  if not may_be_heard(channels[at / framing.frame_size], band, rules) { return lower }
  envelope.with_shaped(
    lower,
    sources[band][at],
    channels.map(channel => channel.drive),
    framing,
    at,
  )
}

// One band's channel in each frame.
pub spec fn channels_of(activity: [Channel], bands: Int, framing: Framing, band: Int) -> [Channel] {
  require 0 <= band < bands, activity.size == framing.count() * bands

  range_list(0, framing.count()).map(frame => activity[frame * bands + band])
}
