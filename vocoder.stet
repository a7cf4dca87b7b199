// Splits speech into ear-like frequency bands, and rebuilds it from their envelopes.

pub module

part refusals

import random
import ./hearing
import ./problem
import ./stages/analysis { Rules }
import ./stages/bands
import ./stages/carrier
import ./stages/emphasis { Emphasis }
import ./stages/envelope { FrameSize, Framing }
import ./stages/filter { Filter, Ring }
import ./stages/level
import ./stages/places
import ./stages/selection

pub type Problem = problem.Problem
pub type Spacing = bands.Spacing
pub type Layout = bands.Layout
pub type Band = bands.Band
pub type Place = places.Place
pub type Placement = places.Placement
pub type Carrier = carrier.Carrier
pub type Channel = selection.Channel
pub type Report = level.Report

// One listening condition. Its numbers have no ranges in their types, because a C caller that broke
// one would be aborted, and not given a Problem.
pub data Settings {
  layout: Layout,
  // The number of samples in a frame. Longer frames give slower envelopes.
  frame_size: Int,
  // The most channels that a frame may keep.
  keep: Int,
  // The indexes of the bands that are never kept or played, where 0 is the lowest.
  disabled: List<Int> = [],
  // If this is given, each kept channel also drives the other enabled bands, this many decibels
  // lower for each band of distance. So a smaller number gives more overlap.
  smear_db_per_band: F64? = none,
  carrier: Carrier = :noise,
  seed: u64,
  placement: Placement = Placement {},
  // A number k from 0 to 1, which lifts the high frequencies before the channels are chosen. The
  // bands are fed x[n] - k * x[n - 1], where x is the recording without its offset. The level
  // that's matched is still the recording's own.
  pre_emphasis: F64 = 0.0,
}

// Rebuilds a mono recording from its bands' envelopes. Full scale is -1 to 1. The recording's
// offset, which is the mean of its samples, is left out of both its envelopes and its level.
//
// `stimulus` has to be the size of the recording, and `activity` has to have room for exactly
// one channel for each band of each frame. With n bands, band b of frame f is written at f * n + b.
// No two of the buffers may overlap. If the call is refused, it writes nothing.
export fn vocode(
  recording: [F32],
  settings: Settings,
  edit stimulus: [F32],
  edit activity: [Channel],
) -> Report fails Problem uses nothing {
  claim if fails {
    identical(stimulus, old stimulus) and identical(activity, old activity)
  }

  claim if succeeds {
    every sample in stimulus { -1.0 <= sample <= 1.0 }
  }

  // It's the samples as they're written, after rounding, that have the recording's level.
  claim if succeeds and level.has_sound(recording) { level.is_as_loud(stimulus, recording) }
  claim if succeeds and not level.has_sound(recording) { level.is_of_silence(result) }

  claim if succeeds {
    analysis.follows_rules(
      activity,
      recording.size.ceil_div(settings.frame_size),
      settings.layout.count(),
      rules_of(settings),
    )
  }

  // The envelopes that it chose by don't depend on the seed, the carrier or the rules.
  claim if succeeds {
    framing = Framing { sample_count: recording.size, frame_size: settings.frame_size }
    filters = check_layout(settings.layout).filters
    measured = analysis.measure_bands(recording, settings.pre_emphasis, filters, framing)
    analysis.has_envelopes(activity, framing.count(), measured)
  }

  // Where the channels play changes nothing in the activity, since none of this reads the
  // placement.
  claim if succeeds {
    framing = Framing { sample_count: recording.size, frame_size: settings.frame_size }
    filters = check_layout(settings.layout).filters
    identical(
      activity,
      analysis.analyze(recording, settings.pre_emphasis, filters, framing, rules_of(settings)),
    )
  }

  // The stimulus is one gain times the channels that may be heard, and has nothing else in it.
  claim if succeeds {
    framing = Framing { sample_count: recording.size, frame_size: settings.frame_size }
    carriers = hearing.carriers(
      list_places(settings.layout, settings.placement),
      settings.layout.sample_rate_hz,
      settings.carrier,
      settings.seed,
      recording.size,
    )
    every at, sample in stimulus {
      sample
        == if level.has_sound(recording) {
          F32(
            hearing.heard(carriers, activity, rules_of(settings), framing, at, carriers.size)
              * result.gain
          )
        } else {
          0.0
        }
    }
  }

  // Nothing spills into a frame whose channels are all at rest.
  claim if succeeds {
    count = settings.layout.count()
    every at, sample in stimulus {
      first = at / settings.frame_size * count
      sample == 0.0 or any channel in 0..count { activity[first + channel].drive != 0.0 }
    }
  }

  // A refusal names a problem that's really there, in the input or in the sound that it makes.
  claim if fails reason {
    input_has(reason, recording, settings, stimulus.size, activity.size)
      or sound_has(reason, recording, settings)
  }

  // What can't be listed can't be played, and for the same reason.
  claim if list_places(settings.layout, settings.placement) fails listed {
    fails reason and identical(reason, listed)
  }

  // Bad input is always refused as such.
  claim every fault: Problem {
    if input_has(fault, recording, settings, stimulus.size, activity.size) {
      fails reason and input_has(reason, recording, settings, stimulus.size, activity.size)
    }
  }

  filters = check_layout(settings.layout).filters
  played = check_placement(settings.layout, settings.placement)
  framing = framing_for(recording.size, settings.frame_size)
  rules = settings.rules()
  pre_emphasis = Emphasis.of(settings.pre_emphasis) else fail :bad_pre_emphasis
  if stimulus.size != recording.size { fail :wrong_stimulus_size }
  if framing.count().checked_mul(filters.size) != activity.size { fail :wrong_activity_size }
  if recording.find_where(sample => not sample.is_finite()) is some(at) { fail :bad_sample(at) }

  channels = analysis.analyze(recording, pre_emphasis, filters, framing, rules)
  matched = level.match_to(recording, synthesize(channels, played, framing, settings))

  stimulus.copy_from(matched.samples)
  activity.copy_from(channels)
  matched.report
}

// Returns how many frames a recording has. The last one may be shorter than the rest.
export fn frame_count(sample_count: Int, frame_size: Int) -> Int fails Problem {
  claim never panics
  claim if frame_size < 1 {
    fails :bad_frame_size
  } else if sample_count < 0 or sample_count > 1 << 56 {
    fails reason and reason == :bad_sample_count(sample_count)
  } else {
    succeeds and (result - 1) * frame_size < sample_count <= result * frame_size
  }

  framing_for(sample_count, frame_size).count()
}

// Returns a layout's bands, from the lowest to the highest.
export fn list_bands(layout: Layout) -> List<Band> fails Problem {
  claim if fails reason { layout_has(reason, layout) }
  claim if succeeds {
    every reason: Problem { not layout_has(reason, layout) }
  }

  claim if succeeds {
    result.size == layout.count()
      and every index, band in result { identical(band, layout.band(index)) }
  }

  // Edges that were given come back as exactly those numbers.
  claim if succeeds and not layout.edges_hz.is_empty() {
    result.size == layout.edges_hz.size - 1 and every index, band in result {
      band.low_hz == layout.edges_hz[index] and band.high_hz == layout.edges_hz[index + 1]
    }
  }

  check_layout(layout).bands
}

// Returns the place where each channel plays, from the lowest to the highest. It refuses the same
// layouts and placements that vocode does.
export fn list_places(layout: Layout, placement: Placement) -> List<Band> fails Problem {
  claim if fails reason {
    layout_has(reason, layout) or placement_has(reason, layout, placement)
  }

  claim if succeeds {
    every reason: Problem {
      not layout_has(reason, layout) and not placement_has(reason, layout, placement)
    }
  }

  claim if succeeds {
    result.size == layout.count() and every channel, place in result {
      identical(place, placement.place(layout, channel))
        and Filter.design(place, layout.sample_rate_hz) is not none
    }
  }

  // Without a shift, the places are exactly those that were given, or else the bands.
  claim if succeeds and placement.shift_mm == 0.0 {
    every channel, place in result {
      if placement.places.get(channel) is some(given) {
        place.low_hz == given.low_hz and place.high_hz == given.high_hz
      } else {
        identical(place, layout.band(channel))
      }
    }
  }

  // No channel plays where the sample rate would fold its sound back onto another's.
  claim if succeeds {
    every place in result {
      0.0 < place.low_hz < place.high_hz < layout.sample_rate_hz / 2.0
    }
  }

  // Without a shift, each place lies above the one before, so no channel plays in another's.
  claim if succeeds and placement.shift_mm == 0.0 {
    every channel in 1..result.size { result[channel - 1].high_hz <= result[channel].low_hz }
  }

  // Bands that are good can always play where they are.
  claim if fails reason and placement.places.is_empty() and placement.shift_mm == 0.0 {
    layout_has(reason, layout)
  }

  // A fault in the bands is named before one in the places.
  _ = check_layout(layout)
  check_placement(layout, placement).map(checked => checked.place)
}

// Describes a problem in English.
export fn explain(refusal: Problem) -> Text { "{refusal}" }

// It takes designing a filter to tell whether a band or a place is usable. So each check keeps what
// vocode needs of that design, and nothing is designed again.
data CheckedLayout { bands: List<Band>, filters: List<Filter> }
data CheckedPlace { place: Band, ring: Ring }

fn check_layout(layout: Layout) -> CheckedLayout fails Problem {
  claim if succeeds {
    result.bands.size == layout.count() >= 1 and result.filters.size == layout.count()
  }

  claim if succeeds {
    every index, band in result.bands { identical(band, layout.band(index)) }
  }

  claim if succeeds {
    every index, made in result.filters {
      Filter.design(layout.band(index), layout.sample_rate_hz) is some(wanted)
        and identical(made, wanted)
    }
  }

  claim if fails reason { layout_has(reason, layout) }
  claim if succeeds {
    every reason: Problem { not layout_has(reason, layout) }
  }

  layout.check()

  // That rules out every fault but an unusable band. Saying so spares the prover a long search.
  prove not layout_has(:bad_frequency_range, layout) and not layout_has(:bad_band_count, layout)
  prove not layout_has(:bad_edges, layout) and not layout_has(:contradicted_edges, layout)

  // The lists grow as they go, so that an absurd band_count is refused before it uses any memory.
  var listed = List<Band>(), filters = List<Filter>()
  for index in 0..layout.count() {
    band = layout.band(index)
    filters.push(Filter.design(band, layout.sample_rate_hz) else fail :unusable_band(index))
    listed.push(band)
  }

  CheckedLayout { bands: listed, filters }
}

// Returns each channel's final place. Check the layout first.
fn check_placement(layout: Layout, placement: Placement) -> List<CheckedPlace> fails Problem {
  proved require layout.count() >= 1

  claim if succeeds {
    result.size == layout.count() and every channel, checked in result {
      identical(checked.place, placement.place(layout, channel))
        and has_its_ring(checked, layout.sample_rate_hz)
    }
  }

  claim if succeeds and placement.shift_mm == 0.0 {
    every channel in 1..result.size {
      result[channel - 1].place.high_hz <= result[channel].place.low_hz
    }
  }

  claim if fails reason { placement_has(reason, layout, placement) }
  claim if succeeds {
    every reason: Problem { not placement_has(reason, layout, placement) }
  }

  if not placement.fits(layout) { fail :wrong_place_count }
  if not placement.shift_mm.is_finite() { fail :bad_shift }

  // Each place is tested before and after the shift together, so that the lowest fault is named.
  var played = List<CheckedPlace>()
  for channel in 0..layout.count() {
    (before, after) = (placement.unshifted(layout, channel), placement.place(layout, channel))
    if Filter.design(before, layout.sample_rate_hz) is none { fail :unusable_place(channel) }
    filter = Filter.design(after, layout.sample_rate_hz) else fail :unusable_place(channel)
    played.push(CheckedPlace { place: after, ring: filter.ring })
  }

  given = placement.places
  for channel in 1..given.size {
    if given[channel].low_hz < given[channel - 1].high_hz { fail :place_out_of_order(channel) }
  }

  played
}

spec fn has_its_ring(checked: CheckedPlace, sample_rate_hz: F64) -> Bool {
  Filter.design(checked.place, sample_rate_hz) is some(filter) and checked.ring == filter.ring
}

fn framing_for(sample_count: Int, frame_size: Int) -> Framing fails Problem {
  size = FrameSize.of(frame_size) else fail :bad_frame_size
  count = Size.of(sample_count) else fail :bad_sample_count(sample_count)
  Framing { sample_count: count, frame_size: size }
}

fn Settings.rules(self) -> Rules fails Problem {
  if @keep < 0 { fail :bad_keep }
  for band in @disabled {
    if not 0 <= band < @layout.count() { fail :no_such_band(band) }
  }

  if @smear_db_per_band is some(slope) and (slope.is_nan() or slope < 0.0) { fail :bad_smear }
  Rules { keep: @keep, disabled: @disabled, smear_db_per_band: @smear_db_per_band }
}

spec fn rules_of(settings: Settings) -> Rules {
  Rules {
    keep: settings.keep,
    disabled: settings.disabled,
    smear_db_per_band: settings.smear_db_per_band,
  }
}

// Adds up each channel's carrier, made for the place where it's played and shaped by its drive.
fn synthesize(
  activity: [Channel],
  played: [CheckedPlace],
  framing: Framing,
  settings: Settings,
) -> List<F64> {
  require activity.size == framing.count() * played.size
  proved require every checked in played { has_its_ring(checked, settings.layout.sample_rate_hz) }
  proved require analysis.follows_rules(activity, framing.count(), played.size, rules_of(settings))

  claim result.size == framing.sample_count
  claim every at, sample in result {
    first = at / framing.frame_size * played.size
    sample == 0.0 or any channel in 0..played.size { activity[first + channel].drive != 0.0 }
  }

  spec carriers = hearing.carriers(
    played.map(checked => checked.place),
    settings.layout.sample_rate_hz,
    settings.carrier,
    settings.seed,
    framing.sample_count,
  )
  claim every at, sample in result {
    identical(
      sample,
      hearing.heard(carriers, activity, rules_of(settings), framing, at, played.size),
    )
  }

  size = framing.sample_count
  sample_rate_hz = settings.layout.sample_rate_hz
  var mix = List.filled(size, 0.0)
  for channel, checked in played {
    // The mix holds the channels below this one, and nothing else.
    invariant every at, sample in mix {
      identical(sample, hearing.heard(carriers, activity, rules_of(settings), framing, at, channel))
    }

    invariant every at, sample in mix {
      first = at / framing.frame_size * played.size
      sample == 0.0 or any lower in 0..channel { activity[first + lower].drive != 0.0 }
    }

    // Each channel has a generator of its own, so its carrier is the same whatever the others do.
    rng = random.stream(settings.seed, channel)
    source = carrier.make(settings.carrier, checked.place, sample_rate_hz, checked.ring, size, rng)
    drives = List.filled_by(framing.count(), frame => activity[frame * played.size + channel].drive)

    // add_shaped passes over the frames with no drive, and a channel that can't be heard has none.
    prove identical(source, carriers[channel])
    spec frames = hearing.channels_of(activity, played.size, framing, channel)
    prove identical(drives, frames.map(state => state.drive))
    prove every frame, state in frames {
      hearing.may_be_heard(state, channel, rules_of(settings)) or state.drive == 0.0
    } by {
      prove identical(state, activity[frame * played.size..(frame + 1) * played.size][channel])
    }

    envelope.add_shaped(edit mix, source, drives, framing)
  }

  mix
}
