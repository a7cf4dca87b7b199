// Says what each refusal means, for the claims on the exported calls. None of this is compiled.

part of vocoder

// Whether this problem is really there in a call's arguments.
spec fn input_has(
  reason: Problem,
  recording: [F32],
  settings: Settings,
  stimulus_size: Int,
  activity_size: Int,
) -> Bool {
  layout = settings.layout
  match reason {
    :bad_frequency_range | :bad_band_count | :unusable_band(_) | :bad_edges | :contradicted_edges =>
      layout_has(reason, layout)
    :wrong_place_count | :unusable_place(_) | :place_out_of_order(_) | :bad_shift =>
      placement_has(reason, layout, settings.placement)
    :bad_frame_size => settings.frame_size < 1
    :bad_keep => settings.keep < 0
    :no_such_band(band) => settings.disabled.has(band) and not 0 <= band < layout.count()
    :bad_smear => settings.smear_db_per_band is some(slope) and not slope >= 0.0
    :bad_pre_emphasis => not 0.0 <= settings.pre_emphasis <= 1.0
    :wrong_stimulus_size => stimulus_size != recording.size
    :wrong_activity_size => settings.frame_size >= 1
      and activity_size != recording.size.ceil_div(settings.frame_size) * layout.count()
    :bad_sample(at) => 0 <= at < recording.size and not recording[at].is_finite()

    // A recording's size is always a good count.
    :bad_sample_count(_) => false

    // These only show in the sound that's made.
    :silent_stimulus | :would_clip(_) | :too_quiet => false
  }
}

spec fn layout_has(reason: Problem, layout: Layout) -> Bool {
  edges = layout.edges_hz
  (low_hz, high_hz) = if edges.is_empty() {
    (layout.low_hz, layout.high_hz)
  } else {
    (edges[0], edges[edges.size - 1])
  }

  match reason {
    :bad_frequency_range =>
      not (0.0 < low_hz < high_hz < layout.sample_rate_hz / 2.0 < F64.infinity())
    :bad_band_count => edges.is_empty() and layout.band_count < 1
    :bad_edges => edges.size == 1 or any at in 1..edges.size { not edges[at] > edges[at - 1] }
    :contradicted_edges => not edges.is_empty()
      and not ((layout.low_hz == 0.0 or layout.low_hz == low_hz)
        and (layout.high_hz == 0.0 or layout.high_hz == high_hz)
        and (layout.band_count == 0 or layout.band_count == edges.size - 1))
    :unusable_band(index) => 0 <= index < layout.count()
      and Filter.design(layout.band(index), layout.sample_rate_hz) is none
    else => false
  }
}

spec fn placement_has(reason: Problem, layout: Layout, placement: Placement) -> Bool {
  given = placement.places
  match reason {
    :wrong_place_count => given.size != 0 and given.size != layout.count()
    :unusable_place(channel) => placement.fits(layout)
      and 0 <= channel < layout.count()
      and not is_usable(layout, placement, channel)
      and every lower in 0..channel { is_usable(layout, placement, lower) }
    :place_out_of_order(channel) =>
      1 <= channel < given.size and given[channel].low_hz < given[channel - 1].high_hz
    :bad_shift => not placement.shift_mm.is_finite()
    else => false
  }
}

// Whether a channel's place meets the limits on a band, both before and after the shift.
spec fn is_usable(layout: Layout, placement: Placement, channel: Int) -> Bool {
  require placement.fits(layout), 0 <= channel < layout.count()

  Filter.design(placement.unshifted(layout, channel), layout.sample_rate_hz) is not none
    and Filter.design(placement.place(layout, channel), layout.sample_rate_hz) is not none
}

// Whether this problem is really there in the sound that good arguments make.
spec fn sound_has(reason: Problem, recording: [F32], settings: Settings) -> Bool {
  filters = check_layout(settings.layout).filters catch _ { return false }
  played = check_placement(settings.layout, settings.placement) catch _ { return false }
  framing = framing_for(recording.size, settings.frame_size) catch _ { return false }
  pre_emphasis = Emphasis.of(settings.pre_emphasis) else return false
  activity = analysis.analyze(recording, pre_emphasis, filters, framing, rules_of(settings))
  level.mix_has(reason, recording, synthesize(activity, played, framing, settings))
}
