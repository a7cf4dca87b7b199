// Says what each refusal means, for the claims on the exported calls. None of this is compiled.

part of vocoder

// Whether this problem is really there in a call's arguments.
spec fn input_has(
  reason: Problem,
  recording: [F32],
  settings: Settings,
  stimulus_size: Int,
  activity_size: Int,
) -> Bool {
  layout = settings.layout
  match reason {
    :bad_frequency_range | :bad_band_count | :unusable_band(_) | :bad_edges | :contradicted_edges =>
      layout_has(reason, layout)
    :bad_frame_size => settings.frame_size < 1
    :bad_keep => settings.keep < 0
    :no_such_band(band) => settings.disabled.has(band) and not 0 <= band < layout.count()
    :bad_smear => settings.smear_db_per_band is some(slope) and not slope >= 0.0
    :wrong_stimulus_size => stimulus_size != recording.size
    :wrong_activity_size => settings.frame_size >= 1
      and activity_size != recording.size.ceil_div(settings.frame_size) * layout.count()
    :bad_sample(at) => 0 <= at < recording.size and not recording[at].is_finite()

    // These only show in the sound that's made.
    :silent_stimulus | :would_clip(_) | :too_quiet => false
  }
}

spec fn layout_has(reason: Problem, layout: Layout) -> Bool {
  edges = layout.edges_hz
  (low_hz, high_hz) = if edges.is_empty() {
    (layout.low_hz, layout.high_hz)
  } else {
    (edges[0], edges[edges.size - 1])
  }

  match reason {
    :bad_frequency_range =>
      not (0.0 < low_hz < high_hz < layout.sample_rate_hz / 2.0 < F64.infinity())
    :bad_band_count => edges.is_empty() and layout.band_count < 1
    :bad_edges => edges.size == 1 or any at in 1..edges.size { not edges[at] > edges[at - 1] }
    :contradicted_edges => not edges.is_empty()
      and not ((layout.low_hz == 0.0 or layout.low_hz == low_hz)
        and (layout.high_hz == 0.0 or layout.high_hz == high_hz)
        and (layout.band_count == 0 or layout.band_count == edges.size - 1))
    :unusable_band(index) => 0 <= index < layout.count()
      and Filter.design(layout.band(index), layout.sample_rate_hz) is none
    else => false
  }
}

// Whether this problem is really there in the sound that good arguments make.
spec fn sound_has(reason: Problem, recording: [F32], settings: Settings) -> Bool {
  filters = design_filters(settings.layout) catch _ { return false }
  framing = framing_for(recording.size, settings.frame_size) catch _ { return false }
  activity = analysis.analyze(recording, filters, framing, rules_of(settings))
  level.mix_has(reason, recording, synthesize(activity, filters, framing, settings))
}
