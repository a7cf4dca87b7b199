import random
import ../helpers {
  Condition, Width, buzz, can_play, carrier_heard, expect_plain_answer, keep_all, keep_two,
  octave_edges, placed_at, refusal, rms, run, sines, sweep, with_edges,
}
import ../spectrum
import ../vocoder { Carrier, Problem, Settings, Spacing, list_bands, list_places }

const gapped = [(500.0, 1000.0), (1000.0, 1500.0), (3000.0, 4000.0), (4000.0, 6000.0)]

// ---- Listing places ----

test "places are listed as they were given, and by default are the bands" {
  layout = with_edges(octave_edges, :linear)
  expect list_places(layout, Placement {}) == list_bands(layout)

  listed = list_places(layout, placed_at(gapped))
  expect listed.map(place => (place.low_hz, place.high_hz)) == gapped
  expect listed.map(place => place.center_hz) == [750.0, 1250.0, 3500.0, 5000.0]
}

test "moving one edge of even bands or places moves the two centers beside it, and no other" {
  even = list_bands(keep_all.layout)
  var edges = even.map(band => band.low_hz) + [7000.0]
  expect (edges[8] - 1179.06).abs() < 0.005
  edges[8] += 10.0

  ranges = List.filled_by(16, at => (edges[at], edges[at + 1]))
  moved =
    each(list_bands(with_edges(edges, :greenwood)), list_places(keep_all.layout, placed_at(ranges)))
  expect even[7..9].map(band => band.center_hz.to_fixed(1)) == ["1046.6", "1326.2"]
  expect moved[7..9].map(band => band.center_hz.to_fixed(1)) == ["1051.1", "1331.8"]
  expect moved[..7] == even[..7] and moved[9..] == even[9..]
}

test "a shift moves each edge and center along the cochlea" {
  layout = with_edges(octave_edges)
  edges = [453.1, 831.5, 1588.3, 3101.9, 6129.0]
  for channel, place in list_places(layout, Placement { shift_mm: 3.0 }) {
    expect (place.low_hz - edges[channel]).abs() < 0.1
    expect (place.center_hz - [609.9, 1145.0, 2215.2, 4355.7][channel]).abs() < 0.1
    expect (place.high_hz - edges[channel + 1]).abs() < 0.1
  }

  lowered = list_places(layout, Placement { shift_mm: -1.0 })[0]
  expect (lowered.low_hz - 199.0).abs() < 0.05 and (lowered.high_hz - 416.7).abs() < 0.05
}

test "a shift of 0 moves nothing, even by rounding" {
  layout = with_edges([0.1, 100.1, 1000.1], each(Spacing.all))
  expect list_places(layout, Placement { shift_mm: each(0.0, -0.0) }) == list_bands(layout)
}

test "places that touch still do after any shift that's accepted" (
  edges: List<u16>,
  is_given: Bool,
  shift_mm: F64,
  spacing: Spacing,
) {
  var rising = [1.0, 7000.0] + edges.map(edge => F64(edge) / 9.0)
  rising.sort_by(edge => edge)
  rising.dedup()
  ranges =
    List.filled_by(if is_given { rising.size - 1 } else { 0 }, at => (rising[at], rising[at + 1]))
  listed = list_places(with_edges(rising, spacing), placed_at(ranges, shift_mm)) catch _ { return }
  expect listed.all(place => place.low_hz < place.center_hz < place.high_hz)
  for at in 1..listed.size { expect listed[at - 1].high_hz == listed[at].low_hz }
}

// ---- Refusing places ----

// Checks that listing the places and making a stimulus are both refused, with nothing written.
fn expect_refused(layout: Layout, placement: Placement, reason: Problem, disabled: [Int] = []) {
  expect list_places(layout, placement) fails listed and listed == reason

  settings = Settings { ..keep_two, layout, placement, disabled }
  expect refusal(sweep(0.1), settings, channels: 10 * layout.count()) == reason
}

test "there has to be one place for each channel" {
  ranges = each(copy gapped[..3], copy gapped[..] + [(6000.0, 7000.0)])
  expect_refused(with_edges(octave_edges), placed_at(ranges), :wrong_place_count)
}

test "places may not overlap or be out of order" {
  second = each((800.0, 1500.0), (899.999, 1500.0), (400.0, 900.0), (100.0, 400.0))
  layout = with_edges([250.0, 500.0, 1000.0])
  expect_refused(layout, placed_at([(400.0, 900.0), second]), :place_out_of_order(1))
}

test "the lowest place that misses a band's limits is named, even if its channel is disabled" {
  bad = each(
    (0.0, 1500.0),
    (1000.0, 8000.0),
    (17_000.0, 18_000.0),
    (1500.0, 1000.0),
    (1000.0, 1000.01),
    (1000.0, F64.nan()),
  )
  placement = placed_at([gapped[0], bad, gapped[2], bad])
  expect_refused(with_edges(octave_edges), placement, :unusable_place(1), each(List<Int>(), [1]))
}

test "a bad band is refused as a band, wherever it would play" {
  layout = with_edges([250.0, 500.0, 500.01, 1000.0, 2000.0])
  expect_refused(
    layout,
    each(Placement {}, placed_at(gapped), placed_at(gapped[..3])),
    :unusable_band(1),
  )
}

test "a shift that isn't finite is refused" {
  shift_mm = each(F64.nan(), F64.infinity(), -F64.infinity())
  expect_refused(keep_all.layout, Placement { shift_mm }, :bad_shift)
}

test "a shift needs room, even for a channel that's disabled" {
  usual = keep_all.layout
  expect (list_places(usual, Placement { shift_mm: 0.9 })[15].high_hz - 7946.1).abs() < 0.05

  (shift_mm, channel) = each((1.0, 15), (3.0, 14), (-4.0, 0), (1e300, 0), (-1e300, 0))
  disabled = each(List<Int>(), [channel])
  expect_refused(usual, Placement { shift_mm }, :unusable_place(channel), disabled)
}

test "a place has to be usable both before and after the shift, and the lowest that isn't is named" {
  layout = with_edges([250.0, 500.0, 1000.0])
  expect_refused(layout, placed_at([(400.0, 900.0), (900.0, 8100.0)], -1.0), :unusable_place(1))
  expect_refused(layout, placed_at([(0.0, 900.0), (900.0, 1500.0)], 1.0), :unusable_place(0))
  expect_refused(layout, placed_at([(10.0, 900.0), (900.0, 8100.0)], -1.0), :unusable_place(0))

  // Moving down narrows a place.
  narrow = [(400.0, 900.0), (1000.0, 1000.05)]
  expect list_places(layout, placed_at(narrow)) succeeds
  expect_refused(layout, placed_at(narrow, -5.0), :unusable_place(1))
}

// ---- Playing at places ----

test "a sine is kept by its band, and its tone plays at the shifted center" {
  made = run(sines([(700.0, 0.1)], 16_000.0, 16_000), Settings {
    layout: with_edges(octave_edges),
    frame_size: 128,
    keep: 1,
    carrier: :tone,
    seed: 7,
    placement: Placement { shift_mm: 3.0 },
  })

  expect made.always_keeps(1)
  expect (rms(made.stimulus) - 0.070711).abs() < 5e-7

  near = [1135.0 / 16_000.0, 1155.0 / 16_000.0]
  expect spectrum.shares_between(made.stimulus.map(sample => F64(sample)), near)[0] > 0.98
}

test "a place has the same carrier whatever band feeds it" {
  var rng = random.new(1)
  hiss = List.filled_by(16_000, _ => F32((rng.float() - 0.5) / 50.0))
  layout = with_edges([1000.0, 2000.0])
  own = Settings { layout, frame_size: 1, keep: 1, carrier: each(Carrier.all), seed: 7 }

  // The second band's filter rings for longer than the recording lasts.
  feeding = with_edges(each([250.0, 500.0], [250.0, 252.0]))
  moved = Settings { ..own, layout: feeding, placement: placed_at([(1000.0, 2000.0)]) }
  expected = carrier_heard(hiss, 0, own)
  for at, sample in carrier_heard(hiss, 0, moved) { expect (sample - expected[at]).abs() < 1e-5 }
}

test "even bands give the same samples as their own edges or places" {
  even = Settings { ..keep_all, keep: 8, carrier: each(Carrier.all) }
  listed = list_bands(even.layout)
  layout = with_edges(listed.map(band => band.low_hz) + [7000.0], :greenwood)
  placement = placed_at(listed.map(band => (band.low_hz, band.high_hz)))
  expect list_bands(layout) == listed and list_places(even.layout, placement) == listed

  expected = run(buzz(800), even)
  expect run(buzz(800), Settings { ..even, layout }) == expected
  expect run(buzz(800), Settings { ..even, placement }) == expected
}

// One channel's place, as the gap below it and its width.
data Electrode { gap: u8, width: Width }

fn placement_of(electrodes: [Electrode], shift_mm: F64) -> Placement {
  var ranges = List<(F64, F64)>(), top = 200.0
  for electrode in electrodes {
    low_hz = top + F64(electrode.gap)
    top = low_hz + F64(electrode.width)
    ranges.push((low_hz, top))
  }

  placed_at(ranges, shift_mm)
}

test "any placement gives what the plain vocoder gives, and leaves the activity as it was" (
  condition: Condition,
  electrodes: [Electrode; 5],
  has_places: Bool,
  shift_steps: i8,
) {
  unplaced = condition.settings()

  // These places all have room to move by the 0.8 mm that the steps reach.
  count = if has_places { condition.band_count } else { 0 }
  placement = placement_of(electrodes[..count], F64(shift_steps) / 160.0)
  settings = Settings { ..unplaced, placement }
  if not can_play(settings) {
    expect run(buzz(200), settings) fails :silent_stimulus
  } else {
    expect_plain_answer(buzz(200), settings)
    expect run(buzz(200), settings).activity == run(buzz(200), unplaced).activity
  }
}
