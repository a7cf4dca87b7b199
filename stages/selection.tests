fn kept_bands(envelopes: [F64], disabled: [Int], keep: Size) -> List<Int> {
  var frame = List.filled_by(envelopes.size, band => Channel {
    envelope: envelopes[band],
    is_enabled: not disabled.has(band),
    is_kept: false,
  })

  keep_strongest(edit frame, keep)
  List.filled_by(frame.size, band => band).filter(band => frame[band].is_kept)
}

test kept_bands {
  [0.1, 0.4, 0.2, 0.3], [], 2     => [1, 3]
  [0.1, 0.4, 0.2, 0.3], [1], 2    => [2, 3]
  [0.1, 0.4, 0.2, 0.3], [0, 3], 9 => [1, 2]
  [0.1, 0.4, 0.2, 0.3], [], 0     => []
  [0.2, 0.2, 0.9, 0.2], [], 2     => [0, 2]
  [0.0, 0.0, 0.0, 0.0], [0], 2    => [1, 2]
  [0.5], [0], 1                   => []
  [], [], 1                       => []
}

// With so few levels, most frames have ties.
type Level = Int where 0 <= it <= 2

test "the choice agrees with a stable sort" (channels: List<(Level, Bool)>, keep: u8) {
  all = List.filled_by(channels.size, band => band)
  enabled = all.filter(band => channels[band].1)
  expected = enabled.sorted_by(band => -channels[band].0).first_items(keep).sorted()

  envelopes = channels.map(channel => F64(channel.0))
  expect kept_bands(envelopes, all.filter(band => not enabled.has(band)), keep) == expected
}
