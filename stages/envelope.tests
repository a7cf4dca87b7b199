import math { tau }

fn levels_of(signal: [F64], frame_size: FrameSize) -> List<F64> {
  measure(signal, Framing { sample_count: signal.size, frame_size })
}

test "a short last frame counts as a frame" {
  (sample_count, expected) = each((0, 0), (1, 1), (8, 1), (9, 2), (16, 2))
  expect levels_of(List.filled(sample_count, 0.5), 8).size == expected
}

test "a steady signal has its own level in every frame" (sample_count: u8, frame_size: FrameSize) {
  expect levels_of(List.filled(sample_count, -0.5), frame_size).all(x => x.is_near(0.5, 1e-12))
}

test "a click counts most in its own frame, and a little in the nearer neighbor" {
  var signal = List.filled(20, 0.0)
  signal[8] = 4.0

  // A window's weights are 0.5, 1.5, 2.5, 3.5 and back down, which add up to 16.
  expect levels_of(signal, 4) == [0.0, F64(1.5).sqrt(), F64(2.5).sqrt(), 0.0, 0.0]
}

test "frames of one sample give each sample's size" {
  expect levels_of([0.5, -0.25, 0.0], 1) == [0.5, 0.25, 0.0]
}

test "a low tone's level hardly ripples" {
  tone = List.filled_by(1600, i => (tau * 100.0 * F64(i) / 16_000.0).sin())
  expect levels_of(tone, 128)[1..12].all(level => (level - 0.7071).abs() < 0.02)
}

fn gains(levels: [F64], sample_count: Size, frame_size: FrameSize) -> List<F64> {
  var mix = List.filled(sample_count, 0.0)
  add_shaped(edit mix, List.filled(sample_count, 1.0), levels, Framing { sample_count, frame_size })
  mix
}

test "a channel fades in and out inside its own frames" {
  expect gains([0.0, 4.0, 0.0], 12, 4)
    == [0.0, 0.0, 0.0, 0.0, 1.0, 3.0, 3.0, 1.0, 0.0, 0.0, 0.0, 0.0]
}

test "neighboring frames meet at their geometric mean, and the ends fade to silence" {
  expect gains([4.0, 16.0], 8, 4) == [1.0, 3.0, 5.0, 7.0, 10.0, 14.0, 12.0, 4.0]
  expect gains([4.0, 4.0], 6, 4) == [1.0, 3.0, 4.0, 4.0, 4.0, 2.0]
}

test "a shaped carrier adds to what's in the mix" {
  var mix = [1.0, 1.0]
  add_shaped(edit mix, [2.0, -1.0], [0.5, 0.25], Framing { sample_count: 2, frame_size: 1 })
  expect mix == [2.0, 0.75]
}
