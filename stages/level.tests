fn square(level: F32) -> List<F32> { [level, -level, level, -level] }

test "one gain brings the mix to the recording's level" {
  matched = match_to(square(0.25), [0.0, -4.0, 0.0, 0.0])
  expect matched.samples == [0.0, -0.5, 0.0, 0.0]
  expect matched.report == Report { level: 0.25, gain: 0.125, peak: 0.5 }
}

test "full scale is allowed, and the next number above it is refused" {
  sign = each(1.0, -1.0)
  mix = [0.0, 3.0 * sign, 0.0, 0.0]
  expect match_to(square(0.5), mix).samples[1] == F32(sign)
  expect match_to(square(F32(0.5).nextafter(1.0)), mix) fails :would_clip(_)
}

test "a refusal gives the peak that the stimulus would have had" {
  _ = match_to(square(0.75), [0.0, -1.0, 0.0, 0.0]) catch problem {
    expect problem == :would_clip(1.5)
    return
  }

  panic("it wasn't refused")
}

test "silence matches silence, and nothing else" {
  expect match_to([0.0, 0.0], [0.0, 0.0]).samples == [0.0, 0.0]
  expect match_to([], []).samples.is_empty()
  expect match_to([0.0, 0.1], [0.0, 0.0]) fails :silent_stimulus
}
