import ../helpers { Condition, Sample, can_play, keep_all, keep_two, refusal, rms, run, sweep }
import ../plain
import ../vocoder { Carrier, Settings }

fn square(level: F32) -> List<F32> { [level, -level, level, -level] }

test "one gain brings the mix to the recording's level" {
  matched = match_to(square(0.25), [0.0, -4.0, 0.0, 0.0])
  expect matched.samples == [0.0, -0.5, 0.0, 0.0]
  expect matched.report == Report { level: 0.25, gain: 0.125, peak: 0.5 }
}

test "full scale is allowed, and the next number above it is refused" {
  sign = each(1.0, -1.0)
  mix = [0.0, 3.0 * sign, 0.0, 0.0]
  expect match_to(square(0.5), mix).samples[1] == F32(sign)
  expect match_to(square(F32(0.5).nextafter(1.0)), mix) fails :would_clip(_)
}

test "a refusal gives the peak that the stimulus would have had" {
  _ = match_to(square(0.75), [0.0, -1.0, 0.0, 0.0]) catch problem {
    expect problem == :would_clip(1.5)
    return
  }

  panic("it wasn't refused")
}

test "silence matches silence, and nothing else" {
  expect match_to([0.0, 0.0], [0.0, 0.0]).samples == [0.0, 0.0]
  expect match_to([], []).samples.is_empty()
  expect match_to([0.0, 0.1], [0.0, 0.0]) fails :silent_stimulus
}

// ---- Through the library's calls ----

test "the stimulus has the recording's level, however many channels are kept" {
  settings = Settings { ..keep_two, keep: each(1, 3, Int.max_value()), carrier: each(Carrier.all) }
  made = run(sweep(0.1), settings)
  expect (rms(made.stimulus) / plain.level(sweep(0.1)) - 1.0).abs() < 1e-7
  expect made.report.level.is_near(plain.level(sweep(0.1)), 1e-12)
}

test "there's no limit on the gain, however little the enabled bands hold" {
  scale = each(1.0, 1e-30)
  settings = Settings { ..keep_two, disabled: [0, 1, 2], carrier: each(Carrier.all) }

  // A smooth burst at 280 Hz has almost nothing above 1,600 Hz.
  recording = List.filled_by(
    800,
    at => F32(0.01 * scale * (-(F64(at - 400) / 60.0).powi(2)).exp() * (0.22 * F64(at)).sin()),
  )
  made = run(recording, settings)
  expect made.report.gain > 1e6
  expect (rms(made.stimulus) / plain.level(recording) - 1.0).abs() < 1e-7
  expect (made.report.level / plain.level(recording) - 1.0).abs() < 1e-12
}

test "the level of two samples is their distance from their mean" {
  made = run([0.3, 0.1], keep_all)
  expect (made.report.level - 0.1).abs() < 1e-7 and (rms(made.stimulus) - 0.1).abs() < 1e-7
}

test "a quiet recording is matched whenever a channel can play" (
  steps: List<i8>,
  condition: Condition,
) {
  // Its RMS level is so low that no waveform of this length could clip.
  recording = steps.map(step => F32(step) / 256.0 / F32(steps.size))
  settings = condition.settings()
  if can_play(settings) or steps.all(step => step == steps[0]) {
    stimulus = run(recording, settings).stimulus
    if not steps.is_empty() {
      expect (rms(stimulus) - plain.level(recording)).abs() <= 1e-7 * plain.level(recording)
    }
  } else {
    expect run(recording, settings) fails :silent_stimulus
  }
}

test "a recording is never accepted at the wrong level, however quiet it is" (
  steps: List<i8>,
  halvings: u8,
  condition: Condition,
) {
  // These run from below full scale down past the smallest F32, which is 2^-149.
  recording = steps.map(step => F32(F64(step) * F64(0.5).powi(12 + Int(halvings) * 5 / 8)))
  made = run(recording, condition.settings()) catch reason {
    if reason is :too_quiet { expect plain.level(recording) < 1e-38 }
    return
  }

  if not steps.is_empty() {
    expect (rms(made.stimulus) - plain.level(recording)).abs() <= 1e-6 * plain.level(recording)
  }
}

test "any finite recording is matched, or refused for a true reason" (
  recording: List<Sample>,
  condition: Condition,
) {
  settings = condition.settings()
  made = run(recording.map(sample => F32(sample)), settings) catch reason {
    match reason {
      :would_clip(peak) => expect peak > 1.0 and peak.is_finite()
      :silent_stimulus => expect not can_play(settings)
      :too_quiet => expect plain.level(recording.map(sample => F32(sample))) < 1e-38
      else => panic("it was refused because {reason}")
    }

    return
  }

  // The second term is the step between the smallest F32s.
  level = made.report.level
  if not recording.is_empty() {
    expect (rms(made.stimulus) - level).abs() <= 1e-7 * level + 1.5e-45
    expect (plain.level(recording.map(sample => F32(sample))) - level).abs() <= 1e-12 * level
    expect made.stimulus.map(sample => F64(sample).abs()).max() == made.report.peak
  }
}

test "a silent or empty recording gives a silent or empty stimulus" {
  silence = List.filled(each(0, 1, 100), F32(0))
  expect run(silence, keep_two).stimulus == silence
  expect run(silence, keep_two).report == Report { level: 0.0, gain: 1.0, peak: 0.0 }
}

test "a stimulus that would clip is refused, and its peak says how far to turn the recording down" {
  :would_clip(peak) = refusal(sweep(0.9), keep_two) else panic("it's refused for clipping")
  expect run(sweep(0.9 / peak * 0.999), keep_two).report.peak.is_near(0.999, 1e-6)
  expect refusal(sweep(0.9 / peak * 1.001), keep_two) is :would_clip(_)
}

test "a stimulus with no channels can't be matched" {
  expect refusal(sweep(0.1), Settings { ..keep_two, keep: 0 }) == :silent_stimulus
  expect refusal(sweep(0.1), Settings { ..keep_two, disabled: [3, 2, 1, 0] }) == :silent_stimulus
}

test "a stimulus that would round away to silence is refused" {
  var click = List.filled(800, F32(0))
  click[400] = F32(0).nextafter(1.0)
  expect refusal(click, Settings { ..keep_two, frame_size: 800 }, channels: 4) == :too_quiet
}
