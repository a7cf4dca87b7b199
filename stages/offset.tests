import ../helpers { Condition, Sample, keep_all, rms, run, sines }
import ../vocoder { Report, Settings }

test "the offset is the mean, wherever the odd sample is" {
  var recording = [F32(0.5); 4]
  recording[each(0..4)] = -0.5
  expect of(recording) == 0.25
}

test "the largest samples don't overflow" {
  most = F32.max_value()
  expect of([-most, most, most, most]) == F64(most) / 2.0
}

expect of([]) == 0.0

// ---- Through the library's calls ----

test "an offset under a tone shows in neither the level nor the envelopes" {
  made = run(sines([(1000.0, 0.05)], 16_000.0, 16_000, offset: 0.1), keep_all)
  expect (made.report.level - 0.035355).abs() < 1e-6
    and (rms(made.stimulus) - 0.035355).abs() < 1e-6
  for at, channel in run(sines([(1000.0, 0.05)], 16_000.0, 16_000), keep_all).activity {
    expect (made.activity[at].envelope - channel.envelope).abs() < 1e-6
  }
}

test "adding a constant changes neither the level nor the envelopes" (
  steps: List<i8>,
  offset_steps: i16,
  condition: Condition,
) {
  // The offset runs far past full scale, and an F32 holds each sum exactly.
  recording = steps.map(step => F32(step) / 65_536.0)
  shifted = recording.map(sample => sample + F32(offset_steps) / 256.0)
  settings = condition.settings()
  expected = run(recording, settings) catch reason {
    expect reason == :silent_stimulus
    expect run(shifted, settings) fails :silent_stimulus
    return
  }

  made = run(shifted, settings)
  expect (made.report.level - expected.report.level).abs() < 1e-12
  for at, channel in made.activity {
    expect (channel.envelope - expected.activity[at].envelope).abs() < 1e-12
  }
}

test "a recording that holds only an offset is silent" {
  recording = each(List.filled(16_000, F32(0.03)), [0.5])
  made = run(recording, Settings { ..keep_all, keep: each(16, 0) })
  expect made.stimulus.all(sample => sample == 0.0)
  expect made.activity.all(channel => channel.envelope == 0.0)
  expect made.report == Report { level: 0.0, gain: 1.0, peak: 0.0 }
}

test "any recording whose samples are all equal is a silent one" (
  sample: Sample,
  size: u8,
  condition: Condition,
) {
  made = run(List.filled(size, F32(sample)), condition.settings())
  expect made == run(List.filled(size, F32(0)), condition.settings())
  expect made.activity.all(channel => channel.envelope == 0.0)
}
