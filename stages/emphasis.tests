import ../helpers { Condition, buzz, ear, keep_one, refusal, rms, run, sines }
import ../spectrum
import ../vocoder { Layout, Settings }

test "each sample loses a share of the one before it, as that was given" {
  expect apply([8.0, 2.0, -4.0, 1.0], 0.0) == [8.0, 2.0, -4.0, 1.0]
  expect apply([8.0, 2.0, -4.0, 1.0], 0.5) == [8.0, -2.0, -5.0, 3.0]
  expect apply([8.0, 2.0, -4.0, 1.0], 1.0) == [8.0, -6.0, -6.0, 5.0]
}

expect apply([8.0], 1.0) == [8.0]
expect apply([], 1.0).is_empty()

// ---- Through the library's calls ----

const lifted = Settings { ..keep_one, pre_emphasis: 0.95 }

// A strong sine in the lowest octave, and a weak one in the highest.
fn pair() -> List<F32> { sines([(375.0, 0.1), (3000.0, 0.025)], 16_000.0, 16_000) }

fn expect_levels(levels: [F64], expected: [F64]) {
  expect levels.size == expected.size
  for band, level in levels { expect (level - expected[band]).abs() <= 0.000002 }
}

test "a sine's envelope is what the pre-emphasis leaves of it, by one formula at every rate" {
  (rate, pre_emphasis, expected) = each(
    (16_000, 0.0, 0.070711),
    (16_000, 0.5, 0.045746),
    (16_000, 0.95, 0.040169),
    (16_000, 1.0, 0.041052),
    (48_000, 0.95, 0.013966),
  )
  sine = sines([(1500.0, 0.1)], F64(rate), rate)
  layout = Layout { ..keep_one.layout, sample_rate_hz: F64(rate) }
  made = run(sine, Settings { ..keep_one, layout, pre_emphasis })
  expect_levels([made.frames()[60][2].envelope], [expected])
}

test "pre-emphasis gives the channel to a weak high sine" {
  flat = run(pair(), keep_one)
  expect flat.always_keeps(0)
  expect_levels(flat.frames()[60].map(c => c.envelope), [0.070711, 0.000950, 0.000025, 0.017678])

  made = run(pair(), lifted)
  expect made.always_keeps(3)
  expect_levels(made.frames()[60].map(c => c.envelope), [0.010739, 0.000144, 0.000027, 0.019165])
}

test "the channel that pre-emphasis chose is heard, at the level of the recording as it was given" {
  made = run(pair(), Settings { ..lifted, carrier: :tone })
  near = [2818.4 / 16_000.0, 2838.4 / 16_000.0]
  expect spectrum.shares_between(made.stimulus.map(sample => F64(sample)), near)[0] > 0.98
  expect_levels([made.report.level, rms(made.stimulus)], [0.072887, 0.072887])
}

test "smearing and disabling go by the pre-emphasized envelopes" {
  smeared = run(pair(), Settings { ..lifted, smear_db_per_band: 12.0 })
  expect_levels(smeared.frames()[60].map(c => c.drive), [0.000304, 0.001209, 0.004814, 0.019165])

  holed = run(pair(), Settings { ..lifted, disabled: [3] })
  expect holed.always_keeps(0)
  expect_levels(holed.frames()[60].map(c => c.drive), [0.010739, 0.0, 0.0, 0.0])
}

test "the sample before the first counts as 0, once any offset is taken out" {
  offset = each(F32(0), 0.5)
  click = List.filled_by(128, at => offset + ([F32(0.1), -0.1].get(at) else 0.0))
  envelopes = run(click, lifted).activity.map(c => c.envelope)
  expect_levels(envelopes, [0.000026, 0.000142, 0.000789, 0.003888])
}

test "with any pre-emphasis, no channel is kept over a stronger one or beyond the number asked for" (
  condition: Condition,
  hundredths: u8,
) {
  settings = Settings {
    ..condition.settings(),
    keep: 1 + condition.keep % 3,
    disabled: [2],
    layout: Layout { ..ear, band_count: 8 },
    pre_emphasis: F64(hundredths % 101) / 100.0,
  }

  for frame in run(buzz(200), settings).frames() {
    kept = frame.filter(channel => channel.is_kept)
    expect kept.size == settings.keep and not frame[2].is_kept
    for dropped in frame.filter(channel => channel.is_enabled and not channel.is_kept) {
      expect kept.all(channel => channel.envelope >= dropped.envelope)
    }
  }
}

test "a pre-emphasis outside 0 to 1 is refused, even for a silent or empty recording" {
  pre_emphasis =
    each(-0.01, 1.01, F64.infinity(), -F64.infinity(), F64.nan(), -5e-324, 1.0 + F64.epsilon())
  (recording, frames) = each((pair(), 125), (List.filled(128, F32(0)), 1), (List<F32>(), 0))
  settings = Settings { ..keep_one, pre_emphasis }
  expect refusal(recording, settings, recording.size, 4 * frames) == :bad_pre_emphasis
}
