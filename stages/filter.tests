import math { tau }

const rate = 16_000.0

fn design(low_hz: F64, high_hz: F64) -> Filter? {
  Filter.design(Band { low_hz, center_hz: (low_hz + high_hz) / 2.0, high_hz }, rate)
}

fn filter_for(low_hz: F64, high_hz: F64) -> Filter {
  design(low_hz, high_hz) else panic("the test's band is wide enough")
}

fn click(size: Size, at: Int) -> List<F64> { List.filled_by(size, i => F64(Int(i == at))) }

fn warped(hz: F64) -> F64 { (pi * hz / rate).tan() }

// The textbook gain of a fourth-order Butterworth band-pass, squared for the two passes.
fn textbook_gain(low_hz: F64, high_hz: F64, hz: F64) -> F64 {
  (low, high, at) = (warped(low_hz), warped(high_hz), warped(hz))
  distance = (at * at - low * high) / (at * (high - low))
  1.0 / (1.0 + (F64(2).sqrt() - 1.0) * distance.powi(8))
}

test "a click comes out as the textbook response, with no delay, even at the signal's ends" {
  (low_hz, high_hz) = each((100.0, 170.0), (1000.0, 2000.0), (80.0, 7900.0), (7000.0, 7900.0))
  at = each(0, 20, 39)
  response = filter_for(low_hz, high_hz).apply(click(40, at))

  // A response with no delay is a sum of cosines that all peak at the click.
  steps = 4000
  frequencies = List.filled_by(steps, step => (F64(step) + 0.5) / F64(steps) * rate / 2.0)
  gains = frequencies.map(hz => textbook_gain(low_hz, high_hz, hz))
  for i, sample in response {
    var total = 0.0
    for step, hz in frequencies { total += gains[step] * (tau * hz / rate * F64(i - at)).cos() }
    expect (sample - total / F64(steps)).abs() < 1e-9
  }
}

fn gain_db(hz: F64) -> F64 {
  tone = List.filled_by(4000, i => (tau * hz / rate * F64(i - 2000)).cos())
  20.0 * filter_for(1000.0, 1200.0).apply(tone)[2000].log10()
}

test "a tone passes in the band, loses 3 dB at an edge, and is gone a band away" {
  expect gain_db(1100.0).abs() < 0.001
  expect (gain_db(each(1000.0, 1200.0)) + 3.0103).abs() < 0.001
  expect gain_db(each(800.0, 1400.0)) < -60.0
}

test "ringing ends in exact silence" {
  response = filter_for(1000.0, 2000.0).apply(click(8000, 4000))
  expect response[..500].all(x => x == 0.0) and response[7500..].all(x => x == 0.0)
}

test "a band that would ring almost forever has no filter" {
  expect design(1000.0, 1000.1) is not none and design(1.0, 7999.0) is not none

  (low_hz, high_hz) = each((1000.0, 1000.01), (1000.0, 1000.0), (1e-300, 100.0), (100.0, 7999.9999))
  expect design(low_hz, high_hz) is none
}

test "a band that the sample rate can't carry has no filter" {
  (low_hz, high_hz) = each((17_000.0, 18_000.0), (-15_000.0, -14_000.0), (1000.0, 18_000.0))
  expect design(low_hz, high_hz) is none
}
