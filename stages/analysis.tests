import math { tau }
import ./bands { Band }

// Three octaves from 400 Hz, at a sample rate of 8 kHz.
fn octave_filters() -> List<Filter> {
  [400.0, 800.0, 1600.0].map(low_hz => {
    band = Band { low_hz, center_hz: low_hz * 1.4, high_hz: low_hz * 2.0 }
    Filter.design(band, 8000.0) else panic("an octave is wide enough")
  })
}

// A tone in each octave. The strongest is the lowest for five frames, and then the highest.
fn changing_chord() -> List<F32> {
  List.filled_by(800, at => {
    (low, high) = if at < 400 { (0.3, 0.1) } else { (0.1, 0.3) }
    angle = tau * F64(at) / 8000.0
    F32(low * (560.0 * angle).sin() + 0.2 * (1120.0 * angle).sin() + high * (2240.0 * angle).sin())
  })
}

fn activity_of(recording: [F32], rules: Rules) -> List<Channel> {
  analyze(recording, 0.0, octave_filters(), Framing { sample_count: 800, frame_size: 80 }, rules)
}

// Draws each frame as a word, with a # for each channel that's kept.
fn picture(activity: [Channel]) -> Text {
  activity.chunks(3)
    .map(frame => frame.map(c => if c.is_kept { "#" } else { "." }).join(""))
    .join(" ")
}

test "each band's envelope is the RMS level of its tone" {
  activity = activity_of(changing_chord(), Rules { keep: 1, disabled: [0] })
  for band, amplitude in [0.3, 0.2, 0.1] {
    expect (activity[2 * 3 + band].envelope - amplitude / F64(2).sqrt()).abs() < 1e-3
  }
}

test "the choice follows the recording, and changes in the frame where it does" {
  expect picture(activity_of(changing_chord(), Rules { keep: 1, disabled: [] }))
    == "#.. #.. #.. #.. #.. ..# ..# ..# ..# ..#"
}

test "a disabled channel gives its place to the next strongest" {
  expect picture(activity_of(changing_chord(), Rules { keep: 1, disabled: [0, 0] }))
    == ".#. .#. .#. .#. .#. ..# ..# ..# ..# ..#"
}

test "in silence every band ties, so the lowest enabled ones are kept" {
  activity = activity_of([0.0; 800], Rules { keep: 1, disabled: [0] })
  expect picture(activity) == List.filled(10, ".#.").join(" ")
}
