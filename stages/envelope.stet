// Measures a band's changing loudness, as one level for each frame.

pub type FrameSize = Int where it >= 1

// Cuts a signal into frames of frame_size samples. The last one may be shorter.
pub data Framing { sample_count: Size, frame_size: FrameSize }

pub fn Framing.count(self) -> Size {
  claim (result - 1) * @frame_size < @sample_count <= result * @frame_size

  @sample_count.ceil_div(@frame_size)
}

// Returns the position of a frame's first sample, and the one just past its last.
fn Framing.bounds(self, frame: Int) -> (Size, Size) {
  require 0 <= frame < @count()

  claim result.0 < result.1 <= @sample_count

  start = frame * @frame_size
  (start, start + min(@frame_size, @sample_count - start))
}

// Returns the signal's RMS level around the middle of each frame. The window is a triangle two
// frames wide, since a frame with hard edges would beat against the waveform of a low band.
pub fn measure(signal: [F64], framing: Framing) -> List<F64> {
  require signal.size == framing.sample_count

  claim result.size == framing.count()

  List.filled_by(framing.count(), frame => {
    (start, end) = framing.bounds(frame)
    level_around(signal, start + end, framing.frame_size)
  })
}

// The middle is given in half samples, since it may fall inside a sample.
fn level_around(signal: [F64], twice_middle: Int, reach: FrameSize) -> F64 {
  require 0 < twice_middle < 2 * signal.size

  middle = twice_middle / 2
  var power = 0.0, total_weight = 0.0
  for at in middle - min(reach, middle)..middle + min(reach, signal.size - middle) {
    weight = F64(reach) - F64(2 * at + 1 - twice_middle).abs() / 2.0
    power += weight * signal[at] * signal[at]
    total_weight += weight
  }

  (power / total_weight).sqrt()
}

// Adds a carrier to the mix, at the level that's given for each frame.
//
// The gain runs in straight lines from the middle of a frame to its edges, where it's the geometric
// mean of the two frames' levels. That's zero next to a silent frame, so a channel fades in and out
// inside the frames that it plays in, with no click and nothing left over for the silent one.
pub fn add_shaped(edit mix: [F64], carrier: [F64], levels: [F64], framing: Framing) {
  require mix.size == framing.sample_count, carrier.size == mix.size
  require levels.size == framing.count()

  claim every at, sample in mix {
    identical(sample, with_shaped((old mix)[at], carrier[at], levels, framing, at))
  }

  for frame, level in levels {
    invariant every at, sample in mix {
      before = (old mix)[at]
      is_done = at / framing.frame_size < frame
      identical(
        sample,
        if is_done { with_shaped(before, carrier[at], levels, framing, at) } else { before },
      )
    }

    if level == 0.0 { continue }

    // There's silence before the first frame and after the last.
    opening = (level * (levels.get(frame - 1) else 0.0)).sqrt()
    closing = (level * (levels.get(frame + 1) else 0.0)).sqrt()
    (start, end) = framing.bounds(frame)
    add_frame(edit mix[start..end], carrier[start..end], opening, level, closing)
  }
}

// The mix's sample at `at`, once a carrier's sample has been added to it at its frame's level.
pub spec fn with_shaped(sample: F64, source: F64, levels: [F64], framing: Framing, at: Int) -> F64 {
  frame = at / framing.frame_size
  level = levels.get(frame) else 0.0
  if level == 0.0 { return sample }

  start = frame * framing.frame_size
  opening = (level * (levels.get(frame - 1) else 0.0)).sqrt()
  closing = (level * (levels.get(frame + 1) else 0.0)).sqrt()
  size = min(framing.frame_size, framing.sample_count - start)
  sample + source * faded(opening, level, closing, at - start, size)
}

spec fn faded(opening: F64, middle: F64, closing: F64, at: Int, size: Int) -> F64 {
  position = F64(2 * at + 1 - size) / F64(size)
  middle + ((if position < 0.0 { opening } else { closing }) - middle) * position.abs()
}

fn add_frame(edit mix: [F64], carrier: [F64], opening: F64, middle: F64, closing: F64) {
  require carrier.size == mix.size

  claim every at, sample in mix {
    identical(sample, (old mix)[at] + carrier[at] * faded(opening, middle, closing, at, mix.size))
  }

  for at, source in carrier {
    // This runs from -1 at the frame's opening edge to 1 at its closing edge.
    position = F64(2 * at + 1 - mix.size) / F64(mix.size)
    edge = if position < 0.0 { opening } else { closing }
    mix[at] += source * (middle + (edge - middle) * position.abs())
  }
}
