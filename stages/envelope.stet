// Measures a band's changing loudness, as one level for each frame.

pub type FrameSize = Int where it >= 1

// Cuts a signal into frames of frame_size samples. The last one may be shorter.
pub data Framing { sample_count: Size, frame_size: FrameSize }

pub fn Framing.count(self) -> Size { @sample_count.ceil_div(@frame_size) }

// Returns the position of a frame's first sample, and the one just past its last.
fn Framing.bounds(self, frame: Int) -> (Size, Size) {
  require 0 <= frame < @count()

  claim result.0 < result.1 <= @sample_count

  start = frame * @frame_size
  (start, start + min(@frame_size, @sample_count - start))
}

// Returns the signal's RMS level around the middle of each frame. The window is a triangle two
// frames wide, since a frame with hard edges would beat against the waveform of a low band.
pub fn measure(signal: [F64], framing: Framing) -> List<F64> {
  require signal.size == framing.sample_count

  claim result.size == framing.count()

  List.filled_by(framing.count(), frame => {
    (start, end) = framing.bounds(frame)
    level_around(signal, start + end, framing.frame_size)
  })
}

// The middle is given in half samples, since it may fall inside a sample.
fn level_around(signal: [F64], twice_middle: Int, reach: FrameSize) -> F64 {
  require 0 < twice_middle < 2 * signal.size

  middle = twice_middle / 2
  var power = 0.0, total_weight = 0.0
  for at in middle - min(reach, middle)..middle + min(reach, signal.size - middle) {
    weight = F64(reach) - F64(2 * at + 1 - twice_middle).abs() / 2.0
    power += weight * signal[at] * signal[at]
    total_weight += weight
  }

  (power / total_weight).sqrt()
}
