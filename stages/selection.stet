// Chooses the channels that a frame keeps.

// What one channel does in one frame. Its levels are RMS, on the same scale as the samples.
pub data Channel {
  // The band's level in the recording, which is what channels are chosen by.
  envelope: F64,
  is_enabled: Bool,
  is_kept: Bool,
  // The level that the band's carrier is played at, before the report's gain.
  drive: F64 = 0.0,
}

// The rule for one frame, whose channels run from the lowest band to the highest.
pub spec fn keeps_strongest(frame: [Channel], keep: Int) -> Bool {
  kept_count = frame.count(channel => channel.is_kept)
  kept_count == min(keep, frame.count(channel => channel.is_enabled)) and kept_are_strongest(frame)
}

// Each kept channel is enabled, and beats every enabled channel that isn't kept.
pub spec fn kept_are_strongest(frame: [Channel]) -> Bool {
  every winner, kept in frame {
    if kept.is_kept {
      kept.is_enabled and every loser, other in frame {
        if other.is_enabled and not other.is_kept { beats(frame, winner, loser) }
      }
    }
  }
}

pub spec fn beats(frame: [Channel], band: Int, other: Int) -> Bool {
  frame[band].envelope > frame[other].envelope
    or (frame[band].envelope == frame[other].envelope and band < other)
}

// Marks the strongest enabled channels as kept.
pub fn keep_strongest(edit frame: [Channel], keep: Int) {
  require keep >= 0
  require frame.all(channel => not channel.is_kept and not channel.envelope.is_nan())

  claim keeps_strongest(frame, keep)
  claim every band, channel in frame {
    identical(channel, Channel { ..(old frame)[band], is_kept: channel.is_kept })
  }

  for kept_count in 0..min(keep, frame.count(channel => channel.is_enabled)) {
    invariant frame.count(channel => channel.is_kept) == kept_count

    // Adding the strongest that's left never puts a weaker channel ahead of a stronger one.
    invariant kept_are_strongest(frame)

    band = strongest_left(frame) else panic("fewer channels are kept than are enabled")
    frame[band].is_kept = true
  }
}

fn Channel.is_left(self) -> Bool { @is_enabled and not @is_kept }

fn strongest_left(frame: [Channel]) -> Int? {
  proved require every channel in frame { not channel.envelope.is_nan() }

  claim is_strongest_left(frame, result, frame.size)

  var best: Int? = none
  for band, channel in frame {
    // The best so far beats every channel that has been passed.
    invariant is_strongest_left(frame, best, band)

    if not channel.is_left() { continue }

    // An equal level doesn't replace the best so far, so a tie goes to the lower band.
    if best is some(rival) and channel.envelope <= frame[rival].envelope { continue }
    best = band
  }

  best
}

// Whether `best` is the strongest channel that's left among the bands below `end`.
spec fn is_strongest_left(frame: [Channel], best: Int?, end: Int) -> Bool {
  band = best else return every other in 0..end { not frame[other].is_left() }
  0 <= band < end and frame[band].is_left() and every other in 0..end {
    if other != band and frame[other].is_left() { beats(frame, band, other) }
  }
}
