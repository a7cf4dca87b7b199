# Notes

## Open questions about the spec
There are none.

## Rules that must always hold
1. Each frame keeps the enabled channels whose reported envelopes are highest, and never more than I
   asked for. When two are equally strong, the lower band wins.
2. A channel that I disabled is never heard, and without smearing nor is one that its frame dropped.
3. Every noise stays in its place, so a channel that I disable leaves a hole there. It has an RMS level of 1
   over its recording's length, however brief that is.
4. The same recording, settings and seed give me every sample again, exactly. A pre-emphasis of 0, a shift of
   0, and even bands that I give back as edges or places, just as they were listed, change neither the
   activity nor any sample, even of a tone.
5. A stimulus has the level of its recording, and never clips. If it can't do both, it's refused.
6. A refusal leaves my stimulus and activity buffers as they were.
7. Adding a constant to a recording changes neither its level nor its envelopes, beyond rounding.
8. Neither the seed nor where a channel plays ever changes its envelope, whether it's kept, or its drive.
9. When the caller exits with 0, each output holds just what it should, for the whole recording. When it
   exits with 1, it has made no mismatched pair.
10. Counting frames never aborts my program, whatever the numbers.

## Other rules
- Only exactly equal envelopes tie. A frame keeps its full number of channels even in silence, so in a silent
  recording it keeps the lowest enabled ones.
- A band may be listed as disabled twice. Its envelope is still measured and reported.
- Smearing doesn't count against the number to keep, so more channels can sound than were kept. Its distances
  are counted in channels, even across a gap between their places.
- Each channel has a noise of its own.
- A recording that begins or ends away from its mean, as one that drifts does, has a step there, which its
  envelopes show.
- The level is unweighted, and the gain has no limit. So losing channels makes the rest louder. If the enabled
  bands hold almost nothing, that's still raised to the recording's level, and only the report's gain shows it.
- An empty recording, or one of a single sample, is a silent one.
- A stimulus's sample of exactly -1 or 1 isn't clipping. The recording may go beyond full scale, but may not
  hold an infinity or a NaN.
- The bands must lie strictly between 0 Hz and half the sample rate. A band is refused if its filter
  would ring for more than 2^22 samples, as one narrower than about 0.12 Hz does at 48 kHz.
- Edges must rise, and there must be at least two. An empty list of edges or of places means that none were
  given.
- A fault in the bands is reported before one in the places, and a place that misses a band's limits before an
  overlap.
- The caller reads `nan` and `inf` as numbers, so where one is refused it exits with 1 and not with the usage.
- After the samples, whatever begins with `TAG` is a version 1 tag, even if it could be a chunk's name.
  A version 2 tag is refused if a byte of its size has its top bit set, and only from version 2.4 on does
  its flag for a footer count.
- Any character device may be shared as a terminal may, but a block device counts as a file. A named pipe
  that brought the recording may then take an output.
- The caller writes into an old output and doesn't replace it, so its links and permissions stay.
- A pipe whose reader has left, or a limit on a file's size, is a failed write like any other.
- A named pipe is only opened when its turn comes, so after a failure its reader may still be waiting.
