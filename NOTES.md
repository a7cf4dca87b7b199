# Notes

## Open questions about the spec
There are none.

## Rules that must always hold
1. Each frame keeps the enabled channels whose reported envelopes are highest, and never more than I
   asked for.
2. When two channels are equally strong, the lower band wins.
3. A channel that I disabled is never heard, and without smearing nor is one that its frame dropped.
4. The same recording, settings and seed give me every sample again, exactly.
5. A stimulus has the level of its recording, and never clips. If it can't do both, it's refused.
6. A refusal leaves my stimulus and activity buffers as they were.
7. A channel's noise stays in its place, so one that I disable leaves a hole there.
8. Adding a constant to a recording changes neither its level nor its envelopes, beyond rounding.
9. Where a channel plays never changes its envelope, whether it's kept, or its drive.
10. A pre-emphasis of 0 changes neither the activity nor any sample.
11. Every noise has an RMS level of 1 over its recording's length, however brief that is.
12. When the caller exits with 0, each output holds just what it should, for the whole recording. When it
    exits with 1, it has made no mismatched pair.
13. Counting frames never aborts my program, whatever the numbers.

## Other rules
- A frame keeps its full number of channels even in silence. In a silent recording the lowest enabled
  ones win the tie. In a pause, taking out the offset can leave envelopes as small as rounding errors,
  and then those decide.
- The offset is one number for the whole recording. So a recording that begins or ends away from its
  mean, as one that drifts does, still has a step there, which its envelopes show.
- With a pre-emphasis of k, the bands are fed x[n] − k × x[n − 1], and the reported envelopes are of that.
  By rule 8, x is the recording without its offset, and it's that x which counts as 0 before the first
  sample. Nothing is added after the last.
- By rule 5, the level to match is the recording's before any pre-emphasis. The lift isn't undone, so the
  stimulus is brighter, and the report's gain makes up for what the envelopes lost.
- A pre-emphasis that's below 0, above 1 or NaN is refused, even for a silent or empty recording. The
  caller reads `nan` and `inf` as numbers, so they exit with 1 and not with the usage.
- Only exactly equal envelopes tie. For a tone on the edge between two bands, either may win.
- A short last frame has a short fade, and one of a single sample has none. So the stimulus of a
  recording that's cut off in mid-sound may end abruptly too.
- Asking to keep more channels than are enabled keeps all the enabled ones.
- A band may be listed as disabled twice. Its envelope is still measured and reported.
- Smearing doesn't reach a disabled channel, which is a dead region that plays nothing.
- Smearing doesn't count against the number to keep. Channels are chosen first and smeared afterward,
  so more bands can sound than were kept.
- Apart from the offset, the level is the unweighted RMS of the whole recording, with its pauses and
  whatever lies outside the bands. So losing channels makes the rest louder.
- The gain has no limit. If the enabled bands hold almost nothing, that's still raised to the
  recording's level, and only the report's gain shows it.
- Smearing counts channels of distance, even across a gap between their places.
- The seed changes only the carriers, and never the activity. Each channel has a noise of its own.
  Conditions with the same places, seed, sample rate and length share their carriers, whatever bands feed
  them and whichever channels are kept, disabled or smeared. A place's center depends on the spacing, so
  to share tones they need the same spacing too.
- A recording whose samples are all equal is silent, even if it has only one. A silent or empty
  recording gives a silent or empty stimulus, with a level of 0 and a gain of 1. A recording with sound
  is refused if no channel can play.
- A recording whose level is so near the smallest float that rounding would move its stimulus's by a
  part in a million is refused as too quiet. That only happens at a level under 1e-38.
- A sample of exactly -1 or 1 isn't clipping, and nor is a peak between samples. The recording itself
  may go beyond full scale, but may not hold an infinity or a NaN.
- The bands must lie strictly between 0 Hz and half the sample rate. A band is refused if its filter
  would ring for more than 2^22 samples, as one narrower than about 0.12 Hz does at 48 kHz.
- I may list two or more rising edges in place of a range and a count. Beside them, each of `low_hz`,
  `high_hz` and `band_count` must agree with them exactly or be 0, which is how C leaves a field out. In
  the same way, an empty list of edges or of places means that none were given.
- A channel plays in its band, unless I give a place for every channel. Places may touch or leave gaps,
  but may not overlap or be out of order. A finite shift moves their edges and centers along the cochlea.
- Every place must meet a band's limits both before and after the shift, even if its channel is disabled.
  The refusal names the lowest channel whose place misses them at either time. A fault in the bands is
  reported before one in the places, and a place that misses the limits before an overlap.
- A shift of 0 changes no sample. Nor does giving evenly spaced bands back as edges or as places, exactly
  as they were listed, even with tones.
- A 16-bit file matches the level within 0.1 dB. The caller rounds the stimulus without dither, and
  refuses one that would miss by more, as happens to speech below about -85 dB full scale. A refusal
  leaves its output files alone.
- After the samples, whatever begins with `TAG` is a version 1 tag, even if it could be a chunk's name.
  A version 2 tag is refused if a byte of its size has its top bit set, and only from version 2.4 on does
  its flag for a footer count.
- Any character device may be shared as a terminal may, but a block device counts as a file. A named pipe
  that brought the recording may then take an output.
- The caller writes into an old output and doesn't replace it, so its links and permissions stay.
- A pipe whose reader has left, or a limit on a file's size, is a failed write like any other.
- A named pipe is only opened when its turn comes, so after a failure its reader may still be waiting.
