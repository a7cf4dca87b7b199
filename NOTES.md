# Notes

## Open questions about the spec
- **How quiet should a disabled or dropped band be?** Here its carrier doesn't play, but its neighbors'
  noise reaches into it. With 16 bands all kept, disabling one lowered the sound in that band by only
  about 10 dB for a recording of white noise, and by 1.5 to 7.5 dB for synthetic speech. With tone
  carriers it was 19 dB or more. A study of spectral holes may need steeper carriers, or a stimulus
  that's filtered again. Either would change every seed's samples.
- **Should smearing reach a disabled channel?** Here it doesn't, so a disabled channel is a dead
  region that plays nothing. An electrode that's merely switched off would still get its neighbors'
  spread.
- **Does smearing count against the number of channels to keep?** Here it doesn't. Channels are
  chosen first and smeared afterward, so with smearing more bands can sound than were kept.
- **Which level is "the original level"?** Here it's the unweighted RMS of the whole recording,
  including its pauses and whatever lies outside the bands. So losing channels makes the rest louder,
  and so does a DC offset: one of 3% of full scale raised quiet speech by 13 dB. The alternative is to
  match only what lies in the bands.
- **Should the gain have a limit?** Here it has none. If the enabled bands hold almost nothing, that's
  still raised to the recording's level, and only the report's gain shows it. Bands above 7.8 kHz raised
  the little that synthetic speech has there by 33 dB. The alternative is to refuse above some gain.
- **Does a peak between samples count as clipping?** Here it doesn't, so a stimulus near full scale may
  still clip in a converter. One whose samples peaked at 0.996 reached 1.009 between them. The
  alternative is to look for such peaks, or to leave some headroom.
- **How closely should a 16-bit file match the level?** Here it's within 0.1 dB, or the caller refuses.

## Rules that must always hold
1. Each frame keeps the strongest enabled channels, and never more than I asked for.
2. When two channels are equally strong, the lower band wins.
3. A channel that I disabled is never heard, and without smearing nor is one that its frame dropped.
4. The same recording, settings and seed give me every sample again, exactly.
5. A stimulus has the level of its recording, and never clips. If it can't do both, it's refused.
6. A refusal leaves my stimulus and activity buffers as they were.

## Other rules
- A frame keeps its full number of channels even in silence, where the lowest enabled ones win the tie.
- Only exactly equal envelopes tie. For a tone on the edge between two bands, either may win.
- A short last frame has a short fade, and one of a single sample has none. So the stimulus of a
  recording that's cut off in mid-sound may end abruptly too.
- Asking to keep more channels than are enabled keeps all the enabled ones.
- A band may be listed as disabled twice. Its envelope is still measured and reported.
- The seed changes only the carriers, and never the activity. Each band has a noise of its own. A band's
  carrier doesn't depend on which channels are kept, disabled or smeared, so conditions with one seed
  share their noise.
- A silent or empty recording gives a silent or empty stimulus, with a gain of 1. A recording with sound
  is refused if no channel can play.
- A recording so near the smallest float that rounding would move its stimulus's level by a part in a
  million is refused as too quiet. That only happens at an RMS level under 1e-38.
- A sample of exactly -1 or 1 isn't clipping. The recording itself may go beyond full scale, but may not
  hold an infinity or a NaN.
- The bands must lie strictly between 0 Hz and half the sample rate. A band is refused if its filter
  would ring for more than 2^22 samples, as one narrower than about 0.12 Hz does at 48 kHz.
- The caller rounds the stimulus to 16 bits without dither. It refuses one whose level that would shift
  by more than 0.1 dB, as happens to speech below about -85 dB full scale. A refusal leaves its output
  files alone.
- The caller refuses a WAV file that's shorter than its header says, or that may hold more sound than
  its header counts. Other chunks, ID3 tags and zeros may follow the samples.
- The caller won't use one file for two of the recording, the stimulus, the activity and its report.
- If the caller can't write an output, it exits with 1, but may already have replaced the stimulus.
