# Notes

## Open questions about the spec
- **Should smearing reach a disabled channel?** Here it doesn't, so a disabled channel is a dead
  region that plays nothing. An electrode that's merely switched off would still get its neighbors'
  spread.
- **Does smearing count against the number of channels to keep?** Here it doesn't. Channels are
  chosen first and smeared afterward, so with smearing more bands can sound than were kept.
- **Which level is "the original level"?** Here it's the unweighted RMS of the whole recording,
  including its pauses and whatever lies outside the bands. So losing channels makes the rest louder.

## Rules that must always hold
1. Each frame keeps the strongest enabled channels, and never more than I asked for.
2. When two channels are equally strong, the lower band wins.
3. A channel that I disabled is never heard, and without smearing nor is one that its frame dropped.
4. The same recording, settings and seed give me every sample again, exactly.
5. A stimulus has the level of its recording, and never clips. If it can't do both, it's refused.
6. A refusal leaves my stimulus and activity buffers as they were.
