# Reviews

## 2027-01-09, at e599810
I found no wrong answer from `vocoder_vocode`. There are two small bugs in the caller, and one in
`vocoder_frame_count`. Below, speech.wav is what hosts/c/sample_speech.py writes.

### Bugs
1. **Sound after an ID3 tag is left out without warning.**
   - Input: two recordings joined, where the first ends in a tag.
     `{ cat speech.wav; printf TAG; head -c 125 /dev/zero; cat speech.wav; } > two.wav`, and then
     `make_stimulus two.wav s.wav a.csv`. An ID3v2 tag in place of the 128 bytes does the same.
   - Right answer: exit 1 and no files. NOTES.md says that a file which may hold more sound than its
     header counts is refused, and the same two recordings are refused without the tag.
   - What it did: exit 0, with a stimulus of the first 2 s of the 4 s.
2. **If an output is piped, the report is written into it.**
   - Input: `make_stimulus speech.wav s.wav /dev/stdout | cat > a.csv`, or
     `make_stimulus speech.wav /dev/stdout a.csv | cat > s.wav`.
   - Right answer: a refusal, since NOTES.md says that the caller won't use one file for an output and
     its report, or at least an output with nothing else in it. Both are refused with `>` for `| cat >`.
   - What it did: exit 0. The table ends with the row `level -25.3 dB, gain 0.3 dB, peak 0.286`, which a
     CSV reader takes for a frame, a band and a center. The WAV file has those 40 bytes after its samples,
     and the caller itself refuses it as "not a whole mono 16-bit PCM WAV file". So it can't be piped into
     itself, though it reads a good file from a pipe.
3. **A negative count of samples aborts the C program.**
   - Input: `vocoder_frame_count(-1, 128)`, as when a program passes on the -1 of a read that failed.
   - Right answer: a refusal, as a frame size of -1 gets. README.md says that bad numbers are refused, and
     this isn't among the things that it says abort. Only the generated header gives the range.
   - What it did: printed "the host's value isn't a valid Size", and aborted the process.

### Gaps, for the owner to decide
README.md or NOTES.md names each of these, so none is a bug. I tried them, and they could hurt a study.
- **Padding a recording that has an offset makes its stimulus louder.** I took the speech at a tenth of
  its size, added an offset of 3% of full scale, and then put 0.5 s of zeros at each end. Its level was
  -36.4 dB, against -47.1 dB without the offset. NOTES.md warns only of a step in the envelopes, and
  README.md doesn't advise taking out an offset before padding or joining recordings.
- **A hole can be shallow, and short frames make it more so.** With the settings of README.md's table,
  disabling band 7 took 6 dB from that band of the speech. With frames of 32 samples it took 3 dB, and
  with 16 it took 2 dB. README.md gives depths only for frames of 128.
- **Peaks between samples.** The speech times 2.35, with `--bands 22 --keep 4 --pre-emphasis 0.95 --seed 10`,
  was accepted with a peak of 0.991, and reached 1.07 between samples. README.md's 3 dB of headroom is enough.
- **The gain has no limit.** `--low 7800 --high 7950 --bands 2` raised what little the speech has there
  by 32 dB, and exited with 0.
- **A failed write can leave a mismatched pair.** With the activity's folder missing, the caller exited
  with 1 after it had replaced an earlier stimulus.

### What I tried
- 3,000 random conditions from C, at 8 to 96 kHz, with edges, places, shifts, smearing, pre-emphasis and
  offsets, on noise, sines, clicks, ramps and silence. The levels, peaks, drives and repeats were right. In
  2,130 of them I compared one band's envelope with a filter of my own that works on the spectrum, and
  they agreed to 2e-12 of the level.
- 20,000 conditions with NaNs, infinities and the largest and smallest numbers. None aborted, and no
  refusal touched a buffer. Valgrind found nothing in 150 of them.
- The pre-emphasis ticket's pair, a k at and just past each limit, and a k of 0.95 and 1 on hum, drift and
  speech that's cut off. Recordings of 0, 1 and 2 samples, and frames from 1 sample to the largest.
- Noise in 88 places of 100 Hz or more, at 11 sample rates. At most 0.17% of its power lay outside.
- The samples were the same with subnormal floats flushed to zero, and on Valgrind's simulated processor.
- 1,024 bands took under 3 s on the speech. Ten minutes at 48 kHz with 22 bands took 19 s and 600 MB.

## 2027-01-09, a second review, at b718cc2
I found no new bug. The code hasn't changed since the review above, so its three bugs are still open. I
looked where it didn't: at the sound that's played, the C boundary, the release build and WAV headers.

**One more input for bug 1.** It also happens if the tag is in a proper chunk named `ID3 `, though not in
one named `id3 `. With
`{ cat speech.wav; printf 'ID3 \012\0\0\0ID3\3\0\0\0\0\0\0'; cat speech.wav; } > two.wav`, the caller
should refuse, but it exited with 0 and a stimulus of the first 2 s of the 4 s.

### Gaps, for the owner to decide
An owner could fairly have wanted each of these, so I don't count them as bugs. The first ones matter most.
- **A steady tone on a band's edge can flutter.** I gave it 2 s of a 1000 Hz sine of amplitude 0.1 at
  48 kHz, as one might to calibrate, with `--edges 250,500,1000,2000,4000 --spacing logarithmic --keep 1
  --tones`. The kept band changed 198 times in 250 frames. At 44.1 kHz it changed 196 times, and at 16 kHz
  only near the ends. NOTES.md says that either band may win, but not that they may take turns.
- **A channel that's kept only briefly plays below its drive,** because of its fades. For white noise in 16
  linear bands, the sound before the gain was 3.7 dB below the drives with 1 kept, 2.4 dB with 4, and 0.1 dB
  with all. So the table can overstate what was heard. The speech's hiss lost at most 1 dB against its vowels.
- **In a very short recording, a narrow noise's RMS level isn't 1,** though README.md says so with no
  exception. Over 200 seeds and 0.1 s, the noise for 100 to 158 Hz, which is the default band 0, was from
  6.0 dB too low to 2.6 dB too high. At 0.4 s it was right, but that for 100 to 120 Hz was still up to
  2.7 dB off. So the seed can change a brief vowel's balance. The whole stimulus's level is still matched.
- **One more sample can end a stimulus with a click.** Over seeds 0 to 49, the last sample was at most
  0.0013 for the speech's first 4,480 samples, which are 35 whole frames. For its first 4,481 it reached
  0.16. NOTES.md names this, but README.md doesn't advise cutting gated speech at a whole frame.
- **The choice in a pause comes from rounding.** I put 1 s of zeros after the speech and kept 4. Adding 100
  to each 16-bit sample changed the kept channels in 38 of the 375 frames, and bands 14 and 15 were often
  kept in the silence. So a count of how often each channel is kept should leave out the pauses.
- **Two equal calls don't give the same bytes of activity.** Every field is the same, but the 6 bytes of
  padding in each `vocoder_Channel` aren't. A program that checks a repeat by `memcmp`, or by a hash of the
  buffer, will see a difference. The stimulus's bytes are the same.
- **The caller doesn't check a header's bytes per sample.** A file that said 16 bits in 4 bytes gave exit 0
  and a stimulus twice as long. I made that file by hand, and know of no recorder that writes one.
- **One new path for both outputs leaves a file.** `make_stimulus speech.wav same same` exited with 1, but
  left the stimulus in `same`.

### What I tried
- `stet release`, as README.md advises for a study. It passed, and its files were byte for byte those of
  `stet build` in 15 conditions.
- Buffers at 32 alignments, that touch, and that overlap. A thread with 80 KB of stack, floating-point
  traps, and a caller in C++. Memory in use didn't grow over 3,000 calls, some of them refused.
- `vocoder_TRY` with a bad spacing or carrier, and under 461 limits on memory. The 397 calls that ran out
  left both buffers and the rounding mode alone, and the rest gave the right samples.
- The noises of 10 seeds in 4 channels were unrelated, with no correlation over 0.02. One of 30 s didn't
  repeat, and its level was steady to 0.3 dB. Five filters, narrow and wide, were 3.0 dB down at each edge.
- Each band's hole with 4, 8 and 16 kept, and with tones, smearing, a shift and pre-emphasis. With noise and
  16 kept, the depths were within 1 dB of README.md's table for the speech.
- Dividing a recording by just over its refusal's peak made it fit, in each of 300 conditions.
- 19 layouts of WAV file, 1,500 damaged headers under the address and undefined-behavior sanitizers, and a
  file cut at every byte. Nothing crashed, and each cut file was refused. The check on what follows the
  samples caught every count that left out some of the speech, at 11 levels.
- Times for long silences, frames of 1 sample, bands next to 0 Hz and half the sample rate, and absurd counts.
  The slowest was 9 s, for 3 s at 192 kHz in 128 logarithmic bands from 20 Hz.
