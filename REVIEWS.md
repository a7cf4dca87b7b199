# Reviews

## 2027-01-09, at e599810
I found no wrong answer from `vocoder_vocode`. There are two small bugs in the caller, and one in
`vocoder_frame_count`. Below, speech.wav is what hosts/c/sample_speech.py writes.

### Bugs
1. **Sound after an ID3 tag is left out without warning.**
   - Input: two recordings joined, where the first ends in a tag.
     `{ cat speech.wav; printf TAG; head -c 125 /dev/zero; cat speech.wav; } > two.wav`, and then
     `make_stimulus two.wav s.wav a.csv`. An ID3v2 tag in place of the 128 bytes does the same.
   - Right answer: exit 1 and no files. NOTES.md says that a file which may hold more sound than its
     header counts is refused, and the same two recordings are refused without the tag.
   - What it did: exit 0, with a stimulus of the first 2 s of the 4 s.
2. **If an output is piped, the report is written into it.**
   - Input: `make_stimulus speech.wav s.wav /dev/stdout | cat > a.csv`, or
     `make_stimulus speech.wav /dev/stdout a.csv | cat > s.wav`.
   - Right answer: a refusal, since NOTES.md says that the caller won't use one file for an output and
     its report, or at least an output with nothing else in it. Both are refused with `>` for `| cat >`.
   - What it did: exit 0. The table ends with the row `level -25.3 dB, gain 0.3 dB, peak 0.286`, which a
     CSV reader takes for a frame, a band and a center. The WAV file has those 40 bytes after its samples,
     and the caller itself refuses it as "not a whole mono 16-bit PCM WAV file". So it can't be piped into
     itself, though it reads a good file from a pipe.
3. **A negative count of samples aborts the C program.**
   - Input: `vocoder_frame_count(-1, 128)`, as when a program passes on the -1 of a read that failed.
   - Right answer: a refusal, as a frame size of -1 gets. README.md says that bad numbers are refused, and
     this isn't among the things that it says abort. Only the generated header gives the range.
   - What it did: printed "the host's value isn't a valid Size", and aborted the process.

### Gaps, for the owner to decide
README.md or NOTES.md names each of these, so none is a bug. I tried them, and they could hurt a study.
- **Padding a recording that has an offset makes its stimulus louder.** I took the speech at a tenth of
  its size, added an offset of 3% of full scale, and then put 0.5 s of zeros at each end. Its level was
  -36.4 dB, against -47.1 dB without the offset. NOTES.md warns only of a step in the envelopes, and
  README.md doesn't advise taking out an offset before padding or joining recordings.
- **A hole can be shallow, and short frames make it more so.** With the settings of README.md's table,
  disabling band 7 took 6 dB from that band of the speech. With frames of 32 samples it took 3 dB, and
  with 16 it took 2 dB. README.md gives depths only for frames of 128.
- **Peaks between samples.** The speech times 2.35, with `--bands 22 --keep 4 --pre-emphasis 0.95 --seed 10`,
  was accepted with a peak of 0.991, and reached 1.07 between samples. README.md's 3 dB of headroom is enough.
- **The gain has no limit.** `--low 7800 --high 7950 --bands 2` raised what little the speech has there
  by 32 dB, and exited with 0.
- **A failed write can leave a mismatched pair.** With the activity's folder missing, the caller exited
  with 1 after it had replaced an earlier stimulus.

### What I tried
- 3,000 random conditions from C, at 8 to 96 kHz, with edges, places, shifts, smearing, pre-emphasis and
  offsets, on noise, sines, clicks, ramps and silence. The levels, peaks, drives and repeats were right. In
  2,130 of them I compared one band's envelope with a filter of my own that works on the spectrum, and
  they agreed to 2e-12 of the level.
- 20,000 conditions with NaNs, infinities and the largest and smallest numbers. None aborted, and no
  refusal touched a buffer. Valgrind found nothing in 150 of them.
- The pre-emphasis ticket's pair, a k at and just past each limit, and a k of 0.95 and 1 on hum, drift and
  speech that's cut off. Recordings of 0, 1 and 2 samples, and frames from 1 sample to the largest.
- Noise in 88 places of 100 Hz or more, at 11 sample rates. At most 0.17% of its power lay outside.
- The samples were the same with subnormal floats flushed to zero, and on Valgrind's simulated processor.
- 1,024 bands took under 3 s on the speech. Ten minutes at 48 kHz with 22 bands took 19 s and 600 MB.
