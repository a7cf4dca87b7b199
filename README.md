# Speech Through Fewer Channels
This library makes stimuli for experiments on how much detail listeners need to understand speech. It's a
channel vocoder. It splits a recording into ear-like *bands*, and measures each band's changing loudness,
which is its *envelope*. In each short *frame* it keeps the strongest few, and their envelopes shape noise
or tones. A band and the sound that it shapes are a *channel*. You can disable channels, smear them into
their neighbors, or play them at other frequencies, as a cochlear implant does.

You get back the *stimulus*, and the *activity*, which says what each channel did in each frame. The
stimulus has the recording's RMS level, apart from any constant offset, and is refused if that would clip.
The same recording, settings and seed give every sample again.

The library is written in Stet, for C programs to call. It comes with a small C program, the *caller*,
which turns a WAV file into a stimulus and a table of its activity.

## Make a stimulus
You need `stet`, a C compiler and Python 3. Run these commands from this folder. They build the library and
the caller, write two seconds of synthetic speech, and make a stimulus that keeps 4 of its 16 bands.
```sh
stet build --lib c vocoder.stet -o dist/c
cc -O2 -iquote dist/c hosts/c/make_stimulus.c dist/c/libvocoder.a -pthread -lm -o dist/make_stimulus
python3 hosts/c/sample_speech.py dist/speech.wav
dist/make_stimulus --bands 16 --keep 4 --smear 12 --seed 7 dist/speech.wav dist/stimulus.wav dist/activity.csv
```
That prints `level -25.3 dB, gain -0.1 dB, peak 0.254`. Those are the recording's level, the gain that
brought the stimulus to it, and the stimulus's largest sample, where full scale is 1. You can play
dist/stimulus.wav, and dist/activity.csv has a row for each channel of each frame.

The caller takes any mono 16-bit PCM WAV file in place of the synthetic speech, and lists its options when
it's run with no arguments. For a study, write `stet release` in place of `stet build`, which proves the
claims and runs the tests first.

## Call it from C
This program makes a stimulus from a rising tone, and prints the bands that one of its frames keeps.
```c
#include "vocoder.h"
#include <math.h>
#include <stdio.h>

enum { SAMPLES = 16000, FRAME_SIZE = 128, BANDS = 8 };
enum { CHANNELS = (SAMPLES + FRAME_SIZE - 1) / FRAME_SIZE * BANDS };
static float recording[SAMPLES], stimulus[SAMPLES];
static vocoder_Channel activity[CHANNELS];

int main(void) {
  for (int at = 0; at < SAMPLES; at++) recording[at] = 0.1 * sin(0.05 * at + 4e-5 * at * at);

  int64_t disabled[] = {3};
  vocoder_Settings settings = {
      .layout = {.sample_rate_hz = 16000, .low_hz = 100, .high_hz = 7000,
                 .band_count = BANDS, .spacing = vocoder_Spacing_greenwood},
      .frame_size = FRAME_SIZE,
      .keep = 2,
      .disabled = {.data = disabled, .size = 1},            // Leave this out to enable them all.
      .smear_db_per_band = {.is_some = true, .value = 12},  // Leave this out for no smearing.
      .carrier = vocoder_Carrier_noise,
      .seed = 7,
  };

  vocoder_ReportOrProblem result = vocoder_vocode(
      (vocoder_F32Slice){recording, SAMPLES}, &settings,
      (vocoder_MutableF32Slice){stimulus, SAMPLES}, (vocoder_MutableChannelSlice){activity, CHANNELS});
  if (result.kind == vocoder_ReportOrProblem_failed) {
    vocoder_Text reason = vocoder_explain(&result.failed);
    fprintf(stderr, "%.*s\n", (int)reason.size, reason.data);
    vocoder_drop_Text(&reason);
    return 1;
  }

  for (int band = 0; band < BANDS; band++) {
    if (activity[100 * BANDS + band].is_kept) printf("frame 100 keeps band %d\n", band);
  }
}
```
Compile it as the caller was compiled above. dist/c/vocoder.h documents every field and refusal.
`vocoder_frame_count` helps to size the activity, and `vocoder_list_bands` gives the bands' frequencies.

Samples are mono floats, with full scale at -1 and 1. Calls share nothing, so threads may make them at
the same time. Bad numbers and wrong buffer sizes are refused. But overlapping buffers, a spacing or a
carrier that isn't one of the header's, or a lack of memory aborts the process, unless the call is
inside `vocoder_TRY`.

To compare two calls' activity, compare its fields. Its padding bytes differ between equal calls, so `memcmp`
or a hash of the buffer would see a difference.

With 22 noise bands at 48 kHz, a 3 s sentence took 0.14 s on one core, and ten minutes took 20 s and
600 MB.

## How the sound is made
The recording's *offset*, which is the mean of all its samples, is left out first. Its *level* is its RMS
about that mean. So a recording whose samples are all equal is a silent one. The sound is then made in
these steps.

1. **Bands** run between the given edges, or are equally wide on the Greenwood, ERB, logarithmic or linear
   scale. A band's or a place's center is halfway on that scale. Each band is a Butterworth band-pass from
   a fourth-order prototype, run forward and backward. So it has no delay, is 3 dB down at its edges, and
   falls 48 dB an octave.
2. **An envelope** is the band's RMS level under a triangular window that's two frames wide. So the
   frame size sets how fast it can change.
3. **Each frame keeps** its strongest enabled channels, with ties going to the lower band.
4. **Smearing** adds each kept channel's power to every enabled band, less the given decibels for each
   band of distance. The result is the channel's *drive*.
5. **A place** is the range where a channel plays, which is its band unless you say otherwise. A shift takes
   each of its edges and its center from f to (f + 145.552) × 10^(0.06 × mm) − 145.552, whatever the spacing.
6. **A carrier** is a tone at the place's center, or noise that's flat between its edges and ends there,
   with no gap between places that touch. For a place of 100 Hz or more, under 0.5% of a ten-second noise's
   power lies outside the edges. A narrower one spills more, such as 2% at 5 Hz. A noise has an RMS level
   of 1 over the recording's length, however narrow or brief it is, and a tone has that over whole cycles.
   The carrier is multiplied by the drive, which fades in and out inside the frames that have any. It isn't
   filtered again, so a moving envelope widens a place a little, most of all a narrow one, and more with
   shorter frames.
7. **One gain** brings the sum to the recording's level.

## Give the higher formants a channel
Speech is strongest at low frequencies, so when few channels are kept they nearly all go there. A
*pre-emphasis* of k, from 0 to 1, lifts the high frequencies before they're chosen. The bands are fed

    x[n] − k × x[n − 1]

in place of each sample x[n]. Here x is the recording without its offset. The sample before its first counts
as 0, and nothing is added after its last. The default k is 0, which changes nothing, and 0.95 is a usual
value at 16 kHz. The formula is the same at every sample rate, so the same k lifts a given frequency
differently at another.
```sh
dist/make_stimulus --bands 22 --keep 4 --pre-emphasis 0.95 --seed 7 \
  dist/speech.wav dist/lifted.wav dist/lifted.csv
```
That prints `level -25.3 dB, gain 5.3 dB, peak 0.398`. In C, add `.pre_emphasis = 0.95` to the settings.

The reported envelopes are those of what the bands were fed, and the choice and the drives go by them. The
lift isn't undone, so the stimulus is brighter. Its level is still that of the recording as you gave it.

## Simulate an implant's map
You can list the bands' *edges* in place of a range and a count. Each channel plays at its *place*, which
is its band unless you give a low and a high frequency for every channel. Places may touch or leave gaps,
but may not overlap or be out of order. A *shift* moves them all along the cochlea by a finite number of
millimeters, and a positive one raises them.
```sh
dist/make_stimulus --edges 250,500,1000,2000,4000 --spacing logarithmic --shift 3 --keep 2 --seed 7 \
  dist/speech.wav dist/shifted.wav dist/shifted.csv
```
That prints `level -25.3 dB, gain 1.4 dB, peak 0.367`. In the activity table, `center_hz` is the center of
a channel's band, and `played_hz` is that of its final place. Here they're 353.6 and 609.9 for channel 0.

**Shifting upward needs room below half the sample rate.** Every place has to meet a band's limits both
before and after the shift, even if its channel is disabled, and nothing is trimmed to fit. At 16 kHz the
default bands can rise by 0.9 mm, but not by 1. For more, end the bands lower, or use a recording with a
higher sample rate. Shifting downward needs room above 0 Hz in the same way.

In C, these settings do what `--edges 250,500,1000 --places 400:800,900:1500 --shift 1` does:
```c
double edges[] = {250, 500, 1000};
vocoder_Place places[] = {{.low_hz = 400, .high_hz = 800}, {.low_hz = 900, .high_hz = 1500}};
settings.layout = (vocoder_Layout){.sample_rate_hz = 16000, .edges_hz = {.data = edges, .size = 3}};
settings.placement = (vocoder_Placement){.places = {.data = places, .size = 2}, .shift_mm = 1};
```
Beside edges, leave the range and the count as 0, or make them agree. There's one band fewer than there
are edges, so size the activity for that. `vocoder_list_places(&settings.layout, &settings.placement)` gives
each channel's final place without a recording. Free its list with `vocoder_drop_BandList`.

## Preparing a study
- **Filter out hum and rumble first.** Apart from the offset, the level is the whole recording's, with
  its pauses and whatever lies outside the bands. So hum and rumble count, and make the stimulus louder.
- **Take out an offset before you pad or join recordings.** The offset is one number for the whole recording,
  so a change in it counts as sound. Zeros around quiet speech with an offset of 3% of full scale raised its
  level by 10.5 dB.
- **Cut gated speech at a whole frame.** A short last frame has a short fade, and one of a single sample has
  none, so the stimulus may end with a click. Over 50 seeds, with frames of 128, the last sample reached
  0.0013 for a recording of 4,480 samples, and 0.16 for one of 4,481.
- **Leave some headroom.** Only the samples are checked for clipping, and a converter's output can peak
  between them. One stimulus whose samples peaked at 0.996 reached 1.009. Keeping the report's peak
  under 0.7 leaves 3 dB.
- **Don't take a drive for what was heard.** A channel that's only kept briefly plays below its drive, because
  of its fades. It lost about 4 dB for white noise with 1 of 16 linear bands kept.
- **Don't rely on the choice where it's close.** Rounding can decide it in a pause, so leave the pauses out
  when you count how often a channel is kept. Two bands may take turns at a steady tone on their edge.
- **Measure the holes that you rely on.** A hole is shallowest at its edges, and next to a much stronger
  channel, whose moving envelope spreads some sound into it. The same goes for a gap between places.
  Short frames make holes shallower. With frames of 128, 32 and 16 samples, band 7's in the sample speech was
  5.9, 2.7 and 1.7 dB deep, in a separate measurement from the one below.

These are the depths that were measured, in decibels, with one band disabled. They compare the power in
that band with and without it, before the gain. The settings were 16 kHz, 16 Greenwood bands from 100 to
7000 Hz, all kept, frames of 128 samples, noise, no smearing and seed 7, with each channel in its band.

| Band | Edges in Hz | 8 s of white noise: whole band | Middle half | Sample speech: whole band | Middle half |
|-:|-|-:|-:|-:|-:|
| 0 | 100 to 158 | 18 | 20 | 31 | 38 |
| 1 | 158 to 229 | 15 | 18 | 3 | 21 |
| 2 | 229 to 316 | 17 | 21 | 26 | 47 |
| 3 | 316 to 425 | 18 | 23 | 13 | 40 |
| 4 | 425 to 559 | 19 | 26 | 20 | 44 |
| 5 | 559 to 724 | 20 | 29 | 21 | 49 |
| 6 | 724 to 927 | 22 | 33 | 21 | 51 |
| 7 | 927 to 1179 | 23 | 37 | 7 | 35 |
| 8 | 1179 to 1490 | 25 | 41 | 19 | 40 |
| 9 | 1490 to 1873 | 26 | 45 | 15 | 45 |
| 10 | 1873 to 2347 | 28 | 47 | 32 | 66 |
| 11 | 2347 to 2931 | 31 | 51 | 26 | 63 |
| 12 | 2931 to 3652 | 30 | 55 | 24 | 64 |
| 13 | 3652 to 4543 | 31 | 58 | 10 | 45 |
| 14 | 4543 to 5643 | 32 | 62 | 20 | 56 |
| 15 | 5643 to 7000 | 36 | 68 | 36 | 74 |

## The caller's files
The recording may be a file or a pipe. It's refused if it's shorter than its header says, or may hold more
sound than its header counts, as two joined recordings do. The caller doesn't check a header's bytes per
sample, so it misreads a file that says it holds 16 bits in 4 bytes.

Only zeros, ID3 tags and chunks may follow its samples, in any order. A version 1 tag begins with `TAG` and
covers 128 bytes, and a version 2 tag covers what it declares, with any footer. A chunk, such as `LIST` or
`ID3 `, covers the size that it declares, and may not be `data` or `RIFF`. Anything else is refused, and so
is a chunk or a tag that's cut short.

The caller rounds the stimulus to 16 bits, without dither. It refuses one that's so quiet that this would
shift its level by over 0.1 dB, as happens to speech below about -85 dB full scale.

An output may be an ordinary file, a link, a named pipe or a device. The stimulus is written and closed
before the table, so one reader can take two named pipes in turn. The report goes to standard output.
No two of those three may share a file or a pipe, by whatever names, and none may go to the recording's
file. They may share a terminal or the null device.

Bad usage exits with 2, and any other failure with 1. A failure never leaves a stimulus beside another run's table:
- If it refuses the recording or the settings, an output can't be opened, or a file or a pipe is shared,
  it writes to no output and leaves no new file.
- If writing fails, as on a full disk, it removes the files that it made and empties the other ordinary
  outputs. So **an old pair at those paths is lost.**
- If only the report can't be printed, the whole new pair may be left.

## What's proved
`stet prove` shows that these statements hold for every input. They're about the library, and none is about
the caller. They rest on some calculations that are only tested, which the last section lists first.

These hold for every call of `vocoder_vocode` that returns:
- **The choice.** Each frame keeps as many channels as were asked for, or all the enabled ones if there
  are fewer. They're the enabled channels with the highest envelopes, and a tie goes to the lower band.
- **The envelopes.** Each is the one that was measured for its band and frame. The seed, the carrier and
  which channels are kept, disabled or smeared don't change it.
- **Pre-emphasis.** Every band is fed the recording without its offset, put through x[n] − k × x[n − 1].
  A k of 0 leaves that signal exactly as it is. A k outside 0 to 1, or NaN, is always refused, and no other
  is refused as a bad pre-emphasis.
- **The drives.** A disabled channel's drive is zero. Without smearing, so is a dropped channel's, and a
  kept channel's is its envelope. With smearing, only the kept channels' envelopes feed the drives.
- **Places don't change the activity.** Each channel's envelope, whether it's kept and its drive are the
  same for any places and shift that are accepted.
- **What's heard.** Each sample is the report's gain times a sum of carriers, each shaped by its own
  channel's drives. A disabled channel is never in that sum, and without smearing nor is one that the
  sample's frame dropped. A frame with no drive is exactly silent.
- **Silence.** A recording whose samples are all equal gives an exactly silent stimulus, with a level and
  a peak of 0 and a gain of 1.
- **The carriers.** Conditions with the same final places and centers, kind of carrier, seed, sample rate
  and length share their carriers, whatever bands feed them and whichever channels are kept, disabled or
  smeared.
- **Refusals.** A refused call leaves the stimulus and the activity as they were, and its reason is true.
  Bad settings, buffer sizes or samples are always refused as such. Good ones are refused only if the
  recording has sound, and the stimulus would be silent, would clip, or would miss the level once it's
  rounded to floats. A refusal for clipping gives the peak that the stimulus would have had.

These hold for the other calls:
- `vocoder_frame_count` gives just enough frames for any count of samples from 0 to 2^56. It refuses any
  other count as a bad count of samples, and a frame size below 1 ahead of that. It never aborts.
- `vocoder_list_bands` gives one band for each that was asked for, with exactly the edges that were given,
  if any were. It refuses every bad layout, and only those, for a true reason.
- `vocoder_list_places` gives one place for each channel, strictly between 0 Hz and half the sample rate.
  If there's no shift, they're exactly the given places, or else the bands, and none overlaps the next.
  It refuses every bad layout, place or shift, and only those, for a true reason. If the reason is that a
  place is too narrow, low or high, it names the lowest such channel, before or after the shift.
  `vocoder_vocode` refuses whatever it does, for the same reason.

## What's checked on every call
A stimulus is refused unless its samples lie in -1 to 1, and it has the recording's level to a part in a
million. An envelope of NaN would abort the process before any channel was chosen by it. It isn't proved that
any call but `vocoder_frame_count` never aborts.

## What's only tested
`stet test --scripts` runs the tests. They use synthetic sounds, and no recorded speech.

The proofs and the checks take these calculations on trust:
- **The offset and the level.** Finding a recording's offset is only tested, and so is measuring the level of
  a recording or a stimulus.
- **The limits on a band.** Deciding that a band or a place is too narrow to filter, or too near 0 Hz or half
  the sample rate, is only tested. So it isn't proved that ordinary bands and places are accepted.
- **The bands and their envelopes.** The bands' frequencies and filters are compared with their published
  formulas. Envelopes and stimuli of up to 32 bands, or 5 with places or a shift, are compared with a slow,
  simple vocoder in plain.tests.
- **The places.** Tests check their centers, where a shift takes them, and that those which touch still do
  after it. It isn't proved that shifted places never overlap.
- **The carriers.** Tests check that a noise has a level of 1, fills its place and stays in it, and that a tone
  is a sine at its center. They also measure how deep a hole a missing carrier leaves.

These are only tested too:
- Smearing falls by the decibels that were asked for, and never weakens a kept channel.
- A silent recording's envelopes are 0.
- Adding a constant to a recording changes neither its level nor its envelopes, beyond rounding, whatever
  the pre-emphasis.
- A stimulus's level is within a part in ten million of its recording's, unless the samples are near the
  smallest float. The report's level and peak are right.
- A recording with sound is refused if no channel can play. The peak in a refusal for clipping is never
  infinite or NaN, and rounding can only spoil a level under 1e-38.
- Even bands give exactly the same samples when they're given back as edges or as places.
- A pre-emphasis of 0 gives the sample speech the activity and the samples that the library gave before it
  had one.
- A seed repeats every sample. That's tested against fixed hashes for up to 22 bands and ten seconds, on
  several threads, and in another rounding mode. The compiler checks that the library reads no clock, file or
  outside randomness.

All of the caller is only tested. For each option, its files are compared exactly with a direct call of the
library. It's given drawn runs of tags and chunks after the samples, and each kind of output, to see what it
accepts and what it leaves behind. A limit on a file's size and a full device stand in for a full disk.
