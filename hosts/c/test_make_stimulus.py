"""Runs the built caller on WAV files, and checks what it writes."""
import array
import hashlib
import itertools
import math
import random
import struct
import unittest

from caller import CallerTest
from library import DEFAULTS, GAPPED, OCTAVES, call_library, list_places
from sample_speech import SPEECH, level_of, rms, write_wav

OCTAVES_OPTIONS = "--edges 250,500,1000,2000,4000 --spacing logarithmic"
GAPPED_OPTION = "--places 500:1000,1000:1500,3000:4000,4000:6000"

# Each spacing's scale as it was published.
SCALES = dict(
    greenwood=lambda hz: math.log10(hz / 165.4 + 0.88) / 0.06,
    erb=lambda hz: 21.4 * math.log10(4.37 * hz / 1000 + 1),
    logarithmic=math.log2,
    linear=lambda hz: hz,
)


def chunk(tag, contents):
    return tag + struct.pack("<I", len(contents)) + contents + bytes(len(contents) % 2)


def riff(*chunks):
    return chunk(b"RIFF", b"WAVE" + b"".join(chunks))


def format_chunk(encoding=1, bits=16, extra=b""):
    return chunk(b"fmt ", struct.pack("<HHIIHH", encoding, 1, 16_000, 2000 * bits, bits // 8, bits) + extra)


def extensible_chunk(encoding=1, bits=16):
    """Returns the newer form of a format, which names its encoding by a GUID."""
    guid = struct.pack("<I", encoding) + bytes.fromhex("00001000800000aa00389b71")
    return format_chunk(0xFFFE, bits, struct.pack("<HHI", 22, bits, 4) + guid)


ID3V1 = b"TAG" + bytes(125)


def id3v2(version, contents, flags=0):
    """Returns a tag, whose size has 7 bits in each byte. Only version 2.4 has a flag for a footer."""
    header = bytes([version, 0, flags, *(len(contents) >> shift & 0x7F for shift in [21, 14, 7, 0])])
    return b"ID3" + header + contents + (b"3DI" + header if version == 4 and flags & 0x10 else b"")


def draw_trailer(rng):
    """Returns a tag or a chunk that may follow the samples. What it holds may look like sound or like a tag."""
    size = rng.choice([0, 1, 127, 128, rng.randrange(400), 16_384 + rng.randrange(400)])
    filler = rng.choice([b"\0", b"RIFF", b"TAG", b"Title ", rng.randbytes(500)])
    contents, fields = ((filler * 20_000)[:count] for count in [size, 125])
    return rng.choice([
        b"TAG" + fields,
        id3v2(rng.choice([2, 3]), contents, rng.randrange(256)),
        id3v2(4, contents, rng.randrange(16) << 4),
        chunk(b"ID3 ", id3v2(3, contents * 2)),
        chunk(rng.choice([b"id3 ", b"ID32", b"LIST"]), contents * 2),
    ])


class MakeStimulusTest(CallerTest):
    def assert_same_level(self, stimulus, recording):
        self.assertEqual(len(stimulus), len(recording))
        self.assertAlmostEqual(20 * math.log10(rms(stimulus) / level_of(recording)), 0, delta=0.001)

    def assert_condition(self, options, **changes):
        """Checks all that the caller writes against a call of the library, with these changes to the defaults."""
        condition = DEFAULTS | changes
        recording = SPEECH[1000:5001]
        write_wav(self.recording, recording, rate=condition["rate"])
        (level, gain, peak), samples, channels = call_library(recording, condition)

        report = f"level {20 * math.log10(level):.1f} dB, gain {20 * math.log10(gain):.1f} dB, peak {peak:.3f}\n"
        self.assertEqual(self.assert_succeeds(options), report.encode(), options)

        expected = self.stimulus.with_name("expected.wav")
        write_wav(expected, array.array("h", (round(x * 32767) for x in samples)), rate=condition["rate"])
        self.assertTrue(self.stimulus.read_bytes() == expected.read_bytes(), f"the stimulus of {options!r}")

        places = list_places(condition)
        frames = self.read_frames(len(places))
        written = [[row[name] for name in ["envelope", "enabled", "kept", "drive"]] for rows in frames for row in rows]
        self.assertTrue(written == channels, f"the activity of {options!r}")

        scale = SCALES[condition["spacing"]]
        if condition["edges"]:
            edges = [scale(hz) for hz in condition["edges"]]
        else:
            start, end = scale(condition["low"]), scale(condition["high"])
            edges = [start + (end - start) * at / condition["bands"] for at in range(condition["bands"] + 1)]
        for frame, rows in enumerate(frames):
            for band, row in enumerate(rows):
                self.assertEqual((row["frame"], row["band"]), (frame, band))
                middle = (edges[band] + edges[band + 1]) / 2
                self.assertTrue(scale(row["center_hz"] - 0.051) < middle < scale(row["center_hz"] + 0.051), options)
                self.assertEqual(row["played_hz"], round(places[band][1], 1), options)

    def test_each_option_changes_its_own_setting_and_no_other(self):
        self.assert_condition("")
        for spacing in SCALES:
            self.assert_condition(f"--spacing {spacing}", spacing=spacing)
        self.assert_condition("--bands 22", bands=22)
        self.assert_condition("--low 187.5", low=187.5)
        self.assert_condition("--high 5000.5", high=5000.5)
        self.assert_condition("--keep 3", keep=3)
        self.assert_condition("--frame 77", frame=77)
        self.assert_condition("--disable 2 --disable 0 --disable 15", disabled=[2, 0, 15])
        self.assert_condition("--smear 4.5", smear=4.5)
        self.assert_condition("--smear 0", smear=0)
        self.assert_condition("--tones", carrier="tone")
        self.assert_condition("--seed 18446744073709551615", seed=2**64 - 1)
        self.assert_condition("--edges 187.5,313,5e3", low=0, high=0, bands=0, edges=[187.5, 313, 5000])
        self.assert_condition("--bands 2 --places 400.5:800,900:1500", bands=2, places=[(400.5, 800), (900, 1500)])
        self.assert_condition("--shift -1.5", shift=-1.5)
        for pre_emphasis in [0, 0.95, 1]:
            self.assert_condition(f"--pre-emphasis {pre_emphasis}", pre_emphasis=pre_emphasis)

    def test_options_work_together(self):
        self.assert_condition(
            "--seed 7 --tones --smear 12 --disable 4 --frame 300 --keep 2 --high 3500 --low 250 --bands 9 --spacing erb",
            rate=8000, low=250, high=3500, bands=9, spacing="erb", frame=300, keep=2, smear=12, carrier="tone",
            seed=7, disabled=[4],
        )

    def test_a_maps_options_work_together_and_the_last_of_each_counts(self):
        self.assert_condition(
            f"--places 1:2 --edges 1,2,3,4,5,6 --shift 9 {GAPPED_OPTION} --shift 1 {OCTAVES_OPTIONS} --tones --keep 2",
            **OCTAVES, places=GAPPED, shift=1, carrier="tone", keep=2,
        )

    def test_the_table_says_where_each_channel_was_measured_and_played(self):
        centers = [353.6, 707.1, 1414.2, 2828.4]
        for options, played in [(f"{GAPPED_OPTION} --shift 1", [833.4, 1427.8, 3998.9, 5646.3]), ("", centers)]:
            self.make(f"{OCTAVES_OPTIONS} {options}")
            header = self.activity.read_text().splitlines()[0]
            self.assertEqual(header, "frame,band,center_hz,envelope,enabled,kept,drive,played_hz")
            self.assertEqual(len(self.read_frames(4)), 250)
            for frame in self.read_frames(4):
                self.assertEqual([(row["center_hz"], row["played_hz"]) for row in frame], list(zip(centers, played)))

    def test_a_malformed_list_gives_the_usage(self):
        edges = ["250,,500", "", ",", "250,500,", ",250,500", "250:500", "250,500Hz"]
        places = ["500", "", "500:", ":500", "400,800", "400:800,", "400:800,900", "400:800:900", "400:800,,900:1500"]
        for options in [*(f"--edges={text}" for text in edges), *(f"--places={text}" for text in places), "--shift 1mm"]:
            with self.subTest(options=options):
                self.assert_refused("usage:", options, code=2)

    def test_edges_with_a_range_or_a_count_give_the_usage_even_if_they_agree(self):
        for other in ["--bands 1", "--bands 16", "--bands 0", "--low 250", "--high 500"]:
            self.assert_refused("usage:", f"--edges 250,500 {other}", code=2)
            self.assert_refused("usage:", f"{other} --edges 250,500", code=2)

    def test_a_bad_map_is_refused_for_its_bands_or_for_its_places(self):
        self.assert_refused("the bands need at least two edges", "--edges 500")
        self.assert_refused("the bands must lie", "--edges 500,8000")
        self.assert_refused("one place for each channel", "--places 400:800")
        self.assert_refused("channel 1's place", "--edges 250,500,1000 --places 400:900,800:1500")
        self.assert_refused("channel 15's place", "--shift 1 --disable 15")
        self.assert_refused("shift must be a finite number", "--shift nan")

    def test_a_shift_with_no_room_writes_neither_file(self):
        self.assert_refused("channel 15's place", "--shift 1", self.outputs)

    def test_pre_emphasis_gives_the_channel_to_a_weak_high_sine(self):
        angles = (math.tau * at / 16_000 for at in range(16_000))
        pair = (0.1 * math.sin(375 * angle) + 0.025 * math.sin(3000 * angle) for angle in angles)
        write_wav(self.recording, array.array("h", (round(x * 32767) for x in pair)))
        for option, band in [("--pre-emphasis 0.95", 3), ("", 0)]:
            self.make(f"{OCTAVES_OPTIONS} --keep 1 {option}")
            header = self.activity.read_text().splitlines()[0]
            self.assertEqual(header, "frame,band,center_hz,envelope,enabled,kept,drive,played_hz")
            kept = [[row["band"] for row in frame if row["kept"]] for frame in self.read_frames(4)]
            self.assertEqual(kept, [[band]] * 125)

    def test_a_bad_pre_emphasis_writes_neither_file(self):
        self.assert_refused("the pre-emphasis must be", "--pre-emphasis 1.5", self.outputs)
        for text in ["1.5", "-0.01", "inf", "nan"]:
            self.assert_refused("the pre-emphasis must be a number from 0 to 1", f"--pre-emphasis {text}")
        for option in ["--pre-emphasis much", "--pre-emphasis=", "--pre-emphasis 0,95", "--pre-emphasis 0.95x"]:
            self.assert_refused("usage:", option, code=2)

    def test_the_stimulus_and_the_default_frame_follow_the_recordings_rate(self):
        for rate, frame in [(22_050, 176), (44_100, 353), (96_000, 768)]:
            self.assert_condition("", rate=rate, frame=frame)

    def test_every_condition_has_the_recordings_level(self):
        for spacing in ["greenwood", "erb", "logarithmic", "linear"]:
            for options in ["", "--tones", "--keep 1", "--smear 6 --disable 3", "--bands 1 --low 50 --frame 77"]:
                self.assert_same_level(self.make(f"--spacing {spacing} {options}"), SPEECH)

    def test_a_written_stimulus_has_the_recordings_level_however_quiet_that_is(self):
        for lowered_db in range(0, 84, 3):
            recording = array.array("h", (round(x * 10 ** (-lowered_db / 20)) for x in SPEECH[:8000]))
            write_wav(self.recording, recording)
            for options in ["", "--tones --keep 1", "--smear 0", "--frame 8000"]:
                with self.subTest(lowered_db=lowered_db, options=options):
                    if self.call(options).returncode == 0:
                        self.assertTrue(10**-0.005 <= rms(self.make(options)) / level_of(recording) <= 10**0.005)
                    else:
                        # Rounding moves a sample by half a step at most, which is 0.1 dB of 44 steps.
                        self.assertLess(level_of(recording), 44)
                        self.assert_refused("too quiet", options)

    def test_a_written_stimulus_has_the_recordings_level_whatever_its_offset(self):
        for divisor, offset in itertools.product([1, 8, 200], [-20_000, -1, 40, 983]):
            with self.subTest(divisor=divisor, offset=offset):
                recording = array.array("h", (round(x / divisor) + offset for x in SPEECH[:8000]))
                write_wav(self.recording, recording)
                self.assertTrue(10**-0.005 <= rms(self.make()) / level_of(recording) <= 10**0.005)

    def test_a_recording_of_only_an_offset_gives_silence(self):
        for size, offset in itertools.product([1, 16_000], [-32_768, 1, 983]):
            with self.subTest(size=size, offset=offset):
                write_wav(self.recording, array.array("h", [offset]) * size)
                self.assertTrue(self.make() == array.array("h", [0]) * size)

    def test_an_offset_does_not_raise_quiet_speech(self):
        for offset in [0, 983]:
            write_wav(self.recording, array.array("h", (round(x / 8) + offset for x in SPEECH)))
            self.assertEqual(self.assert_succeeds("--seed 7").split(b",")[0], b"level -43.4 dB")

    def test_each_frame_keeps_its_strongest_enabled_channels(self):
        self.make("--keep 3 --disable 2 --disable 15")
        self.assertEqual(len(self.read_frames()), 250)
        for frame in self.read_frames():
            ranked = sorted(set(range(16)) - {2, 15}, key=lambda band: (-frame[band]["envelope"], band))
            self.assertEqual([row["band"] for row in frame if row["kept"]], sorted(ranked[:3]))
            self.assertEqual([row["band"] for row in frame if row["drive"]], sorted(ranked[:3]))

    def test_the_kept_channel_follows_the_hiss_and_each_vowel(self):
        self.make("--keep 1")
        kept_hz = [row["center_hz"] for frame in self.read_frames() for row in frame if row["kept"]]
        for frame, hz in [(9, 6000), (34, 270), (97, 570)]:
            self.assertLess(abs(math.log2(kept_hz[frame] / hz)), 0.25)

    def test_a_seed_repeats_its_stimulus(self):
        first = self.make("--seed 18446744073709551615")
        self.assertEqual(self.make("--seed 18446744073709551615"), first)
        self.assertNotEqual(self.make("--seed 1"), first)

    def test_the_sample_speech_gives_the_known_files(self):
        for options, expected in [
            ("", "0408cba35ab7021b"),
            ("--seed 7", "d770595df25b72ac"),
            ("--seed 7 --tones", "80fe6acf85c89c7a"),
            ("--seed 7 --bands 22 --keep 4 --pre-emphasis 0.95", "71ba15bdbd24dcee"),
        ]:
            both = b"".join(self.make_pair(options))
            self.assertEqual(hashlib.sha256(both).hexdigest()[:16], expected, options)

    def test_clipping_is_refused(self):
        # No noise can reach the level of a full-scale square wave without clipping.
        write_wav(self.recording, array.array("h", [32767] * 16 + [-32767] * 16) * 100)
        self.assert_refused("would clip")

    def test_a_stimulus_that_would_round_away_to_silence_is_refused(self):
        write_wav(self.recording, array.array("h", [1] + [0] * 100) * 300)
        self.assert_refused("too quiet")

    def test_bad_options_are_refused(self):
        self.assert_refused("below half the sample rate", "--high 8000")
        self.assert_refused("no band 16", "--disable 16")
        self.assert_refused("at least one sample", "--frame 0")
        for options in ["--seed -1", "--keep 2x", "--spacing bark", "--smear loud", "extra.wav"]:
            self.assert_refused("usage:", options, code=2)

    def test_a_damaged_or_stereo_recording_is_refused(self):
        whole = self.recording.read_bytes()
        for size in [0, 11, 30, 42, len(whole) - 1]:
            self.recording.write_bytes(whole[:size])
            self.assert_refused("not a whole mono")
        write_wav(self.recording, SPEECH, channels=2)
        self.assert_refused("not a whole mono")

    def test_a_recording_whose_header_was_never_finished_is_refused(self):
        # A recorder fills in the sizes when it closes the file, so a crash leaves them at zero.
        self.recording.write_bytes(riff(format_chunk(), chunk(b"data", b"")) + SPEECH.tobytes())
        self.assert_refused("not a whole mono")

    def test_no_sound_in_a_recording_is_left_out_without_warning(self):
        # The samples that are left out may begin with a pause, or look like a chunk's name.
        samples = (SPEECH[6000:9000] + array.array("h", b"LISTLIST") + SPEECH[3000:4000]).tobytes()
        for size in [*range(0, len(samples), 200), 6002, len(samples) - 8, len(samples) - 2]:
            first, rest = chunk(b"data", samples[:size]), samples[size:]
            layouts = {
                "neither size is finished": riff(format_chunk(), first) + rest,
                "only the file's size is finished": riff(format_chunk(), first, rest),
                "two chunks": riff(format_chunk(), first, chunk(b"data", rest)),
                "two files joined": riff(format_chunk(), first) + riff(format_chunk(), chunk(b"data", rest)),
            }
            for layout, contents in layouts.items():
                with self.subTest(size=size, layout=layout):
                    self.recording.write_bytes(contents)
                    self.assert_refused("not a whole mono")

    def test_tags_and_padding_after_a_recording_are_passed_over(self):
        expected = self.make()
        whole, notes = self.recording.read_bytes(), chunk(b"LIST", b"odd")
        for tail in [bytes(1), bytes(468), notes[:-1], notes[:-1] + notes, b"TAG" + b"\xff" * 125, b"ID3\3" + bytes(6)]:
            self.recording.write_bytes(whole + tail)
            self.assertEqual(self.make(), expected)

    def test_no_sound_after_an_id3_tag_is_left_out_without_warning(self):
        whole, usual = self.recording.read_bytes(), self.make_pair()
        tag = id3v2(3, bytes(300))
        for case, tail in enumerate([ID3V1, tag, id3v2(4, bytes(300), 0x10), chunk(b"ID3 ", tag), tag + ID3V1]):
            with self.subTest(case=case):
                self.recording.write_bytes(whole + tail)
                self.assertTrue(self.make_pair() == usual)
                for more in [whole, SPEECH.tobytes()]:
                    self.recording.write_bytes(whole + tail + more)
                    self.assert_refused("not a whole mono")

    def test_an_id3_tag_that_is_cut_short_is_refused(self):
        whole = self.recording.read_bytes()
        for tail in [b"TAG" + bytes(60), id3v2(3, bytes(300))[:-100]]:
            self.recording.write_bytes(whole + tail)
            self.assert_refused("not a whole mono")

    def test_whatever_follows_the_samples_covers_exactly_its_own_length(self):
        write_wav(self.recording, SPEECH[3000:3200])
        whole, expected = self.recording.read_bytes(), self.make("--bands 1")
        for seed in range(150):
            with self.subTest(seed=seed):
                rng = random.Random(seed)
                *others, last = (draw_trailer(rng) for _ in range(rng.randint(1, 3)))
                start = whole + b"".join(other + bytes(rng.choice([0, 0, 1, 50])) for other in others)
                self.recording.write_bytes(start + last + bytes(rng.choice([0, 0, 1, 50])))
                self.assertEqual(self.make("--bands 1"), expected)

                # It may not be a byte short or a byte long, and nothing that may be sound may follow it.
                cuts = [last[:-1], last[: rng.randrange(1, len(last))], last[: rng.randrange(1, 8)]]
                for end in [*cuts, *(last + more for more in [b"\1", whole, whole[36:], whole[44:]])]:
                    self.recording.write_bytes(start + end)
                    self.assert_refused("not a whole mono", "--bands 1")

    def test_an_id3_tags_size_has_7_bits_in_each_of_its_bytes(self):
        whole, expected = self.recording.read_bytes(), self.make()
        tag = id3v2(3, b"\xff" * (1 << 21 | 2 << 14 | 3 << 7 | 4))
        self.recording.write_bytes(whole + tag)
        self.assertEqual(self.make(), expected)

        # With an eighth bit set, there's no telling where the tag ends.
        for at in range(6, 10):
            self.recording.write_bytes(whole + tag[:at] + bytes([tag[at] | 0x80]) + tag[at + 1 :] + bytes(1 << 22))
            self.assert_refused("not a whole mono")

    def test_a_recording_in_another_encoding_is_refused(self):
        plain = [format_chunk(bits=8), format_chunk(bits=24), format_chunk(encoding=3), b""]
        extensible = [extensible_chunk(bits=24), extensible_chunk(encoding=3), extensible_chunk()[:-1] + b"?"]
        for header in [*plain, *extensible, format_chunk(encoding=0xFFFE)]:
            self.recording.write_bytes(riff(header, chunk(b"data", SPEECH[:6000].tobytes())))
            self.assert_refused("not a whole mono")

    def test_a_recordings_other_chunks_are_passed_over(self):
        expected = self.make()
        notes = chunk(b"LIST", b"odd")
        self.recording.write_bytes(riff(format_chunk(extra=bytes(2)), notes, chunk(b"data", SPEECH.tobytes()), notes))
        self.assertEqual(self.make(), expected)

    def test_a_recording_with_an_extensible_header_is_read(self):
        expected = self.make()
        self.recording.write_bytes(riff(extensible_chunk(), chunk(b"data", SPEECH.tobytes())))
        self.assertEqual(self.make(), expected)

    def test_the_stimulus_is_the_same_however_a_recording_is_laid_out_or_delivered(self):
        write_wav(self.recording, SPEECH[:3000])
        expected = self.make()
        formats = [format_chunk(), format_chunk(extra=bytes(2)), format_chunk(extra=bytes(31)), extensible_chunk()]
        others = [b"", chunk(b"JUNK", b""), chunk(b"LIST", b"data!"), chunk(b"bext", bytes(70_000))]
        for case, (header, before, after) in enumerate(itertools.product(formats, others, others)):
            contents = riff(before, header, before, chunk(b"data", SPEECH[:3000].tobytes()), after)
            self.recording.write_bytes(contents)
            for source in [self.recording, "/dev/stdin"]:
                with self.subTest(case=case, source=source):
                    self.stimulus.unlink(missing_ok=True)
                    self.assertEqual(self.make(recording=source, input=contents), expected)

    def test_a_long_recording_that_is_mostly_silence(self):
        recording = SPEECH * 45 + array.array("h", [0]) * (48_000 * 90)
        write_wav(self.recording, recording, rate=48_000)
        for option in ["", "--pre-emphasis 0.95"]:
            self.assert_same_level(self.make(f"--bands 22 --high 20000 {option}", timeout=None), recording)


if __name__ == "__main__":
    unittest.main()
