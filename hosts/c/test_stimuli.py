"""Checks the level, the choice of channels and the repeats in the files that the built caller writes."""
import array
import hashlib
import itertools
import math
import unittest

from caller import CallerTest
from sample_speech import SPEECH, level_of, rms, write_wav


def hash_of_pair(pair):
    return hashlib.sha256(b"".join(pair)).hexdigest()[:16]


class LevelTest(CallerTest):
    def assert_same_level(self, stimulus, recording):
        self.assertEqual(len(stimulus), len(recording))
        self.assertAlmostEqual(20 * math.log10(rms(stimulus) / level_of(recording)), 0, delta=0.001)

    def test_every_condition_has_the_recordings_level(self):
        for spacing in ["greenwood", "erb", "logarithmic", "linear"]:
            for options in ["", "--tones", "--keep 1", "--smear 6 --disable 3", "--bands 1 --low 50 --frame 77"]:
                self.assert_same_level(self.make(f"--spacing {spacing} {options}"), SPEECH)

    def test_a_written_stimulus_has_the_recordings_level_however_quiet_that_is(self):
        for lowered_db in range(0, 84, 3):
            recording = array.array("h", (round(x * 10 ** (-lowered_db / 20)) for x in SPEECH[:8000]))
            write_wav(self.recording, recording)
            for options in ["", "--tones --keep 1", "--smear 0", "--frame 8000"]:
                with self.subTest(lowered_db=lowered_db, options=options):
                    if self.call(options).returncode == 0:
                        self.assertTrue(10**-0.005 <= rms(self.make(options)) / level_of(recording) <= 10**0.005)
                    else:
                        # Rounding moves a sample by half a step at most, which is 0.1 dB of 44 steps.
                        self.assertLess(level_of(recording), 44)
                        self.assert_refused("too quiet", options)

    def test_a_written_stimulus_has_the_recordings_level_whatever_its_offset(self):
        for divisor, offset in itertools.product([1, 8, 200], [-20_000, -1, 40, 983]):
            with self.subTest(divisor=divisor, offset=offset):
                recording = array.array("h", (round(x / divisor) + offset for x in SPEECH[:8000]))
                write_wav(self.recording, recording)
                self.assertTrue(10**-0.005 <= rms(self.make()) / level_of(recording) <= 10**0.005)

    def test_a_recording_of_only_an_offset_gives_silence(self):
        for size, offset in itertools.product([1, 16_000], [-32_768, 1, 983]):
            with self.subTest(size=size, offset=offset):
                write_wav(self.recording, array.array("h", [offset]) * size)
                self.assertTrue(self.make() == array.array("h", [0]) * size)

    def test_an_empty_recording_gives_files_with_only_their_headers(self):
        write_wav(self.recording, SPEECH[:0])
        self.assertEqual(self.assert_succeeds(), b"level -inf dB, gain 0.0 dB, peak 0.000\n")
        stimulus, table = self.read_pair()
        self.assertEqual((len(stimulus), stimulus), (44, self.recording.read_bytes()))
        self.assertEqual(table, b"frame,band,center_hz,envelope,enabled,kept,drive,played_hz\n")

    def test_an_offset_does_not_raise_quiet_speech(self):
        for offset in [0, 983]:
            write_wav(self.recording, array.array("h", (round(x / 8) + offset for x in SPEECH)))
            self.assertEqual(self.assert_succeeds("--seed 7").split(b",")[0], b"level -43.4 dB")

    def test_clipping_is_refused(self):
        # No noise can reach the level of a full-scale square wave without clipping.
        write_wav(self.recording, array.array("h", [32767] * 16 + [-32767] * 16) * 100)
        self.assert_refused("would clip")

    def test_a_stimulus_that_would_round_away_to_silence_is_refused(self):
        write_wav(self.recording, array.array("h", [1] + [0] * 100) * 300)
        self.assert_refused("too quiet")

    def test_a_long_recording_that_is_mostly_silence(self):
        recording = SPEECH * 45 + array.array("h", [0]) * (48_000 * 90)
        write_wav(self.recording, recording, rate=48_000)
        for option in ["", "--pre-emphasis 0.95"]:
            self.assert_same_level(self.make(f"--bands 22 --high 20000 {option}", timeout=None), recording)


class ChoiceTest(CallerTest):
    def test_each_frame_keeps_its_strongest_enabled_channels(self):
        self.make("--keep 3 --disable 2 --disable 15")
        self.assertEqual(len(self.read_frames()), 250)
        for frame in self.read_frames():
            ranked = sorted(set(range(16)) - {2, 15}, key=lambda band: (-frame[band]["envelope"], band))
            self.assertEqual([row["band"] for row in frame if row["kept"]], sorted(ranked[:3]))
            self.assertEqual([row["band"] for row in frame if row["drive"]], sorted(ranked[:3]))

    def test_the_kept_channel_follows_the_hiss_and_each_vowel(self):
        self.make("--keep 1")
        kept_hz = [row["center_hz"] for frame in self.read_frames() for row in frame if row["kept"]]
        for frame, hz in [(9, 6000), (34, 270), (97, 570)]:
            self.assertLess(abs(math.log2(kept_hz[frame] / hz)), 0.25)


class RepeatTest(CallerTest):
    def test_a_seed_repeats_its_stimulus(self):
        first = self.make("--seed 18446744073709551615")
        self.assertEqual(self.make("--seed 18446744073709551615"), first)
        self.assertNotEqual(self.make("--seed 1"), first)

    def test_the_sample_speech_gives_the_known_files(self):
        for options, expected in [
            ("", "0408cba35ab7021b"),
            ("--seed 7", "d770595df25b72ac"),
            ("--seed 7 --tones", "80fe6acf85c89c7a"),
            ("--seed 7 --bands 22 --keep 4 --pre-emphasis 0.95", "71ba15bdbd24dcee"),
        ]:
            self.assertEqual(hash_of_pair(self.make_pair(options)), expected, options)

    def test_one_sample_past_a_whole_frame_gets_a_frame_of_its_own(self):
        for size, frames, peak, expected in [
            (4480, 35, 0.261, "93d7ea8543326fb2"),
            (4481, 36, 0.260, "e2c98e1f6c3c3c27"),
        ]:
            write_wav(self.recording, SPEECH[:size])
            report = self.assert_succeeds("--seed 7").decode()
            self.assertEqual(report, f"level -25.3 dB, gain 0.3 dB, peak {peak:.3f}\n")
            self.assertEqual((len(self.read_frames()), hash_of_pair(self.read_pair())), (frames, expected))


if __name__ == "__main__":
    unittest.main()
