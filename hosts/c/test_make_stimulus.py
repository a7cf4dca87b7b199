"""Runs the built caller on WAV files, and checks what it writes."""
import array
import csv
import math
import pathlib
import subprocess
import tempfile
import unittest
import wave

from sample_speech import rms, speech, write_wav

SPEECH = speech()


class MakeStimulusTest(unittest.TestCase):
    def setUp(self):
        folder = tempfile.TemporaryDirectory()
        self.addCleanup(folder.cleanup)
        self.paths = [pathlib.Path(folder.name, name) for name in ["in.wav", "out.wav", "out.csv"]]
        self.recording, self.stimulus, self.activity = self.paths
        write_wav(self.recording, SPEECH)

    def call(self, options):
        return subprocess.run(["dist/make_stimulus", *options.split(), *self.paths], capture_output=True, text=True)

    def make(self, options=""):
        done = self.call(options)
        self.assertEqual((done.returncode, done.stderr), (0, ""))
        with wave.open(str(self.stimulus)) as file:
            return array.array("h", file.readframes(file.getnframes()))

    def frames(self, bands=16):
        rows = [{k: float(v) for k, v in row.items()} for row in csv.DictReader(self.activity.read_text().splitlines())]
        return [rows[at : at + bands] for at in range(0, len(rows), bands)]

    def assert_same_level(self, stimulus, recording):
        self.assertEqual(len(stimulus), len(recording))
        self.assertAlmostEqual(20 * math.log10(rms(stimulus) / rms(recording)), 0, delta=0.001)

    def assert_refused(self, options, code, message):
        self.stimulus.write_text("old stimulus")
        self.activity.write_text("old activity")
        done = self.call(options)
        self.assertEqual(done.returncode, code)
        self.assertIn(message, done.stderr)
        self.assertEqual((self.stimulus.read_text(), self.activity.read_text()), ("old stimulus", "old activity"))

    def test_every_condition_has_the_recordings_level(self):
        for spacing in ["greenwood", "erb", "logarithmic", "linear"]:
            for options in ["", "--tones", "--keep 1", "--smear 6 --disable 3", "--bands 1 --low 50 --frame 77"]:
                self.assert_same_level(self.make(f"--spacing {spacing} {options}"), SPEECH)

    def test_each_frame_keeps_its_strongest_enabled_channels(self):
        self.make("--keep 3 --disable 2 --disable 15")
        self.assertEqual(len(self.frames()), 250)
        for frame in self.frames():
            ranked = sorted(set(range(16)) - {2, 15}, key=lambda band: (-frame[band]["envelope"], band))
            self.assertEqual([row["band"] for row in frame if row["kept"]], sorted(ranked[:3]))
            self.assertEqual([row["band"] for row in frame if row["drive"]], sorted(ranked[:3]))

    def test_the_kept_channel_follows_the_hiss_and_each_vowel(self):
        self.make("--keep 1")
        kept_hz = [row["center_hz"] for frame in self.frames() for row in frame if row["kept"]]
        for frame, hz in [(9, 6000), (34, 270), (97, 570)]:
            self.assertLess(abs(math.log2(kept_hz[frame] / hz)), 0.25)

    def test_a_seed_repeats_its_stimulus(self):
        first = self.make("--seed 18446744073709551615")
        self.assertEqual(self.make("--seed 18446744073709551615"), first)
        self.assertNotEqual(self.make("--seed 1"), first)

    def test_clipping_is_refused(self):
        # No noise can reach the level of a full-scale square wave without clipping.
        write_wav(self.recording, array.array("h", [32767] * 16 + [-32767] * 16) * 100)
        self.assert_refused("", 1, "would clip")

    def test_bad_options_are_refused(self):
        self.assert_refused("--high 8000", 1, "below half the sample rate")
        self.assert_refused("--disable 16", 1, "no band 16")
        self.assert_refused("--frame 0", 1, "at least one sample")
        for options in ["--seed -1", "--keep 2x", "--spacing bark", "--smear loud", "extra.wav"]:
            self.assert_refused(options, 2, "usage:")

    def test_a_damaged_or_stereo_recording_is_refused(self):
        whole = self.recording.read_bytes()
        for size in [0, 11, 30, 42, len(whole) - 1]:
            self.recording.write_bytes(whole[:size])
            self.assert_refused("", 1, "not a whole mono")
        write_wav(self.recording, SPEECH, channels=2)
        self.assert_refused("", 1, "not a whole mono")

    def test_a_long_recording_that_is_mostly_silence(self):
        recording = SPEECH * 45 + array.array("h", [0]) * (48_000 * 90)
        write_wav(self.recording, recording, rate=48_000)
        self.assert_same_level(self.make("--bands 22 --high 20000"), recording)


if __name__ == "__main__":
    unittest.main()
