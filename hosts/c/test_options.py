"""Checks that each of the built caller's options reaches the library, and that bad ones are refused."""
import array
import math
import unittest

from caller import CallerTest
from library import DEFAULTS, GAPPED, OCTAVES, call_library, list_places
from sample_speech import SPEECH, write_wav

OCTAVES_OPTIONS = "--edges 250,500,1000,2000,4000 --spacing logarithmic"
GAPPED_OPTION = "--places 500:1000,1000:1500,3000:4000,4000:6000"

# Each spacing's scale as it was published.
SCALES = dict(
    greenwood=lambda hz: math.log10(hz / 165.4 + 0.88) / 0.06,
    erb=lambda hz: 21.4 * math.log10(4.37 * hz / 1000 + 1),
    logarithmic=math.log2,
    linear=lambda hz: hz,
)


class GoodOptionTest(CallerTest):
    def assert_condition(self, options, **changes):
        """Checks all that the caller writes against a call of the library, with these changes to the defaults."""
        condition = DEFAULTS | changes
        recording = SPEECH[1000:5001]
        write_wav(self.recording, recording, rate=condition["rate"])
        (level, gain, peak), samples, channels = call_library(recording, condition)

        report = f"level {20 * math.log10(level):.1f} dB, gain {20 * math.log10(gain):.1f} dB, peak {peak:.3f}\n"
        self.assertEqual(self.assert_succeeds(options), report.encode(), options)

        expected = self.stimulus.with_name("expected.wav")
        write_wav(expected, array.array("h", (round(x * 32767) for x in samples)), rate=condition["rate"])
        self.assertTrue(self.stimulus.read_bytes() == expected.read_bytes(), f"the stimulus of {options!r}")

        places = list_places(condition)
        frames = self.read_frames(len(places))
        written = [[row[name] for name in ["envelope", "enabled", "kept", "drive"]] for rows in frames for row in rows]
        self.assertTrue(written == channels, f"the activity of {options!r}")

        scale = SCALES[condition["spacing"]]
        if condition["edges"]:
            edges = [scale(hz) for hz in condition["edges"]]
        else:
            start, end = scale(condition["low"]), scale(condition["high"])
            edges = [start + (end - start) * at / condition["bands"] for at in range(condition["bands"] + 1)]
        for frame, rows in enumerate(frames):
            for band, row in enumerate(rows):
                self.assertEqual((row["frame"], row["band"]), (frame, band))
                middle = (edges[band] + edges[band + 1]) / 2
                self.assertTrue(scale(row["center_hz"] - 0.051) < middle < scale(row["center_hz"] + 0.051), options)
                self.assertEqual(row["played_hz"], round(places[band][1], 1), options)

    def test_each_option_changes_its_own_setting_and_no_other(self):
        self.assert_condition("")
        for spacing in SCALES:
            self.assert_condition(f"--spacing {spacing}", spacing=spacing)
        self.assert_condition("--bands 22", bands=22)
        self.assert_condition("--low 187.5", low=187.5)
        self.assert_condition("--high 5000.5", high=5000.5)
        self.assert_condition("--keep 3", keep=3)
        self.assert_condition("--frame 77", frame=77)
        self.assert_condition("--disable 2 --disable 0 --disable 15", disabled=[2, 0, 15])
        self.assert_condition("--smear 4.5", smear=4.5)
        self.assert_condition("--smear 0", smear=0)
        self.assert_condition("--tones", carrier="tone")
        self.assert_condition("--seed 18446744073709551615", seed=2**64 - 1)
        self.assert_condition("--edges 187.5,313,5e3", low=0, high=0, bands=0, edges=[187.5, 313, 5000])
        self.assert_condition("--bands 2 --places 400.5:800,900:1500", bands=2, places=[(400.5, 800), (900, 1500)])
        self.assert_condition("--shift -1.5", shift=-1.5)
        for pre_emphasis in [0, 0.95, 1]:
            self.assert_condition(f"--pre-emphasis {pre_emphasis}", pre_emphasis=pre_emphasis)

    def test_an_endless_smear_is_none(self):
        self.assertTrue(self.make_pair("--smear inf") == self.make_pair())

    def test_options_work_together(self):
        self.assert_condition(
            "--seed 7 --tones --smear 12 --disable 4 --frame 300 --keep 2 --high 3500 --low 250 --bands 9 --spacing erb",
            rate=8000, low=250, high=3500, bands=9, spacing="erb", frame=300, keep=2, smear=12, carrier="tone",
            seed=7, disabled=[4],
        )

    def test_a_maps_options_work_together_and_the_last_of_each_counts(self):
        self.assert_condition(
            f"--places 1:2 --edges 1,2,3,4,5,6 --shift 9 {GAPPED_OPTION} --shift 1 {OCTAVES_OPTIONS} --tones --keep 2",
            **OCTAVES, places=GAPPED, shift=1, carrier="tone", keep=2,
        )

    def test_the_stimulus_and_the_default_frame_follow_the_recordings_rate(self):
        for rate, frame in [(22_050, 176), (44_100, 353), (96_000, 768)]:
            self.assert_condition("", rate=rate, frame=frame)

    def test_the_table_says_where_each_channel_was_measured_and_played(self):
        centers = [353.6, 707.1, 1414.2, 2828.4]
        for options, played in [(f"{GAPPED_OPTION} --shift 1", [833.4, 1427.8, 3998.9, 5646.3]), ("", centers)]:
            self.make(f"{OCTAVES_OPTIONS} {options}")
            header = self.activity.read_text().splitlines()[0]
            self.assertEqual(header, "frame,band,center_hz,envelope,enabled,kept,drive,played_hz")
            self.assertEqual(len(self.read_frames(4)), 250)
            for frame in self.read_frames(4):
                self.assertEqual([(row["center_hz"], row["played_hz"]) for row in frame], list(zip(centers, played)))

    def test_pre_emphasis_gives_the_channel_to_a_weak_high_sine(self):
        angles = (math.tau * at / 16_000 for at in range(16_000))
        pair = (0.1 * math.sin(375 * angle) + 0.025 * math.sin(3000 * angle) for angle in angles)
        write_wav(self.recording, array.array("h", (round(x * 32767) for x in pair)))
        for option, band in [("--pre-emphasis 0.95", 3), ("", 0)]:
            self.make(f"{OCTAVES_OPTIONS} --keep 1 {option}")
            header = self.activity.read_text().splitlines()[0]
            self.assertEqual(header, "frame,band,center_hz,envelope,enabled,kept,drive,played_hz")
            kept = [[row["band"] for row in frame if row["kept"]] for frame in self.read_frames(4)]
            self.assertEqual(kept, [[band]] * 125)


class BadOptionTest(CallerTest):
    def test_bad_options_are_refused(self):
        self.assert_refused("below half the sample rate", "--high 8000")
        self.assert_refused("no band 16", "--disable 16")
        self.assert_refused("at least one sample", "--frame 0")
        for options in ["--seed -1", "--keep 2x", "--spacing bark", "--smear loud", "extra.wav"]:
            self.assert_refused("usage:", options, code=2)

    def test_a_malformed_list_gives_the_usage(self):
        edges = ["250,,500", "", ",", "250,500,", ",250,500", "250:500", "250,500Hz"]
        places = ["500", "", "500:", ":500", "400,800", "400:800,", "400:800,900", "400:800:900", "400:800,,900:1500"]
        for options in [*(f"--edges={text}" for text in edges), *(f"--places={text}" for text in places), "--shift 1mm"]:
            with self.subTest(options=options):
                self.assert_refused("usage:", options, code=2)

    def test_edges_with_a_range_or_a_count_give_the_usage_even_if_they_agree(self):
        for other in ["--bands 1", "--bands 16", "--bands 0", "--low 250", "--high 500"]:
            self.assert_refused("usage:", f"--edges 250,500 {other}", code=2)
            self.assert_refused("usage:", f"{other} --edges 250,500", code=2)

    def test_a_bad_map_is_refused_for_its_bands_or_for_its_places(self):
        self.assert_refused("the bands need at least two edges", "--edges 500")
        self.assert_refused("the bands must lie", "--edges 500,8000")
        self.assert_refused("one place for each channel", "--places 400:800")
        self.assert_refused("channel 1's place", "--edges 250,500,1000 --places 400:900,800:1500")
        self.assert_refused("channel 15's place", "--shift 1 --disable 15")
        self.assert_refused("shift must be a finite number", "--shift nan")

    def test_a_shift_with_no_room_writes_neither_file(self):
        self.assert_refused("channel 15's place", "--shift 1", self.outputs)

    def test_a_bad_pre_emphasis_writes_neither_file(self):
        self.assert_refused("the pre-emphasis must be", "--pre-emphasis 1.5", self.outputs)
        for text in ["1.5", "-0.01", "inf", "nan"]:
            self.assert_refused("the pre-emphasis must be a number from 0 to 1", f"--pre-emphasis {text}")
        for option in ["--pre-emphasis much", "--pre-emphasis=", "--pre-emphasis 0,95", "--pre-emphasis 0.95x"]:
            self.assert_refused("usage:", option, code=2)


class TwoFaultsTest(CallerTest):
    def assert_refused_for(self, first, second, options, outputs, **how):
        self.assertNotIn(second.encode(), self.assert_refused(first, options, outputs, **how))

    def test_bad_usage_is_named_ahead_of_a_missing_recording(self):
        missing = self.folder / "missing.wav"
        self.assert_refused_for("usage:", "missing.wav", "--keep x", self.outputs, recording=missing, code=2)

    def test_a_shared_file_is_named_ahead_of_a_bad_recording(self):
        self.recording.write_bytes(b"junk")
        self.assert_refused_for("are the same file", "not a whole mono", "", [self.recording, self.activity])

    def test_a_bad_recording_is_named_ahead_of_a_bad_place(self):
        self.recording.write_bytes(b"junk")
        self.assert_refused_for("not a whole mono", "channel 15", "--shift 1", self.outputs)

    def test_a_bad_place_is_named_ahead_of_an_output_that_cannot_be_opened(self):
        outputs = [self.stimulus, self.folder / "missing" / "out.csv"]
        self.assert_refused_for("channel 15's place", "out.csv", "--shift 1", outputs)


if __name__ == "__main__":
    unittest.main()
