"""Gives the built library the sample speech, with and without pre-emphasis."""
import unittest

from library import DEFAULTS, USUAL_HASHES, call_library, hash_of, list_places
from sample_speech import SPEECH, level_of, rms


class EmphasisTest(unittest.TestCase):
    def test_a_pre_emphasis_of_0_gives_what_the_library_gave_before_it_had_one(self):
        for carrier, expected in USUAL_HASHES.items():
            for zero in [0.0, -0.0]:
                with self.subTest(carrier=carrier, zero=zero):
                    made = call_library(SPEECH, DEFAULTS | dict(seed=7, carrier=carrier, pre_emphasis=zero))
                    self.assertEqual(hash_of(made), expected)

    def test_a_high_second_formant_only_gets_a_channel_with_pre_emphasis(self):
        for pre_emphasis in [0, 0.95]:
            condition = DEFAULTS | dict(bands=22, keep=4, pre_emphasis=pre_emphasis)
            [band] = [at for at, (low, _, high) in enumerate(list_places(condition)) if low <= 2290 < high]
            _, _, channels = call_library(SPEECH, condition)

            # These frames are the steady part of the first vowel.
            kept = [channels[frame * 22 + band][2] for frame in range(23, 46)]
            self.assertEqual(set(kept), {pre_emphasis > 0})

    def test_an_offset_changes_neither_the_level_nor_the_envelopes(self):
        for pre_emphasis in [0.5, 0.95, 1]:
            with self.subTest(pre_emphasis=pre_emphasis):
                condition = DEFAULTS | dict(pre_emphasis=pre_emphasis)
                _, _, expected = call_library(SPEECH, condition)
                _, stimulus, channels = call_library([sample + 8000 for sample in SPEECH], condition)
                self.assertAlmostEqual(rms(stimulus) * 32767 / level_of(SPEECH), 1, delta=1e-6)
                self.assertLess(max(abs(made[0] - wanted[0]) for made, wanted in zip(channels, expected)), 1e-7)


if __name__ == "__main__":
    unittest.main()
