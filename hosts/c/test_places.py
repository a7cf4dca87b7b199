"""Gives the built library the sample speech, with an implant's edges, places and shifts."""
import unittest

from library import DEFAULTS, GAPPED, OCTAVES, USUAL_HASHES, call_library, hash_of, list_places
from sample_speech import SPEECH, level_of, rms


class PlaceTest(unittest.TestCase):
    def test_the_usual_bands_give_the_same_samples_however_they_are_asked_for(self):
        bands = [(low, high) for low, _, high in list_places(DEFAULTS)]
        edges = [low for low, _ in bands] + [7000]
        ways = [{}, dict(low=0, high=0, bands=0, edges=edges), dict(edges=edges), dict(shift=-0.0), dict(places=bands)]
        for carrier, expected in USUAL_HASHES.items():
            for way in ways:
                with self.subTest(carrier=carrier, way=way):
                    made = call_library(SPEECH, DEFAULTS | dict(seed=7, carrier=carrier) | way)
                    self.assertEqual(hash_of(made), expected)

    def test_where_channels_play_changes_the_stimulus_but_not_the_activity_or_the_level(self):
        condition = DEFAULTS | OCTAVES | dict(keep=2, disabled=[2], smear=12, seed=7)
        placements = [{}, dict(shift=-1), dict(shift=3), dict(places=GAPPED), dict(places=GAPPED, shift=1)]
        _, stimuli, activities = zip(*(call_library(SPEECH, condition | placement) for placement in placements))
        self.assertTrue(all(activity == activities[0] for activity in activities))
        self.assertEqual(len({tuple(stimulus) for stimulus in stimuli}), 5)
        for stimulus in stimuli:
            self.assertAlmostEqual(rms(stimulus) * 32767 / level_of(SPEECH), 1, delta=1e-6)


if __name__ == "__main__":
    unittest.main()
