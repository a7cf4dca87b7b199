"""Measures the spectra of the built library's stimuli, for the holes that lost channels leave."""
import cmath
import math
import random
import unittest

from library import DEFAULTS, GAPPED, OCTAVES, call_library, list_places
from sample_speech import SPEECH

CONDITION = DEFAULTS | dict(keep=16, seed=7)
EDGES = [(100 + 145.552) * ((7000 + 145.552) / (100 + 145.552)) ** (at / 16) - 145.552 for at in range(17)]

# A spectrum has this many bins, which is enough for 8 s.
BINS = 1 << 17


def transform(samples):
    if len(samples) == 1:
        return samples
    evens, odds = transform(samples[::2]), transform(samples[1::2])
    odds = [odd * cmath.rect(1, -math.tau * at / len(samples)) for at, odd in enumerate(odds)]
    return [even + odd for even, odd in zip(evens, odds)] + [even - odd for even, odd in zip(evens, odds)]


def spectrum(recording, disabled=(), condition=CONDITION):
    """Returns the stimulus's power in each bin, before its gain."""
    (_, gain, _), samples, _ = call_library(recording, condition | dict(disabled=list(disabled)))
    return [abs(amplitude / gain) ** 2 for amplitude in transform(samples + [0] * (BINS - len(samples)))]


def between(powers, low_hz, high_hz):
    return powers[math.ceil(low_hz / CONDITION["rate"] * BINS) : math.ceil(high_hz / CONDITION["rate"] * BINS)]


def share(powers, low_hz, high_hz):
    return sum(between(powers, low_hz, high_hz)) / sum(between(powers, 0, CONDITION["rate"] / 2))


def density_db(powers, low_hz, high_hz):
    inside = between(powers, low_hz, high_hz)
    return 10 * math.log10(sum(inside) / len(inside))


class HoleTest(unittest.TestCase):
    @classmethod
    def setUpClass(cls):
        rng = random.Random(1)
        cls.white = [rng.uniform(-0.1, 0.1) * 32767 for _ in range(8 * CONDITION["rate"])]
        cls.control = spectrum(cls.white)

    def test_a_disabled_band_leaves_a_hole_in_white_noise(self):
        for band in range(4, 16):
            with self.subTest(band=band):
                edges = EDGES[band : band + 2]
                depth = density_db(self.control, *edges) - density_db(spectrum(self.white, [band]), *edges)
                self.assertGreaterEqual(depth, 20 if band >= 8 else 15)

    def test_there_is_no_gap_between_neighbors(self):
        for edge in EDGES[1:-1]:
            with self.subTest(edge=edge):
                near_edge = density_db(self.control, edge - 10, edge + 10)
                self.assertAlmostEqual(near_edge, density_db(self.control, 100, 7000), delta=3)

    def test_a_disabled_band_leaves_a_hole_in_speech(self):
        depth = density_db(spectrum(SPEECH), 3875, 4320) - density_db(spectrum(SPEECH, [13]), 3875, 4320)
        self.assertGreaterEqual(depth, 30)

    def test_noise_stays_in_its_place_and_out_of_a_gap(self):
        for shift, gap in [(0, (1600, 2900)), (1, (1860, 3350))]:
            with self.subTest(shift=shift):
                condition = CONDITION | OCTAVES | dict(keep=4, places=GAPPED, shift=shift)
                places = [(low, high) for low, _, high in list_places(condition)]
                powers = spectrum(self.white, [], condition)
                self.assertLess(share(powers, *gap), 0.0001)
                for place, expected in zip(places, [0.07, 0.13, 0.27, 0.53], strict=True):
                    self.assertAlmostEqual(share(powers, *place), expected, delta=0.02)

                holed = spectrum(self.white, [2], condition)
                self.assertGreaterEqual(density_db(powers, *places[2]) - density_db(holed, *places[2]), 25)


if __name__ == "__main__":
    unittest.main()
