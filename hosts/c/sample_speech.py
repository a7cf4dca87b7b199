"""Writes a synthetic "see-saw, see-saw" to the WAV file that's named, for trying the caller."""
import array
import math
import random
import sys
import wave

RATE = 16_000


def resonate(samples, hz, width_hz):
    radius = math.exp(-math.pi * width_hz / RATE)
    feedback = 2 * radius * math.cos(math.tau * hz / RATE)
    last = older = 0.0
    for sample in samples:
        last, older = sample + feedback * last - radius * radius * older, last
        yield last


def segment(source, formants, level):
    for hz, width_hz in formants:
        source = list(resonate(source, hz, width_hz))
    gain = level / rms(source)
    return [x * gain * min(1, at / 400, (len(source) - at) / 400) for at, x in enumerate(source)]


def rms(samples):
    return math.sqrt(sum(x * x for x in samples) / len(samples))


def level_of(recording):
    """Returns a recording's RMS level about its mean."""
    mean = sum(recording) / len(recording)
    return rms([sample - mean for sample in recording])


def speech():
    """Returns 2 s of 16-bit samples. Each half second has 0.15 s of hiss, 0.25 s of vowel, and a pause."""
    rng = random.Random(1)
    pulses = [(at % 128 == 0) - 1 / 128 for at in range(4000)]
    samples = []
    for formants in [(270, 2290, 3010), (570, 840, 2410)] * 2:
        samples += segment([rng.random() - 0.5 for _ in range(2400)], [(6000, 1200)] * 2, 0.03)
        samples += segment(pulses, [(hz, 90) for hz in formants], 0.08)
        samples += [0.0] * 1600
    return array.array("h", (round(x * 32767) for x in samples))


SPEECH = speech()


def write_wav(path, samples, rate=RATE, channels=1):
    with wave.open(str(path), "wb") as file:
        file.setparams((channels, 2, rate, 0, "NONE", ""))
        file.writeframes(samples)


if __name__ == "__main__":
    write_wav(sys.argv[1], SPEECH)
