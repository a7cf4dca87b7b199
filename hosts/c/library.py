"""Calls the built library for the tests, through call_library.c. A condition is a dictionary like DEFAULTS."""
import array
import hashlib
import os
import pathlib
import subprocess

PROGRAM = pathlib.Path(os.environ["BUILD"], "call_library")

# What the caller's usage text promises when no option is given.
DEFAULTS = dict(
    rate=16_000, low=100, high=7000, bands=16, spacing="greenwood", edges=[], places=[], shift=0, pre_emphasis=0,
    frame=128, keep=8, disabled=[], smear=None, carrier="noise", seed=0,
)

# Changes to the defaults, which give four octaves by their edges, and places for them with a gap.
OCTAVES = dict(low=0, high=0, bands=0, edges=[250, 500, 1000, 2000, 4000], spacing="logarithmic")
GAPPED = [(500, 1000), (1000, 1500), (3000, 4000), (4000, 6000)]

# The hash_of the sample speech with the defaults and a seed of 7, for each carrier. They're from the
# library as it was before it had edges, places or pre-emphasis.
USUAL_HASHES = dict(noise="76c398be4fc9cb95", tone="4d9325f9ae2de364")


def _run(recording, condition):
    assert condition.keys() == DEFAULTS.keys(), "a setting is missing or misspelled"
    command = [PROGRAM, *(f"{name}={value}" for name, value in condition.items())]
    floats = array.array("f", (sample / 32767 for sample in recording))
    done = subprocess.run(command, input=floats.tobytes(), capture_output=True, check=True)
    return [[float(word) for word in line.split()] for line in done.stdout.splitlines()]


def call_library(recording, condition):
    """Returns the report, the samples and the channels that the library gives for 16-bit samples."""
    report, *rows = _run(recording, condition)
    return report, [sample for [sample] in rows[: len(recording)]], rows[len(recording) : -len(list_places(condition))]


def list_places(condition):
    """Returns the low edge, the center and the high edge of each channel's place."""
    return _run([], condition)[1:]


def hash_of(made):
    """Returns a hash of all that call_library returned."""
    return hashlib.sha256(repr(made).encode()).hexdigest()[:16]
