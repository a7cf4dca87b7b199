"""Runs the built caller for the tests, and checks what it leaves behind."""
import array
import csv
import os
import pathlib
import subprocess
import tempfile
import unittest
import wave

from sample_speech import SPEECH, write_wav

PROGRAM = pathlib.Path(os.environ["BUILD"], "make_stimulus")


class CallerTest(unittest.TestCase):
    """Gives each test a recording of `samples`, and an empty folder for the stimulus and the activity table."""

    samples = SPEECH

    def setUp(self):
        self.recording = self.new_folder() / "in.wav"
        write_wav(self.recording, self.samples)
        self.start_again()

    def new_folder(self):
        return pathlib.Path(self.enterContext(tempfile.TemporaryDirectory()))

    def start_again(self):
        self.folder = self.new_folder()
        self.outputs = self.stimulus, self.activity = self.folder / "out.wav", self.folder / "out.csv"

    def command(self, options="", outputs=None, recording=None):
        return [PROGRAM, *options.split(), recording or self.recording, *(outputs or self.outputs)]

    def call(self, options="", outputs=None, recording=None, **how):
        """Runs the caller. Any other arguments are for subprocess.run."""
        how = dict(stdout=subprocess.PIPE, stderr=subprocess.PIPE, close_fds=False, timeout=60) | how
        return subprocess.run(self.command(options, outputs, recording), **how)

    def assert_succeeds(self, options="", outputs=None, **how):
        """Returns the report of a run that has to succeed with no complaint."""
        done = self.call(options, outputs, **how)
        self.assertEqual((done.returncode, done.stderr), (0, b""), options)
        return done.stdout

    def assert_refused(self, message, options="", outputs=None, code=1, **how):
        """Checks that a run gives this message and no report, and makes or changes no file.

        Unless `outputs` are given, it's run over an old pair. Returns all that it wrote to standard error.
        """
        if not outputs:
            self.stimulus.write_text("old stimulus")
            self.activity.write_text("old activity")
        before = self.recording.read_bytes(), self.listing()
        done = self.call(options, outputs, **how)
        self.assertEqual(done.returncode, code)
        self.assertFalse(done.stdout)
        self.assertIn(b"usage:" if code == 2 else b"make_stimulus: ", done.stderr)
        self.assertIn(message.encode(), done.stderr)
        self.assertTrue((self.recording.read_bytes(), self.listing()) == before, "a file was made or changed")
        return done.stderr

    def make(self, options="", **how):
        """Returns the samples of a new stimulus."""
        self.assert_succeeds(options, **how)
        with wave.open(str(self.stimulus)) as file:
            return array.array("h", file.readframes(file.getnframes()))

    def make_pair(self, options=""):
        self.assert_succeeds(options)
        return self.read_pair()

    def read_pair(self):
        return [self.stimulus.read_bytes(), self.activity.read_bytes()]

    def read_frames(self, bands=16):
        """Returns the activity table as a list of rows for each frame."""
        rows = [{k: float(v) for k, v in row.items()} for row in csv.DictReader(self.activity.read_text().splitlines())]
        return [rows[at : at + bands] for at in range(0, len(rows), bands)]

    def listing(self):
        """Returns where each link in the folder leads, what each ordinary file holds, and None for the rest."""
        return {
            path.name: os.readlink(path) if path.is_symlink() else path.read_bytes() if path.is_file() else None
            for path in self.folder.iterdir()
        }
