"""Gives the built caller outputs of every kind, and checks what a run leaves behind."""
import os
import pathlib
import resource
import signal
import subprocess
import tempfile
import unittest

from sample_speech import write_wav
from test_make_stimulus import SPEECH

USUAL_REPORT = b"level -25.3 dB, gain 0.3 dB, peak 0.286\n"


def limit_files(size, on_signal=signal.SIG_IGN):
    """Returns a step that gives a new process the effect of a full disk."""

    def limit():
        signal.signal(signal.SIGXFSZ, on_signal)
        resource.setrlimit(resource.RLIMIT_FSIZE, (size, size))

    return limit


class OutputTest(unittest.TestCase):
    def setUp(self):
        self.recording = self.new_folder() / "in.wav"
        write_wav(self.recording, SPEECH)
        self.start_again()

    def new_folder(self):
        return pathlib.Path(self.enterContext(tempfile.TemporaryDirectory()))

    def start_again(self):
        self.folder = self.new_folder()
        self.stimulus, self.activity = self.folder / "out.wav", self.folder / "out.csv"

    def call(self, *outputs, options=(), **how):
        how = dict(stdout=subprocess.PIPE, stderr=subprocess.PIPE, timeout=60) | how
        return subprocess.run(["dist/make_stimulus", *options, self.recording, *outputs], **how)

    def make_pair(self):
        self.assertEqual(self.call(self.stimulus, self.activity).returncode, 0)
        return [self.stimulus.read_bytes(), self.activity.read_bytes()]

    def listing(self):
        """Returns where each link in the folder leads, what each ordinary file holds, and None for the rest."""
        return {
            path.name: os.readlink(path) if path.is_symlink() else path.read_bytes() if path.is_file() else None
            for path in self.folder.iterdir()
        }

    def assert_refused(self, *outputs, **how):
        before = self.listing()
        done = self.call(*outputs, **how)
        self.assertEqual(done.returncode, 1)
        self.assertFalse(done.stdout)
        self.assertIn(b"make_stimulus: ", done.stderr)
        self.assertTrue(self.listing() == before, "a file was made or changed")
        return done.stderr

    def assert_no_mismatch(self, before):
        """Checks that the ordinary files are all as they were or all absent or empty, and that none is new."""
        after = self.listing()
        emptied = {name: b"" if isinstance(held, bytes) else held for name, held in before.items()}
        self.assertTrue(after == before or after == emptied, "a file is new, or only some were changed")

    def test_a_table_that_cannot_be_opened_leaves_the_stimulus_alone(self):
        for has_old_pair in [False, True]:
            if has_old_pair:
                self.make_pair()
            for table in [self.folder / "missing" / "out.csv", self.folder]:
                with self.subTest(has_old_pair=has_old_pair, table=table):
                    self.assert_refused(self.stimulus, table, options=["--keep", "2"])

    def test_one_new_path_for_both_outputs_leaves_no_file(self):
        self.assertIn(b"same file", self.assert_refused(self.stimulus, self.stimulus))

    def test_a_table_that_does_not_fit_leaves_no_mismatched_pair(self):
        self.assertEqual([len(held) for held in self.make_pair()], [64_044, 229_444])
        before = self.listing()
        done = self.call(self.stimulus, self.activity, options=["--keep", "2"], preexec_fn=limit_files(102_400))
        self.assertEqual((done.returncode, done.stdout), (1, b""))
        self.assert_no_mismatch(before)

    def test_one_reader_may_take_two_named_pipes_in_turn(self):
        usual = self.make_pair()
        self.start_again()
        os.mkfifo(self.stimulus)
        os.mkfifo(self.activity)
        command = ["dist/make_stimulus", self.recording, self.stimulus, self.activity]
        with subprocess.Popen(["timeout", "60", *command], stdout=subprocess.PIPE) as caller:
            for pipe, expected in zip([self.stimulus, self.activity], usual):
                self.assertTrue(subprocess.check_output(["cat", pipe], timeout=60) == expected)
            self.assertEqual((caller.stdout.read(), caller.wait()), (USUAL_REPORT, 0))

    def test_a_stimulus_is_written_through_a_symbolic_link(self):
        usual = self.make_pair()
        self.start_again()
        self.stimulus.symlink_to("real.wav")
        done = self.call(self.stimulus, self.activity)
        self.assertEqual((done.returncode, done.stdout), (0, USUAL_REPORT))
        self.assertTrue(self.listing() == {"out.wav": "real.wav", "real.wav": usual[0], "out.csv": usual[1]})


if __name__ == "__main__":
    unittest.main()
