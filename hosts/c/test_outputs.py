"""Gives the built caller outputs of every kind, and checks what a run leaves behind."""
import itertools
import os
import pathlib
import resource
import signal
import socket
import subprocess
import tempfile
import time
import unittest

from sample_speech import SPEECH, write_wav

USUAL_REPORT = b"level -25.3 dB, gain 0.3 dB, peak 0.286\n"

# The kinds of thing that an output's path may name.
ORDINARY = ["new file", "old file", "hard link", "link to an old file", "link to a new file"]
WORKING = [*ORDINARY, "named pipe", "pipe", "null device"]
UNOPENABLE = ["missing folder", "link into a missing folder", "folder", "link to itself", "socket"]
UNWRITABLE = ["pipe whose reader left", *["full device"] * os.path.exists("/dev/full")]


def limit_files(size, on_signal=signal.SIG_IGN):
    """Returns a step that gives a new process the effect of a full disk."""

    def limit():
        signal.signal(signal.SIGXFSZ, on_signal)
        resource.setrlimit(resource.RLIMIT_FSIZE, (size, size))

    return limit


class CallerTest(unittest.TestCase):
    samples = SPEECH

    def setUp(self):
        self.recording = self.new_folder() / "in.wav"
        write_wav(self.recording, self.samples)
        self.start_again()

    def new_folder(self):
        return pathlib.Path(self.enterContext(tempfile.TemporaryDirectory()))

    def start_again(self):
        self.folder = self.new_folder()
        self.stimulus, self.activity = self.folder / "out.wav", self.folder / "out.csv"

    def call(self, *outputs, options=(), **how):
        how = dict(stdout=subprocess.PIPE, stderr=subprocess.PIPE, close_fds=False, timeout=60) | how
        return subprocess.run(["dist/make_stimulus", *options, self.recording, *outputs], **how)

    def make_pair(self):
        self.assertEqual(self.call(self.stimulus, self.activity).returncode, 0)
        return [self.stimulus.read_bytes(), self.activity.read_bytes()]

    def listing(self):
        """Returns where each link in the folder leads, what each ordinary file holds, and None for the rest."""
        return {
            path.name: os.readlink(path) if path.is_symlink() else path.read_bytes() if path.is_file() else None
            for path in self.folder.iterdir()
        }

    def assert_refused(self, *outputs, **how):
        before = self.listing()
        done = self.call(*outputs, **how)
        self.assertEqual(done.returncode, 1)
        self.assertFalse(done.stdout)
        self.assertIn(b"make_stimulus: ", done.stderr)
        self.assertTrue(self.listing() == before, "a file was made or changed")
        return done.stderr

    def assert_no_mismatch(self, before):
        """Checks that the ordinary files are all as they were or all absent or empty, and that none is new."""
        after = self.listing()
        emptied = {name: b"" if isinstance(held, bytes) else held for name, held in before.items()}
        self.assertTrue(after == before or after == emptied, "a file is new, or only some were changed")


class SampleSpeechTest(CallerTest):
    def test_a_table_that_cannot_be_opened_leaves_the_stimulus_alone(self):
        for has_old_pair in [False, True]:
            if has_old_pair:
                self.make_pair()
            for table in [self.folder / "missing" / "out.csv", self.folder]:
                with self.subTest(has_old_pair=has_old_pair, table=table):
                    self.assert_refused(self.stimulus, table, options=["--keep", "2"])

    def test_one_new_path_for_both_outputs_leaves_no_file(self):
        self.assertIn(b"same file", self.assert_refused(self.stimulus, self.stimulus))

    def test_a_table_that_does_not_fit_leaves_no_mismatched_pair(self):
        self.assertEqual([len(held) for held in self.make_pair()], [64_044, 229_444])
        before = self.listing()
        done = self.call(self.stimulus, self.activity, options=["--keep", "2"], preexec_fn=limit_files(102_400))
        self.assertEqual((done.returncode, done.stdout), (1, b""))
        self.assert_no_mismatch(before)

    def test_a_piped_standard_output_is_refused_as_an_output(self):
        for outputs in [(self.stimulus, "/dev/stdout"), ("/dev/stdout", self.activity)]:
            with self.subTest(outputs=outputs):
                self.assertIn(b"same file", self.assert_refused(*outputs))

    def test_one_pipe_is_refused_as_both_outputs(self):
        reader, writer = os.pipe()
        with subprocess.Popen(["wc", "-c"], stdin=reader, stdout=subprocess.PIPE) as counter:
            os.close(reader)
            with open(writer, "wb"):
                os.set_inheritable(writer, True)
                self.assert_refused(f"/dev/fd/{writer}", f"/dev/fd/{writer}")
            self.assertEqual(int(counter.stdout.read()), 0)

    def test_the_recording_and_the_report_may_each_have_a_pipe(self):
        usual = self.make_pair()
        self.start_again()
        contents, self.recording = self.recording.read_bytes(), "/dev/stdin"
        done = self.call(self.stimulus, self.activity, input=contents)
        self.assertEqual((done.returncode, done.stdout), (0, USUAL_REPORT))
        self.assertTrue([self.stimulus.read_bytes(), self.activity.read_bytes()] == usual)

    def test_the_null_device_may_take_both_outputs_and_the_report(self):
        self.assertEqual(self.call("/dev/null", "/dev/null", stdout=subprocess.DEVNULL).returncode, 0)

    def test_one_reader_may_take_two_named_pipes_in_turn(self):
        usual = self.make_pair()
        self.start_again()
        os.mkfifo(self.stimulus)
        os.mkfifo(self.activity)
        command = ["dist/make_stimulus", self.recording, self.stimulus, self.activity]
        with subprocess.Popen(["timeout", "60", *command], stdout=subprocess.PIPE) as caller:
            for pipe, expected in zip([self.stimulus, self.activity], usual):
                self.assertTrue(subprocess.check_output(["cat", pipe], timeout=60) == expected)
            self.assertEqual((caller.stdout.read(), caller.wait()), (USUAL_REPORT, 0))

    def test_the_named_pipe_that_brought_the_recording_may_take_the_stimulus(self):
        usual = self.make_pair()
        self.start_again()
        os.mkfifo(self.stimulus)
        command = ["dist/make_stimulus", self.stimulus, self.stimulus, self.activity]
        with subprocess.Popen(["timeout", "60", *command], stdout=subprocess.PIPE) as caller:
            subprocess.run(["cp", self.recording, self.stimulus], timeout=60)

            # The table's file is made once the caller has read the whole recording.
            while not self.activity.exists() and caller.poll() is None:
                time.sleep(0.01)
            self.assertIsNone(caller.poll())
            self.assertTrue(subprocess.check_output(["cat", self.stimulus], timeout=60) == usual[0])
            self.assertEqual((caller.stdout.read(), caller.wait()), (USUAL_REPORT, 0))

    def test_a_stimulus_is_written_through_a_symbolic_link(self):
        usual = self.make_pair()
        self.start_again()
        self.stimulus.symlink_to("real.wav")
        done = self.call(self.stimulus, self.activity)
        self.assertEqual((done.returncode, done.stdout), (0, USUAL_REPORT))
        self.assertTrue(self.listing() == {"out.wav": "real.wav", "real.wav": usual[0], "out.csv": usual[1]})


class EveryKindTest(CallerTest):
    # This is so short that a pipe holds a whole output until it's read.
    samples = SPEECH[3000:3250]

    def new_pipe(self):
        """Returns a pipe's path, and the file that reads it without waiting."""
        reader, writer = os.pipe()
        self.addCleanup(os.close, writer)
        os.set_inheritable(writer, True)
        os.set_blocking(reader, False)
        return f"/dev/fd/{writer}", self.enterContext(open(reader, "rb"))

    def prepare(self, kind, path):
        """Returns an output of this kind, and a function that gives what it got, if that can be read."""
        other = path.with_name(f"other {path.name}")
        old = f"old {path.name}\n".encode() * 1000
        match kind:
            case "new file":
                return path, path.read_bytes
            case "old file":
                path.write_bytes(old)
                return path, path.read_bytes
            case "hard link":
                other.write_bytes(old)
                path.hardlink_to(other)
                return path, other.read_bytes
            case "link to an old file" | "link to a new file":
                if "old" in kind:
                    other.write_bytes(old)
                path.symlink_to(other.name)
                return path, other.read_bytes
            case "named pipe":
                os.mkfifo(path)
                return path, self.enterContext(open(os.open(path, os.O_RDONLY | os.O_NONBLOCK), "rb")).read
            case "pipe":
                path, reader = self.new_pipe()
                return path, reader.read
            case "pipe whose reader left":
                path, reader = self.new_pipe()
                reader.close()
            case "null device" | "full device":
                path = f"/dev/{kind.split()[0]}"
            case "missing folder":
                path = other / path.name
            case "link into a missing folder":
                path.symlink_to(other / path.name)
            case "folder":
                path.mkdir()
            case "link to itself":
                path.symlink_to(path.name)
            case "socket":
                with socket.socket(socket.AF_UNIX) as listener:
                    listener.bind(str(path))
        return path, None

    def prepare_pair(self, kinds):
        self.start_again()
        return zip(*map(self.prepare, kinds, [self.stimulus, self.activity]))

    def test_outputs_that_work_get_just_what_they_should(self):
        expected = self.make_pair()
        for kinds in itertools.product(WORKING, repeat=2):
            with self.subTest(kinds=kinds):
                outputs, readers = self.prepare_pair(kinds)
                self.assertEqual(self.call(*outputs).returncode, 0)
                for read, wanted in zip(readers, expected):
                    self.assertTrue(read is None or read() == wanted)

    def test_nothing_is_written_if_either_output_cannot_be_opened(self):
        for working, bad, order in itertools.product(WORKING, UNOPENABLE, [1, -1]):
            with self.subTest(kinds=(kinds := [working, bad][::order])):
                outputs, readers = self.prepare_pair(kinds)
                self.assert_refused(*outputs)
                if "pipe" in working:
                    self.assertFalse(readers[kinds.index(working)]())

    def test_nothing_is_written_if_both_outputs_are_one_file(self):
        for kind, order in itertools.product(ORDINARY, [1, -1]):
            with self.subTest(kind=kind, order=order):
                (path, alias), _ = self.prepare_pair([kind, "new file"])
                alias.symlink_to(path)
                self.assert_refused(path, path)
                self.assert_refused(*[path, alias][::order])

    def test_the_stimulus_the_table_and_the_report_each_arrive_alone_or_not_at_all(self):
        expected = [*self.make_pair(), self.call(self.stimulus, self.activity).stdout]
        for kind, is_linked in itertools.product(["old file", "named pipe", "pipe"], [False, True]):
            # Each of the three goes to any of three destinations.
            for choice in itertools.product(range(3), repeat=3):
                with self.subTest(kind=kind, is_linked=is_linked, choice=choice):
                    self.start_again()
                    paths, readers = zip(*(self.prepare(kind, self.folder / name) for name in "abc"))
                    *outputs, report_path = (paths[at] for at in choice)
                    if is_linked:
                        self.stimulus.symlink_to(outputs[0])
                        self.activity.symlink_to(outputs[1])
                        outputs = [self.stimulus, self.activity]

                    with open(os.open(report_path, os.O_WRONLY), "wb") as report:
                        if len(set(choice)) < 3:
                            self.assertIn(b"same file", self.assert_refused(*outputs, stdout=report))
                            self.assertFalse("pipe" in kind and any(read() for read in readers))
                        else:
                            if "file" in kind:
                                report.truncate()
                            self.assertEqual(self.call(*outputs, stdout=report).returncode, 0)
                            self.assertTrue([readers[at]() for at in choice] == expected)

    def test_a_terminal_may_take_both_outputs_and_the_report(self):
        _, terminal = (self.enterContext(open(end, "wb")) for end in os.openpty())
        path = os.ttyname(terminal.fileno())
        self.assertEqual(self.call(path, path, stdout=terminal).returncode, 0)

    def test_no_mismatch_is_left_if_either_output_cannot_be_written(self):
        for working, bad, order in itertools.product(WORKING, UNWRITABLE, [1, -1]):
            with self.subTest(kinds=(kinds := [working, bad][::order])):
                outputs, _ = self.prepare_pair(kinds)
                before = self.listing()
                done = self.call(*outputs)
                self.assertEqual((done.returncode, done.stdout), (1, b""))
                self.assert_no_mismatch(before)

    def test_no_mismatch_is_left_wherever_the_room_runs_out(self):
        stimulus_size, table_size = map(len, self.make_pair())
        limits = itertools.product([0, stimulus_size - 1, stimulus_size, table_size - 1], [signal.SIG_IGN, signal.SIG_DFL])
        for limit, kinds in itertools.product(limits, itertools.product(ORDINARY, repeat=2)):
            with self.subTest(limit=limit, kinds=kinds):
                outputs, _ = self.prepare_pair(kinds)
                before = self.listing()
                done = self.call(*outputs, preexec_fn=limit_files(*limit))
                self.assertEqual((done.returncode, done.stdout), (1, b""))
                self.assert_no_mismatch(before)

    def test_a_report_that_nobody_reads_is_an_error_that_leaves_a_whole_pair(self):
        expected = self.make_pair()
        outputs, readers = self.prepare_pair(["old file", "new file"])
        path, reader = self.new_pipe()
        with open(path, "wb") as report:
            reader.close()
            self.assertEqual(self.call(*outputs, stdout=report).returncode, 1)
        self.assertTrue([read() for read in readers] == expected)

    # A file that's opened takes the number of a standard stream that's closed.
    def test_no_message_lands_in_an_output_if_a_standard_stream_is_closed(self):
        for stream, table in itertools.product([1, 2], ["missing folder", *UNWRITABLE]):
            with self.subTest(stream=stream, table=table):
                outputs, _ = self.prepare_pair(["old file", table])
                before = self.listing()
                self.assertEqual(self.call(*outputs, preexec_fn=lambda: os.close(stream)).returncode, 1)
                self.assert_no_mismatch(before)

        outputs, readers = self.prepare_pair(["old file", "old file"])
        self.assertEqual(self.call(*outputs, preexec_fn=lambda: os.close(1)).returncode, 1)
        self.assertFalse(any(b"level" in read() for read in readers))


if __name__ == "__main__":
    unittest.main()
