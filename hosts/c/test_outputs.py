"""Gives the built caller outputs of every kind, and checks what a run leaves behind."""
import itertools
import os
import resource
import signal
import socket
import subprocess
import time
import unittest

from caller import CallerTest
from sample_speech import SPEECH, write_wav

USUAL_REPORT = b"level -25.3 dB, gain 0.3 dB, peak 0.286\n"

# The kinds of thing that an output's path may name.
ORDINARY = ["new file", "old file", "hard link", "link to an old file", "link to a new file"]
WORKING = [*ORDINARY, "named pipe", "pipe", "null device"]
UNOPENABLE = ["missing folder", "link into a missing folder", "folder", "link to itself", "socket"]
HAS_FULL_DEVICE = os.path.exists("/dev/full")
UNWRITABLE = ["pipe whose reader left", *["full device"] * HAS_FULL_DEVICE]


def limit_files(size, on_signal=signal.SIG_IGN):
    """Returns a step that gives a new process the effect of a full disk."""

    def limit():
        signal.signal(signal.SIGXFSZ, on_signal)
        resource.setrlimit(resource.RLIMIT_FSIZE, (size, size))

    return limit


class OutputTest(CallerTest):
    def assert_no_mismatch(self, before):
        """Checks that the ordinary files are all as they were or all absent or empty, and that none is new."""
        after = self.listing()
        emptied = {name: b"" if isinstance(held, bytes) else held for name, held in before.items()}
        self.assertTrue(after == before or after == emptied, "a file is new, or only some were changed")


class SampleSpeechTest(OutputTest):
    def test_a_table_that_cannot_be_opened_leaves_the_stimulus_alone(self):
        for has_old_pair in [False, True]:
            if has_old_pair:
                self.make_pair()
            for table in [self.folder / "missing" / "out.csv", self.folder]:
                with self.subTest(has_old_pair=has_old_pair, table=table):
                    self.assert_refused(f"{table}: ", "--keep 2", [self.stimulus, table])

    def test_one_new_path_for_both_outputs_leaves_no_file(self):
        self.assert_refused("same file", outputs=[self.stimulus, self.stimulus])

    def test_the_recording_is_not_overwritten_by_its_stimulus(self):
        self.assert_refused("same file", outputs=[self.recording, self.activity])

    def test_no_file_is_used_for_two_things_by_any_name(self):
        # The fourth file is standard output, which gets the report.
        files = [self.recording, *self.outputs, self.folder / "report.txt"]
        for path in files[1:]:
            path.write_text(f"old {path.name}")
        for first, second in itertools.combinations(range(4), 2):
            symbolic, hard = (self.folder / f"{kind}{first}{second}" for kind in ["symbolic", "hard"])
            symbolic.symlink_to(files[first])
            hard.hardlink_to(files[first])
            for alias in [files[first], f"{files[first].parent}/./{files[first].name}", symbolic, hard]:
                _, *outputs, report_path = files[:second] + [alias] + files[second + 1 :]
                with self.subTest(first=first, second=second, alias=alias), open(report_path, "ab") as report:
                    self.assert_refused("same file", outputs=outputs, stdout=report)

    @unittest.skipUnless(HAS_FULL_DEVICE, "it needs a device that's always full")
    def test_a_full_disk_is_reported(self):
        # A short output only fails when it's closed, and a long one before that.
        for size in [100, len(SPEECH)]:
            write_wav(self.recording, SPEECH[:size])
            for outputs in [["/dev/full", self.activity], [self.stimulus, "/dev/full"]]:
                done = self.call(outputs=outputs)
                self.assertEqual((done.returncode, done.stdout), (1, b""))
                self.assertIn(b"/dev/full", done.stderr)

    @unittest.skipUnless(HAS_FULL_DEVICE, "it needs a device that's always full")
    def test_a_report_that_cannot_be_written_is_an_error(self):
        with open("/dev/full", "w") as full:
            done = self.call(stdout=full)
        self.assertEqual(done.returncode, 1)
        self.assertIn(b"standard output", done.stderr)

    def test_a_table_that_does_not_fit_leaves_no_mismatched_pair(self):
        self.assertEqual([len(held) for held in self.make_pair()], [64_044, 229_444])
        before = self.listing()
        done = self.call("--keep 2", preexec_fn=limit_files(102_400))
        self.assertEqual((done.returncode, done.stdout), (1, b""))
        self.assert_no_mismatch(before)

    def test_a_piped_standard_output_is_refused_as_an_output(self):
        for outputs in [(self.stimulus, "/dev/stdout"), ("/dev/stdout", self.activity)]:
            with self.subTest(outputs=outputs):
                self.assert_refused("same file", outputs=outputs)

    def test_one_pipe_is_refused_as_both_outputs(self):
        reader, writer = os.pipe()
        with subprocess.Popen(["wc", "-c"], stdin=reader, stdout=subprocess.PIPE) as counter:
            os.close(reader)
            with open(writer, "wb"):
                os.set_inheritable(writer, True)
                self.assert_refused("same file", outputs=[f"/dev/fd/{writer}"] * 2)
            self.assertEqual(int(counter.stdout.read()), 0)

    def test_the_recording_and_the_report_may_each_have_a_pipe(self):
        usual = self.make_pair()
        self.start_again()
        report = self.assert_succeeds(recording="/dev/stdin", input=self.recording.read_bytes())
        self.assertEqual(report, USUAL_REPORT)
        self.assertTrue(self.read_pair() == usual)

    def test_the_null_device_may_take_both_outputs_and_the_report(self):
        for report in [subprocess.PIPE, subprocess.DEVNULL]:
            self.assert_succeeds(outputs=["/dev/null", "/dev/null"], stdout=report)

    def test_one_reader_may_take_two_named_pipes_in_turn(self):
        usual = self.make_pair()
        self.start_again()
        os.mkfifo(self.stimulus)
        os.mkfifo(self.activity)
        with subprocess.Popen(["timeout", "60", *self.command()], stdout=subprocess.PIPE) as caller:
            for pipe, expected in zip(self.outputs, usual):
                self.assertTrue(subprocess.check_output(["cat", pipe], timeout=60) == expected)
            self.assertEqual((caller.stdout.read(), caller.wait()), (USUAL_REPORT, 0))

    def test_the_named_pipe_that_brought_the_recording_may_take_the_stimulus(self):
        usual = self.make_pair()
        self.start_again()
        os.mkfifo(self.stimulus)
        command = self.command(recording=self.stimulus)
        with subprocess.Popen(["timeout", "60", *command], stdout=subprocess.PIPE) as caller:
            subprocess.run(["cp", self.recording, self.stimulus], timeout=60)

            # The table's file is made once the caller has read the whole recording.
            while not self.activity.exists() and caller.poll() is None:
                time.sleep(0.01)
            self.assertIsNone(caller.poll())
            self.assertTrue(subprocess.check_output(["cat", self.stimulus], timeout=60) == usual[0])
            self.assertEqual((caller.stdout.read(), caller.wait()), (USUAL_REPORT, 0))

    def test_an_old_pair_keeps_its_permissions(self):
        usual = self.make_pair()
        self.stimulus.chmod(0o600)
        self.activity.chmod(0o640)
        for new, old in zip(self.make_pair("--keep 2"), usual):
            self.assertTrue(new != old)
        self.assertEqual([path.stat().st_mode & 0o777 for path in self.outputs], [0o600, 0o640])

    def test_a_stimulus_is_written_through_a_symbolic_link(self):
        usual = self.make_pair()
        self.start_again()
        self.stimulus.symlink_to("real.wav")
        self.assertEqual(self.assert_succeeds(), USUAL_REPORT)
        self.assertTrue(self.listing() == {"out.wav": "real.wav", "real.wav": usual[0], "out.csv": usual[1]})


class EveryKindTest(OutputTest):
    # This is so short that a pipe holds a whole output until it's read.
    samples = SPEECH[3000:3250]

    def new_pipe(self):
        """Returns a pipe's path, and the file that reads it without waiting."""
        reader, writer = os.pipe()
        self.addCleanup(os.close, writer)
        os.set_inheritable(writer, True)
        os.set_blocking(reader, False)
        return f"/dev/fd/{writer}", self.enterContext(open(reader, "rb"))

    def prepare(self, kind, path):
        """Returns an output of this kind, and a function that gives what it got, if that can be read."""
        other = path.with_name(f"other {path.name}")
        old = f"old {path.name}\n".encode() * 1000
        match kind:
            case "new file":
                return path, path.read_bytes
            case "old file":
                path.write_bytes(old)
                return path, path.read_bytes
            case "hard link":
                other.write_bytes(old)
                path.hardlink_to(other)
                return path, other.read_bytes
            case "link to an old file" | "link to a new file":
                if "old" in kind:
                    other.write_bytes(old)
                path.symlink_to(other.name)
                return path, other.read_bytes
            case "named pipe":
                os.mkfifo(path)
                return path, self.enterContext(open(os.open(path, os.O_RDONLY | os.O_NONBLOCK), "rb")).read
            case "pipe":
                path, reader = self.new_pipe()
                return path, reader.read
            case "pipe whose reader left":
                path, reader = self.new_pipe()
                reader.close()
            case "null device" | "full device":
                path = f"/dev/{kind.split()[0]}"
            case "missing folder":
                path = other / path.name
            case "link into a missing folder":
                path.symlink_to(other / path.name)
            case "folder":
                path.mkdir()
            case "link to itself":
                path.symlink_to(path.name)
            case "socket":
                with socket.socket(socket.AF_UNIX) as listener:
                    listener.bind(str(path))
        return path, None

    def prepare_pair(self, kinds):
        self.start_again()
        return zip(*map(self.prepare, kinds, self.outputs))

    def test_outputs_that_work_get_just_what_they_should(self):
        expected = self.make_pair()
        for kinds in itertools.product(WORKING, repeat=2):
            with self.subTest(kinds=kinds):
                outputs, readers = self.prepare_pair(kinds)
                self.assert_succeeds(outputs=outputs)
                for read, wanted in zip(readers, expected):
                    self.assertTrue(read is None or read() == wanted)

    def test_nothing_is_written_if_either_output_cannot_be_opened(self):
        for working, bad, order in itertools.product(WORKING, UNOPENABLE, [1, -1]):
            with self.subTest(kinds=(kinds := [working, bad][::order])):
                outputs, readers = self.prepare_pair(kinds)
                self.assert_refused(f"{outputs[kinds.index(bad)]}: ", outputs=outputs)
                if "pipe" in working:
                    self.assertFalse(readers[kinds.index(working)]())

    def test_nothing_is_written_if_both_outputs_are_one_file(self):
        for kind, order in itertools.product(ORDINARY, [1, -1]):
            with self.subTest(kind=kind, order=order):
                (path, alias), _ = self.prepare_pair([kind, "new file"])
                alias.symlink_to(path)
                self.assert_refused("same file", outputs=[path, path])
                self.assert_refused("same file", outputs=[path, alias][::order])

    def test_the_stimulus_the_table_and_the_report_each_arrive_alone_or_not_at_all(self):
        expected = [*self.make_pair(), self.assert_succeeds()]
        for kind, is_linked in itertools.product(["old file", "named pipe", "pipe"], [False, True]):
            # Each of the three goes to any of three destinations.
            for choice in itertools.product(range(3), repeat=3):
                with self.subTest(kind=kind, is_linked=is_linked, choice=choice):
                    self.start_again()
                    paths, readers = zip(*(self.prepare(kind, self.folder / name) for name in "abc"))
                    *outputs, report_path = (paths[at] for at in choice)
                    if is_linked:
                        self.stimulus.symlink_to(outputs[0])
                        self.activity.symlink_to(outputs[1])
                        outputs = self.outputs

                    with open(os.open(report_path, os.O_WRONLY), "wb") as report:
                        if len(set(choice)) < 3:
                            self.assert_refused("same file", outputs=outputs, stdout=report)
                            self.assertFalse("pipe" in kind and any(read() for read in readers))
                        else:
                            if "file" in kind:
                                report.truncate()
                            self.assert_succeeds(outputs=outputs, stdout=report)
                            self.assertTrue([readers[at]() for at in choice] == expected)

    def test_a_terminal_may_take_both_outputs_and_the_report(self):
        _, terminal = (self.enterContext(open(end, "wb")) for end in os.openpty())
        path = os.ttyname(terminal.fileno())
        self.assert_succeeds(outputs=[path, path], stdout=terminal)

    def test_no_mismatch_is_left_if_either_output_cannot_be_written(self):
        for working, bad, order in itertools.product(WORKING, UNWRITABLE, [1, -1]):
            with self.subTest(kinds=(kinds := [working, bad][::order])):
                outputs, _ = self.prepare_pair(kinds)
                before = self.listing()
                done = self.call(outputs=outputs)
                self.assertEqual((done.returncode, done.stdout), (1, b""))
                self.assert_no_mismatch(before)

    def test_no_mismatch_is_left_wherever_the_room_runs_out(self):
        stimulus_size, table_size = map(len, self.make_pair())
        limits = itertools.product([0, stimulus_size - 1, stimulus_size, table_size - 1], [signal.SIG_IGN, signal.SIG_DFL])
        for limit, kinds in itertools.product(limits, itertools.product(ORDINARY, repeat=2)):
            with self.subTest(limit=limit, kinds=kinds):
                outputs, _ = self.prepare_pair(kinds)
                before = self.listing()
                done = self.call(outputs=outputs, preexec_fn=limit_files(*limit))
                self.assertEqual((done.returncode, done.stdout), (1, b""))
                self.assert_no_mismatch(before)

    def test_a_report_that_nobody_reads_is_an_error_that_leaves_a_whole_pair(self):
        expected = self.make_pair()
        outputs, readers = self.prepare_pair(["old file", "new file"])
        path, reader = self.new_pipe()
        with open(path, "wb") as report:
            reader.close()
            self.assertEqual(self.call(outputs=outputs, stdout=report).returncode, 1)
        self.assertTrue([read() for read in readers] == expected)

    # A file that's opened takes the number of a standard stream that's closed.
    def test_no_message_lands_in_an_output_if_a_standard_stream_is_closed(self):
        for stream, table in itertools.product([1, 2], ["missing folder", *UNWRITABLE]):
            with self.subTest(stream=stream, table=table):
                outputs, _ = self.prepare_pair(["old file", table])
                before = self.listing()
                self.assertEqual(self.call(outputs=outputs, preexec_fn=lambda: os.close(stream)).returncode, 1)
                self.assert_no_mismatch(before)

        outputs, readers = self.prepare_pair(["old file", "old file"])
        self.assertEqual(self.call(outputs=outputs, preexec_fn=lambda: os.close(1)).returncode, 1)
        self.assertFalse(any(b"level" in read() for read in readers))


if __name__ == "__main__":
    unittest.main()
