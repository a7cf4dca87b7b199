"""Runs README.md's examples as they're written."""
import pathlib
import re
import subprocess
import unittest

README = pathlib.Path("README.md").read_text()
COMMANDS = re.findall(r"```sh\n(.*?)```\nThat prints `(.*?)`", README, re.DOTALL)


def run(script, text=""):
    return subprocess.run(["sh", "-ec", script], input=text, stdout=subprocess.PIPE, text=True, check=True).stdout


def run_c(source):
    compiler = "cc -Wall -Wextra -Werror -iquote dist/c -x c - -x none dist/c/libvocoder.a -pthread -lm"
    return run(f"{compiler} -o dist/example; dist/example", source)


class ReadmeTest(unittest.TestCase):
    @classmethod
    def setUpClass(cls):
        # The first example builds what the others use.
        run(COMMANDS[0][0])

    def test_each_command_prints_what_is_promised(self):
        self.assertEqual(len(COMMANDS), 3)
        for script, report in COMMANDS:
            self.assertEqual(run(script).splitlines()[-1], report)

    def test_the_c_program_runs_with_and_without_a_map(self):
        program, map_settings = re.findall(r"```c\n(.*?)```", README, re.DOTALL)
        self.assertEqual(run_c(program), "frame 100 keeps band 5\nframe 100 keeps band 6\n")

        # The map has two bands, so it has no band 3 to disable.
        call = "vocoder_ReportOrProblem result"
        mapped = program.replace("BANDS = 8", "BANDS = 2").replace(call, f"{map_settings}settings.disabled.size = 0;{call}")
        self.assertEqual(run_c(mapped), "frame 100 keeps band 0\nframe 100 keeps band 1\n")


if __name__ == "__main__":
    unittest.main()
