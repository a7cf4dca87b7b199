"""Reads the library's generated header."""
import os
import pathlib
import re
import unittest

HEADER = pathlib.Path(os.environ["BUILD"], "vocoder.h").read_text()


class HeaderTest(unittest.TestCase):
    # The header lists each `where` and `require` that C has to meet. A call that breaks one is aborted,
    # and not refused.
    def test_c_may_pass_any_number(self):
        on_calls = re.findall(r"^// Rules:\n(?:// - .*\n)+.*", HEADER, re.MULTILINE)
        on_types = re.findall(r"^.*; +//.*\bwhere\b.*", HEADER, re.MULTILINE)
        self.assertEqual(on_calls + on_types, [])


if __name__ == "__main__":
    unittest.main()
