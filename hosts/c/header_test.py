"""Reads the generated header as a C programmer would."""
import pathlib
import re
import unittest

HEADER = pathlib.Path("dist/c/racer.h").read_text()


def comment_on(call):
    """The comment above a call's declaration, as one line."""
    lines = re.search(rf"^((?://.*\n)*)static inline .* {call}\(.*\);$", HEADER, re.M)[1]
    return " ".join(lines.replace("//", " ").split())


class HeaderTest(unittest.TestCase):
    def test_next_names_its_clock(self):
        self.assertIn("monotonic microseconds", comment_on("racer_Racer_next"))

    def test_every_call_that_takes_a_time_names_its_clock(self):
        calls = re.findall(r"^static inline .* (\w+)\(.*\bracer_Moment\b.*\);$", HEADER, re.M)
        self.assertIn("racer_Racer_start", calls)
        self.assertEqual([call for call in calls if "monotonic microseconds" not in comment_on(call)], [])


unittest.main()
