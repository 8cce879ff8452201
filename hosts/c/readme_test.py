"""Runs README.md's example as it's shown."""
import pathlib
import re
import subprocess
import tempfile
import unittest

README = pathlib.Path("README.md").read_text()


def block(language):
    return re.search(rf"^```{language}\n(.*?)^```$", README, re.M | re.S)[1]


class ReadmeTest(unittest.TestCase):
    def test_the_example_prints_what_is_shown(self):
        # test/hosts.sh has run the first command already, so the folder gets a link to what it built.
        build, *commands = block("sh").splitlines()
        self.assertIn(build, pathlib.Path("test/hosts.sh").read_text().splitlines())
        folder = pathlib.Path(self.enterContext(tempfile.TemporaryDirectory()))
        (folder / "dist").symlink_to(pathlib.Path("dist").resolve())
        (folder / "example.c").write_text(block("c"))
        done = subprocess.run(["sh", "-ec", "\n".join(commands)], cwd=folder, capture_output=True, text=True, timeout=120)
        self.assertEqual((done.returncode, done.stdout, done.stderr), (0, block("text"), ""))


unittest.main()
