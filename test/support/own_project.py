"""Lets a script use the package as its users do, from a project of their own."""

import contextlib
import pathlib
import re
import subprocess
import sys
import tempfile
import textwrap

PACKAGE = pathlib.Path(__file__).resolve().parents[2]
README = (PACKAGE / "README.md").read_text(encoding="utf-8")


def run(*command, folder=None):
    """Returns what a command prints. If it fails, so does the script."""
    done = subprocess.run(command, cwd=folder, capture_output=True, encoding="utf-8")
    if done.returncode != 0:
        sys.exit(f"{done.stdout}{done.stderr}{command} exited with {done.returncode}")
    return done.stdout


def expect_equal(found, wanted):
    if found != wanted:
        sys.exit(f"wanted {wanted!r}, but found {found!r}")


def example_under(heading):
    """Returns the program that follows a heading of README.md, and the lines that it's said to print."""
    section = README[README.index(f"# {heading}\n"):]
    blocks = re.findall(r"\n\n(    .*\n(?:\n?    .*\n)*)", section)
    source, printed = (textwrap.dedent(block) for block in blocks[:2])
    return source, printed.splitlines()


@contextlib.contextmanager
def project(source):
    """Gives the folder of a new project that has added the package, and has this program."""
    with tempfile.TemporaryDirectory() as parent:
        folder = pathlib.Path(parent) / "app"
        run("stet", "new", "app", "tool", "empty", folder=parent)
        run("stet", "add", PACKAGE, "local/freebits", folder=folder)
        (folder / "src/main.stet").write_text(source, encoding="utf-8")
        yield folder


def release_and_run(source):
    """Returns the lines that a program's release prints."""
    with project(source) as folder:
        # A user has neither this machine's cache nor proofs/found/, which `stet add` leaves out.
        run("stet", "release", "--fresh", folder=folder)
        return run(folder / "out/main").splitlines()
