#!/usr/bin/env python3
"""Searches a running program for diverted lines that it has erased or overwritten.

It looks for each eight bytes by themselves, since freeing a copy may overwrite just its start. The
program is optimized, since an optimizer could leave out a wipe that nothing reads.
"""

import os
import pathlib
import subprocess
import sys
import tempfile

from support.own_project import PACKAGE, expect_equal, run

# Most of the process is address space that has never been touched.
UNUSED = bytes(1 << 16)

# The runtime gives `main` and itself a stack each, of 64 MiB and one to spare, just above a guard.
# The heap can follow in the same mapping.
STACK_SIZE = 65 << 20


def outside_stacks(pid):
    """Gives the start and the end of each part of the process that's writable, and isn't a stack."""
    guard_end = None
    for mapping in pathlib.Path(f"/proc/{pid}/maps").read_text().splitlines():
        bounds, permissions = mapping.split()[:2]
        start, end = (int(bound, 16) for bound in bounds.split("-"))
        if permissions == "---p":
            guard_end = end
        elif permissions.startswith("rw"):
            yield (start + STACK_SIZE if start == guard_end else start), end


def found_in(pid, values):
    """Returns those of the 8-byte values that are in the process, outside its stacks."""
    found = set()
    with open(f"/proc/{pid}/mem", "rb", buffering=0) as memory:
        for start, end in outside_stacks(pid):
            for at in range(start, end, len(UNUSED)):
                # A piece overlaps the next, in case a value lies across them.
                memory.seek(at)
                piece = memory.read(min(len(UNUSED) + 8, end - at)) + bytes(8)
                if piece[:len(UNUSED)] != UNUSED:
                    for skew in range(8):
                        found |= values.intersection(memoryview(piece)[skew:skew - 8].cast("Q"))
    return found


def search(program, argument):
    """Searches each time that the program asks. Returns how many values were gone at the last."""
    diverted, held, kept_aside, gone = set(), set(), set(), set()
    labeled = {"diverted": diverted, "holds": held, "keeps_aside": kept_aside}
    pipes = {"stdin": subprocess.PIPE, "stdout": subprocess.PIPE}
    with subprocess.Popen([program, argument], text=True, **pipes) as child:
        for line in child.stdout:
            label, *numbers = line.split()
            if label != "search":
                labeled[label].update(map(int, numbers))
                continue

            gone = diverted - held - kept_aside
            found = found_in(child.pid, gone | kept_aside)
            if found & gone:
                sys.exit(f"{argument}: found {len(found & gone)} of {len(gone)} values that are gone")
            if found != kept_aside:
                sys.exit(f"{argument}: the search missed a line that's still in the side table")

            held.clear()
            kept_aside.clear()
            print(file=child.stdin, flush=True)

    expect_equal(child.returncode, 0)
    return len(gone)


if sys.platform != "linux":
    pathlib.Path(os.environ["SKIP_FILE"]).write_text("It searches a process by way of /proc.")
    sys.exit()

with tempfile.TemporaryDirectory() as folder:
    program = pathlib.Path(folder) / "secrets"
    run("stet", "build", "probe/secrets.stet", "-o", program, folder=PACKAGE)
    for way in ["erase", "overwrite"]:
        expect_equal(search(program, way), 200 * 8)
    for seed in range(4):
        if search(program, str(seed)) < 2000 * 8:
            sys.exit(f"{seed}: too few lines were diverted")
