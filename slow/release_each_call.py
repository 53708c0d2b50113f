#!/usr/bin/env python3
"""Releases a program for each call, which makes no other. It takes several minutes.

A user's release proves just those of the package's claims that its calls need, so a proof that's
found for one program may not be found for another.
"""

import pathlib
import sys

sys.path.append(str(pathlib.Path(__file__).resolve().parents[1] / "test"))

from support.calls import CALLS, program_calling
from support.own_project import expect_equal, release_and_run

for name in CALLS:
    print(name, flush=True)
    expect_equal(release_and_run(program_calling([name]))[-1], "done")
