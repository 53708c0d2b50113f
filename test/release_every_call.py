#!/usr/bin/env python3
"""Releases a program that makes every call, from a project of its own."""

from support.calls import CALLS, program_calling
from support.own_project import expect_equal, release_and_run

expect_equal(release_and_run(program_calling(CALLS))[-1], "done")
