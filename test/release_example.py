#!/usr/bin/env python3
"""Releases README.md's example of a record, from a project of its own."""

from support.own_project import example_under, expect_equal, program_with, release_and_run

expect_equal(
    release_and_run(program_with(example_under("Records of any size"))),
    ["Payroll is due on Monday.", "2 of 2 lines protected (100.0%), 0 raw, 0 diverted, 0 damaged"],
)
