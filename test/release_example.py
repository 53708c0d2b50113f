#!/usr/bin/env python3
"""Releases README.md's example of a record, from a project of its own."""

from support.own_project import example_under, expect_equal, release_and_run

example, printed = example_under("Records of any size")
expect_equal(release_and_run(example), printed)
