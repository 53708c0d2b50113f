#!/usr/bin/env python3
"""Runs README.md's first example from a project of its own, with other text in place of its own."""

from support.own_project import example_under, expect_equal, project, run

OWN_TEXT = "Payroll is due on Friday."

example, [shown, report] = example_under("freebits")
expect_equal(shown, OWN_TEXT)
with project(example) as folder:
    for text in [OWN_TEXT, "Café is due on Friday.", "Зарплата в пятницу.", "給料日は金曜日です。"]:
        (folder / "src/main.stet").write_text(example.replace(OWN_TEXT, text), encoding="utf-8")
        expect_equal(run("stet", "run", folder=folder).splitlines(), [text, report])
