"""A use of each call in README.md's tables, by its name there."""

import re
import textwrap

from .own_project import README, expect_equal

CALLS = {
    "Memory": "_ = memory",
    "line_count": 'Console.print("{memory.line_count()}")',
    "side_capacity": 'Console.print("{memory.side_capacity}")',
    "write": 'Console.print(memory.write(7, "!".repeat(64)).name)',
    "read": "Console.print(memory.read(7).utf8_lossy())",
    "scrub": 'Console.print("{memory.scrub()}")',
    "coverage": """report = memory.coverage()
Console.print("{report} {report.protected()} {report.protected_by(:text)}")
Console.print("{report.percent_protected()} {report.raw} {report.diverted} {report.damaged}")""",
    "repaired_bits": 'Console.print("{memory.repaired_bits}")',
    "flip": "memory.flip(7, bit: 300)",
    "stored_bytes": 'Console.print("{memory.stored_bytes(7)[0]}")',
    "write_span": 'memory.write_span(120, "Payroll is due on Friday.", must_protect: true)',
    "read_span": "Console.print(memory.read_span(120, 25).utf8_lossy())",
    "read_span_into": """var bytes = [u8(0); 25]
memory.read_span_into(120, edit bytes)
Console.print(bytes.utf8_lossy())""",
    "erase_span": "memory.erase_span(120, 25)",
    "span_coverage": 'Console.print("{memory.span_coverage(120, 25)}")',
}

# A call that's added to one of the tables has to be added here too.
first_cells = re.findall(
    r"^\| (.*?) \|",
    "".join(re.findall(r"^\| Call \|.*\n((?:\|.*\n)+)", README, re.MULTILINE)),
    re.MULTILINE,
)
expect_equal(list(CALLS), re.findall(r"`(\w+)[^`]*`", " ".join(first_cells)))


def program_calling(names):
    """Returns a program that makes these calls on a new memory, and then prints "done"."""
    only_looks = {
        "Memory", "line_count", "side_capacity", "coverage", "repaired_bits", "stored_bytes",
        "span_coverage",
    }
    start = ("" if only_looks.issuperset(names) else "var ") + "memory = Memory(1024)"
    body = "\n".join([start, *(CALLS[name] for name in names), 'Console.print("done")'])
    return f"import local/freebits {{ Memory }}\n\nfn main() {{\n{textwrap.indent(body, '  ')}\n}}\n"
