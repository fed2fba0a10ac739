"""Checks what the built program reports for long files.

Each report is applied both by the program and by a reader here that shares no code with it.
"""
import codecs
import os
import re
import subprocess
import time

PROGRAM = os.environ["PROGRAM"]


def apply_plainly(old, report):
    cuts, puts = [], []
    for change in report.split(b"\n\n")[1:]:
        heading, *rows = change.splitlines()
        rows = [(row[2], codecs.escape_decode(row[5:-1])[0]) for row in rows if row[2] != ord("#")]
        for side, marks, splices in (b"old", b"=-", cuts), (b"new", b"=+", puts):
            if place := re.search(side + rb" line \d+ \(byte (\d+)\)", heading):
                splices.append((int(place[1]), b"".join(text for mark, text in rows if mark in marks)))

    kept, done = bytearray(), 0
    for at, text in sorted(cuts):
        assert at >= done and old.startswith(text, at)
        kept += old[done:at]
        done = at + len(text)
    kept += old[done:]

    new, done = bytearray(), 0
    for at, text in sorted(puts):
        gap = at - len(new)
        new += kept[done : done + gap] + text
        done += gap
    return new + kept[done:]


def check(name, old, new, expected=None, options=()):
    """Compares two lists of sentences. `expected` is the number of changes of each kind."""
    old, new = "".join(old).encode(), "".join(new).encode()
    for path, text in ("old", old), ("new", new):
        with open(path, "wb") as file:
            file.write(text)

    with open("report", "w+b") as file:
        start = time.monotonic()
        run = subprocess.run([PROGRAM, "compare", *options, "old", "new"], stdout=file, timeout=60)
        print(f"{name}: {len(old) / 1e6:.1f} MB in {time.monotonic() - start:.2f} s", flush=True)
        file.seek(0)
        report = file.read()

    assert run.returncode == 1
    totals = {kind.decode(): int(n) for n, kind in re.findall(rb"^# (\d+) (.*)", report, re.M)}
    if stale := report.count(b"\n# stale reference, "):
        totals["stale"] = stale
    assert expected is None or totals == expected, totals
    assert apply_plainly(old, report) == new
    assert subprocess.check_output([PROGRAM, "apply", "old", "report"], timeout=60) == new
    return totals


def check_clauses(name, old, new, expected=None):
    return check(f"--clauses, {name}", old, new, expected, ["--clauses"])


def check_breaks(name, old, new, expected=None):
    """Compares hyphenated texts that have no clauses, so --clauses mustn't matter."""
    totals = check(name, old, new, expected)
    check_clauses(name, old, new, totals)
    return totals
