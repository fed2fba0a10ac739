#!/usr/bin/env python3
"""Runs `compare --clauses` on long files, and on the shapes that would make it quadratic."""
import re

import technical_file
from checking import check_clauses
from inputs import (BOILERPLATE, SENTENCES, new_doses, numbered, outlines, page_broken, repeated, titles, traded,
                    unique, unrelated)

totals = check_clauses("technical file", *([text] for text in technical_file.revisions(SENTENCES // 1000)))
assert totals["renumbered"] > 10 * totals["edited, number changed"], totals
check_clauses("every heading renumbered", *outlines, {"renumbered": SENTENCES})
check_clauses("unrelated", unique, unrelated, {"inserted": 1, "removed": 1})
check_clauses("every number changed", unique, new_doses, {"edited, number changed": SENTENCES})


def citing(chapter):
    return [f"{text}See Section {chapter}.{SENTENCES - at}." for at, text in enumerate(unique)]


cited = numbered(citing(1))
check_clauses("every reference kept up", cited, numbered(citing(2), 2), {"renumbered": 2 * SENTENCES})
check_clauses("or stale", cited, numbered(citing(1), 2), {"renumbered": SENTENCES, "stale": SENTENCES})
check_clauses("or wrong", cited, numbered(citing(3), 2),
              {"edited, number changed": SENTENCES, "renumbered": SENTENCES})
check_clauses("reversed", numbered(unique), numbered(unique[::-1]),
              {"moved and renumbered": SENTENCES - 1, "renumbered": 1})
old, new = map(numbered, traded(".5 g."))
check_clauses("every two traded", old, new, {"moved and renumbered, in place of another number": len(old)})
check_clauses("all boilerplate", numbered(repeated), numbered(["Start."] + repeated),
              {"inserted": 1, "renumbered": SENTENCES})

# One stretch holds every clause, and one sentence refers to them all.
index = ["See " + "".join(f"Section 1.{at + 1}, " for at in range(SENTENCES)) + "and so on.\n\n"]
check_clauses("every clause broken", index + numbered(unique), index + numbered(page_broken, 2),
              {"renumbered": 1, "stale": SENTENCES})

# Each repeat of the second is a clause in only one revision, and all those have one number.
check_clauses("two numbers over and over", ["1.1 Aa.\n\n1.2 Bb.\n\n"] * SENTENCES,
              ["1.2 Bb.\n\n"] * SENTENCES, {"removed": SENTENCES})

# With no blank lines, every clause is cut off by its number.
tight = [[f"{chapter}.{at} {title}\n" for at, title in enumerate(titles, 1)] for chapter in (1, 2)]
check_clauses("titles on end", *tight, {"renumbered": SENTENCES})

# Each removal or insertion has to be shifted, over one sentence or over a long run of them.
for copies in 1, SENTENCES // 10:
    count = SENTENCES // (3 * copies)
    ending = BOILERPLATE * copies
    full = numbered(text + ending for text in unique[: 3 * count])
    thinned = numbered(text + ending for at in range(0, 3 * count, 3) for text in (unique[at], new_doses[at + 1]))
    for kind, old, new in ("removed", full, thinned), ("inserted", thinned, full):
        totals = check_clauses(f"every third {kind} with {copies}", old, new)
        with open("report") as report:
            assert len(re.findall(rf'{kind}: .*\n.*\n  . "1\.\d+ ', report.read())) == totals[kind] == count
