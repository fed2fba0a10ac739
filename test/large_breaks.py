#!/usr/bin/env python3
"""Runs the built program on long hyphenated files."""
import re

import technical_file
from checking import check, check_breaks, check_clauses
from inputs import SENTENCES, at_two_widths, hyphenated, numbered, traded, unique, with_new_doses


def other_than_respaced(totals):
    return {kind: count for kind, count in totals.items() if kind != "respaced"}


narrow, wide = at_two_widths(unique)
assert list(check_breaks("two widths", narrow, wide)) == ["respaced"]
check_breaks("reversed", narrow, wide[::-1], {"moved": SENTENCES - 1, "respaced": 1})
check_breaks("every number changed", narrow, with_new_doses(wide), {"edited, number changed": SENTENCES})
check_breaks("every sentence cut", narrow, [text.replace(" mg", "\n\nmg") for text in wide], {"respaced": 1})

old, new = traded(".5 g.")
check_breaks("every two traded", [hyphenated(text, 12) for text in old], [hyphenated(text, 19) for text in new],
             {"moved, in place of another number": len(old)})

revisions = technical_file.revisions(SENTENCES // 1000)
whole = [re.sub(r"\n(?=[a-z]{4,} )", " ", text) for text in revisions]
split = [re.sub(rf"\n([a-z]{{{size}}})(?=[a-z]{{{4 - size},}} )", " \\1-\n", text)
         for size, text in enumerate(revisions, 2)]
for options in [], ["--clauses"]:
    totals = [check(f"technical file {options}", [old], [new], None, options) for old, new in (whole, split)]
    assert other_than_respaced(totals[0]) == other_than_respaced(totals[1]), totals

check_clauses("every clause renumbered", numbered(narrow), numbered(wide, 2), {"renumbered": SENTENCES})
