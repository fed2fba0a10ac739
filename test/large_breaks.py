#!/usr/bin/env python3
"""Runs the built program on long hyphenated files, and on the shapes that could make them slow."""
import re

import technical_file
from checking import check, check_clauses
from inputs import BOILERPLATE, SENTENCES, numbered, repeated, traded, unique, with_new_doses


def hyphenated(text, width):
    """Breaks a word at the end of each line, if it isn't a sentence's last."""
    return re.sub(rf"(.{{{width},}}?[a-z]{{2}})(?=[a-z]{{2,}} )", "\\1-\n", text)


def check_breaks(name, old, new, expected=None):
    """These have no clauses, so the option mustn't matter."""
    totals = check(name, old, new, expected)
    check_clauses(name, old, new, totals)
    return totals


def other_than_respaced(totals):
    return {kind: count for kind, count in totals.items() if kind != "respaced"}


narrow, wide = ([hyphenated(text, width) for text in unique] for width in (12, 19))
assert list(check_breaks("two widths", narrow, wide)) == ["respaced"]
check_breaks("reversed", narrow, wide[::-1], {"moved": SENTENCES - 1, "respaced": 1})
check_breaks("every number changed", narrow, with_new_doses(wide), {"edited, number changed": SENTENCES})
check_breaks("every sentence cut", narrow, [text.replace(" mg", "\n\nmg") for text in wide], {"respaced": 1})
check_breaks("one long sentence", [text.lower() for text in narrow], [text.lower() for text in wide], {"respaced": 1})
check_breaks("all boilerplate", repeated, [hyphenated(BOILERPLATE, 6)] * SENTENCES, {"respaced": 1})

old, new = traded(".5 g.")
check_breaks("every two traded", [hyphenated(text, 12) for text in old], [hyphenated(text, 19) for text in new],
             {"moved, in place of another number": len(old)})

revisions = technical_file.revisions(SENTENCES // 1000)
whole = [re.sub(r"\n(?=[a-z]{4,} )", " ", text) for text in revisions]
split = [re.sub(rf"\n([a-z]{{{size}}})(?=[a-z]{{{4 - size},}} )", " \\1-\n", text)
         for size, text in enumerate(revisions, 2)]
for options in [], ["--clauses"]:
    totals = [check(f"technical file {options}", [old], [new], None, options) for old, new in (whole, split)]
    assert other_than_respaced(totals[0]) == other_than_respaced(totals[1]), totals

check_clauses("every clause renumbered", numbered(narrow), numbered(wide, 2), {"renumbered": SENTENCES})

# One endless word has all the hyphens, or one long dash stands where many sentences have a break.
for filler in "a-\n", "1-\n", "--\n", "-.", "a- ", "ten-\n":
    check_breaks(f"only {filler!r}", ["A b-\nc", filler * 2 * SENTENCES, "z"], ["B bc", filler * 2 * SENTENCES, "z"])
check_breaks("a long dash", ["It is a", "-" * 10 * SENTENCES, "b. "], ["It is a-\nb. "] * SENTENCES)

# Each spelling of one sentence differs from the others only in its hyphens.
spelled = ["It is " + "".join("a-" if at >> bit & 1 else "a" for bit in range(20)) + "z. " for at in range(SENTENCES)]
check_breaks("one skeleton", spelled, [text.replace("It", "I-\nt") for text in spelled[::-1]],
             {"moved": SENTENCES - 1, "respaced": 1})
