#!/usr/bin/env python3
"""Runs the built program on long hyphenated files, and on the shapes that could make them slow."""
import itertools
import re

import technical_file
from checking import BOILERPLATE, SENTENCES, check, check_clauses, numbered, sentence


def hyphenated(text, width):
    """Breaks a word at the end of each line, if it isn't a sentence's last."""
    return re.sub(rf"(.{{{width},}}?[a-z]{{2}})(?=[a-z]{{2,}} )", "\\1-\n", text)


def check_breaks(name, old, new, expected=None):
    """These have no clauses, so the option mustn't matter."""
    totals = check(name, old, new, expected)
    check_clauses(name, old, new, totals)
    return totals


def other_than_respaced(totals):
    return {kind: count for kind, count in totals.items() if kind != "respaced"}


unique = [sentence(number) for number in range(SENTENCES)]
narrow, wide = ([hyphenated(text, width) for text in unique] for width in (12, 19))
assert list(check_breaks("two widths", narrow, wide)) == ["respaced"]
check_breaks("reversed", narrow, wide[::-1], {"moved": SENTENCES - 1, "respaced": 1})
check_breaks("every number changed", narrow, [text.replace(" mg", ".5 mg") for text in wide],
             {"edited, number changed": SENTENCES})
check_breaks("every sentence cut", narrow, [text.replace(" mg", "\n\nmg") for text in wide], {"respaced": 1})
check_breaks("one long sentence", [text.lower() for text in narrow], [text.lower() for text in wide], {"respaced": 1})
check_breaks("all boilerplate", [BOILERPLATE] * SENTENCES, [hyphenated(BOILERPLATE, 6)] * SENTENCES, {"respaced": 1})

doses = [[text, text.replace(" mg.", ".5 g.")] for text in unique[: SENTENCES // 2]]
check_breaks("every two traded", [hyphenated(text, 12) for text in itertools.chain(*doses)],
             [hyphenated(text, 19) for text in itertools.chain(*map(reversed, doses))],
             {"moved, in place of another number": 2 * len(doses)})

revisions = technical_file.revisions(SENTENCES // 1000)
whole = [re.sub(r"\n(?=[a-z]{4,} )", " ", text) for text in revisions]
split = [re.sub(rf"\n([a-z]{{{size}}})(?=[a-z]{{{4 - size},}} )", " \\1-\n", text)
         for size, text in enumerate(revisions, 2)]
for options in [], ["--clauses"]:
    totals = [check(f"technical file {options}", [old], [new], None, options) for old, new in (whole, split)]
    assert other_than_respaced(totals[0]) == other_than_respaced(totals[1]), totals

check_clauses("every clause renumbered", numbered(narrow), numbered(wide, 2), {"renumbered": SENTENCES})

# One word has all the or one long dash stands where many sentences have one.
for filler in "a-\n", "1-\n", "--\n", "-.", "a- ", "ten-\n":
    check_breaks(f"only {filler!r}", ["A b-\nc", filler * 2 * SENTENCES, "z"], ["B bc", filler * 2 * SENTENCES, "z"])
check_breaks("a long dash", ["It is a", "-" * 10 * SENTENCES, "b. "], ["It is a-\nb. "] * SENTENCES)

# Each spelling of one sentence differs from the others only in its hyphens.
spelled = ["It is " + "".join("a-" if at >> bit & 1 else "a" for bit in range(20)) + "z. " for at in range(SENTENCES)]
check_breaks("one skeleton", spelled, [text.replace("It", "I-\nt") for text in spelled[::-1]],
             {"moved": SENTENCES - 1, "respaced": 1})
