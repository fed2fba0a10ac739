#!/usr/bin/env python3
"""Runs the built program on the shapes that could make hyphenated files slow."""
from checking import check_breaks
from inputs import BOILERPLATE, SENTENCES, at_two_widths, hyphenated, repeated, unique

narrow, wide = at_two_widths(unique)
check_breaks("one long sentence", [text.lower() for text in narrow], [text.lower() for text in wide], {"respaced": 1})
check_breaks("all boilerplate", repeated, [hyphenated(BOILERPLATE, 6)] * SENTENCES, {"respaced": 1})

# One endless word has all the hyphens, or one long dash stands where many sentences have a break.
for filler in "a-\n", "1-\n", "--\n", "-.", "a- ", "ten-\n":
    check_breaks(f"only {filler!r}", ["A b-\nc", filler * 2 * SENTENCES, "z"], ["B bc", filler * 2 * SENTENCES, "z"])
check_breaks("a long dash", ["It is a", "-" * 10 * SENTENCES, "b. "], ["It is a-\nb. "] * SENTENCES)

# Each spelling of one sentence differs from the others only in its hyphens.
spelled = ["It is " + "".join("a-" if at >> bit & 1 else "a" for bit in range(20)) + "z. " for at in range(SENTENCES)]
check_breaks("one skeleton", spelled, [text.replace("It", "I-\nt") for text in spelled[::-1]],
             {"moved": SENTENCES - 1, "respaced": 1})
