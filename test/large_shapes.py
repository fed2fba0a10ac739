#!/usr/bin/env python3
"""Runs the built program on the shapes that would make a diff quadratic."""
import itertools

from checking import check
from inputs import BOILERPLATE, SENTENCES, repeated, rng, unique

check("all boilerplate", repeated, ["Start. "] + repeated + ["End. "], {"inserted": 2})

# One stray copy has to be handed on through every section, or a long run of them through a few.
for copies in 1, SENTENCES // 10:
    opened = [BOILERPLATE * copies + text for text in unique[: SENTENCES // (copies + 1)]]
    totals = check(f"sections that open with {copies}", opened, opened[1::2] + opened[::2])
    assert list(totals) == ["moved"], totals
    totals = check("and more at the start", opened, [BOILERPLATE * copies] + rng.sample(opened, len(opened)))
    assert "removed" not in totals, totals

endless = [text.lower() for text in unique]
check("one long sentence", endless, endless + ["5"], {"edited, number changed": 1})
for filler in ".", ". ", ".)", "(", "\n", "1.\n", "e.g. A", ". (", "I. ":
    check(f"only {filler!r}", ["A", filler * 10 * SENTENCES], ["B", filler * 10 * SENTENCES])

# With no stops or blank lines, a listing is one sentence. Another converter may space it out.
lots = [f"lot {number} passed at {number % 997} kPa" for number in range(SENTENCES)]
check("a listing spaced out", ["\n".join(lots)], ["\n\n".join(lots + ["end"])], {"inserted": 1, "removed": 1})


def laid_out(lines, size):
    """Makes each `size` lines one sentence."""
    return ["\n".join(lines[at : at + size]) + "\n\n" for at in range(0, len(lines), size)]


# However the same words are cut into sentences and ordered, no sentence is read over and over.
for old_size, new_size in itertools.permutations([1, 3, 1000, SENTENCES], 2):
    new = laid_out(lots + ["end"], new_size)
    check(f"{old_size} lines to {new_size}", laid_out(lots, old_size), rng.sample(new, len(new)))

# A PDF whose font has its own encoding gives control characters for its letters.
GLYPHS = str.maketrans("0123456789", "\x0e\x0f\x10\x11\x12\x13\x14\x15\x16\x17")
garbled = [f"The pump with serial number {'-'.join(f'{at:06}')} passed. ".translate(GLYPHS)
           for at in range(2 * SENTENCES)]
check("control characters", garbled, garbled[1:] + garbled[:1], {"moved": 1})

# Each repeat of a sentence is compared with the first, which may be mostly spaces.
PADDING = " " * 200 * SENTENCES
check("padded boilerplate", [BOILERPLATE, PADDING] + repeated, repeated + ["End. "])

# Wherever the spaces are, and whether the padded sentence is the repeated one or only starts like it.
inside, behind = BOILERPLATE.replace(" is", PADDING + "is"), BOILERPLATE + PADDING
longer = BOILERPLATE + "and so on " * 40 * SENTENCES + "it ends." + PADDING
others = ["Aa. ", "Bb. ", BOILERPLATE] * SENTENCES
for name, padded in ("inside", inside), ("behind", behind), ("behind a longer one", longer):
    check(f"old padding {name}", ["Aa. Yy. ", padded, "Zz. "], ["Cc. "] + others)
    check(f"new padding {name}", ["Aa. "], [padded] + others)

wrapped = [f"\n{at % 7}.{at} mg" for at in range(SENTENCES)]
check("one sentence of wrapped doses", ["Use"] + wrapped, ["Take"] + wrapped, {"edited": 1})

# Each dose lands among cells that all run on as one number, in many sentences or in one.
cells, strays = [f"{at}\n\n" for at in range(SENTENCES)], [f"{at} mg.\n\n" for at in range(SENTENCES)]
check("doses among cells", cells + strays, itertools.chain(*zip(cells, strays)))
row = [" ".join(map(str, range(SENTENCES))) + "\n\n"]
check("and beside one long number", cells + row + strays, row + list(itertools.chain(*zip(cells, strays))))
