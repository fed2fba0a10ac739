#!/usr/bin/env python3
"""Runs the built program on long files, revised in every way."""
import technical_file
from checking import check
from inputs import BOILERPLATE, SENTENCES, new_doses, outlines, page_broken, rng, sentence, traded, unique, unrelated

SECTION = 50


def revise(old):
    """In each ten sections, moves one and makes one change of every other kind."""
    new = []
    for start in range(0, len(old), 10 * SECTION):
        part = old[start : start + 10 * SECTION]
        part[115] = part[115].replace(" mg", ".5 mg")
        part[165] = part[165].replace(" is ", " was ")
        part[215] = part[215].replace("\n", " ")
        part[265] += sentence(0)
        part[315] = ""
        part[415] += part[365].replace(" mg", "0 mg")
        part[365] = ""
        new += part[SECTION : 9 * SECTION] + part[:SECTION] + part[9 * SECTION :]
    return new


filed = [BOILERPLATE if at % 10 == 9 else text for at, text in enumerate(unique)]
kinds = ["moved", "edited", "inserted", "removed", "respaced"]
kinds += ["edited, number changed", "moved and edited, number changed"]
check("revised", filed, revise(filed), {kind: SENTENCES // (10 * SECTION) for kind in kinds})

check("technical file", *([text] for text in technical_file.revisions(SENTENCES // 1000)))
check("reversed", unique, unique[::-1], {"moved": SENTENCES - 1})
check("shuffled", filed, rng.sample(filed, SENTENCES))

check("every number changed", unique, new_doses, {"edited, number changed": SENTENCES})
totals = check("and shuffled too", unique, rng.sample(new_doses, SENTENCES))
assert "moved" not in totals and totals["moved and edited, number changed"] > 0.9 * SENTENCES

check("unrelated", unique, unrelated, {"inserted": 1, "removed": 1})

rows = [f"| Lot {number} | passed | {number % 97} N |\n" for number in range(SENTENCES)]
retested = [row.replace(" N", ".1 N") for row in rows]
check("one long table", rows, retested, {"edited, number changed": SENTENCES})

# Every row is alone and reads like all the others, and has the rank of the one across from it.
check("a table reversed", rows, rows[::-1], {"moved, in place of another number": SENTENCES})

old, new = traded(".5 g.")
check("every two traded", old, new, {"moved, in place of another number": len(old)})

old, new = traded(" 000 mg.")
check("every two traded by thousands", old, new, {"moved, in place of another number": len(old)})

long_row = ["| Air enters. It stops. "] * SENTENCES
check("one long row", long_row, long_row + ["| 5 |"], {"edited, number changed": 1})

check("every heading renumbered", *outlines, {"edited, number changed": SENTENCES})

check("every sentence broken", unique, page_broken, {"respaced": 1})
paged = [page_broken[at] if at % 10 == 5 else text for at, text in enumerate(unique)]
check("page breaks", unique, paged, {"respaced": SENTENCES // 10})
check("and halves swapped", unique, paged[SENTENCES // 2 :] + paged[: SENTENCES // 2],
      {"moved": 1, "respaced": SENTENCES // 20})
