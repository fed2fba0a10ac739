"""Makes two revisions of a device's technical file, the load that the program is tuned on.

    python3 test/technical_file.py CHAPTERS OLD NEW

A hundred chapters are about 10 MB.
"""
import itertools
import random
import sys

SECTIONS = 20
WIDTH = 80
COMMON = "the of and to is in shall be a for with that are by on as at or from each".split()
UNITS = ["mm", "mg", "mL/h", "kPa", "V", "Hz", "s", "%", "N", "µA", "°C", "µm", "kΩ"]

rng = random.Random(1)
WORDS = COMMON + [
    "".join(rng.choices("bcdfghlmnprstvaeiouaeio", k=rng.randint(3, 11))) for _ in range(20_000)
]
ZIPF = list(itertools.accumulate(1 / rank for rank in range(2, len(WORDS) + 2)))


def words(count):
    return rng.choices(WORDS, cum_weights=ZIPF, k=count)


def number():
    return rng.choice([str(rng.randint(1, 999)), f"{rng.uniform(0, 100):.1f}"])


def fresh_sentence():
    """A sentence is a list of words, which gets its capital and its period when it's written."""
    sentence = words(rng.randint(8, 24))
    if rng.random() < 1 / 3:
        at = rng.randint(1, len(sentence) - 2)
        sentence[at : at + 2] = number(), rng.choice(UNITS)
    return sentence


BOILERPLATE = [fresh_sentence() for _ in range(50)]


def sentence():
    return rng.choice(BOILERPLATE) if rng.random() < 0.1 else fresh_sentence()


def row():
    name = [f"T-{rng.randint(1, 99_999)}", "|", *words(rng.randint(2, 4))]
    return [*name, "|", number(), rng.choice(UNITS), "|", rng.choice(["Pass", "Pass", "Fail"])]


def section():
    clauses = [[sentence() for _ in range(rng.randint(2, 6))] for _ in range(rng.randint(5, 15))]
    rows = [row() for _ in range(rng.randint(10, 20))] if rng.random() < 0.5 else []
    return words(rng.randint(2, 5)), clauses, rows, WIDTH


def maybe_edited(line):
    if rng.random() >= 0.03:
        return line
    numbers = [at for at, word in enumerate(line) if word[0].isdigit()]
    if numbers and rng.random() < 0.5:
        at, word = numbers[0], number()
    else:
        at, word = rng.choice([at for at, word in enumerate(line) if word != "|"]), words(1)[0]
    return line[:at] + [word] + line[at + 1 :]


def revised_clause(clause):
    revised = []
    for line in clause:
        chance = rng.random()
        if chance >= 0.005:
            revised.append(maybe_edited(line))
        if chance >= 0.995:
            revised.append(sentence())
    return revised or clause


def revised_section(title, clauses, rows, width):
    width = 72 if rng.random() < 0.05 else width
    return title, list(map(revised_clause, clauses)), list(map(maybe_edited, rows)), width


def revise(chapters):
    revised, moved = [[] for _ in chapters], []
    for home, chapter in enumerate(chapters):
        for old in chapter:
            (moved if rng.random() < 0.1 else revised[home]).append(revised_section(*old))
    for new in moved:
        chapter = rng.choice(revised)
        chapter.insert(rng.randint(0, len(chapter)), new)
    return revised


def capitalized(line):
    text = " ".join(line)
    return text[0].upper() + text[1:]


def wrap(text, width):
    lines, at = [], 0
    while len(text) - at > width:
        end = text.rindex(" ", at, at + width + 1)
        lines.append(text[at:end])
        at = end + 1
    return "\n".join(lines + [text[at:]])


def blocks(titles, chapters):
    for c, (title, chapter) in enumerate(zip(titles, chapters), 1):
        yield f"# {c} {capitalized(title)}"
        for s, (title, clauses, rows, width) in enumerate(chapter, 1):
            yield f"## {c}.{s} {capitalized(title)}"
            for n, clause in enumerate(clauses, 1):
                text = " ".join(capitalized(line) + "." for line in clause)
                yield wrap(f"{c}.{s}.{n} {text}", width)
            if rows:
                head = ["| Test | Property | Result | Verdict |", "|---|---|---|---|"]
                yield "\n".join(head + [f"| {' '.join(line)} |" for line in rows])


def revisions(count):
    titles = [words(3) for _ in range(count)]
    old = [[section() for _ in range(SECTIONS)] for _ in range(count)]
    return ["\n\n".join(blocks(titles, chapters)) + "\n" for chapters in (old, revise(old))]


if __name__ == "__main__":
    for path, text in zip(sys.argv[2:], revisions(int(sys.argv[1]))):
        with open(path, "w", encoding="utf-8") as file:
            file.write(text)
