"""The long lists of sentences that the scripts share.

A script's argument sets the number of sentences. The default is about 5,000 pages.
"""
import random
import re
import sys

SENTENCES = int(sys.argv[1]) if len(sys.argv) > 1 else 100_000
BOILERPLATE = "This section is not applicable. "

rng = random.Random(1)
WORDS = ["".join(rng.choices("bdgklmnprstaeiou", k=rng.randint(2, 9))) for _ in range(20_000)]


def sentence(number):
    first, second = (" ".join(rng.choices(WORDS, k=rng.randint(4, 9))) for _ in range(2))
    return f"The {first}\n{second} is {number} mg. "


def with_new_doses(texts):
    return [text.replace(" mg", ".5 mg") for text in texts]


def numbered(texts, chapter=1):
    return [f"{chapter}.{at} {text}\n\n" for at, text in enumerate(texts, 1)]


def hyphenated(text, width):
    """Breaks a word at the end of each line, if it isn't a sentence's last."""
    return re.sub(rf"(.{{{width},}}?[a-z]{{2}})(?=[a-z]{{2,}} )", "\\1-\n", text)


def at_two_widths(texts):
    return [[hyphenated(text, width) for text in texts] for width in (12, 19)]


def traded(ending):
    """Returns two revisions in which every two sentences trade. The second of each has `ending` for " mg."."""
    pairs = [(text, text.replace(" mg.", ending)) for text in unique[: SENTENCES // 2]]
    return [text for pair in pairs for text in pair], [text for pair in pairs for text in reversed(pair)]


unique = [sentence(number) for number in range(SENTENCES)]
unrelated = [sentence(0) for _ in range(SENTENCES)]
repeated = [BOILERPLATE] * SENTENCES
new_doses = with_new_doses(unique)
page_broken = [text.replace("\n", "\n\n") for text in unique]
titles = [text.replace("\n", " ").rsplit(" is ", 1)[0] for text in unique]

# Two revisions in which every heading is renumbered.
outlines = [[f"## {at + first}. {title}\n" for at, title in enumerate(titles)] for first in (1, 2)]
