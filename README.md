# clausediff

clausediff lists what changed between two revisions of a long document, and tells the passages that only
moved from those that were rewritten. It's for regulatory staff, who have to explain every change to a
device's technical file, even after whole sections have been rearranged. It reads plain text and Markdown,
so convert PDF and Word files first.

It follows Heckel's method. A sentence that occurs once in each revision is an *anchor*, and matches spread
from the anchors to their neighbors. A sentence that occurs more than once in either revision is
*boilerplate*. Leftover sentences that share most of their words are likely edits.

## Comparing two revisions

Build the program, and compare the two files in example/:

    stet build -o tmp/clausediff
    tmp/clausediff compare example/old.txt example/new.txt

It prints this report:

    clausediff report 1
    old: 138 bytes, xxh64 96b27c31a3f07b1a
    new: 156 bytes, xxh64 c834c84b14d000b8
    # 1 edited, number changed
    # 1 moved
    # 1 inserted
    # 1 respaced

    1. edited, number changed: old line 3 (byte 43) new line 1 (byte 0)
      # numbers: "5" -> "8"
      - "The flow is at most 5 mL/h. "
      + "The flow is at most 8 mL/h. "

    2. moved: old line 1 (byte 0) new line 3 (byte 96)
      = "Store the pump below 30 °C. "
      = "Keep it dry."
      - "\n\n"
      + " "

    3. inserted: new line 3 (byte 138)
      + "Do not freeze it.\n"

    4. respaced: old line 3 (byte 120) new line 1 (byte 77)
      = "It is latex-free."
      - "\n"
      + "\n\n"

A `-` row is only in the old text, a `+` row is only in the new one, and a `=` row is in both. Lines
count from 1, and bytes from 0 at the start of the file. `compare` exits with 0 if the files are the same
and 1 if they differ.

To confirm that a report leaves nothing out, `apply` makes the new text from it and the old one:

    tmp/clausediff compare example/old.txt example/new.txt > tmp/report.txt
    tmp/clausediff apply example/old.txt tmp/report.txt | cmp - example/new.txt

After the first three lines, `apply` skips any that start with `#`, so you can write your explanations into
the report. Save it without a byte-order mark, or `apply` refuses it. Either command exits with 2 for
trouble.

## Comparing numbered clauses

Adding or moving one clause renumbers many. The option `--clauses` lists that renumbering apart from the
real changes, and warns of references that weren't brought up to date:

    tmp/clausediff compare --clauses example/old_clauses.txt example/new_clauses.txt

Here a new clause came first, and the last one still says "see Section 1.1":

    clausediff report 1
    old: 103 bytes, xxh64 e98752d3874d4998
    new: 134 bytes, xxh64 e7ddd425ec2c1654
    # 1 edited, number changed
    # 1 inserted
    # 2 renumbered
    # stale reference, new line 7: "1.1" -> "1.2"

    1. inserted: new line 1 (byte 0)
      # clause: "" -> "1.1"
      + "1.1 Weigh each patient first.\n\n"

    2. edited, number changed: old line 1 (byte 0) new line 3 (byte 31)
      # clause: "1.1" -> "1.2"
      # numbers: "5" -> "8"
      - "1.1 The flow is at most 5 mL/h.\n\n"
      + "1.2 The flow is at most 8 mL/h.\n\n"

    3. renumbered: old line 3 (byte 33) new line 5 (byte 64)
      # clause: "1.2" -> "1.3"
      - "1.2 An alarm sounds on occlusion.\n\n"
      + "1.3 An alarm sounds on occlusion.\n\n"

    4. renumbered: old line 5 (byte 68) new line 7 (byte 99)
      # clause: "1.3" -> "1.4"
      - "1.3 For the flow, see Section 1.1.\n"
      + "1.4 For the flow, see Section 1.1.\n"

`apply` takes these reports with no option.

## What's proved, and what's only tested

### Proved
- When `compare` finishes, its report, applied to the old text, gives the new file byte for byte.
- A sentence that's listed as `moved`, `respaced` or `moved, in place of another number` has the same
  words and numbers in both revisions, but for *breaks*, where a word is hyphenated at the end of a line. A
  break never hides a letter or a digit, and never joins two of the digits 0 to 9, so "10-" and "20" on two
  lines don't pass for "1020".
- A sentence that's listed as any kind of `renumbered` has the same words in both revisions, but for
  breaks, clause numbers, and references that now name what their clause became.

Those three rules are checked on every run of `compare`, before anything is printed. It's the checks that
are proved: they're never skipped, and pass nothing that breaks the rules. If one says no, `compare` panics
and prints nothing. These are proved too:

- When `apply` finishes, it has printed just the text that the report gives. That text and the old one
  have the sizes and checksums that the report names. If it refuses a report, it prints nothing.
- No report, however damaged, can make `apply` panic as it reads the report, or makes and prints the new
  text.
- The sentences cover each revision exactly, in order, and none is empty.
- The anchors are exactly the sentences that occur once in each revision, spacing aside, even when
  hashes collide. So boilerplate is never one.

src/format.stet defines what applying a report means, and the claims about each command are in
src/main.stet.

### Only tested
- Matches spread only from an anchor, a likely edit, or either end of the text.
- Rearranged sections are reported as moves, with their boilerplate. Rewrapped text, sentences that differ
  only in breaks, and space at the start are reported as respaced.
- The right sentences are paired as edits, and an edit is labeled `number changed` when it should be.
- Sentences that trade numbers are labeled `in place of another number`. The proof about moves doesn't
  cover a trade, since each of its sentences is in both revisions.
- Whatever was only renumbered is called so, each stale reference is listed, clauses are removed and
  inserted whole, and the `# clause` lines are right.
- `compare` never panics, and `apply` accepts every report that it prints.
- The exit codes, the messages and the speed are as this page says.

src/plain/ is a slow, plain version of the program. The tests expect the same reports, texts and errors
from both, so a rule has to be changed in both. `stet prove` runs the proofs, and `stet test --scripts` the
tests.

### Where the proofs stop
- A "sentence" here is a piece as the program cut it, and where it cuts is only tested. If it cuts a real
  sentence in two, one half can be listed as `moved` though the number in the other half is new to it.
  That other half is listed by itself. This can happen at a page break, after an unlisted abbreviation such
  as "Mod.", or where a wrapped line starts like a clause or a list item.
- Finding the clause numbers, the references, the broken words among them and what each clause became
  is only tested. So a quantity that's taken for a clause number or a reference can change and be called
  `renumbered`.
- With `--clauses`, or if there are any breaks, the anchors are found in copies of the revisions, which
  leave out clause numbers and references and mend broken words. Making those copies is only tested.
- It's only tested that a minus sign at the end of a line is kept, as in "1e-5", and that a hyphen between
  two pieces of a rewrapped stretch is no break.
- "The old text" is the old file as it was loaded. It's only tested that loading gives the file's bytes,
  with no panic. The proofs suppose that the other file doesn't change while it's read.
- Stet's standard library is trusted to print the output's pieces in order. It promises to hand over the
  results of several cores one at a time, in order.
- The checksum catches accidents and not forgery, and doesn't cover the report's labels, line numbers
  or comments. It's only tested that the report prints each change under the label that was checked.

## Kinds of change

This section and those after it give the rules and their limits. NOTES.md has the finer points, such as
just what counts as a sentence, a number and an edit.

| Kind | Meaning |
|-|-|
| `moved` | The same words and numbers, somewhere else. Only the spacing and the breaks in words may differ. |
| `moved, in place of another number` | It now stands where the same words stood with other numbers, and perhaps other units, or has traded with them. So it may really be an edit. |
| `edited`, `moved and edited` | One sentence that was likely rewritten. `number changed` is added if its numbers differ. |
| `inserted`, `removed` | Sentences with no counterpart. |
| `respaced` | Only spaces, line ends and the breaks in words changed. These come last. |

Read every edit, since `number changed` only goes by the words that are numbers. These are plain edits:
`6'` to `6"`, "second use" to "tenth use", "- 5 °C" to "+ 5 °C", and a 5 that moves to an empty cell of its row.

## Renumbered clauses

With `--clauses`, sentences are counted, matched and paired as if clause numbers and references weren't
there. A change's first comment gives the clause where it starts in each revision, or "" for none. A stale
reference's line gives its sentence's first line, and what its clause became. There are three more kinds:

| Kind | Meaning |
|-|-|
| `renumbered` | One sentence that stayed, and differs only in its clause number, in references that kept up, and perhaps in spacing and breaks. These come just before `respaced`. |
| `moved and renumbered` | A moved passage that has such a sentence. |
| `moved and renumbered, in place of another number` | The same, where it traded with a look-alike or displaced one. |

Any other change to a reference is an edit with a changed number. Clause numbers and references that
kept up are left out of `# numbers` lines.

- A *numbering* is a word such as "4", "4." or "4.1.2". It's a *clause number* if it opens a sentence,
  after any heading's `#`s, comes before a capital, and follows the one before or is followed by the
  next. To follow is to raise one part by one and drop the later ones, or to add ".1", or both. List
  items are skipped: those of one part, outside a heading, unless the next adds ".1".
- An old clause *became* the new one that holds the first of its sentences to have a counterpart, or
  else "". Boilerplate only counts for that if the clause has nothing else.
- A *reference* is a numbering after "Section" or "Clause", unless "of" comes next. Case and punctuation
  don't matter, but none follows a "Section" or "Clause" that's closed by ".", "!" or "?". It *kept up*
  if it now names what its clause became, and is *stale* if it's unchanged though that's something
  else. It's neither if it named no old clause, or if either revision has several clauses with its
  old number, or with the number that its clause became.
- Nor is it either if its clause may have been missed in the new revision, as 1.4 is once 1.3 is deleted.
  That goes by the sentence that shows what the clause became, and the nearest numbering that opens a
  sentence at or above it, list items aside. That has to be a clause number.

A removal or insertion that could as well be shifted over repeated sentences to cover whole clauses is
listed as those clauses. So if two clauses end alike and one is deleted, it's removed with its own ending.

The rules have their limits:

- A table of contents that repeats the clause numbers turns off the check for stale references, and the
  report doesn't say so.
- A quantity that fits the sequence, such as "2.5 V" at the start of a sentence after clause 2.4, passes
  for a clause number, and a change to it is merely `renumbered`. So do cells such as "1.1 V" and "1.2 V"
  that are paragraphs of their own. One that doesn't fit breaks the sequence, so a clause beside it may be
  missed.
- "Sections 4.1 and 4.2" holds no reference. Nor does "Section 4.1(a)", "Section 4.1 of this file", or
  "Section 4.1" with a no-break space. If these change it's a changed number, but they're never called
  stale.
- "IEC 60601-1, Clause 1.2" passes for a reference to the file's own clause. Write "Clause 1.2 of IEC
  60601-1".
- An edit's references are compared in order, so one that's added before another may be called stale.
- If just a clause's first sentence moves to another clause, it became that one, and a right reference to
  it is called stale.
- The 2 of "cross section 2 mm" passes for a reference. If clause 2 became 3 and that size did too, it's
  called renumbered.
- A reference in an inserted sentence isn't checked.
- Sentences that differ only in clause numbers and references, such as "4.1 Reserved." and "7.2
  Reserved.", are boilerplate.

## Traded numbers

A sentence is *alone* if it occurs once in each revision, and nothing but boilerplate goes with it
unchanged. Take those that are alone and read alike: they differ only in numbers, and in the word right
after a changed number, which is taken for its unit. Two of them have *traded* if each now has the
other's rank among these. Both are then listed as `moved, in place of another number`, whatever
happened around them. Sections that change places whole, each with its own limit, are plain moves.

In reading alike, numbers with only spacing between them count as one. So "5 000", "five hundred" and
"1 1/2" each read like "500".

Any other trade is only flagged if a neighbor shows whose place the sentence took. Otherwise it's a
plain move, or is taken to have stayed and isn't listed. That goes for:

- three or more sentences that pass their numbers round
- a sentence that takes along another that occurs once, as when two limits in a row are traded
- a trade whose ranks are shifted by a third like sentence that moved

If another word differs too, as in "1 alarm is" and "2 alarms are", it's never flagged. Nor is it if only
the unit does, as in "5 mg" and "5 g".

A trade can be missed if a third section shares one of its limits, since that limit is then boilerplate.
If the sections move too, the report may have just one plain move. Likewise, a limit that changes to the
next section's value, as that section is deleted, shows only as a removal.

## Lines that open with a numbering

A line that opens with a numbering that has a period, such as "2." or "2.1", may be a new clause or the
rest of a wrapped sentence. With or without `--clauses`, it starts a sentence only if two or more of
these hold:

- The line before ends with a colon, a semicolon, or a stop that isn't an abbreviation's.
- A capital comes next.
- It follows, as clause numbers do, the last numbering that opened a line of the sentence so far. So "4.1"
  follows "4 Power", and "2.2" doesn't follow "4.1".

It never does after a line that ends with a bare "Section" or "Clause". Whatever this rule says, a
sentence starts after a blank line, a heading or a row, and at a list item that counts up by one. The rule
has its limits:

- A wrapped quantity that fits the sequence can still be cut off, as "4.2 V" is in clause 4.1. So can one
  between a colon and a capital. The words before it may then show as moved though the quantity changed.
- A wrap before a sentence's last number, as in "20. The pump", can join two sentences. That goes for a
  reference's number too. At the end of a moved clause it shows as an edit and a removal, and it can hide
  a stale reference.
- A clause with only one sign is joined to the sentence before it, as "2.1 The" is after a line that ends
  with "5 min.", unless it follows that sentence's own number. It may then be listed as removed, and a
  reference to it as stale.

## Labels, headings and rows

A period doesn't end a sentence if it closes the sentence's first or second word, and that word has a
digit, or is one capital letter, or is made only of I, V and X. So "Table 3. Leakage currents",
"A.2. Labels are printed." and "II. Safety" are each one sentence. A blank line still ends it, and so
does a line that starts an item, a clause, a heading or a row. The rule has its limits:

- Any other label is cut off from its title, which may then show as moved. That goes for a third
  word, as in "Annex Table 3. Currents", and for "iv. Safety", "XL. Safety" and `**II. Safety**`.
- Words count from the start of the sentence, and not of the line. So put a blank line before a
  label, if the line above it has no stop or the label starts with `**`.
- A real sentence that looks like a label, such as "Class II." or "See 4.2.", is joined to the next.
- Without `--clauses`, titles are paired with their numbers. If "1. Scope" and "2. Safety" swap places
  and numbers, they're alike enough to show as "1. Scope" edited to "1. Safety".
- A letter or a Roman numeral isn't a number, so "II" to "I" is a plain edit.

A Markdown heading or table row is never cut within its line, whatever stops it holds.

## Rewrapped text

A line break or a page break can change where sentences are cut. So if the unmatched sentences between
the same two matched neighbors have the same words in the same order, but for breaks, they count as
one sentence. The start and the end of the text count as neighbors. Such a stretch is `respaced` where it
stayed, and part of the move inside a passage that moved.

In these cases the pieces are compared one by one, and may show as edited, removed or inserted:

- Any word between the two neighbors differs. An edited, inserted or removed sentence right next to
  the rewrapped one is enough, and so is a page number, or a hyphen that came with a page break.
- The neighbors differ, as when the stretch moved alone, or is at either end of a moved passage.
- One of the pieces was matched with a sentence elsewhere that has the same words.

## Hyphenated words

A *break* is a hyphen ("-") that ends a line inside a sentence and has no space before it, along with
the spacing up to the next word. That may have spaces on either side of the line's end, but no blank
line. A break matches the same place in the other revision, written in any of these ways:

- closed up, as in "sterilized"
- with the hyphen, as in "single-use"
- with the hyphen and spacing, as in "pre- and post-market"

Both revisions may have breaks, in different places. Sentences that differ only in breaks and spacing
are the same sentence: they're counted together, are `respaced` where they stayed, and are part of the
move where they moved. With `--clauses` they may be renumbered too. The rows show the text as it is.
A hyphen that comes or goes in the middle of a line is still an edit.

The rule has its limits:

- A break isn't closed up where that could change a number. So "10-" and "20 mg" on two lines match
  "10-20 mg", but "1020 mg" is a changed number. That goes for any break before a numeral, unless it
  follows a letter, as in "X200", that isn't the "e" of "1e-5".
- A change of spelling right at a break can't be seen. "re-" and "use" on two lines match both "re-use"
  and "reuse". Sentences that differ only in those two spellings are counted together if any copy is
  broken there, and may then be boilerplate.
- A hyphen before a blank line isn't a break, so a word that's split across pages may be an edit. Nor
  is one that ends a heading or a row, or a soft hyphen or a dash. A break right before a dash of two
  hyphens, or before a hyphen and a space, isn't closed up.
- Sentences end where they would without the rule. "cli-" and "max." end like an abbreviation, and
  "Fig-" and "ure 3." are too many words for a label. That's then rewrapped text, with its limits.
- To find trades and edits, a break that no copy of its sentence spells is read as the revisions spell
  its word, in the shortest way if they have several. A trade may be missed if that isn't how its
  look-alike has the word.
- An edit's numbers go by its two sentences alone. If neither has a broken word whole, a part that's a
  number counts as one, as in "writ-" and "ten".

## Speed

These are median times on four cores. The first table is for a technical file of 206 MB, in which a tenth
of the sections moved and the clauses were renumbered. `python3 test/technical_file.py 2100 OLD NEW` makes
it, and its report has 184 MB.

| Command | Time | Memory |
|-|-|-|
| `compare` | 0.7 s | 410 MB |
| `compare --clauses` | 3.2 s | 1,100 MB |
| `apply` | 0.2 s | 300 MB |

Each holds the old text, and of the new one only what the old one lacks. `--clauses` also holds a copy
of both. A pipe is read whole first.

If either revision has a break, `compare` makes a copy of both too. The same file then takes:

| Breaks in each revision | `compare` | `compare --clauses` |
|-|-|-|
| One | 1.7 s, 1,000 MB | 5 s, 1,500 MB |
| 1.5 million | 9 s, 1,500 MB | 21 s, 2,200 MB |

For a million sentences, which is about 100 MB in each revision, `compare` takes:

| The new revision | Time |
|-|-|
| A tenth of the sections moved, and 12,000 other changes | 0.3 s |
| Every sentence shuffled | 1.6 s |
| Every sentence edited | 2.8 s |
| Every sentence edited and shuffled | 4.5 s |

`test/large.py` makes these files, and its argument is the number of sentences. The other scripts whose
names start with `large` do the same for `--clauses`, for hyphenated text and for awkward shapes.
