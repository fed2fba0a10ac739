# Reviews

## 2027-01-09, at 729f1d5

Three bugs. In the inputs, `\n` is a line feed.

### 1. A wrapped clause whose dose changed is reported as merely moved

    old: 4.1 The dose for a child is at most\n2.2 mg.\n\nThe case is blue. It is wiped clean. It is kept dry.\n\n5.1 The dose for an adult is at most\n7.2 mg.\n\n
    new: 5.1 The dose for an adult is at most\n2.2 mg.\n\nThe case is blue. It is wiped clean. It is kept dry.\n\n4.1 The dose for a child is at most\n7.2 mg.\n\n

**Right:** a changed number, since the child's dose went from 2.2 to 7.2 mg. With a space for the line
feed after each "most", it prints `2 edited, number changed`. SPEC.md says that a sentence with a changed
number is never merely moved. NOTES.md says that a line which may be the rest of a wrapped one starts no
sentence, and its exception for half a sentence covers only page breaks and abbreviations.

**Seen:** `2 moved` and nothing else, with or without `--clauses`. Neither dose is anywhere in the
report. If only 4.1 moves and its dose changes, "4.1 The daily dose for a child is at most" is still
`moved`, and the dose is listed apart. It didn't happen with 2.3 to 2.5 mg.

### 2. `--clauses` misses a stale reference that's wrapped after "Section"

    old: 4.1 Test it as in Section\n4.2 before use.\n\n4.2 The alarm sounds.\n
    new: 4.1 Test it as in Section\n4.2 before use.\n\n4.2 Charge the battery.\n\n4.3 The alarm sounds.\n

**Right:** `# stale reference, new line 1: "4.2" -> "4.3"`, as it prints with a space after "Section".
By README.md this is a reference, its clause became 4.3, and no listed limit applies.

**Seen:** `1 inserted` and `1 renumbered`, with no word of the reference. If the new text does say
"Section\n4.3", the sentence should be `renumbered`, but it's `edited, number changed` with
`"" -> "4.3"`, and "4.2 before use." is `removed`. This came up by itself in drawn files that were wrapped
at 50 to 80 columns, and may have the same cause as bug 1.

### 3. `--clauses` misses a stale reference if an inserted clause has the same title

    old: The leakage is in Section 4.2.\n\n## 4.1 Test report\n\nThe drop test was passed.\n\n## 4.2 Test report\n\nThe leakage was low.\n
    new: The leakage is in Section 4.2.\n\n## 4.1 Test report\n\nThe drop test was passed.\n\n## 4.2 Test report\n\nThe alarm was heard across the ward.\n\n## 4.3 Test report\n\nThe leakage was low.\n

**Right:** a stale reference, "4.2" -> "4.3". The old 4.2 is now 4.3, word for word, and the reference
leads to the alarm's report.

**Seen:** only `1 inserted`. If the reference is corrected to 4.3, it's `edited, number changed`. So the
wrong reference passes and the right one is flagged. This fits the letter of the rules for boilerplate
and for what a clause became, but no owner would want the result, and no limit warns of it.

### For the owner to decide

README.md or NOTES.md allows each of these. I saw each, and each could hurt a user.

- A table of contents that repeats the clause numbers turns off the check for stale references, and
  the report doesn't say so. Nor is "Section 1.2 of this file", "Sections 1.1 and 1.2" or "Section
  1.2(a)" ever stale. Should the report say which references it couldn't check?
- An edit that adds a reference before another can get a false warning. "For cleaning the pump, see
  Section 1.1." became "For storing the pump, see Section 1.1, and for cleaning the pump, see Section
  1.2.", and those two clauses swapped. Both references are right, but the first is called stale.
- With `--clauses` a changed quantity can be merely `renumbered`: "2.5 V is the highest input allowed."
  to "3.1 V …" after clause 2.4, table cells "1.1 V" and "1.2 V" to "5.1 V" and "5.2 V" as paragraphs of
  their own, and "cross section 2 mm" to "3 mm" where clause 2 became 3.
- Two pumps that swap "The limit is 5 mg." and "The limit is 5 g." get two plain moves, though a limit
  changed a thousandfold. So do "Only 1 alarm is fitted." and "Only 2 alarms are fitted."
- "Annex Table 3. Leakage currents", moved and made Table 4, has its title listed as `moved`.
- An edit that replaces a broken "of-/ten" or "ten-/sile" is `number changed`. A word that's broken at a
  page break, or with a soft hyphen, is still an edit.
- Rewrapping that puts "1.3. The next…" at the start of a line, after "see Section", joins two
  sentences. At the end of a moved clause that shows as an edit and a removal, and can hide a stale
  reference.

### What else I tried

- 49,000 drawn pairs of odd text, with and without `--clauses`: no panic, and the fifth of them that I
  applied gave the new text.
- Licenses and manuals, hyphenated at two widths and with paragraphs moved (1,152 runs), and 61,000
  drawn files with trades, edits and boilerplate, each against its unhyphenated self. The differences
  that I read were all limits that README.md gives.
- 106,000 drawn outlines with known renumberings and stale references, which found bug 2.
- Breaks in ranges, exponents, number words and dashes.
- Twenty awkward shapes at 100,000 and 400,000 items, such as one endless broken word, shuffled rows and
  nothing but boilerplate. None took over 2 s.
- Pipes, a folder, a full disk, UTF-16, and reports that were cut short, had CR LF, or were given the
  wrong old text. None gave a wrong text.

## 2027-01-09, at f4ff309

A second review, of the same code. Five more bugs. In the inputs, `\n` is a line feed.

### 1. Two limits that trade are merely moved if one is written as "5 000"

    old: ## Pump A\n\nThe limit is 500 mg.\n\n## Pump B\n\nThe limit is 5 000 mg.\n\n## Care\n
    new: ## Pump A\n\nThe limit is 5 000 mg.\n\n## Pump B\n\nThe limit is 500 mg.\n\n## Care\n

**Right:** `2 moved, in place of another number`, as it prints with "5000". Each limit changed tenfold,
and SPEC.md says that a changed number is never merely moved. The two are alone, differ only in numbers
and have each other's rank, so by README.md they have traded. No other word differs, and a space is the
SI way to group digits.

**Seen:** `2 moved`, for "The limit is 5 000 mg." and "## Pump B", with or without `--clauses`. "500 mg" is
nowhere in the report. The same goes for "five" and "five hundred", and for "1" and "1 1/2".

### 2. Two limits that trade are one plain move if a third section shares one, and the sections move

    old: ## Pump A\n\nThe limit is 5 mg.\n\n## Pump B\n\nThe limit is 50 mg.\n\n## Pump C\n\nThe limit is 50 mg.\n\n
    new: ## Pump A\n\nThe limit is 50 mg.\n\n## Pump C\n\nThe limit is 5 mg.\n\n## Pump B\n\nThe limit is 50 mg.\n\n

**Right:** a changed number, by the same rule of SPEC.md. A's limit went from 5 to 50 mg, and C's from 50
to 5. If B's limit is 20 mg in both revisions, it does print `"5" -> "50"`.

**Seen:** only `1 moved`, for "The limit is 50 mg." with "## Pump C", with or without `--clauses`. That
reads as if C had moved with its limit, and "5 mg" is nowhere in the report. This fits the letter of
NOTES.md's rule that a whole passage has to read alike. But the heading shows whose place the sentence
took, and it's none of the missed trades that README.md lists.

### 3. `--clauses` calls a right reference stale, and passes a wrong one, if a deletion leaves a gap

    old: 1.1 For alarms, see Section 1.4.\n\n1.2 The case is blue.\n\n1.3 The cable is long.\n\n1.4 The alarm sounds.\n
    new: 1.1 For alarms, see Section 1.4.\n\n1.2 The case is blue.\n\n1.4 The alarm sounds.\n

**Right:** only `1 removed`. Clause 1.4 is still there, with the same number and words.

**Seen:** `# stale reference, new line 1: "1.4" -> "1.2"`, which leads to the blue case. If the new text
takes that advice, the broken reference is merely `renumbered`, against rule 10 of NOTES.md. Markdown
headings do the same. So does rewording 1.3 as "1.3 pH is kept at 7." or "1.3 **Cables** are long." This
fits the letter of the rule for clause numbers, but README.md only warns that a quantity can break the
sequence, and not of a false warning.

### 4. `--clauses` misses stale references if clauses start right under their titles

    old: 1. Design\n1.1 For the label, see Section 2.1.\n1.2 The case is blue.\n\n2. Labels\n2.1 The label is white.\n2.2 It is glued on.\n
    new: 1. Design\n1.1 For the label, see Section 2.1.\n1.2 The case is blue.\n\n2. Power\n2.1 A battery is fitted.\n2.2 Charge before use.\n\n3. Labels\n3.1 The label is white.\n3.2 It is glued on.\n

**Right:** `1 inserted`, `3 renumbered` and a stale reference, "2.1" -> "3.1", as it prints with a blank line
after each title. The reference now leads to the battery.

**Seen:** `2 edited, number changed` and `1 inserted`, with no word of the reference, and none that no
clause was found. NOTES.md lets a line that may be wrapped start no sentence, but this is an everyday layout,
and the limits of `--clauses` don't name it. It also gives a false warning where only spacing changed:

    old: 4.1 For alarms, see Section 4.2.1.\n\n4.2 Alarms\n\n4.2.1 The alarm sounds.\n\n4.2.2 The lamp is red.\n\n4.3 The case is blue.\n
    new: 4.1 For alarms, see Section 4.2.1.\n\n4.2 Alarms\n4.2.1 The alarm sounds.\n\n4.2.2 The lamp is red.\n\n4.3 The case is blue.\n

That should be only `1 respaced`, but adds `# stale reference, new line 1: "4.2.1" -> "4.2"`.

### 5. `--clauses` says that a deleted clause became its neighbor, if both end with the same boilerplate

    old: 1.1 For alarms, see Section 1.3.\n\n1.2 The case is blue. This was verified by test.\n\n1.3 An alarm sounds at once. This was verified by test.\n\n1.4 Keep it dry.\n
    new: 1.1 For alarms, see Section 1.3.\n\n1.2 The case is red. This was verified by test.\n\n1.3 Keep it dry.\n

**Right:** clause 1.3 is removed whole, and the reference is stale as `"1.3" -> ""`. That's what it prints
if the case stays blue.

**Seen:** `"1.3" -> "1.2"`, and a reference that's changed to 1.2 is merely `renumbered`, though the alarm
is gone. 1.2's "This was verified by test." is listed as removed, though it stayed put, against rule 4.
If 1.3 is instead replaced by an unrelated clause with the same boilerplate, nothing is called stale.

### For the owner to decide

README.md or NOTES.md allows each of these. I saw each, and each could hurt a user.

- A limit that changes to the next section's value, as that section is deleted, shows only as a removal.
  With pump A at 5 mg and pump B at 50 mg, and then just A at 50 mg, "50" is nowhere in the report.
- "IEC 60601-1, Clause 1.2" passes for a reference to the file's own clause, so it's called stale when
  that's renumbered. Only "Clause 1.2 of IEC 60601-1" is safe.
- If just the first of a clause's four sentences moves to the next clause, the whole clause "became" that
  one, and a right reference to it is called stale.
- A clause that now ends with "5 min." in place of "5 s." swallows a "2.1" on the next line. That clause
  is then listed as removed, and a reference to it as stale.
- These are plain edits, without `number changed`: `6'` to `6"`, "second use" to "tenth use", "- 5 °C" to
  "+ 5 °C", and a 5 that moves from a row's Min column to its empty Max column.
- `apply` refuses a report that an editor saved with a byte-order mark, and only says that line 1 can't
  be read.

### What else I tried

- 40,000 drawn files of sections with shared limits and boilerplate, with known changes and moves. They
  found bug 2.
- 120 files of odd text, of 2 to 15 MB, each against itself with a prefix, so that the blocks that are
  read fall elsewhere. Each gave just `1 inserted`, and applied.
- 120 runs in which a file of 30 MB was replaced, cut short, added to or deleted during `compare`. Each
  gave a report on one whole version, or an error.
- Twenty-five shapes at two sizes, such as wide tables, CSV, dot leaders, Chinese, CR line ends, random
  bytes and a document twice over. None took 3 s or panicked, and each report gave the new text.
- A long report with comments all through it, a report compared as a revision, a link, odd file names and
  wrong arguments. Nothing was amiss.

I didn't check what README.md calls proved, since the issue left that out.
