# Reviews

## 2027-01-09, at 729f1d5

Three bugs. In the inputs, `\n` is a line feed.

### 1. A wrapped clause whose dose changed is reported as merely moved

    old: 4.1 The dose for a child is at most\n2.2 mg.\n\nThe case is blue. It is wiped clean. It is kept dry.\n\n5.1 The dose for an adult is at most\n7.2 mg.\n\n
    new: 5.1 The dose for an adult is at most\n2.2 mg.\n\nThe case is blue. It is wiped clean. It is kept dry.\n\n4.1 The dose for a child is at most\n7.2 mg.\n\n

**Right:** a changed number, since the child's dose went from 2.2 to 7.2 mg. With a space for the line
feed after each "most", it prints `2 edited, number changed`. SPEC.md says that a sentence with a changed
number is never merely moved. NOTES.md says that a line which may be the rest of a wrapped one starts no
sentence, and its exception for half a sentence covers only page breaks and abbreviations.

**Seen:** `2 moved` and nothing else, with or without `--clauses`. Neither dose is anywhere in the
report. If only 4.1 moves and its dose changes, "4.1 The daily dose for a child is at most" is still
`moved`, and the dose is listed apart. It didn't happen with 2.3 to 2.5 mg.

### 2. `--clauses` misses a stale reference that's wrapped after "Section"

    old: 4.1 Test it as in Section\n4.2 before use.\n\n4.2 The alarm sounds.\n
    new: 4.1 Test it as in Section\n4.2 before use.\n\n4.2 Charge the battery.\n\n4.3 The alarm sounds.\n

**Right:** `# stale reference, new line 1: "4.2" -> "4.3"`, as it prints with a space after "Section".
By README.md this is a reference, its clause became 4.3, and no listed limit applies.

**Seen:** `1 inserted` and `1 renumbered`, with no word of the reference. If the new text does say
"Section\n4.3", the sentence should be `renumbered`, but it's `edited, number changed` with
`"" -> "4.3"`, and "4.2 before use." is `removed`. This came up by itself in drawn files that were wrapped
at 50 to 80 columns, and may have the same cause as bug 1.

### 3. `--clauses` misses a stale reference if an inserted clause has the same title

    old: The leakage is in Section 4.2.\n\n## 4.1 Test report\n\nThe drop test was passed.\n\n## 4.2 Test report\n\nThe leakage was low.\n
    new: The leakage is in Section 4.2.\n\n## 4.1 Test report\n\nThe drop test was passed.\n\n## 4.2 Test report\n\nThe alarm was heard across the ward.\n\n## 4.3 Test report\n\nThe leakage was low.\n

**Right:** a stale reference, "4.2" -> "4.3". The old 4.2 is now 4.3, word for word, and the reference
leads to the alarm's report.

**Seen:** only `1 inserted`. If the reference is corrected to 4.3, it's `edited, number changed`. So the
wrong reference passes and the right one is flagged. This fits the letter of the rules for boilerplate
and for what a clause became, but no owner would want the result, and no limit warns of it.

### For the owner to decide

README.md or NOTES.md allows each of these. I saw each, and each could hurt a user.

- A table of contents that repeats the clause numbers turns off the check for stale references, and
  the report doesn't say so. Nor is "Section 1.2 of this file", "Sections 1.1 and 1.2" or "Section
  1.2(a)" ever stale. Should the report say which references it couldn't check?
- An edit that adds a reference before another can get a false warning. "For cleaning the pump, see
  Section 1.1." became "For storing the pump, see Section 1.1, and for cleaning the pump, see Section
  1.2.", and those two clauses swapped. Both references are right, but the first is called stale.
- With `--clauses` a changed quantity can be merely `renumbered`: "2.5 V is the highest input allowed."
  to "3.1 V …" after clause 2.4, table cells "1.1 V" and "1.2 V" to "5.1 V" and "5.2 V" as paragraphs of
  their own, and "cross section 2 mm" to "3 mm" where clause 2 became 3.
- Two pumps that swap "The limit is 5 mg." and "The limit is 5 g." get two plain moves, though a limit
  changed a thousandfold. So do "Only 1 alarm is fitted." and "Only 2 alarms are fitted."
- "Annex Table 3. Leakage currents", moved and made Table 4, has its title listed as `moved`.
- An edit that replaces a broken "of-/ten" or "ten-/sile" is `number changed`. A word that's broken at a
  page break, or with a soft hyphen, is still an edit.
- Rewrapping that puts "1.3. The next…" at the start of a line, after "see Section", joins two
  sentences. At the end of a moved clause that shows as an edit and a removal, and can hide a stale
  reference.

### What else I tried

- 49,000 drawn pairs of odd text, with and without `--clauses`: no panic, and the fifth of them that I
  applied gave the new text.
- Licenses and manuals, hyphenated at two widths and with paragraphs moved (1,152 runs), and 61,000
  drawn files with trades, edits and boilerplate, each against its unhyphenated self. The differences
  that I read were all limits that README.md gives.
- 106,000 drawn outlines with known renumberings and stale references, which found bug 2.
- Breaks in ranges, exponents, number words and dashes.
- Twenty awkward shapes at 100,000 and 400,000 items, such as one endless broken word, shuffled rows and
  nothing but boilerplate. None took over 2 s.
- Pipes, a folder, a full disk, UTF-16, and reports that were cut short, had CR LF, or were given the
  wrong old text. None gave a wrong text.
